# Notes

## Open questions about the spec
- If the keeper gets SIGKILL, should the command get a grace period? Today it's killed at once, against rule 2, and only the rest of its group gets one. Sparing it would leave it running if the front were killed too, against rule 1, which seems the worse harm.

## Rules that must always hold
1. However my script dies, even while the job is starting, nothing in the job's group keeps running.
2. My job is asked to stop, and gets its grace period to finish writing, before it's killed.
3. I'm told that cleanup finished only when /proc shows no living member. A suspended process is living, and a zombie isn't.
4. No process outside my job's group is ever signaled.
5. The job never holds the end of the pipe that keeps it alive.
6. On an ordinary run, I get the command's own output and exit status. Status 0 means that my command succeeded, and that the tether had to stop nothing in its group.
7. My job runs while my script is alive and holds the pipe, wherever in the script it comes. README.md gives the one limit.

## Other rules that a user would notice
- The job has its own session, and so no controlling terminal. It can read and write an inherited terminal, but can't open /dev/tty, and Ctrl-Z doesn't suspend it.
- SIGUSR1 and SIGUSR2 are passed to the command alone, and not to its group.
- A signal that was ignored when the tether started, as under `nohup` or a script's `&`, doesn't cancel the job.
- If the script has turned into the tether, a stop signal cleans up that tether's job first. The script's other jobs are cleaned up when the process then dies.
- A second stop signal doesn't shorten the grace period.
- Bytes in the pipe are read and thrown away. A named pipe will do, but a socket, or a descriptor that's open for writing, is refused.
- Only the write ends of the pipe that `--fd` names are closed, and the command finds /dev/null in their place. So a script's jobs should share one pipe, or each may hold another's open.
- The command inherits every other descriptor, including the read end, and every variable except those whose names begin with STET_.
- If /proc can't be read when `--linger` ends, the group is asked to stop, and that counts toward 122.
- The tether prints nothing until the cleanup is over.
- If the keeper dies, no escapees are named, since the front can't tell them from the script's other jobs. If it dies while printing, the status stands, and the rest of its lines are lost.
- If the keeper is sent a fatal signal that it could catch but has no use for, such as SIGALRM, Stet's runtime kills the group within about 2 s, whatever `--grace` says. The status is 123, since nobody has checked /proc.
- If the command dies by signal 16, 32 or 33, the tether exits with 128 plus that number.
- The tether needs to open a Unix socket, and gives 125 if it can't.
- A script with no #! line isn't run, and gives 126.
- If /proc hides other users' processes, a hidden one holds up "finished" only if it's the keeper's own child. So a hidden member whose parent left the group is killed if it can be, but isn't counted.
