# Notes

## Open questions about the spec
- If the keeper gets SIGKILL, should the command get a grace period? Today it's killed at once, against rule 2, and only the rest of its group gets one. Sparing it would leave it running if the front were killed too, against rule 1, which seems the worse harm.
- Must workers be stopped even if both of the tether's processes are killed, or the keeper is suspended, or killed in the instant of starting the command? Today they run on. The alternative is a control group for each job, which needs rights that a lab user may not have.
- Should `--script` default to the tether's parent? Without it, two jobs with a pipe each can hold each other's open, and both outlive a killed shell, against rule 1. With that default, a job that's started by way of a short-lived subshell or wrapper would be stopped, against rule 7.
- If the script ignores SIGTERM, as after `trap '' TERM`, should the job be refused? Today it inherits that, so unless it sets a handler, which a shell can't, it's killed without hearing the request, against rule 2. Stet has no option to reset a child's signal.
- Should the command get variables whose names begin with STET_? Today Stet holds them back, since some are its own secrets, so a job that reads one gives other output, against rule 6. Passing them on needs more opt-outs in package.stet.
- Should a job be able to open /dev/tty, as a password prompt does? That needs the script's session, where a stranger could join the job's group, against rule 4.

## Rules that must always hold
1. However my script dies, even while the job is starting, nothing in the job's group keeps running.
2. My job is asked to stop, and gets its grace period to finish writing, before it's killed.
3. I'm told that cleanup finished only when /proc shows no living member. A suspended process is living, and a zombie isn't.
4. No process outside my job's group is ever signaled.
5. The job never holds the end of the pipe that keeps it alive.
6. On an ordinary run, I get the command's own output and exit status. Status 0 means that my command succeeded, and that the tether had to stop nothing in its group.
7. My job runs while my script is alive and holds the pipe, wherever in the script it comes. README.md gives the one limit.

## Other rules that a user would notice
- The job has its own session, and so no controlling terminal. It can read and write an inherited terminal, but can't open /dev/tty, and Ctrl-Z doesn't suspend it.
- SIGUSR1 and SIGUSR2 are passed to the command alone, and not to its group.
- A signal that was ignored when the tether started, as under `nohup` or a script's `&`, doesn't cancel the job, unless it's sent straight to the keeper.
- The command doesn't inherit the ignoring of SIGHUP, SIGINT, SIGQUIT, SIGPIPE, SIGXFSZ, SIGTSTP or SIGTTOU.
- If the script has turned into the tether, a stop signal cleans up that tether's job first. The script's other jobs are cleaned up when the process then dies.
- A second stop signal doesn't shorten the grace period, and the tether dies by the first. One that comes after the cleanup has begun isn't named in the messages, and doesn't replace a command's own 123.
- Bytes in the pipe are read and thrown away. A named pipe will do, but a socket, or a descriptor that's open for writing, is refused.
- Only the write ends of the pipe that `--fd` names are closed, and the command finds /dev/null in their place. So a script's jobs should share one pipe, or each may hold another's open.
- The command inherits every other descriptor, including the read end, and every variable except those whose names begin with STET_. But Stet passes on no descriptor whose number is above the hard limit on open files, or within about 25 of it.
- If /proc can't be read when `--linger` ends, the group is asked to stop, and that counts toward 122.
- The tether prints nothing until the cleanup is over. If standard error is then full, it waits, until about 7 s after a stop signal such as SIGTERM.
- If the keeper dies, no escapees are named, since the front can't tell them from the script's other jobs. If it dies while printing, the status stands, and the rest of its lines are lost.
- If the command dies by signal 16, 32 or 33, the tether exits with 128 plus that number.
- The tether needs a Unix socket and about 25 free descriptors, and gives 125 without them. If Stet's runtime can't set itself up, the status is its own: 102 for lack of memory or descriptors, and 2 for a bad STET_ variable.
- A script with no #! line isn't run, and gives 126.
- If /proc hides other users' processes, a hidden one holds up "finished" only if it's the keeper's own child. So a hidden member whose parent left the group is killed if it can be, but isn't counted.
