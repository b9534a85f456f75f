# Notes

## Rules that must always hold
A job's members are the command and the processes in the group that it was given, or with `--tree`, the command and all its descendants. The only exceptions to these rules are those under Limits in README.md.

1. However my script dies, even while the job is starting, no member keeps running. The same goes if I kill the job by its command's name or arguments. Whatever state a member is in, the cleanup begins then, and SIGKILL comes when the grace period is over.
2. Each member is asked to stop, and gets its grace period to finish writing, before it's killed. So does one that's suspended, which does no more work until it has been asked. With `--tree`, each gets one SIGTERM from this tether, the group first and then parents before their children, so a running wrapper doesn't begin its next step. Where this rule and rule 1 clash, rule 1 comes first.
3. I'm told that cleanup finished, the log says `ended`, or I get status 0, only when no member is alive, and /proc shows that. A suspended process is living, and so is one that's in the middle of an `exec`. A zombie isn't.
4. No process is ever signaled unless it's a member of my job.
5. The job never holds the end of the pipe that keeps it alive.
6. My command gets exactly the arguments that I gave, and on an ordinary run I get its own output and exit status. The same ending always gives me the same status, and 0 means that my command succeeded and that the tether had to stop no member. Where this rule and rule 4 clash, as over /dev/tty, rule 4 comes first.
7. My job runs while my script is alive and holds the pipe, wherever in the script it comes.
8. The tether itself never listens on a network, or connects to one.
9. Tethers that share a log file never overwrite or mix each other's lines, or lose what it already held.
10. Opening a serial port, or getting one as input, does my job no harm that it wouldn't do without the tether.

## Other rules that a user would notice
**Starting**
- Bytes in the pipe are read and thrown away. A named pipe will do, but a socket, or a descriptor that's open for writing, is refused.
- Only the write ends of the pipe that `--fd` names are closed, and the command finds /dev/null in their place. So a script's jobs should share one pipe, or each may hold another's open.
- The command inherits every other descriptor, including the read end, and every variable except TETHER_KEEPER_SOCKET and those that README.md names. But Stet passes on no descriptor whose number is above the hard limit on open files, or within about 25 of it. One that `--fd` or `--log` names is then refused with 125, and the message names that limit.
- The tether needs a Unix socket and about 25 free descriptors, and gives 125 without them. If Stet's runtime can't set itself up, the status is its own: 102 for lack of memory or descriptors, and 2 for a bad STET_ variable.
- A script isn't run if it has no #! line, or one that names a file that isn't a program. It gives 126, and is told that it "has no working #! line". If that file is missing or may not be run, the message says that instead, with 127 or 126.

**Signals**
- The job has no controlling terminal. It can read and write an inherited one, but Ctrl-Z doesn't suspend it. A SIGTSTP that's sent to it does.
- SIGUSR1 and SIGUSR2 are passed to the command alone, and not to its group.
- A signal that was ignored when the tether started, as under `nohup` or a script's `&`, doesn't cancel the job, unless it's sent straight to the keeper.
- The command doesn't inherit the ignoring of SIGHUP, SIGINT, SIGQUIT, SIGPIPE, SIGXFSZ, SIGTSTP or SIGTTOU.
- If the script has turned into the tether, a stop signal cleans up that tether's job first. The script's other jobs are cleaned up when the process then dies.
- A second stop signal doesn't shorten the grace period, and the tether dies by the first. One that comes after the cleanup has begun isn't named in the messages, and doesn't replace a command's own 123.
- A SIGQUIT or SIGXCPU that comes in the tether's first instant, before it catches signals, doesn't give 131 or 152.
- If the command dies by signal 16, 32 or 33, the tether exits with 128 plus that number.

**Cleaning up**
- If /proc can't be read when `--linger` ends, the group is asked to stop, and that counts toward 122.
- With `--tree`, if /proc can't be read as the cleanup begins, those outside the group miss the request, but not the kill. If it hides a process, that one and its descendants may miss the request too.
- If /proc hides other users' processes, a hidden one holds up "finished" only if it's the keeper's own child. So without `--tree`, a hidden member whose parent left the group is killed if it can be, but isn't counted.
- A member is living until Linux has finished its exit, which can take over a second on an overloaded machine. So one that has saved and called `exit` can still be named as having outlasted a short grace period.
- If a process that left the group is still in the keeper's session, and is suspended when the tether ends, Linux sends its group SIGHUP and SIGCONT.

**Messages and the log**
- The tether prints nothing until the cleanup is over. If standard error is then full, it waits, until about 7 s after a stop signal such as SIGTERM.
- If the keeper dies, those that left the group aren't named, since the front can't tell them from the script's other jobs. If it dies while printing, the status stands, and the rest of its lines are lost.
- If a keeper that was started with `--tree` is killed and only the group can be stopped, the first line says "group" and not "job".
- If the keeper is killed during a cleanup, the log has a second "asked to stop" line, for the cleanup that the front then begins.
- A log that's the `--fd` pipe itself is refused with 125, since the tether would hold that pipe open. So is a named pipe that nobody is reading.
- If a log file ends in the middle of a line, as after a full disk, the tether begins a new one, provided that it may read the file.
- The log is opened once, before the command starts. If it's renamed, the run's lines go with it. They aren't synced to the disk.
