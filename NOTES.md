# Notes

## Open questions about the spec
- **Should a descendant that left the group be stopped?** The spec asks only for a report, so it's named on standard error and never signaled. It can go on writing.
- **What if the command exits, and leaves others in its group?** Nothing would tether them once the tether returned. So they get `--linger` to finish by themselves, and are then cleaned up.

## Rules that must always hold
1. However my script dies, even while the job is starting, nothing in the job's group keeps running.
2. My job is asked to stop, and gets its grace period to finish writing, before it's killed.
3. I'm told that cleanup finished only when /proc shows no living member. A suspended process is living, and a zombie isn't.
4. No process outside my job's group is ever signaled.
5. The job never holds the end of the pipe that keeps it alive.
6. On an ordinary run, I get the command's own output and exit status. A job that was cut short never looks like a success.
