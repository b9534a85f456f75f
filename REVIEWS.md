# Reviews

## 2027-01-07, at c3fdf6a
Three bugs were seen in the built program. Below, `T` is `tether --fd 9 --script $$`, in a bash script that makes the pipe as README.md shows.

### Bugs, worst first

**1. With `--tree`, suspended workers under `timeout` or `set -m` die without saving.** Let `writer` be:

```sh
#!/bin/sh
trap 'echo > saved.$$; exit' TERM
echo $$ >> pids
while :; do sleep 0.1; done
```

```bash
T --tree sh -c 'for i in 1 2 3 4 5 6 7 8; do timeout 1h ./writer & done; wait' &
sleep 1; kill -STOP $(cat pids); sleep 1; kill $!; wait $!; ls saved.*
```

- Right: eight files. Rule 2 says that a job is asked to stop and gets its grace period, and README.md recommends `--tree` for `timeout` and `set -m`. No limit covers this.
- Seen: one or two files. In 50 runs, 294 of 400 saves were lost, and 397 of 400 with `set -m` in place of `timeout`. The tether says only "asked to stop" and "cleanup finished", so nothing shows the loss. A writer that also traps SIGHUP shows that it gets one, and then saves.
- README.md's own example, with its one writer suspended and the pipe then closed, lost the save in 3 of 40 runs. None was lost if the writers weren't suspended, stayed in the job's group, or were started by `setsid`.

**2. A Python script that uses `multiprocessing` leaves its jobs running when it's killed.** This is README.md's recipe for Python, run from a pool (Python 3.11):

```python
import multiprocessing, os, subprocess
reader, writer = os.pipe()
def analyze(n):
    subprocess.run(["tether", f"--fd={reader}", "sleep", f"3{n}"], pass_fds=[reader])
with multiprocessing.Pool(2) as pool:
    pool.map(analyze, [1, 2])
```

After 1 s, send the script's own process SIGKILL.

- Right: both jobs are stopped. Rule 1 makes an exception only for a *shell* script that doesn't pass `--script`, and README.md tells only shells to pass it.
- Seen: both were still running 15 s later, and hadn't been asked to stop. They were cleaned up only when the pool's workers were killed by hand. With `--script` and the script's ID, they're stopped at once.

**3. An orphan that asks to be traced stalls the cleanup for good.** Some programs do that to detect a debugger, so this is rare. Build `solver` from:

```c
#include <sys/ptrace.h>
#include <unistd.h>
int main() { usleep(200000); ptrace(PTRACE_TRACEME, 0, 0, 0); sleep(100); }
```

```bash
T --grace 1s sh -c '(./solver &); (trap "" TERM; while :; do echo >> results; sleep .1; done) & wait'
```

After 1 s, send the script SIGKILL.

- Right: both are killed 1 s later, by rule 1. At worst, the status is 123 after 30 s more.
- Seen: 60 s later `solver` was in state `t`, `results` was still growing, and the tether hadn't reported or obeyed a SIGTERM. The cleanup went on only when `solver` was killed by hand. It's the same with `--tree`.
- If such an orphan gets a signal earlier in the run, the tether stops watching: 10 s after the pipe closed, the job hadn't been stopped.

### For the owner to decide
README.md or NOTES.md names each of these. Each was tried, and could hurt a user.

- **Workers run on** if a shell that has another child doesn't pass `--script`, if `--script $BASHPID` comes before `&`, if both of the tether's processes get SIGKILL, or while the keeper is suspended.
- **A killed keeper** takes the command with it, unsaved. If it's killed as the job starts, a worker can be left running with status 123 (2 of 300 kills aimed at that moment), or the log can lack `started` (19 of 600).
- **`--tree` with `--log >(cat > copy)` and `&`** leaves a `setsid` worker running if the keeper is killed, with status 123.
- **`--log >(cat > copy)`** keeps the script's pipe open, so closing descriptor 8 doesn't cancel the job. The ticket itself writes a stream that way.
- **After `trap '' TERM`,** a shell job is killed unsaved. README.md's cure works.
- **A log stream that's full for 2 s** loses `ended`, so a finished job looks as if it were still writing.

These aren't named, but an owner could fairly accept them.

- **A log line can be joined to the job's own output.** `T --log /dev/stderr sh -c 'printf "50%% done" >&2' 2>&1 | cat` gives `50% done2027-01-07T08:44:00Z 30771 ended`. With a file in place of the pipe, a new line is begun.
- **The script can overwrite the log.** After `exec 3> run.log` and `T --log /dev/fd/3 true`, an `echo` to descriptor 3 writes over the tether's lines. `3>>` is the form to use, and standard output and error are safe.
- **README.md's `awk` line forgets an unfinished job** once a later tether with the same ID has ended. IDs repeat in a log that's kept for long, or across reboots.

### Tried, with nothing found
- Every fatal signal, sent to the front and to the keeper, with and without `--tree`. More signals during a 25 s grace period, blocked signals, and an ignored SIGCHLD.
- 1,200 kills of the front or closings of the pipe during startup. Nested tethers, a script that turns into the tether and has earlier jobs, and a binary that's removed in mid-run.
- 8,000 orphans, constant forking, a flooded pipe, a main thread that exits first, jobs under `strace` or a debugger, and a job that runs for 330 s.
- Names, arguments and variables that aren't UTF-8, odd PATHs, closed streams, 900 descriptors, and low limits on memory, stack and file size.
- A terminal, with Ctrl-C, Ctrl-Z, Ctrl-S and a hangup.
- A log that's reached by links, is a device or ends in part of a line, and one that 40 tethers with long reports share.

Not tried: another user's processes, a /proc that hides some, NFS, a dead disk, a container's first process, lines of over 4,096 bytes in a shared pipe, and the double fork within one scan that README.md names.
