# Reviews

## 2027-01-07, at c3fdf6a
Three bugs were seen in the built program. Below, `T` is `tether --fd 9 --script $$`, in a bash script that makes the pipe as README.md shows.

### Bugs, worst first

**1. With `--tree`, suspended workers under `timeout` or `set -m` die without saving.** Let `writer` be:

```sh
#!/bin/sh
trap 'echo > saved.$$; exit' TERM
echo $$ >> pids
while :; do sleep 0.1; done
```

```bash
T --tree sh -c 'for i in 1 2 3 4 5 6 7 8; do timeout 1h ./writer & done; wait' &
sleep 1; kill -STOP $(cat pids); sleep 1; kill $!; wait $!; ls saved.*
```

- Right: eight files. Rule 2 says that a job is asked to stop and gets its grace period, and README.md recommends `--tree` for `timeout` and `set -m`. No limit covers this.
- Seen: one or two files. In 50 runs, 294 of 400 saves were lost, and 397 of 400 with `set -m` in place of `timeout`. The tether says only "asked to stop" and "cleanup finished", so nothing shows the loss. A writer that also traps SIGHUP shows that it gets one, and then saves.
- README.md's own example, with its one writer suspended and the pipe then closed, lost the save in 3 of 40 runs. None was lost if the writers weren't suspended, stayed in the job's group, or were started by `setsid`.

**2. A Python script that uses `multiprocessing` leaves its jobs running when it's killed.** This is README.md's recipe for Python, run from a pool (Python 3.11):

```python
import multiprocessing, os, subprocess
reader, writer = os.pipe()
def analyze(n):
    subprocess.run(["tether", f"--fd={reader}", "sleep", f"3{n}"], pass_fds=[reader])
with multiprocessing.Pool(2) as pool:
    pool.map(analyze, [1, 2])
```

After 1 s, send the script's own process SIGKILL.

- Right: both jobs are stopped. Rule 1 makes an exception only for a *shell* script that doesn't pass `--script`, and README.md tells only shells to pass it.
- Seen: both were still running 15 s later, and hadn't been asked to stop. They were cleaned up only when the pool's workers were killed by hand. With `--script` and the script's ID, they're stopped at once.

**3. An orphan that asks to be traced stalls the cleanup for good.** Some programs do that to detect a debugger, so this is rare. Build `solver` from:

```c
#include <sys/ptrace.h>
#include <unistd.h>
int main() { usleep(200000); ptrace(PTRACE_TRACEME, 0, 0, 0); sleep(100); }
```

```bash
T --grace 1s sh -c '(./solver &); (trap "" TERM; while :; do echo >> results; sleep .1; done) & wait'
```

After 1 s, send the script SIGKILL.

- Right: both are killed 1 s later, by rule 1. At worst, the status is 123 after 30 s more.
- Seen: 60 s later `solver` was in state `t`, `results` was still growing, and the tether hadn't reported or obeyed a SIGTERM. The cleanup went on only when `solver` was killed by hand. It's the same with `--tree`.
- If such an orphan gets a signal earlier in the run, the tether stops watching: 10 s after the pipe closed, the job hadn't been stopped.

### For the owner to decide
README.md or NOTES.md names each of these. Each was tried, and could hurt a user.

- **Workers run on** if a shell that has another child doesn't pass `--script`, if `--script $BASHPID` comes before `&`, if both of the tether's processes get SIGKILL, or while the keeper is suspended.
- **A killed keeper** takes the command with it, unsaved. If it's killed as the job starts, a worker can be left running with status 123 (2 of 300 kills aimed at that moment), or the log can lack `started` (19 of 600).
- **`--tree` with `--log >(cat > copy)` and `&`** leaves a `setsid` worker running if the keeper is killed, with status 123.
- **`--log >(cat > copy)`** keeps the script's pipe open, so closing descriptor 8 doesn't cancel the job. The ticket itself writes a stream that way.
- **After `trap '' TERM`,** a shell job is killed unsaved. README.md's cure works.
- **A log stream that's full for 2 s** loses `ended`, so a finished job looks as if it were still writing.

These aren't named, but an owner could fairly accept them.

- **A log line can be joined to the job's own output.** `T --log /dev/stderr sh -c 'printf "50%% done" >&2' 2>&1 | cat` gives `50% done2027-01-07T08:44:00Z 30771 ended`. With a file in place of the pipe, a new line is begun.
- **The script can overwrite the log.** After `exec 3> run.log` and `T --log /dev/fd/3 true`, an `echo` to descriptor 3 writes over the tether's lines. `3>>` is the form to use, and standard output and error are safe.
- **README.md's `awk` line forgets an unfinished job** once a later tether with the same ID has ended. IDs repeat in a log that's kept for long, or across reboots.

### Tried, with nothing found
- Every fatal signal, sent to the front and to the keeper, with and without `--tree`. More signals during a 25 s grace period, blocked signals, and an ignored SIGCHLD.
- 1,200 kills of the front or closings of the pipe during startup. Nested tethers, a script that turns into the tether and has earlier jobs, and a binary that's removed in mid-run.
- 8,000 orphans, constant forking, a flooded pipe, a main thread that exits first, jobs under `strace` or a debugger, and a job that runs for 330 s.
- Names, arguments and variables that aren't UTF-8, odd PATHs, closed streams, 900 descriptors, and low limits on memory, stack and file size.
- A terminal, with Ctrl-C, Ctrl-Z, Ctrl-S and a hangup.
- A log that's reached by links, is a device or ends in part of a line, and one that 40 tethers with long reports share.

Not tried: another user's processes, a /proc that hides some, NFS, a dead disk, a container's first process, lines of over 4,096 bytes in a shared pipe, and the double fork within one scan that README.md names.

## 2027-01-07, second review, at 603199a
The code hasn't changed since the review above, so its three bugs stand. Two more were seen in the built program. `T` and `writer` are as above.

### Bugs, worst first

**1. A job that reads a serial instrument loses its output, with status 0.** A pseudo-terminal stands in for /dev/ttyUSB0 here. No real port was tried.

```bash
python3 -c 'import os, time
instrument, port = os.openpty(); os.symlink(os.ttyname(port), "port")
for _ in range(600): os.write(instrument, b"42\n"); time.sleep(.1)' 8>&- &
sleep 1
T --log jobs.log bash -c 'exec 3< port; seq 200000 > >(gzip > out.gz)'
echo $?; zcat out.gz | wc -l
```

- Right: 0 and 200000, as without the tether, or without `exec 3< port`. `--linger` gives the filter 1 s, and by rule 6, status 0 means that no member had to be stopped. NOTES.md also says that the job has no controlling terminal.
- Seen: 0, `unexpected end of file` and 121717. The file was cut short in 20 of 20 runs, and so too with `--tree`. The tether prints nothing, and the log has just `started bash` and `ended`. `ps` shows the port as the job's terminal, and a worker that traps SIGHUP shows that it gets one as the command exits.
- It's the same if the port is only bash's input: `T bash -c 'seq 200000 > >(gzip > out.gz)' < port`.

Such a job goes wrong in three more ways:

| Input | Right | Seen |
|-|-|-|
| `T sh -c 'exec 3< port; ./writer & wait' &`, and `kill $!` 0.3 s later | The writer saves, by rule 2. It did in 20 of 20 runs without the port | No save in 20 runs, nor in 20 with `--tree`. The tether says only "asked to stop" and "cleanup finished" |
| `T sh -c 'exec 3< port; timeout 1 cat <&3 \| wc -l'` | 10 or more, as without the tether | 0 |
| `T python3 -c 'import time; f = open("port"); f.readline(); time.sleep(1.5); print("saved")'`, and the instrument is closed during the sleep | `saved` and 0, as without the tether | No output, and 129 |

**2. A living worker can be taken for dead and killed, with status 0.** It happens to one that calls `exec` from a thread other than its first. The moment is brief, so this is very rare, and the program below repeats it for 8 s. Build it with `cc -static again.c -o again`:

```c
#include <pthread.h>
#include <stdio.h>
#include <stdlib.h>
#include <time.h>
#include <unistd.h>
void *again(void *argv) { execv("./again", argv); return 0; }
int main(int argc, char **argv) {
  if (time(0) >= atol(argv[1])) return puts("done") < 0;
  pthread_t thread; pthread_create(&thread, 0, again, argv); pause();
}
```

```bash
T --linger 30s sh -c './again $(($(date +%s) + 8)) &'
```

- Right: `done` after 8 s, and 0, as in 64 of 64 runs without the tether. A worker that's stopped should give 122, by rule 6. No limit covers this.
- Seen: with eight at a time, 2 of 64 runs gave 0 with no `done` and no message, and so did 1 of 64 with `--tree`. In a like test with `--log`, 7 of 96 did, after 0 to 7 s, and their logs had just `started sh` and `ended`.

### For the owner to decide
README.md or NOTES.md names each of these. Each was tried, and could hurt a user.

- **The double fork within one scan** gives 0 though the last worker was stopped. It takes a contrived job: a chain in which each parent forks and then leaves the group. That happened in 56 of 60 runs with 100 forks 0.1 ms apart, in 5 of 60 with 10 forks 0.5 ms apart, and in none with 3 forks 1 ms apart.
- **`trap '' PIPE` doesn't protect the job.** If the reader of its output has gone, it dies at its next write, unsaved. Without the tether it goes on and saves.
- **Long lines in a shared pipe are mixed.** With 60 tethers, a slow reader and `started` lines of 6,000 bytes, 42 of 120 lines were broken.

These aren't named, but an owner could fairly accept them.

- **A command can't make its own group or session.** `T python3 -c 'import os; os.setpgrp()'` fails with PermissionError, though it works without the tether. `T setsid ./analysis` gives 0 at once and names an escapee, where the script alone waits and gets the analysis's 3. With `--tree`, the analysis is stopped after `--linger`, with 122.
- **SIGTERM to both the tether and the command,** as a plain `pkill -f analysis` sends, reaches the command twice. One that quits on a second SIGTERM lost its save in 10 of 10 runs, and in none if only the tether was signaled.
- **A command that signals its parent gets the signal back.** `T sh -c 'kill -USR1 $PPID; sleep 1'` dies with 138, and the script's trap never runs.
- **A long `--linger` is costly on a busy machine.** Among 5,000 processes, the keeper uses 30% of a core. Under `ulimit -t 3` it was killed after 10 s, and an idle worker was stopped, with 125.
- **A command that closes its output early** gives its reader no end of file until the job is over.
- **The command loses its ambient capabilities,** such as a service may be given to reach an instrument.

### Tried, with nothing found
- What the command inherits: limits, priority, CPUs, umask, exported functions and systemd's variables. 140,000 arguments, 6 MB of arguments, 80,000 variables, and arguments that look like options.
- Times from 0 to 292 years, a 100 s grace period after SIGTERM, and either process suspended for 12 s during one.
- 39,000 orphans in turn, with no growth in the keeper's memory or descriptors.
- Scripts and workers whose names have parentheses or line breaks, or are cut in mid-character.
- A write end above the limit on open files, a working folder that's been removed, and a full standard error or output.
- Log paths with `..`, `/./`, line breaks or 1,500 bytes.
- A kernel that lacks or refuses `pidfd_open` or `openat2`, and a keeper that can start no more threads, all faked with `strace`.

Still not tried: another user's processes, a /proc that hides some, NFS, a dead disk, and a container's first process.
