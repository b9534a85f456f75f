#!/usr/bin/env python3
"""A shell may run a script's last job in the script's own process."""
import itertools
import os
import signal
import subprocess
import time
import unittest

from harness import PATIENCE, PIPE, TETHER, Case, is_alive, is_asleep_as, read, write
from messages import LAUNCHER_WAS_GONE, said

NAMED_PIPE = "mkfifo fifo; exec 8<> fifo 9< fifo; rm fifo"

# Each ends with the job's status.
PLACES = (
    "JOB",
    "JOB; exit $?",
    "exec JOB",
    "exec env JOB",
    "exec 7>&8 8>&-; JOB",
    "true && JOB",
    "false || JOB",
    "if true; then JOB; fi",
    "last() { JOB; }; last",
    "last() { exec JOB; }; last",
    "(JOB)",
    "true | JOB",
    "JOB & wait $!",
)

# It exits with 3, unless it was given one of the script's write ends.
PROBE = """
for fd in 7 8; do [ -p /dev/fd/$fd ] && exit 1; done
sleep 0.05; echo ran; exit 3
"""


def write_ends(pid, pipe):
    """Returns the descriptors by which a process can write to a pipe."""
    held = [fd for fd in os.listdir(f"/proc/{pid}/fd") if os.readlink(f"/proc/{pid}/fd/{fd}") == pipe]
    flags = lambda fd: int(read(f"/proc/{pid}/fdinfo/{fd}").split("flags:")[1].split()[0], 8)
    return [fd for fd in held if flags(fd) & os.O_ACCMODE != os.O_RDONLY]


class LastJob(Case):
    def test_it_runs(self):
        for prefix in ("", "exec"):
            self.assertEqual(self.bash(f"{prefix} {TETHER} sh -c 'echo ran; exit 3'"), (3, b"ran\n", b""))

    def test_a_job_runs_wherever_it_comes(self):
        write("probe", PROBE)
        shells = (("bash", PIPE), ("bash", NAMED_PIPE), ("sh", NAMED_PIPE))
        for (shell, pipe), place in itertools.product(shells, PLACES):
            script = f"{pipe}; " + place.replace("JOB", f"{TETHER} sh probe")
            write("script", script + "\n")
            for arguments in (["-c", script], ["script"]):
                with self.subTest(shell=shell, script=script, how=arguments[0]):
                    ran = subprocess.run([shell, *arguments], capture_output=True, timeout=PATIENCE)
                    self.assertEqual((ran.returncode, ran.stdout, ran.stderr), (3, b"ran\n", b""))

    def test_earlier_jobs_run_on(self):
        first, second = "sh -c 'sleep 0.6; echo first'", "sh -c 'sleep 1.5; echo second'"
        result = self.bash(f"{TETHER} {first} & sleep 0.2; exec {TETHER} {second}")
        self.assertEqual(result, (0, b"first\nsecond\n", b""))

    def test_it_sees_earlier_jobs_end(self):
        waiter = "sh -c 'while kill -0 $0 2> /dev/null; do sleep 0.01; done; exit 3'"
        for earlier in ("true", "sleep 0.2", f"{TETHER} sleep 0.2"):
            self.assertEqual(self.bash(f"{earlier} & exec {TETHER} {waiter} $!"), (3, b"", b""))

    def test_reaping_an_earlier_job_spares_its_group(self):
        write("daemon", "sleep 100 & echo $! > worker; echo $$ > leader; wait")
        job = "sh -c 'echo $$ > pid; until [ -e go ]; do sleep 0.01; done'"
        script = self.start_bash(f"setsid sh daemon > /dev/null 2>&1 & exec {TETHER} {job}")
        worker, leader, _ = self.pid_in("worker"), self.pid_in("leader"), self.pid_in("pid")
        os.kill(leader, signal.SIGKILL)
        self.wait_for_state(None, leader)
        write("go", "")
        self.assertEqual(self.finish(script), (0, b"", b""))
        self.assertTrue(is_alive(worker))

    def start_two_jobs(self):
        job = TETHER + " sh -c 'echo $$ > $0; exec sleep 100'"
        script = self.start_bash(f"{job} first & exec {job} second")
        pids = [self.pid_in("first"), self.pid_in("second")]
        self.wait_until(lambda: all(is_asleep_as(pid, "sleep") for pid in pids))
        return script, pids

    def test_killing_the_script_cleans_up_every_job(self):
        script, pids = self.start_two_jobs()
        pipe = os.readlink(f"/proc/{script.pid}/fd/9")
        time.sleep(0.2)
        self.assertEqual([write_ends(pid, pipe) for pid in pids], [[], []])
        script.kill()
        start = time.monotonic()
        self.wait_until(lambda: not any(map(is_alive, pids)))
        self.assertLess(time.monotonic() - start, 1)
        self.assertEqual(self.finish(script)[2].count(b"cleanup finished"), 2)

    def test_a_stop_signal_does_too(self):
        script, pids = self.start_two_jobs()
        script.terminate()
        code, _, errors = self.finish(script)
        self.assertEqual((code, errors.count(b"cleanup finished")), (-signal.SIGTERM, 2))
        self.assertFalse(any(map(is_alive, pids)))

    def test_earlier_jobs_are_cleaned_up_when_it_ends(self):
        first = f"{TETHER} sh -c 'echo $$ > pid; exec sleep 100'"
        second = f"{TETHER} sh -c 'until [ -s pid ]; do sleep 0.01; done; exit 3'"
        code, _, errors = self.bash(f"{first} & exec {second}")
        self.assertEqual((code, errors.count(b"cleanup finished")), (3, 1))
        self.assertFalse(is_alive(self.pid_in("pid")))

    def test_a_closed_pipe_starts_nothing(self):
        self.assertEqual(self.bash(f"exec 8>&-; exec {TETHER} echo ran"), (124, b"", said(LAUNCHER_WAS_GONE)))

    def test_it_is_refused_unless_it_is_named_as_the_script(self):
        for option in ("", "--script $PPID"):
            result = self.bash(f'exec "$PROGRAM" --fd 9 {option} echo ran')
            self.assertEqual(result, (124, b"", said(LAUNCHER_WAS_GONE)))

    def test_a_pipe_that_is_made_in_a_subshell(self):
        self.assertEqual(self.bash(f"({PIPE}; exec {TETHER} echo ran); exit $?"), (124, b"", said(LAUNCHER_WAS_GONE)))
        self.assertEqual(self.bash(f"({PIPE}; {TETHER} echo ran; exit $?); exit $?"), (0, b"ran\n", b""))


unittest.main()
