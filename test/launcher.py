#!/usr/bin/env python3
"""Real scripts launch a job, and are killed outright."""
import os
import signal
import subprocess
import sys
import time
import unittest

from harness import PATIENCE, PROGRAM, Case, is_alive, read
from messages import LAUNCHER_WAS_GONE, said

# It saves its work when it's asked to stop, and has a worker that has to be killed.
JOB = """
(trap '' TERM; exec sh -c 'echo $$ > worker; exec sleep 100') &
trap 'echo saved > result; exit' TERM
echo $$ > pid
wait
"""

BASH = """
exec 9< <(:) 8> /dev/fd/9
"$PROGRAM" --fd 9 --grace 1s sh -c "$JOB" &
sh -c 'echo $$ > stranger; exec sleep 100 > /dev/null 2>&1' 8>&-
wait
"""

# The subshell outlives the script, with its own copy of the pipe's write end.
BASH_WITH_SUBSHELL = """
exec 9< <(:) 8> /dev/fd/9
output=$("$PROGRAM" --fd 9 --script $$ --grace 1s sh -c "$JOB" | cat)
"""

SH = """
mkfifo lifeline; exec 8<> lifeline 9< lifeline; rm lifeline
"$PROGRAM" --fd 9 --grace 1s sh -c "$JOB"
:
"""

# The script turns into the tether, and has an earlier job.
BASH_WITH_EXEC = """
exec 9< <(:) 8> /dev/fd/9
"$PROGRAM" --fd 9 --grace 1s sh -c "$JOB" &
exec "$PROGRAM" --fd 9 --script $$ --grace 1s sh -c "$JOB"
"""

PYTHON = """
import os, subprocess
reader, writer = os.pipe()
command = [os.environ["PROGRAM"], f"--fd={reader}", "--grace=1s", "sh", "-c", os.environ["JOB"]]
subprocess.run(command, pass_fds=[reader])
"""


class Launcher(Case):
    def launch(self, interpreter, script, job=JOB):
        environment = {**os.environ, "PROGRAM": PROGRAM, "JOB": job}
        return subprocess.Popen(
            [interpreter, "-c", script], env=environment, stderr=subprocess.PIPE, start_new_session=True
        )

    def check_killed(self, victim, kill=os.kill):
        pids = [self.pid_in("pid"), self.pid_in("worker")]
        self.assertTrue(all(map(is_alive, pids)))
        kill(victim.pid, signal.SIGKILL)
        self.assertIn(b"cleanup finished", self.finish(victim)[2])
        self.assertFalse(any(map(is_alive, pids)))
        self.assertEqual(read("result"), "saved\n")

    def test_bash(self):
        script = self.launch("bash", BASH)
        stranger = self.pid_in("stranger")
        self.check_killed(script)
        self.assertTrue(is_alive(stranger))

    def test_a_subshell_that_keeps_the_pipe_open(self):
        self.check_killed(self.launch("bash", BASH_WITH_SUBSHELL))

    def test_a_script_that_has_died_already(self):
        expected = (124, b"", said(LAUNCHER_WAS_GONE))
        with subprocess.Popen(["true"]) as script:
            self.wait_until(lambda: not is_alive(script.pid))
            self.assertEqual(self.tether("--script", str(script.pid), "echo", "ran"), expected)

    def test_sh(self):
        self.check_killed(self.launch("sh", SH))

    def test_python(self):
        self.check_killed(self.launch(sys.executable, PYTHON))

    def test_the_script_and_its_whole_group(self):
        self.check_killed(self.launch("sh", SH), kill=os.killpg)

    def test_a_suspended_script(self):
        def suspend_and_kill(pid, number):
            os.killpg(pid, signal.SIGSTOP)
            os.kill(pid, number)

            # The tether's first process is suspended too, and isn't needed for the cleanup.
            worker = self.pid_in("worker")
            self.wait_until(lambda: not is_alive(worker))
            os.killpg(pid, signal.SIGCONT)

        self.check_killed(self.launch("sh", SH), kill=suspend_and_kill)

    def test_the_tether_alone(self):
        self.check_killed(self.start("--grace", "1s", "sh", "-c", JOB))

    def test_a_death_at_any_moment_of_startup(self):
        self.check_killed_during_startup("sh", SH)

    def test_a_death_at_any_moment_of_turning_into_the_tether(self):
        self.check_killed_during_startup("bash", BASH_WITH_EXEC)

    def check_killed_during_startup(self, shell, text):
        for step in range(150):
            script = self.launch(shell, text, job="sleep 100 & exec sleep 100")
            time.sleep(step * 0.0002)
            (os.kill if step % 2 else os.killpg)(script.pid, signal.SIGKILL)

            # Every process that it started holds standard error, so that ends when they all have.
            script.communicate(timeout=PATIENCE)
            if os.path.exists("lifeline"):
                os.remove("lifeline")


unittest.main()
