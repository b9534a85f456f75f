#!/usr/bin/env python3
"""A member asks its parent to trace it, as some programs do to detect a debugger."""
import os
import signal
import time
import unittest

from harness import CLOSE_ON_GO, TETHER, TREE, Case, build_c, status_field, write

SOLVER = """
#include <sys/ptrace.h>
#include <unistd.h>
int main() { usleep(200000); ptrace(PTRACE_TRACEME, 0, 0, 0); sleep(20); }
"""

JOB = """--grace 1s sh -c '(./solver &);
    (trap "" TERM; for i in $(seq 200); do echo >> results; sleep .1; done) & wait'"""


class Traced(Case):
    def setUp(self):
        super().setUp()
        build_c("solver", SOLVER)

    def traced_solver(self):
        solver = self.started("./solver")
        self.wait_until(lambda: status_field(solver, "TracerPid") != "0")
        return solver

    def check_cleaned_up(self, script):
        """Expects the job to be gone within 3 s, and returns the script's status."""
        self.check_gone_within(3, lambda: self.living("./solver") + self.living("sh"))
        code, _, errors = self.finish(script)
        self.assertTrue(errors.splitlines()[-1].startswith(b"tether: cleanup finished"), errors)
        return code

    def test_the_script_is_killed(self):
        for tether in (TETHER, TREE):
            script = self.start_bash(f"{tether} {JOB} & wait")
            self.traced_solver()
            script.kill()
            self.check_cleaned_up(script)

    def test_it_gets_a_signal_before_the_pipe_closes(self):
        for tether in (TETHER, TREE):
            script = self.start_bash(f"{tether} {JOB} & {CLOSE_ON_GO}; wait $!")
            os.kill(self.traced_solver(), signal.SIGWINCH)
            time.sleep(0.3)
            write("go", "")
            self.assertEqual(self.check_cleaned_up(script), 124)
            os.remove("go")


unittest.main()
