#!/usr/bin/env python3
"""The command exits, and others are still in its group."""
import itertools
import os
import signal
import subprocess
import sys
import unittest

from harness import TETHER, Case, is_alive
from messages import LEFT_BEHIND, group_stopped, outlasted, said

STOPPED = group_stopped(LEFT_BEHIND)

# The command exits at once. After a delay, its child takes the steps that the arguments name.
# Each process that ends up in the group stays there until it's stopped.
STEPS = """
import os, sys, time
group = os.getpgrp()
if os.fork(): os._exit(0)
time.sleep(float(sys.argv[1]))
for step in sys.argv[2:]:
    if step == "spawn" and not os.fork(): break
    if step == "hop" and os.fork(): os._exit(0)
    if step == "setsid": os.setsid()
    if step == "setpgid": os.setpgid(0, 0)
time.sleep(100 if os.getpgrp() == group else 0.1)
"""


class Leftovers(Case):
    def statuses_after(self, steps, linger):
        """Has the steps taken at many moments of the tether's first scan of /proc."""
        quiet = {"stdout": subprocess.DEVNULL, "stderr": subprocess.DEVNULL}
        command = ("--linger", linger, sys.executable, "-Sc", STEPS)
        return {self.tether(*command, str(n * 0.0002), *steps, **quiet)[0] for n in range(15)}

    def test_a_filter_finishes_writing(self):
        result = self.tether("--linger", "1h", "sh", "-c", "(sleep 0.3; echo late) & exit 4")
        self.assertEqual(result, (4, b"late\n", b""))

    def test_one_that_stays_is_stopped(self):
        result = self.tether("--linger", "50ms", "sh", "-c", "sleep 100 & echo $! > pid; exit 4")
        self.assertEqual(result, (4, b"", STOPPED))
        self.assertFalse(is_alive(self.pid_in("pid")))

    def test_a_writer_that_is_stopped_is_no_success(self):
        job = "sh -c '(sleep 3; echo late) & echo early'"
        self.assertEqual(self.bash(f"{TETHER} {job}; exit $?"), (122, b"early\n", STOPPED))
        self.assertEqual(self.bash(f"{TETHER} --linger 5s {job}; exit $?"), (0, b"early\nlate\n", b""))

    def test_nor_is_one_that_stops_politely(self):
        helper = "trap 'echo saved; exit 0' TERM; touch ready; while :; do sleep 0.01 & wait; done"
        job = 'sh -c "$0" & until [ -e ready ]; do sleep 0.01; done'
        self.assertEqual(self.tether("--linger", "50ms", "sh", "-c", job, helper), (122, b"saved\n", STOPPED))

    def test_a_command_that_failed_keeps_its_status(self):
        for ending, status in (("exit 4", 4), ("kill -KILL $$", 137)):
            code, _, errors = self.bash(f"{TETHER} sh -c 'sleep 100 & echo $! > pid; {ending}'; exit $?")
            self.assertEqual(code, status)
            self.assertTrue(errors.startswith(STOPPED), errors)
            self.assertFalse(is_alive(self.pid_in("pid")))

    def test_a_member_whose_parent_leaves_the_group_at_once(self):
        self.assertEqual(self.statuses_after(["spawn", "setsid"], linger="10ms"), {122})

    def test_the_status_is_0_just_if_nobody_stays_in_the_group(self):
        for leave, count in itertools.product(("setsid", "setpgid"), (2, 3)):
            for steps in itertools.permutations(["spawn", "hop", leave], count):
                with self.subTest(steps):
                    if leave not in steps or "spawn" in steps[: steps.index(leave)]:
                        self.assertEqual(self.statuses_after(steps, linger="10ms"), {122})
                    else:
                        self.assertEqual(self.statuses_after(steps, linger="1h"), {0})

    def test_a_zombie_does_not_change_the_status(self):
        parent = "true & echo $$ > pid; exec setsid sleep 100"
        code, _, errors = self.tether("--linger", "1h", "sh", "-c", 'sh -c "$0" > /dev/null 2>&1 &', parent)
        self.assertTrue(is_alive(self.pid_in("pid")))
        self.assertEqual(code, 0)
        self.assertNotIn(b"asked to stop", errors)

    def test_one_that_ignores_the_request_is_killed(self):
        job = "trap '' TERM; sleep 100 & echo $! > pid"
        code, _, errors = self.tether("--grace", "200ms", "sh", "-c", job)
        pid = self.pid_in("pid")
        self.assertEqual(code, 122)
        self.assertIn(said(outlasted(pid, "sleep")), errors)
        self.assertFalse(is_alive(pid))

    def test_orphans_are_reaped_while_others_linger(self):
        job = "sleep 100 & echo $! > first; sleep 100 & echo $! > second"
        tether = self.start("--linger", "1h", "sh", "-c", job)
        for pid in (self.pid_in("first"), self.pid_in("second")):
            os.kill(pid, signal.SIGKILL)
            self.wait_for_state(None, pid)
        self.assertEqual(self.finish(tether), (0, b"", b""))

    def test_negative_times_are_refused(self):
        self.assertEqual(self.tether("--grace=-1s", "true")[0], 125)
        self.assertEqual(self.tether("--linger=-1s", "true")[0], 125)


unittest.main()
