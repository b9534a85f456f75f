#!/usr/bin/env python3
"""The command exits, and others are still in its group."""
import unittest

from harness import Case, is_alive


class Leftovers(Case):
    def test_a_filter_finishes_writing(self):
        result = self.tether("--linger", "1h", "sh", "-c", "(sleep 0.3; echo late) & exit 4")
        self.assertEqual(result, (4, b"late\n", b""))

    def test_one_that_stays_is_stopped(self):
        result = self.tether("--linger", "50ms", "sh", "-c", "sleep 100 & echo $! > pid; exit 4")
        expected = (
            b"tether: the command left processes behind, so the group was asked to stop\n"
            b"tether: cleanup finished: nothing is alive in the group\n"
        )
        self.assertEqual(result, (4, b"", expected))
        self.assertFalse(is_alive(self.pid_in("pid")))

    def test_one_that_ignores_the_request_is_killed(self):
        job = "trap '' TERM; sleep 100 & echo $! > pid"
        code, _, errors = self.tether("--grace", "200ms", "sh", "-c", job)
        pid = self.pid_in("pid")
        self.assertEqual(code, 0)
        self.assertIn(b"tether: %d (sleep) outlasted the grace period\n" % pid, errors)
        self.assertFalse(is_alive(pid))

    def test_negative_times_are_refused(self):
        self.assertEqual(self.tether("--grace=-1s", "true")[0], 125)
        self.assertEqual(self.tether("--linger=-1s", "true")[0], 125)


unittest.main()
