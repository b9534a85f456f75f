#!/usr/bin/env python3
"""Descendants that leave the group are reported, and never signaled."""
import os
import signal
import subprocess
import unittest

from harness import TETHER, Case, is_alive, read, status_field, write
from messages import GROUP_EMPTY, escaped, said

DETACHED = "< /dev/null > /dev/null 2>&1"


class Escapees(Case):
    def sleeper_in(self, name):
        pid = self.pid_in(name)
        self.wait_until(lambda: status_field(pid, "Name") == "sleep")
        return pid

    def test_one_whose_parent_is_in_the_group(self):
        tether = self.start("sh", "-c", f"setsid sleep 100 {DETACHED} & echo $! > pid; wait")
        pid = self.sleeper_in("pid")
        self.writer.close()
        code, _, errors = self.finish(tether)
        self.assertEqual(code, 124)
        self.assertTrue(errors.endswith(said(GROUP_EMPTY, escaped(pid, "sleep", pid))), errors)
        self.assertTrue(is_alive(pid))

    def test_one_does_not_change_the_status(self):
        job = f"setsid sleep 100 {DETACHED} & echo $! > pid; exit 0"
        code, _, errors = self.bash(f"{TETHER} sh -c '{job}'; exit $?")
        pid = self.sleeper_in("pid")

        # It may be reported in the moment between leaving the group and becoming `sleep`.
        errors = errors.replace(b"(setsid)", b"(sleep)")
        self.assertEqual((code, errors), (0, said(escaped(pid, "sleep", pid))))
        self.assertTrue(is_alive(pid))

    def test_nor_does_one_that_keeps_making_orphans(self):
        for linger in ("1s", "0s"):
            daemon = f"setsid sh -c 'echo $$ > $0; while :; do (true &); done' {linger} {DETACHED}"
            tether = self.start("--linger", linger, "sh", "-c", f"{daemon} & exec cat", stdin=subprocess.PIPE)
            pid = self.pid_in(linger)
            code, _, errors = self.finish(tether, b"")
            self.assertEqual(code, 0, errors)
            self.assertIn(b"tether: %d (sh) left the group" % pid, errors)
            os.kill(pid, signal.SIGKILL)

    def test_setsid_as_the_command(self):
        result = self.bash(f"{TETHER} setsid sh -c 'sleep 3; exit 3' > /dev/null 2> errors; exit $?")
        self.assertEqual(result, (0, b"", b""))
        shell = status_field(self.started("sleep", "3"), "PPid")
        self.assertTrue(is_alive(shell))
        self.assertRegex(read("errors"), rf"left the group, and is still running in group {shell}\n")

    def test_a_daemon_whose_own_leader_was_reaped(self):
        daemon = f"setsid sh -c 'sleep 100 & echo $! > pid; echo $$ > group' {DETACHED}"
        tether = self.start("sh", "-c", f"({daemon} &); until [ -e go ]; do sleep 0.01; done")
        pid, group = self.sleeper_in("pid"), self.pid_in("group")
        self.wait_for_state(None, group)
        write("go", "")
        self.assertEqual(self.finish(tether), (0, b"", said(escaped(pid, "sleep", group))))
        self.assertTrue(is_alive(pid))

    def test_a_daemon_whose_leader_exits_just_as_the_pipe_closes(self):
        daemon = f"setsid sh -c 'sleep 100 & echo $! > pid; echo $$ > group; wait' {DETACHED}"
        tether = self.start("sh", "-c", f"({daemon} &); echo $PPID > keeper; exec sleep 100")
        pid, group, keeper = self.sleeper_in("pid"), self.pid_in("group"), self.pid_in("keeper")
        self.suspend(keeper)
        self.writer.close()
        os.kill(group, signal.SIGKILL)
        self.wait_for_state("Z", group)
        os.kill(keeper, signal.SIGCONT)
        code, _, errors = self.finish(tether)
        self.assertEqual(code, 124)
        self.assertTrue(errors.endswith(said(escaped(pid, "sleep", group))), errors)
        self.assertTrue(is_alive(pid))

    def test_a_zombie_member_that_an_escapee_never_reaps(self):
        parent = "sleep 100 & echo $! > member; echo $$ > pid; exec setsid sleep 100"
        tether = self.start("--grace", "1h", "sh", "-c", f'sh -c "$0" {DETACHED} & wait', parent)
        pid, member = self.sleeper_in("pid"), self.sleeper_in("member")
        self.writer.close()
        code, _, errors = self.finish(tether)
        self.assertEqual(code, 124)
        self.assertTrue(errors.endswith(said(GROUP_EMPTY, escaped(pid, "sleep", pid))), errors)
        self.assertEqual(status_field(member, "State"), "Z")


unittest.main()
