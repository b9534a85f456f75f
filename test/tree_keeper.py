#!/usr/bin/env python3
"""With --tree, the keeper itself is killed."""
import os
import signal
import unittest

from harness import TREE, Case, is_alive, kill_starting_keeper, read, write
from jobs import NAME_KEEPER, slow_saver
from messages import (
    JOB_EMPTY, KEEPER_DIED, KEEPER_DIED_FIRST, ONLY_THE_GROUP, group_asked, job_stopped, outlasted, said,
)


class TreeKeeper(Case):
    def result_of_takeover(self, launch):
        script = self.start_two_sleepers(launch)
        self.kill_keeper()
        return self.finish(script)

    def test_the_whole_job_is_cleaned_up_and_the_script_s_other_job_is_not(self):
        result = self.result_of_takeover(f"sleep 20 > /dev/null 2>&1 & {TREE} sh job; exit $?")
        self.assertEqual(result, (125, b"", job_stopped(KEEPER_DIED)))
        self.assertEqual(self.living(), self.living("sleep", "20"))
        self.assertEqual(len(self.living()), 1)

    def test_a_child_that_had_already_exited_does_not_matter(self):
        leave_zombie = "import os, sys; os.waitid(os.P_PID, os.fork() or os._exit(0), os.WEXITED | os.WNOWAIT)"
        launch = f"exec python3 -c '{leave_zombie}; os.execv(sys.argv[1], sys.argv[1:])' {TREE} sh job"
        self.assertEqual(self.result_of_takeover(launch), (125, b"", job_stopped(KEEPER_DIED)))
        self.assertEqual(self.living(), [])

    def test_with_a_living_child_only_the_group_is_stopped(self):
        result = self.result_of_takeover(f"sleep 20 > /dev/null 2>&1 & exec {TREE} sh job")
        self.assertEqual(result, (123, b"", said(group_asked(KEEPER_DIED), ONLY_THE_GROUP)))
        self.assertEqual([len(self.living("sleep", n)) for n in ("20", "21", "22")], [1, 1, 0])

    def test_so_too_if_that_child_has_since_left_an_orphan(self):
        write("earlier", "echo $$ > parent; until [ -e keeper ]; do sleep 0.01; done; setsid sleep 20 &")
        script = self.start_two_sleepers(f"sh earlier > /dev/null 2>&1 & exec {TREE} sh job")
        parent, stranger = self.pid_in("parent"), self.started("sleep", "20")
        self.wait_until(lambda: not is_alive(parent))
        self.kill_keeper()
        self.assertEqual(self.finish(script), (123, b"", said(group_asked(KEEPER_DIED), ONLY_THE_GROUP)))
        self.assertTrue(is_alive(stranger))

    def test_a_worker_outside_the_group_gets_its_grace(self):
        job = f'{NAME_KEEPER}; setsid sh -c "$0" & wait'
        tether = self.start("--tree", "--grace", "1h", "sh", "-c", job, slow_saver("saver"))
        self.wait_for_child_of(self.pid_in("saver"), "sleep")
        self.kill_keeper()
        self.assertEqual(self.finish_job(tether), (125, b"", job_stopped(KEEPER_DIED)))
        self.assertEqual(read("result"), "saved\n")

    def test_during_the_grace_period(self):
        job = f"{NAME_KEEPER}; echo $$ > pid; setsid sh -c \"trap '' TERM; exec sleep 21\" & wait"
        tether = self.start("--tree", "--grace", "2s", "sh", "-c", job)
        keeper, leader, stubborn = self.watching_keeper(), self.pid_in("pid"), self.started("sleep", "21")
        self.writer.close()
        self.wait_until(lambda: not is_alive(leader))
        os.kill(keeper, signal.SIGKILL)
        code, _, errors = self.finish_job(tether)
        self.assertEqual(code, 125)
        self.assertTrue(errors.endswith(said(outlasted(stubborn, "sleep"), JOB_EMPTY)), errors)

    def test_at_any_moment_of_startup(self):
        for step in range(150):
            tether = self.start("--tree", "--grace", "1s", "sh", "-c", "setsid sleep 100 & exec sleep 100")
            kill_starting_keeper(tether, delay=step * 0.00005)
            code, _, errors = self.finish_job(tether)

            # One that starts or leaves the group just then may miss the request, but not the kill.
            rest = b"".join(line for line in errors.splitlines(True) if b"outlasted" not in line)
            self.assertIn((code, rest), [(125, said(KEEPER_DIED_FIRST)), (125, job_stopped(KEEPER_DIED))])


unittest.main()
