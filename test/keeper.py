#!/usr/bin/env python3
"""The keeper itself is killed."""
import os
import select
import signal
import unittest

from harness import PATIENCE, TETHER, Case, is_alive, is_asleep_as, kill_starting_keeper, read, write
from jobs import NAME_KEEPER, slow_saver, stubborn_sleeper
from messages import GROUP_LOST, KEEPER_DIED, KEEPER_DIED_FIRST, group_stopped, outlasted, said

START = f"{NAME_KEEPER}; echo $$ > pid"


class Keeper(Case):
    def test_it_is_not_taken_for_the_command_s_death(self):
        tether = self.start("sh", "-c", f"{START}; exec sleep 100")
        self.kill_keeper()
        self.assertEqual(self.finish(tether), (125, b"", group_stopped(KEEPER_DIED)))

    def test_an_alarm_does_not_cost_the_job_its_grace(self):
        tether = self.start("--grace", "1h", "sh", "-c", f"{START}; {slow_saver('saver')}")
        self.wait_for_child_of(self.pid_in("saver"), "sleep")
        os.kill(self.watching_keeper(), signal.SIGALRM)
        code, _, errors = self.finish(tether)
        self.assertEqual(code, -signal.SIGALRM, errors)
        self.assertEqual(read("result"), "saved\n")

    def test_a_worker_gets_its_grace_and_one_that_ignores_it_is_killed(self):
        job = f'{START}; sh -c "$0" & sh -c "$1" & wait'
        tether = self.start("--grace", "2s", "sh", "-c", job, slow_saver("saver"), stubborn_sleeper("stubborn"))
        saver, stubborn = self.pid_in("saver"), self.pid_in("stubborn")
        self.wait_for_child_of(saver, "sleep")
        self.kill_keeper()
        code, _, errors = self.finish(tether)
        self.assertEqual((code, read("result")), (125, "saved\n"))
        self.assertIn(said(outlasted(stubborn, "sleep")), errors)
        self.assertFalse(is_alive(saver) or is_alive(stubborn))

    def test_a_suspended_worker_that_saves_on_sighup_too(self):
        saver = "trap 'echo saved > result; exit' HUP TERM; echo $$ > saver; sleep 100 & wait"
        tether = self.start("sh", "-c", f'{START}; sh -c "$0" & wait', saver)
        keeper, pid = self.watching_keeper(), self.pid_in("saver")
        self.wait_for_child_of(pid, "sleep")
        self.suspend(pid)
        os.kill(keeper, signal.SIGKILL)
        self.assertEqual((self.finish(tether), read("result")), ((125, b"", group_stopped(KEEPER_DIED)), "saved\n"))

    def test_during_the_grace_period(self):
        tether = self.start("--grace", "2s", "sh", "-c", f'{START}; sh -c "$0" & wait', stubborn_sleeper("stubborn"))
        keeper, leader, stubborn = self.watching_keeper(), self.pid_in("pid"), self.pid_in("stubborn")
        self.writer.close()
        self.wait_until(lambda: not is_alive(leader))
        os.kill(keeper, signal.SIGKILL)
        self.assertEqual(self.finish(tether)[0], 125)
        self.assertFalse(is_alive(stubborn))

    def test_escapees_and_the_script_s_other_jobs_get_no_signal(self):
        stranger = "setsid sh -c 'echo $$ > $0; exec sleep 100' {} > /dev/null 2>&1 &".format
        write("job", f"({stranger('escapee')}); {START}; sleep 100 & echo $! > worker; wait")
        script = self.start_bash(f"{stranger('earlier')} exec {TETHER} sh job")
        strangers, worker = [self.pid_in("escapee"), self.pid_in("earlier")], self.pid_in("worker")
        keeper, leader = self.watching_keeper(), self.pid_in("pid")

        # The front wakes to find the keeper and the leader both dead, and mustn't reap the leader.
        self.suspend(script.pid)
        os.kill(keeper, signal.SIGKILL)
        self.wait_for_state("Z", leader)
        script.send_signal(signal.SIGCONT)
        self.assertEqual(self.finish(script), (125, b"", group_stopped(KEEPER_DIED)))
        self.assertFalse(is_alive(worker))
        self.assertTrue(all(map(is_alive, strangers)))

    def test_at_any_moment_of_startup(self):
        endings = [(125, said(KEEPER_DIED_FIRST)), (125, group_stopped(KEEPER_DIED)), (123, said(GROUP_LOST))]
        for step in range(150):
            with open("errors", "wb") as errors:
                tether = self.start("sh", "-c", "sleep 2 & exec sleep 100", stderr=errors)
            kill_starting_keeper(tether, delay=step * 0.00005)
            result = (tether.wait(PATIENCE), read("errors").encode())
            self.assertIn(result, endings)

            # Each member holds standard output, so that's at its end unless the tether said 123.
            if result[0] != 123:
                self.assertTrue(select.select([tether.stdout], [], [], 1)[0])
            self.finish(tether)

    def test_once_the_run_is_over_the_status_stands(self):
        # The job fills standard error, so the keeper is stuck at its first message.
        tether = self.start("sh", "-c", f"{START}; exec yes >&2")
        pid = self.pid_in("pid")
        keeper = self.watching_keeper()
        self.wait_until(lambda: is_asleep_as(pid, "yes"))
        self.writer.close()
        self.wait_for_state(None, pid)
        self.wait_for_state("S", keeper)
        os.kill(keeper, signal.SIGKILL)
        self.assertEqual(self.finish(tether)[0], 124)


unittest.main()
