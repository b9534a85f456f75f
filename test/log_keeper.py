#!/usr/bin/env python3
"""With --log, the keeper itself is killed."""
import ctypes
import glob
import os
import signal
import subprocess
import time
import unittest

from harness import (
    LOGGED, PATIENCE, Case, is_alive, keeper_of, kill_starting_keeper, log_entries, logged, read, texts_in,
)
from jobs import NAME_KEEPER
from messages import (
    GROUP_EMPTY, JOB_EMPTY, KEEPER_DIED, KEEPER_DIED_FIRST, ONLY_THE_GROUP, PIPE_CLOSED, group_asked, job_asked,
    texts_said,
)

PTRACE_SEIZE, WAIT_FOR_THREADS = 0x4206, 0x40000000


class LogKeeper(Case):
    def log_after_takeover(self, launch):
        """Returns the script's status, and the log's texts."""
        script = self.start_two_sleepers(launch)
        front = self.kill_keeper()
        code = self.finish(script)[0]
        self.assertEqual({pid for _, pid, _ in log_entries(read("jobs.log"))}, {front})
        return code, logged()

    def test_a_group(self):
        result = self.log_after_takeover(f"{LOGGED} sh job & wait $!")
        self.assertEqual(result, (125, ["started sh", group_asked(KEEPER_DIED), GROUP_EMPTY, "ended"]))

    def test_a_tree(self):
        result = self.log_after_takeover(f"{LOGGED} --tree sh job & wait $!")
        self.assertEqual(result, (125, ["started sh", job_asked(KEEPER_DIED), JOB_EMPTY, "ended"]))
        self.assertEqual(self.living(), [])

    def test_a_tree_that_is_left_running_has_not_ended(self):
        result = self.log_after_takeover(f"sleep 20 > /dev/null 2>&1 & exec {LOGGED} --tree sh job")
        self.assertEqual(result, (123, ["started sh", group_asked(KEEPER_DIED), ONLY_THE_GROUP]))

    def test_during_the_grace_period(self):
        job = f"{NAME_KEEPER}; trap '' TERM; sleep 21 & wait"
        tether = self.start("--log", "jobs.log", "--grace", "1h", "sh", "-c", job)
        keeper, sleep = self.watching_keeper(), self.started("sleep", "21")
        self.writer.close()
        self.wait_until(lambda: logged() == ["started sh", group_asked(PIPE_CLOSED)])
        os.kill(keeper, signal.SIGKILL)
        self.wait_until(lambda: logged() == ["started sh", group_asked(PIPE_CLOSED), group_asked(KEEPER_DIED)])
        os.kill(sleep, signal.SIGKILL)
        self.assertEqual((self.finish_job(tether)[0], logged()[3:]), (125, [GROUP_EMPTY, "ended"]))

    def test_a_stream_stays_open(self):
        os.mkfifo("fifo")
        with os.fdopen(os.open("fifo", os.O_RDONLY | os.O_NONBLOCK)) as log:
            tether = self.start("--log", "fifo", "sh", "-c", f"{NAME_KEEPER}; exec sleep 21")
            self.kill_keeper()
            os.set_blocking(log.fileno(), True)
            self.assertEqual(texts_in(log.read()), ["started sh", group_asked(KEEPER_DIED), GROUP_EMPTY, "ended"])
        self.assertEqual(self.finish_job(tether)[0], 125)

    def test_a_full_standard_error_does_not_hold_up_the_log(self):
        tether = self.start("--log", "jobs.log", "sh", "-c", f"{NAME_KEEPER}; exec yes >&2")
        keeper, yes = self.watching_keeper(), self.started("yes")
        self.wait_for_state("S", yes)
        self.writer.close()
        self.wait_until(lambda: "ended" in logged())
        os.kill(keeper, signal.SIGKILL)
        self.assertEqual(self.finish_job(tether)[0], 124)
        self.assertEqual(logged(), ["started sh", group_asked(PIPE_CLOSED), GROUP_EMPTY, "ended"])

    def test_at_any_moment_of_startup(self):
        for step in range(300):
            options = ["--log", f"{step}.log", "--grace", "1s", *["--tree"] * (step % 2)]
            with open("errors", "wb") as errors:
                job = ("sh", "-c", f": > {step}.ran; exec sleep 100")
                tether = self.start(*options, *job, stdout=subprocess.DEVNULL, stderr=errors)
            kill_starting_keeper(tether, delay=step * 0.000025)
            code = tether.wait(PATIENCE)
            report = texts_said(read("errors").encode())
            rest = report + ["ended"] * (code == 125)

            # `started` is lost if the keeper dies just before writing it.
            allowed = [[]] if report[0] == KEEPER_DIED_FIRST else [["started sh", *rest], rest]
            if not os.path.exists(f"{step}.ran"):
                allowed.append([])
            self.assertIn(logged(f"{step}.log"), allowed)

    def test_one_that_is_slow_to_die_as_it_starts_the_command(self):
        """The command passes to the front before the keeper's end shows. Tracing widens that gap."""
        for step in range(20):
            job = ("sh", "-c", f"echo $$ > {step}.pid; exec sleep 100")
            tether = self.start("--log", f"{step}.log", *["--tree"] * (step % 2), *job)
            keeper = keeper_of(tether)
            while not any(map(read, glob.glob(f"/proc/{keeper}/task/*/children"))):
                self.assertIsNone(tether.poll())
            os.kill(keeper, signal.SIGSTOP)
            command = self.pid_in(f"{step}.pid")
            self.wait_for_state("T", keeper)

            # A traced thread isn't gone until its tracer has waited for it. The first goes last.
            threads = sorted(map(int, os.listdir(f"/proc/{keeper}/task")), key=lambda thread: thread == keeper)
            if any(ctypes.CDLL(None).ptrace(PTRACE_SEIZE, thread, None, None) for thread in threads):
                self.skipTest("tracing isn't allowed")
            os.kill(keeper, signal.SIGKILL)
            self.wait_until(lambda: not is_alive(command))
            time.sleep(0.05)
            for thread in threads:
                os.waitpid(thread, WAIT_FOR_THREADS)

            code, _, errors = self.finish_job(tether)
            rest = texts_said(errors) + ["ended"] * (code == 125)
            self.assertIn(logged(f"{step}.log"), [["started sh", *rest], rest])


unittest.main()
