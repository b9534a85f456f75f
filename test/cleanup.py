#!/usr/bin/env python3
"""What the cleanup does to awkward jobs."""
import ctypes
import os
import signal
import subprocess
import sys
import time
import unittest

from harness import CLOSE_ON_GO, TETHER, Case, is_alive, is_asleep_as, read, status_field, write
from jobs import slow_saver, stubborn_sleeper
from messages import GROUP_EMPTY, PIPE_CLOSED, group_asked, outlasted, said


class Cleanup(Case):
    def cut(self, tether):
        """Closes the pipe, expects a finished cleanup, and returns what the tether said."""
        self.writer.close()
        code, _, errors = self.finish(tether)
        self.assertEqual(code, 124, errors)
        self.assertTrue(errors.endswith(said(GROUP_EMPTY)), errors)
        return errors

    def test_a_job_finishes_writing_and_is_not_kept_waiting(self):
        tether = self.start("--grace", "1h", "sh", "-c", slow_saver("pid"))
        self.wait_for_child_of(self.pid_in("pid"), "sleep")
        self.cut(tether)
        self.assertEqual(read("result"), "saved\n")

    def test_a_worker_keeps_its_grace_after_the_leader_dies(self):
        tether = self.start("--grace", "1h", "sh", "-c", 'sh -c "$0" & wait', slow_saver("pid"))
        self.wait_for_child_of(self.pid_in("pid"), "sleep")
        self.cut(tether)
        self.assertEqual(read("result"), "saved\n")

    def test_a_suspended_job_is_woken_to_finish_writing(self):
        tether = self.start("--grace", "1h", "sh", "-c", slow_saver("pid"))
        pid = self.pid_in("pid")
        self.wait_for_child_of(pid, "sleep")
        self.suspend(pid, send=os.killpg)
        self.cut(tether)
        self.assertEqual(read("result"), "saved\n")

    def check_killed_after_grace(self, *command, is_ready=lambda pid: True):
        tether = self.start("--grace", "500ms", *command)
        pid = self.pid_in("pid")
        self.wait_until(lambda: is_ready(pid))
        start = time.monotonic()
        errors = self.cut(tether)
        self.assertGreaterEqual(time.monotonic() - start, 0.5)
        self.assertRegex(errors, rb"tether: %d \(.*\) outlasted the grace period\n" % pid)
        self.assertIsNone(status_field(pid, "State"))
        return errors

    def test_a_job_that_ignores_the_request(self):
        self.check_killed_after_grace("sh", "-c", stubborn_sleeper("pid"))

    def test_the_grace_period_is_10_s_by_default(self):
        job = """sh -c 'trap "" TERM; exec sleep 20'"""
        script = self.start_bash(f"{TETHER} {job} & {CLOSE_ON_GO}; wait $!")
        sleep = self.started("sleep", "20")
        start = time.monotonic()
        write("go", "")
        self.wait_until(lambda: not is_alive(sleep))
        self.assertGreaterEqual(time.monotonic() - start, 10)
        report = said(group_asked(PIPE_CLOSED), outlasted(sleep, "sleep"), GROUP_EMPTY)
        self.assertEqual(self.finish_job(script), (124, b"", report))

    def test_a_job_that_suspends_itself_again(self):
        job = "trap '' TERM; echo $$ > pid; while :; do kill -STOP $$; done"
        self.check_killed_after_grace("sh", "-c", job)

    def test_a_command_that_leaves_its_group_is_asked_once_and_killed(self):
        # The wakeup file gets the number of each signal as it's delivered. The handler also has to
        # run, which it may not if the job is resumed first, and the signal comes as `sleep` begins.
        job = """if True:
            import os, signal, time
            signal.set_wakeup_fd(os.open("signals", os.O_WRONLY | os.O_CREAT | os.O_NONBLOCK))
            signal.signal(signal.SIGTERM, lambda *_: print("asked", file=open("result", "a"), flush=True))
            os.setpgid(0, os.getppid())
            print(os.getpid(), file=open("pid", "w"), flush=True)
            os.kill(os.getpid(), signal.SIGSTOP)
            time.sleep(100)
        """
        for options in ([], ["--tree"]):
            tether = self.start(*options, "--grace", "2s", sys.executable, "-c", job)
            pid = self.pid_in("pid")
            self.wait_for_state("T", pid)
            tether.terminate()
            code, _, errors = self.finish(tether)
            self.assertEqual((code, read("signals"), is_alive(pid)), (-signal.SIGTERM, chr(signal.SIGTERM), False))
            self.assertEqual(read("result"), "asked\n")
            self.assertRegex(errors, rb"%d \(.*\) outlasted the grace period\ntether: cleanup finished.*\n$" % pid)
            os.remove("pid")
            os.remove("signals")
            os.remove("result")

    def test_a_name_that_poses_as_a_zombie(self):
        job = r"trap '' TERM; printf 'a) Z 1 1\n\033\377' > /proc/self/comm; echo $$ > pid; sleep 100; :"
        errors = self.check_killed_after_grace("sh", "-c", job)
        self.assertNotIn(b"\033", errors)
        self.assertTrue(all(line.startswith(b"tether: ") for line in errors.splitlines()), errors)

    def test_a_zombie_whose_threads_still_run(self):
        job = """if True:
            import ctypes, os, signal, threading, time
            signal.signal(signal.SIGTERM, signal.SIG_IGN)
            threading.Thread(target=time.sleep, args=[100]).start()
            print(os.getpid(), file=open("pid", "w"), flush=True)
            ctypes.CDLL(None).pthread_exit(None)
        """
        is_zombie = lambda pid: status_field(pid, "State") == "Z"
        self.check_killed_after_grace(sys.executable, "-c", job, is_ready=is_zombie)

    def test_a_zombie_that_a_debugger_has_yet_to_let_go(self):
        # Until its tracer has waited for it, a dead process can't be reaped by its parent.
        tether = self.start("--grace", "100ms", "sh", "-c", "echo $$ > pid; exec sleep 100")
        pid = self.pid_in("pid")
        ptrace_seize = 0x4206
        if ctypes.CDLL(None).ptrace(ptrace_seize, pid, None, None) != 0:
            self.cut(tether)
            self.skipTest("this system allows no debuggers")
        self.addCleanup(os.waitpid, pid, os.WNOHANG)
        self.cut(tether)

    def test_a_job_that_keeps_changing_its_pid_gets_its_grace(self):
        # Each process forks and exits at once, so a scan of /proc seldom finds one alive.
        job = """if True:
            import os, signal
            signal.signal(signal.SIGTERM, signal.SIG_IGN)
            print(os.getpid(), file=open("pid", "w"), flush=True)
            for _ in range(400):
                if os.fork():
                    os._exit(0)
            print("saved", file=open("result", "w"), flush=True)
        """
        self.assertEqual(self.tether("--linger", "0s", "--grace", "1h", sys.executable, "-c", job)[0], 122)
        self.assertEqual(read("result"), "saved\n")

    def test_a_large_group(self):
        job = "trap '' TERM; for n in $(seq 300); do sleep 100 & echo $! >> all; done; echo $$ > pid; wait"
        self.check_killed_after_grace("sh", "-c", job)
        self.assertFalse(any(is_alive(pid) for pid in read("all").split()))

    def test_strangers_get_no_signal(self):
        # A signal that's blocked stays pending, where it can be seen.
        block_all = lambda: signal.pthread_sigmask(signal.SIG_BLOCK, signal.valid_signals())
        with subprocess.Popen(["sleep", "100"], preexec_fn=block_all) as stranger:
            try:
                self.check_killed_after_grace("sh", "-c", stubborn_sleeper("pid"))
                self.assertTrue(is_alive(stranger.pid))
                self.assertEqual(int(status_field(stranger.pid, "ShdPnd"), 16), 0)
            finally:
                stranger.kill()

    def test_a_full_standard_error_does_not_delay_the_kill(self):
        tether = self.start("--grace", "100ms", "sh", "-c", "trap '' TERM; echo $$ > pid; exec yes >&2")
        pid = self.pid_in("pid")
        self.wait_until(lambda: is_asleep_as(pid, "yes"))
        self.writer.close()
        self.wait_until(lambda: not is_alive(pid))
        self.cut(tether)

    def test_a_closed_standard_error_does_not_either(self):
        reader, writer = os.pipe()
        os.close(reader)
        tether = self.start("--grace", "100ms", "sh", "-c", stubborn_sleeper("pid"), stderr=writer)
        os.close(writer)
        pid = self.pid_in("pid")
        self.writer.close()
        self.assertEqual(self.finish(tether)[0], 124)
        self.assertFalse(is_alive(pid))

    def test_the_pipe_is_watched_while_leftovers_linger(self):
        tether = self.start("--linger", "1h", "sh", "-c", "sleep 100 & echo $! > worker; echo $$ > pid")
        leader, worker = self.pid_in("pid"), self.pid_in("worker")

        # The leader stays a zombie, so that its group's ID can't pass to a stranger.
        self.wait_for_state("Z", leader)
        time.sleep(0.2)
        self.assertEqual(status_field(leader, "State"), "Z")
        self.cut(tether)
        self.assertFalse(is_alive(worker))


unittest.main()
