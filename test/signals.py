#!/usr/bin/env python3
"""Signals that are sent to the tether."""
import itertools
import os
import signal
import subprocess
import time
import unittest

from harness import CLOSE_ON_GO, TETHER, Case, is_alive, keeper_of, read, status_field, status_for, write
from jobs import NAME_KEEPER
from messages import group_stopped

STOP_SIGNALS = (signal.SIGTERM, signal.SIGINT, signal.SIGHUP, signal.SIGQUIT, signal.SIGXCPU, signal.SIGRTMAX)

# It takes until the file `go` appears to save its work.
JOB = """
trap 'echo $$ > asked; until [ -e go ]; do sleep 0.01; done; echo saved; exit 0' TERM
echo $$ > pid; sleep 100 & wait
"""

# That job is the worker of a command that exits with the code in the file `exit`.
LEADER = f'{NAME_KEEPER}; sh -c "$0" & until [ -s exit ]; do sleep 0.01; done; exit $(cat exit)'
WITH_WORKER = ("--linger", "0s", "--grace", "1h", "sh", "-c", LEADER, JOB)


def handling(action):
    return lambda: [signal.signal(number, action) for number in STOP_SIGNALS]


class Signals(Case):
    def test_a_stop_signal_cleans_up_and_a_second_does_not_cut_that_short(self):
        for number in STOP_SIGNALS:
            tether = self.start("--grace", "1h", "sh", "-c", JOB, preexec_fn=handling(signal.SIG_DFL))
            self.wait_for_child_of(self.pid_in("pid"), "sleep")
            tether.send_signal(number)
            pid = self.pid_in("asked")
            time.sleep(0.25)
            for again in STOP_SIGNALS:
                tether.send_signal(again)
            time.sleep(0.05)
            write("go", "")
            code, output, errors = self.finish(tether)
            self.assertEqual((code, output), (status_for(number), b"saved\n"))
            self.assertIn(b"the tether got " + number.name.replace("RTMAX", "RT30").encode(), errors)
            self.assertFalse(is_alive(pid))
            for name in ("pid", "asked", "go"):
                os.remove(name)

    def test_ctrl_c_while_leftovers_are_being_stopped(self):
        tether = self.start(*WITH_WORKER, preexec_fn=handling(signal.SIG_DFL))
        self.wait_for_child_of(self.pid_in("pid"), "sleep")
        write("exit", "0\n")
        self.pid_in("asked")
        tether.send_signal(signal.SIGINT)
        write("go", "")
        self.assertEqual(self.finish(tether)[:2], (-signal.SIGINT, b"saved\n"))

    def test_a_stop_signal_counts_in_any_cleanup_unless_it_is_ignored(self):
        causes = {
            122: lambda: write("exit", "0\n"),
            4: lambda: write("exit", "4\n"),
            124: lambda: script.kill(),
            125: lambda: os.kill(keeper, signal.SIGKILL),
        }

        # The worker would inherit an ignored SIGTERM, and so couldn't say that it had been asked.
        settings = [(number, signal.SIG_DFL) for number in STOP_SIGNALS]
        settings += [(number, signal.SIG_IGN) for number in STOP_SIGNALS if number != signal.SIGTERM]
        for usual, (number, action) in itertools.product(causes, settings):
            with subprocess.Popen(["cat"], stdin=subprocess.PIPE) as script:
                set_action = lambda: signal.signal(number, action)
                tether = self.start("--script", str(script.pid), *WITH_WORKER, preexec_fn=set_action)
                self.wait_for_child_of(self.pid_in("pid"), "sleep")
                keeper = self.watching_keeper()
                causes[usual]()
                self.pid_in("asked")
                tether.send_signal(number)
                write("go", "")
                result = self.finish(tether)[:2]
            for name in os.listdir():
                os.remove(name)
            with self.subTest(usual=usual, signal=number.name, action=action.name):
                self.assertEqual(result, (usual if action == signal.SIG_IGN else status_for(number), b"saved\n"))

    def test_ignored_signals_stay_ignored(self):
        job = "echo $$ > pid; exec cat"
        tether = self.start("sh", "-c", job, stdin=subprocess.PIPE, preexec_fn=handling(signal.SIG_IGN))
        self.pid_in("pid")
        for number in STOP_SIGNALS:
            tether.send_signal(number)
        time.sleep(0.2)
        self.assertEqual(self.finish(tether, b"on"), (0, b"on", b""))

    def test_an_ignored_signal_counts_if_it_is_sent_to_the_keeper(self):
        job = "sh -c 'echo $PPID > keeper; exec sleep 20' 2> errors"
        script = self.start_bash(f"trap '' HUP; {TETHER} {job} & echo $! > front; wait $!")
        front, keeper, sleep = self.pid_in("front"), self.pid_in("keeper"), self.started("sleep", "20")
        os.kill(front, signal.SIGHUP)
        time.sleep(0.5)
        self.assertTrue(is_alive(sleep))
        os.kill(keeper, signal.SIGHUP)
        self.assertEqual(self.finish_job(script)[0], 129)
        self.assertEqual(read("errors").encode(), group_stopped("the tether got SIGHUP"))

    def test_the_command_does_not_inherit_an_ignored_sighup_or_sigpipe(self):
        for name, status in (("HUP", 129), ("PIPE", 141)):
            result = self.bash(f"trap '' HUP PIPE; {TETHER} sh -c 'kill -{name} $$; echo on'; exit $?")
            self.assertEqual(result[:2], (status, b""))

    def test_env_lets_a_job_hear_a_sigterm_that_its_script_ignores(self):
        write("saver", "trap 'echo saved; exit' TERM; echo $$ > pid; sleep 100 & wait")
        job = f"{TETHER} --grace 1s env --default-signal=TERM sh saver"
        script = self.start_bash(f"trap '' TERM; {job} & {CLOSE_ON_GO}; wait $!")
        self.wait_for_child_of(self.pid_in("pid"), "sleep")
        write("go", "")
        self.assertEqual(self.finish(script)[:2], (124, b"saved\n"))

    def test_sigusr1_reaches_the_command_alone(self):
        job = "trap 'echo $$ > got' USR1; sleep 100 & echo $! > worker; wait; wait"
        tether = self.start("sh", "-c", job)
        worker = self.pid_in("worker")
        tether.send_signal(signal.SIGUSR1)
        self.pid_in("got")
        self.assertTrue(is_alive(worker))
        self.writer.close()
        self.assertEqual(self.finish(tether)[0], 124)

    def test_sigusr2_reaches_the_command_alone(self):
        job = """sh -c 'trap "echo got" USR2; (sleep 1; echo worker) & wait; wait'"""
        script = self.start_bash(f"{TETHER} {job} & echo $! > front; wait $!")
        front = self.pid_in("front")
        self.started("sleep", "1")
        os.kill(front, signal.SIGUSR2)
        self.assertEqual(self.finish_job(script), (0, b"got\nworker\n", b""))

    def test_a_user_signal_at_the_end_of_a_run_does_not_change_the_status(self):
        results = set()
        for _ in range(100):
            tether = self.start("sh", "-c", "trap '' USR1; echo; sleep 0.01")
            tether.stdout.readline()
            while tether.poll() is None:
                tether.send_signal(signal.SIGUSR1)
                time.sleep(0.00001)
            results.add(self.finish(tether))
        self.assertEqual(results, {(0, b"", b"")})

    def test_a_quit_that_reaches_a_starting_keeper(self):
        results = set()
        for step in range(150):
            tether = self.start("sleep", "100", preexec_fn=handling(signal.SIG_DFL))
            keeper_of(tether)
            time.sleep(step * 0.00002)
            tether.send_signal(signal.SIGQUIT)
            results.add(self.finish(tether)[0])
        self.assertEqual(results, {131})

    def test_the_command_starts_with_no_signal_blocked_or_ignored(self):
        _, output, _ = self.tether("grep", "^Sig[BI]", "/proc/self/status", preexec_fn=handling(signal.SIG_DFL))
        self.assertEqual(output, b"SigBlk:\t0000000000000000\nSigIgn:\t0000000000000000\n")

    def test_a_script_that_ignores_its_children_still_gets_the_status(self):
        ignore = lambda: signal.signal(signal.SIGCHLD, signal.SIG_IGN)
        self.assertEqual(self.tether("sh", "-c", "exit 7", preexec_fn=ignore), (7, b"", b""))

    def test_orphans_are_reaped_while_the_job_runs(self):
        job = "for n in $(seq 50); do (true & echo $! >> orphans); done; echo $$ > pid; exec cat"
        tether = self.start("sh", "-c", job, stdin=subprocess.PIPE)
        self.pid_in("pid")
        self.wait_until(lambda: not any(status_field(pid, "State") for pid in read("orphans").split()))
        self.assertEqual(self.finish(tether, b""), (0, b"", b""))


unittest.main()
