#!/usr/bin/env python3
"""A job is killed by a word in its command line, as `pkill -9 -f` does."""
import os
import signal
import string
import subprocess
import time
import unittest

from harness import PIPE, TETHER, Case, is_alive, read, write, write_program
from jobs import appender, slow_saver, stubborn_sleeper
from messages import GROUP_EMPTY, outlasted, said


def write_analysis(worker, *names):
    """Writes ./analysis, which waits for a worker of each name. They don't get its arguments."""
    write("worker", worker)
    starts = "".join(f'sh -c "$(cat worker)" {name} & ' for name in names)
    write_program("analysis", f"#!/bin/sh\n{starts}wait\n")


def read_unless_gone(path):
    try:
        return read(path)
    except (FileNotFoundError, ProcessLookupError):
        return ""


def descendants(pid):
    for child in read_unless_gone(f"/proc/{pid}/task/{pid}/children").split():
        yield int(child)
        yield from descendants(child)


def kill_by(word, script, order=list, pause=0):
    pids = [pid for pid in descendants(script.pid) if word in read_unless_gone(f"/proc/{pid}/cmdline")]
    assert pids, f"nothing matches {word!r}"
    for pid in order(pids):
        try:
            os.kill(pid, signal.SIGKILL)
        except ProcessLookupError:
            pass
        time.sleep(pause)


class KillByName(Case):
    def check_dead_within(self, seconds, pids):
        self.check_gone_within(seconds, lambda: list(filter(is_alive, pids)))

    def test_the_workers_stop_whichever_process_is_killed_first(self):
        write_analysis(appender("$0"), "first", "second")
        for order, pause in ((list, 0), (list, 0.05), (reversed, 0), (reversed, 0.05)):
            script = self.start_bash(f"{TETHER} ./analysis; exit $?")
            workers = [self.pid_in("first"), self.pid_in("second")]
            time.sleep(0.5)
            kill_by("analysis", script, order, pause)
            self.check_dead_within(2, workers)
            written = read("results")
            code, _, errors = self.finish(script)
            self.assertEqual((code, errors.count(b"tether: cleanup finished")), (137, 1))
            self.assertEqual(read("results"), written)
            os.remove("first")
            os.remove("second")

    def test_a_kill_by_an_argument_leaves_a_worker_its_grace(self):
        write_analysis(slow_saver("$0", seconds=1), "saver")
        script = self.start_bash(f"{TETHER} --grace 5s ./analysis sample42; exit $?")
        saver = self.pid_in("saver")
        self.wait_for_child_of(saver, "sleep")
        kill_by("sample42", script)
        self.check_dead_within(5, [saver])
        self.assertNotIn(b"outlasted", self.finish(script)[2])
        self.assertEqual(read("result"), "saved\n")

    def test_a_worker_that_ignores_the_request_is_killed_and_named(self):
        write_analysis(stubborn_sleeper("$0"), "stubborn")
        script = self.start_bash(f"{TETHER} --grace 1s ./analysis; exit $?")
        stubborn = self.pid_in("stubborn")
        kill_by("analysis", script)
        time.sleep(0.5)
        self.assertTrue(is_alive(stubborn))
        self.check_dead_within(3.5, [stubborn])
        self.assertIn(said(outlasted(stubborn, "sleep"), GROUP_EMPTY), self.finish(script)[2])

    def test_the_script_s_other_job_runs_on(self):
        write_analysis(appender("$0"), "first", "second")
        other = "sh -c 'echo $$ > pid; until [ -e go ]; do sleep 0.01; done; echo other'"
        script = self.start_bash(f"{TETHER} ./analysis & {TETHER} {other}; exit $?")
        workers = [self.pid_in("first"), self.pid_in("second")]
        self.pid_in("pid")
        kill_by("analysis", script)
        self.check_dead_within(2, workers)
        write("go", "")
        self.assertEqual(self.finish(script)[:2], (0, b"other\n"))

    def test_any_pattern_that_does_not_fit_the_keeper_s_name(self):
        # Where a pattern matches, so does each of its characters. None of these is in `tee`.
        job = f"{TETHER} sh -c 'exec 3<&0; tee <&3 & echo $! > worker; echo $$ > pid; wait'"
        pipes = {"stdin": subprocess.PIPE, "stderr": subprocess.PIPE}
        for word in sorted(set(string.printable) - set("tether-keeper")):
            script = subprocess.Popen(["bash", "-c", f'{PIPE}; {job} "$0"; exit $?', word], **pipes)
            worker = self.pid_in("worker")
            self.wait_for_child_of(self.pid_in("pid"), "tee")
            kill_by(word, script)
            self.check_dead_within(5, [worker])
            self.assertIn(b"tether: cleanup finished", self.finish(script)[2])
            os.remove("worker")
            os.remove("pid")


unittest.main()
