#!/usr/bin/env python3
"""A suspended member hears the request to stop before it does any more work, and still saves."""
import glob
import itertools
import os
import random
import signal
import sys
import tempfile
import time
import unittest

from harness import Case, children_of, collect_saves, keeper_of, write, write_program
from jobs import WRITER

MANY = "for i in 1 2 3 4 5 6 7 8; do timeout 20 ./writer & done; wait"

# Each runs the script NEXT, and dies at once when it's asked to stop.
LAYERS = (
    "sh NEXT & wait",
    "setsid sh NEXT & wait",
    "timeout 100 sh NEXT & wait",
    "exec bash -c 'set -m; sh NEXT & exec sleep 100'",
)

# Beside other scripts, Linux can take over a second to finish a process's exit. So the grace period
# is long, and a poller's later sleeps are longer still. slow/ has the same tests with tight times.
GRACE, LATER_SLEEP = ("1s", 2) if "TIGHT_TIMES" in os.environ else ("20s", 100)

POLL_PY = f"""
import os, signal, sys, time
def save(*_):
    open(f"saved.{{os.getpid()}}", "w").close()
    sys.exit()
signal.signal(signal.SIGTERM, save)
print(os.getpid(), file=open("pids", "a"), flush=True)
time.sleep(2)
while True: time.sleep({LATER_SLEEP})
"""


class OtherGroups(Case):
    """With --tree, workers in other groups save, though a parent's death could bring them SIGHUP."""

    def setUp(self):
        super().setUp()
        write_program("writer", WRITER)

    def test_workers_under_set_m(self):
        job = "set -m; for i in 1 2 3 4 5 6 7 8; do ./writer & done; sleep 20"
        for _ in range(20):
            tether = self.start("--tree", "bash", "-c", job)
            self.suspend(*self.pids_listed(8))
            tether.terminate()
            self.assertEqual((self.finish_job(tether)[0], collect_saves()), (-signal.SIGTERM, 8))

    def check_saved_when_the_pipe_closes(self, *command):
        write("many", MANY)
        for _ in range(20):
            reader, writer = os.pipe()
            with open(reader), open(writer, "w"):
                tether = self.start("--tree", *command, fd=reader, pass_fds=[reader])
                self.suspend(*self.pids_listed(8))
            self.assertEqual((self.finish_job(tether)[0], collect_saves()), (124, 8))

    def test_workers_under_timeout(self):
        self.check_saved_when_the_pipe_closes("sh", "many")

    def test_workers_under_timeout_in_another_session(self):
        self.check_saved_when_the_pipe_closes("sh", "-c", "setsid sh many & wait")

    def test_a_worker_whose_parent_has_since_made_a_session(self):
        for _ in range(20):
            tether = self.start("--tree", "sh", "-c", "sh -c './writer & exec setsid sleep 100' & wait")
            self.started("sleep", "100")
            self.suspend(*self.pids_listed(1))
            tether.terminate()
            self.assertEqual((self.finish_job(tether)[0], collect_saves()), (-signal.SIGTERM, 1))

    def test_workers_whose_parent_outlives_the_keeper(self):
        write("many", MANY)
        for _ in range(20):
            tether = self.start("--tree", "sh", "-c", "sh many & wait")
            self.suspend(*self.pids_listed(8))
            os.kill(keeper_of(tether), signal.SIGKILL)
            self.assertEqual((self.finish_job(tether)[0], collect_saves()), (125, 8))

    def test_every_worker_saves_however_it_is_nested_and_whoever_is_suspended(self):
        draw = random.Random(1)
        for layers in itertools.product(LAYERS, repeat=3):
            for depth, layer in enumerate(layers):
                write(f"layer{depth}", layer.replace("NEXT", f"layer{depth + 1}"))
            write("layer3", "for n in 1 2 3 4; do ./writer & done; wait")
            tether = self.start("--tree", "sh", "layer0")
            writers = self.pids_listed(4)
            wrappers = self.living("timeout") + [pid for n in "0123" for pid in self.living("sh", f"layer{n}")]
            self.suspend(*writers[: draw.randint(1, 4)], *[pid for pid in wrappers if draw.random() < 0.3])
            tether.terminate()
            result = (self.finish_job(tether)[0], collect_saves())
            with self.subTest(layers):
                self.assertEqual(result, (-signal.SIGTERM, 4))


class Batch(Case):
    """Runs several tethers at once, each with a folder and a pipe of its own."""

    def start_batch(self, size, *arguments):
        self.batch, self.pipes = {}, []
        for _ in range(size):
            folder, (reader, writer) = tempfile.mkdtemp(dir="."), os.pipe()
            self.pipes.append(open(writer, "w"))
            self.addCleanup(self.pipes[-1].close)
            self.batch[folder] = self.start("--grace", GRACE, *arguments, fd=reader, pass_fds=[reader], cwd=folder)
            os.close(reader)

    def cancel_batch(self, by_signal=False):
        """Cancels them in turn, so that a member that's resumed has a free core to run on."""
        for tether, pipe in zip(self.batch.values(), self.pipes):
            tether.terminate() if by_signal else pipe.close()
            time.sleep(0.05)

    def listed(self, count):
        """Waits for each job to list that many processes, and returns them all."""
        return [pid for folder in self.batch for pid in self.pids_listed(count, folder)]

    def suspend_asleep(self, pids, send=os.kill):
        self.wait_for_state("S", *pids)
        self.suspend(*pids, send=send)

    def check_each(self, status, pattern, count):
        """Expects each job to end within its grace period, with that many files that match."""
        found, all_errors = [], b""
        for folder, tether in self.batch.items():
            code, _, errors = self.finish(tether)
            found.append((code, len(glob.glob(f"{folder}/{pattern}")), b"outlasted" in errors))
            all_errors += errors
        self.assertEqual(found, [(status, count, False)] * len(found), "\n" + all_errors.decode())


class Pollers(Batch):
    """Each is suspended until its sleep is over. It misses a request that comes as the next begins."""

    def setUp(self):
        super().setUp()
        write("poll.py", POLL_PY)
        write("poll.sh", WRITER.replace("while :; do sleep 0.1", f"sleep 2; while :; do sleep {LATER_SLEEP}"))

    def test_one_worker(self):
        for options in ([], ["--tree"]):
            self.start_batch(16, *options, sys.executable, "../poll.py")
            self.suspend_asleep(self.listed(1))
            time.sleep(2.2)
            self.cancel_batch()
            self.check_each(124, "saved.*", 1)

    def test_eight_workers(self):
        job = 'for i in 1 2 3 4 5 6 7 8; do "$0" ../poll.py & done; wait'
        for options in ([], ["--tree"]) * 2:
            self.start_batch(3, *options, "sh", "-c", job, sys.executable)
            self.suspend_asleep(self.listed(8))
            time.sleep(2.2)
            self.cancel_batch(by_signal=True)
            self.check_each(-signal.SIGTERM, "saved.*", 8)

    def test_a_shell_loop(self):
        self.start_batch(16, "--tree", "sh", "../poll.sh")
        shells = self.listed(1)
        for pid in shells:
            self.wait_for_child_of(pid, "sleep")
        self.suspend_asleep(shells, os.killpg)
        time.sleep(2.2)
        self.cancel_batch()
        self.check_each(124, "saved.*", 1)


class Wrappers(Batch):
    """A wrapper's first step ends while it's suspended, and it mustn't begin the next."""

    def setUp(self):
        super().setUp()
        write("steps", "echo $$ >> pids; sleep 100; echo next > step")

    def check_no_next_step(self, *arguments):
        self.start_batch(8, *arguments)
        shells = self.listed(1)
        for pid in shells:
            self.wait_for_child_of(pid, "sleep")
        self.suspend_asleep(shells)

        # The test ends the step itself, so that a slow machine can't end it too soon.
        steps = [step for pid in shells for step in children_of(pid)]
        for pid in steps:
            os.kill(pid, signal.SIGKILL)
        self.wait_for_state("Z", *steps)
        self.cancel_batch()
        self.check_each(124, "step", 0)

    def test_as_the_command(self):
        self.check_no_next_step("sh", "../steps")
        self.check_no_next_step("--tree", "sh", "../steps")

    def test_under_timeout(self):
        self.check_no_next_step("--tree", "sh", "-c", "timeout 100 sh ../steps & wait")

    def test_under_set_m(self):
        self.check_no_next_step("--tree", "bash", "-c", "set -m; sh ../steps & sleep 100")

    def test_in_a_new_session_where_no_sighup_threatens(self):
        self.check_no_next_step("--tree", "sh", "-c", "setsid sh ../steps & wait")

    def test_a_running_wrapper_whose_step_is_suspended(self):
        write_program("writer", WRITER)
        self.start_batch(8, "--tree", "sh", "-c", "timeout 100 ../writer; echo next > step")
        self.suspend_asleep(self.listed(1))
        self.cancel_batch()
        self.check_each(124, "saved.*", 1)
        self.assertEqual(glob.glob("*/step"), [])


unittest.main()
