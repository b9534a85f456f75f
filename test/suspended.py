#!/usr/bin/env python3
"""With --tree, suspended workers in other groups still save."""
import itertools
import os
import random
import signal
import unittest

from harness import Case, collect_saves, keeper_of, write, write_program
from jobs import WRITER

MANY = "for i in 1 2 3 4 5 6 7 8; do timeout 20 ./writer & done; wait"

# Each runs the script NEXT, and dies at once when it's asked to stop.
LAYERS = (
    "sh NEXT & wait",
    "setsid sh NEXT & wait",
    "timeout 100 sh NEXT & wait",
    "exec bash -c 'set -m; sh NEXT & exec sleep 100'",
)


class Suspended(Case):
    def setUp(self):
        super().setUp()
        write_program("writer", WRITER)

    def test_workers_under_set_m(self):
        job = "set -m; for i in 1 2 3 4 5 6 7 8; do ./writer & done; sleep 20"
        for _ in range(20):
            tether = self.start("--tree", "bash", "-c", job)
            self.suspend(*self.pids_listed(8))
            tether.terminate()
            self.assertEqual((self.finish_job(tether)[0], collect_saves()), (-signal.SIGTERM, 8))

    def check_saved_when_the_pipe_closes(self, *command):
        write("many", MANY)
        for _ in range(20):
            reader, writer = os.pipe()
            with open(reader), open(writer, "w"):
                tether = self.start("--tree", *command, fd=reader, pass_fds=[reader])
                self.suspend(*self.pids_listed(8))
            self.assertEqual((self.finish_job(tether)[0], collect_saves()), (124, 8))

    def test_workers_under_timeout(self):
        self.check_saved_when_the_pipe_closes("sh", "many")

    def test_workers_under_timeout_in_another_session(self):
        self.check_saved_when_the_pipe_closes("sh", "-c", "setsid sh many & wait")

    def test_a_worker_whose_parent_has_since_made_a_session(self):
        for _ in range(20):
            tether = self.start("--tree", "sh", "-c", "sh -c './writer & exec setsid sleep 100' & wait")
            self.started("sleep", "100")
            self.suspend(*self.pids_listed(1))
            tether.terminate()
            self.assertEqual((self.finish_job(tether)[0], collect_saves()), (-signal.SIGTERM, 1))

    def test_workers_whose_parent_outlives_the_keeper(self):
        write("many", MANY)
        for _ in range(20):
            tether = self.start("--tree", "sh", "-c", "sh many & wait")
            self.suspend(*self.pids_listed(8))
            os.kill(keeper_of(tether), signal.SIGKILL)
            self.assertEqual((self.finish_job(tether)[0], collect_saves()), (125, 8))

    def test_every_worker_saves_however_it_is_nested_and_whoever_is_suspended(self):
        draw = random.Random(1)
        for layers in itertools.product(LAYERS, repeat=3):
            for depth, layer in enumerate(layers):
                write(f"layer{depth}", layer.replace("NEXT", f"layer{depth + 1}"))
            write("layer3", "for n in 1 2 3 4; do ./writer & done; wait")
            tether = self.start("--tree", "sh", "layer0")
            writers = self.pids_listed(4)
            wrappers = self.living("timeout") + [pid for n in "0123" for pid in self.living("sh", f"layer{n}")]
            self.suspend(*writers[: draw.randint(1, 4)], *[pid for pid in wrappers if draw.random() < 0.3])
            tether.terminate()
            result = (self.finish_job(tether)[0], collect_saves())
            with self.subTest(layers):
                self.assertEqual(result, (-signal.SIGTERM, 4))


unittest.main()
