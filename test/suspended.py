#!/usr/bin/env python3
"""With --tree, suspended workers in other groups still save."""
import os
import signal
import unittest

from harness import WriterCase, status_field, write

MANY = "for i in 1 2 3 4 5 6 7 8; do timeout 20 ./writer & done; wait"


class Suspended(WriterCase):
    def suspend(self, pids):
        for pid in pids:
            os.kill(pid, signal.SIGSTOP)
        self.wait_until(lambda: all(status_field(pid, "State") == "T" for pid in pids))

    def test_workers_under_set_m(self):
        job = "set -m; for i in 1 2 3 4 5 6 7 8; do ./writer & done; sleep 20"
        for _ in range(20):
            tether = self.start("--tree", "bash", "-c", job)
            self.suspend(self.writers(8))
            tether.terminate()
            self.assertEqual((self.finish_job(tether)[0], self.collect_saves()), (-signal.SIGTERM, 8))

    def check_saved_when_the_pipe_closes(self, *command):
        write("many", MANY)
        for _ in range(20):
            reader, writer = os.pipe()
            with open(reader), open(writer, "w"):
                tether = self.start("--tree", *command, fd=reader, pass_fds=[reader])
                self.suspend(self.writers(8))
            self.assertEqual((self.finish_job(tether)[0], self.collect_saves()), (124, 8))

    def test_workers_under_timeout(self):
        self.check_saved_when_the_pipe_closes("sh", "many")

    def test_workers_under_timeout_in_another_session(self):
        self.check_saved_when_the_pipe_closes("sh", "-c", "setsid sh many & wait")


unittest.main()
