#!/usr/bin/env python3
"""How the pipe is handed over."""
import os
import subprocess
import unittest

from harness import Case, is_alive, write
from messages import LAUNCHER_WAS_GONE, PIPE_CLOSED, group_stopped, said

SLEEPER = ("sh", "-c", "echo $$ > pid; exec sleep 100")
CUT_SHORT = (124, b"", group_stopped(PIPE_CLOSED))


class Pipe(Case):
    def check_cut(self, tether, writer):
        pid = self.pid_in("pid")
        self.assertTrue(is_alive(pid))
        writer.close()
        self.assertEqual(self.finish(tether), CUT_SHORT)
        self.assertFalse(is_alive(pid))

    def test_closing_it_stops_the_job(self):
        self.check_cut(self.start(*SLEEPER), self.writer)

    def test_leaked_write_ends_reach_neither_tether_nor_command(self):
        with os.fdopen(os.dup(self.writer.fileno()), "wb") as second:
            tether = self.start(*SLEEPER, pass_fds=[self.writer.fileno(), second.fileno()])
            pid = self.pid_in("pid")
            for leaked in (self.writer, second):
                self.assertEqual(os.readlink(f"/proc/{pid}/fd/{leaked.fileno()}"), "/dev/null")
        self.check_cut(tether, self.writer)

    def test_standard_input_as_the_pipe(self):
        job = "cat; echo $$ > pid; exec sleep 100"
        self.check_cut(self.start("sh", "-c", job, fd=0, stdin=self.reader), self.writer)

    def open_named_pipe(self):
        os.mkfifo("fifo")
        both = open("fifo", "r+b", buffering=0)
        reader = os.open("fifo", os.O_RDONLY)
        self.addCleanup(os.close, reader)
        os.remove("fifo")
        return reader, both

    def test_a_named_pipe(self):
        reader, both = self.open_named_pipe()
        self.check_cut(self.start(*SLEEPER, fd=reader, pass_fds=[reader, both.fileno()]), both)

    def test_a_named_pipe_that_has_closed(self):
        reader, both = self.open_named_pipe()
        both.close()
        self.assertEqual(self.tether("echo", "ran", fd=reader, pass_fds=[reader]), (124, b"", said(LAUNCHER_WAS_GONE)))

    def test_nothing_starts_once_it_has_closed(self):
        self.writer.write(b"x" * 4000)
        self.writer.close()
        self.assertEqual(self.tether("echo", "ran"), (124, b"", said(LAUNCHER_WAS_GONE)))

    def test_a_flood_of_bytes_means_nothing(self):
        with subprocess.Popen(["yes"], stdout=self.writer) as flood:
            result = self.tether("sh", "-c", "sleep 0.2; exit 3")
            flood.kill()
        self.assertEqual(result, (3, b"", b""))

    def test_one_pipe_serves_many_jobs(self):
        job = "echo $$ > $0; exec sleep 100"
        tethers = [self.start("sh", "-c", job, f"pid{n}") for n in range(20)]
        pids = [self.pid_in(f"pid{n}") for n in range(20)]
        self.writer.close()
        self.assertEqual([self.finish(each) for each in tethers], [CUT_SHORT] * 20)
        self.assertFalse(any(map(is_alive, pids)))

    def test_what_is_not_a_read_end_is_refused(self):
        write("file", "")
        with open("file") as file:
            for fd in (file.fileno(), self.writer.fileno()):
                message = b"tether: descriptor %d isn't the read end of a pipe\n" % fd
                self.assertEqual(self.tether("echo", fd=fd, pass_fds=[fd]), (125, b"", message))
        for fd in (99, 2**62, *(n for n in range(3, 14) if n != self.reader)):
            message = b"tether: descriptor %d isn't open\n" % fd
            self.assertEqual(self.tether("echo", fd=fd), (125, b"", message))
        self.assertEqual(self.tether("echo", fd=-1)[:2], (125, b""))

    def test_a_named_pipe_that_is_open_for_writing_too_is_refused(self):
        result = self.bash('mkfifo fifo; exec 7<> fifo; "$PROGRAM" --fd 7 --script $$ echo ran; exit $?')
        self.assertEqual(result, (125, b"", said("descriptor 7 isn't the read end of a pipe")))

    def test_output_cannot_be_the_write_end(self):
        message = b"tether: a standard stream can't be the pipe's write end\n"
        self.assertEqual(self.tether("echo", stdout=self.writer), (125, None, message))


unittest.main()
