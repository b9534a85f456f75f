#!/usr/bin/env python3
"""Anyone can reach the socket between the front and the keeper, but neither heeds a stranger."""
import os
import signal
import socket
import subprocess
import time
import unittest

from harness import PROGRAM, Case, keeper_of, kill_exactly, read

PLAN = b'{"pipe":0,"grace":0,"linger":0,"program":"echo","arguments":["ran"]}'


class SocketPeers(Case):
    def send_to_keeper(self, command, plan):
        """Listens as a front does, for a keeper that `command` starts. Returns its status and output."""
        name = os.urandom(16).hex()
        with socket.socket(socket.AF_UNIX) as listener:
            listener.bind(f"\0tether-{name}")
            listener.listen()
            streams = {"stdin": self.reader, "stdout": subprocess.PIPE, "stderr": subprocess.PIPE}
            keeper = subprocess.Popen(command, env={**os.environ, "TETHER_KEEPER_SOCKET": name}, **streams)
            with listener.accept()[0] as conn:
                try:
                    conn.send(plan)
                    conn.shutdown(socket.SHUT_WR)
                except BrokenPipeError:
                    pass
                return self.finish(keeper)[:2]

    def test_the_keeper_runs_its_parent_s_plan(self):
        self.assertEqual(self.send_to_keeper([PROGRAM], PLAN), (0, b"ran\n"))

    def test_the_keeper_starts_nothing_for_a_stranger(self):
        # The shell is in the front's place, but the socket is this process's.
        self.assertEqual(self.send_to_keeper(["sh", "-c", '"$PROGRAM"; exit $?'], PLAN), (124, b""))

    def test_the_keeper_starts_nothing_for_a_part_of_a_plan(self):
        for size in range(len(PLAN)):
            self.assertEqual(self.send_to_keeper([PROGRAM], PLAN[:size]), (124, b""))

    def test_a_long_command_runs_whole_or_not_at_all_whichever_end_is_killed(self):
        # It's too long for the socket to hold, so the front has to wait while it's read.
        job = ("sh", "-c", "echo $# ${#15}; exec cat", "sh", *["\1" * 100_000] * 15)
        for step in range(60):
            tether = self.start(*job, stdin=subprocess.PIPE)
            keeper = os.pidfd_open(keeper_of(tether))
            time.sleep(step * 0.002)
            if step % 2:
                tether.kill()
                os.close(keeper)
            else:
                kill_exactly(keeper)
            self.assertIn(self.finish(tether)[1], (b"", b"15 100000\n"))

    def connect_first(self, tether):
        """Suspends the keeper, and connects. Returns False if the keeper got there first."""
        keeper = keeper_of(tether)
        while not read(f"/proc/{keeper}/cmdline").startswith("tether-keeper"):
            self.assertIsNone(tether.poll())
        self.suspend(keeper)
        name = read(f"/proc/{keeper}/environ").split("TETHER_KEEPER_SOCKET=")[1].split("\0")[0]
        with socket.socket(socket.AF_UNIX) as conn:
            try:
                conn.connect(f"\0tether-{name}")
                conn.send(b'{"ended":{"exited":0}}\n')
                return True
            except BrokenPipeError:
                return True
            except ConnectionRefusedError:
                return False
            finally:
                os.kill(keeper, signal.SIGCONT)

    def test_the_front_takes_no_status_from_a_stranger(self):
        def tried():
            tether = self.start("sh", "-c", "cat; exit 3", stdin=subprocess.PIPE)
            was_first = self.connect_first(tether)
            self.assertEqual(self.finish(tether, b""), (3, b"", b""))
            return was_first

        self.wait_until(tried)


unittest.main()
