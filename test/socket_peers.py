#!/usr/bin/env python3
"""Anyone can reach the socket between the front and the keeper, but neither heeds a stranger."""
import os
import signal
import socket
import subprocess
import unittest

from harness import PROGRAM, Case, read, status_field


class SocketPeers(Case):
    def test_the_keeper_starts_nothing_for_a_stranger(self):
        name = os.urandom(16).hex()
        with socket.socket(socket.AF_UNIX) as listener:
            listener.bind(f"\0tether-{name}")
            listener.listen()

            # The shell is in the front's place, but the socket is this process's.
            script = f'"$0" --keeper-for=$$ --socket={name} --fd={self.reader} echo ran; exit $?'
            pipes = {"stdout": subprocess.PIPE, "stderr": subprocess.PIPE}
            keeper = subprocess.Popen(["sh", "-c", script, PROGRAM], pass_fds=[self.reader], **pipes)
            with listener.accept()[0] as conn:
                try:
                    conn.send(b"\n")
                except BrokenPipeError:
                    pass
                self.assertEqual(self.finish(keeper)[:2], (124, b""))

    def connect_first(self, tether):
        """Suspends the keeper, and connects. Returns False if the keeper got there first."""
        children = ""
        while not children:
            children = read(f"/proc/{tether.pid}/task/{tether.pid}/children")
        keeper = int(children)
        while not (command := read(f"/proc/{keeper}/cmdline")).startswith("tether-keeper"):
            self.assertIsNone(tether.poll())
        os.kill(keeper, signal.SIGSTOP)
        self.wait_until(lambda: status_field(keeper, "State") == "T")
        with socket.socket(socket.AF_UNIX) as conn:
            try:
                conn.connect("\0tether-" + command.split("--socket=")[1].split("\0")[0])
                conn.send(b'{"ended":{"exited":0}}\n')
                return True
            except BrokenPipeError:
                return True
            except ConnectionRefusedError:
                return False
            finally:
                os.kill(keeper, signal.SIGCONT)

    def test_the_front_takes_no_status_from_a_stranger(self):
        def tried():
            tether = self.start("sh", "-c", "cat; exit 3", stdin=subprocess.PIPE)
            was_first = self.connect_first(tether)
            self.assertEqual(self.finish(tether, b""), (3, b"", b""))
            return was_first

        self.wait_until(tried)


unittest.main()
