#!/usr/bin/env python3
"""A job reads an instrument. A pseudo-terminal stands in for its serial port."""
import gzip
import itertools
import os
import signal
import sys
import threading
import unittest

from harness import TETHER, TREE, Case, collect_saves, read, write, write_program
from jobs import WRITER

FILTERED = "seq 200000 > >(sleep 0.2; gzip > out.gz)"

# Each is a job that gets hold of the port, and then runs the file `hold`.
WAYS_TO_THE_PORT = (
    "sh -c 'exec 3< port; . ./hold'",
    "sh -c 'exec 3> port; . ./hold'",
    "sh -c 'exec 3<> port; . ./hold'",
    "sh -c 'exec 3< port; exec sh hold'",
    "sh -c 'cat port > /dev/null & . ./hold'",
    "sh -c 'exec 3< /dev/stdin; . ./hold' < port",
    "timeout 20 sh -c 'exec 3< port; . ./hold'",
    "bash hold < port",
    "bash hold <> port >&0 2>&0",
    "--log port sh hold",
    "--log /dev/stderr sh hold 2<> port",
)


def terminal_of(pid):
    return int(read(f"/proc/{pid}/stat").rpartition(")")[2].split()[4])


class SerialPort(Case):
    def plug_in(self):
        """Makes the link `port`, which gets a line every 0.1 s. Returns a function that unplugs it."""
        instrument, port = os.openpty()
        os.symlink(os.ttyname(port), "port")
        unplugged = threading.Event()

        def send():
            while not unplugged.wait(0.1):
                os.write(instrument, b"42\n")
            os.close(instrument)
            os.close(port)
            os.remove(f"{self.folder}/port")

        def unplug():
            unplugged.set()
            sender.join()

        sender = threading.Thread(target=send)
        sender.start()
        self.addCleanup(unplug)
        return unplug

    def test_a_filter_finishes_writing(self):
        self.plug_in()
        for tether in (TETHER, TREE):
            for job in (f"bash -c 'exec 3< port; {FILTERED}'", f"bash -c '{FILTERED}' < port"):
                with self.subTest(tether=tether, job=job):
                    # On a busy machine, the filter can need more than the usual second.
                    self.assertEqual(self.bash(f"{tether} --linger 20s {job}; exit $?"), (0, b"", b""))
                    with gzip.open("out.gz") as saved:
                        self.assertEqual(len(saved.readlines()), 200_000)

    def test_a_read_under_timeout(self):
        self.plug_in()
        for tether in (TETHER, TREE):
            _, lines, _ = self.bash(f"{tether} sh -c 'exec 3< port; timeout 1 cat <&3 | wc -l'; exit $?")
            self.assertGreaterEqual(int(lines), 5)

    def test_a_worker_saves_when_the_job_is_canceled(self):
        self.plug_in()
        write_program("writer", WRITER)
        for options in ([], ["--tree"]) * 20:
            tether = self.start(*options, "sh", "-c", "exec 3< port; ./writer & wait")
            self.pids_listed(1)
            tether.terminate()
            self.assertEqual((self.finish_job(tether)[0], collect_saves()), (-signal.SIGTERM, 1))

    def test_unplugging_the_instrument(self):
        job = 'import time; f = open("port"); f.readline(); print(flush=True); time.sleep(1.5); print("saved")'
        for options in ([], ["--tree"]):
            unplug = self.plug_in()
            tether = self.start(*options, sys.executable, "-c", job)
            tether.stdout.readline()
            unplug()
            self.assertEqual(self.finish(tether), (0, b"saved\n", b""))

    def test_the_port_becomes_no_process_s_controlling_terminal(self):
        # Only through that can a port hang up a process, or suspend it.
        self.plug_in()
        write("hold", "echo $$ > pid; exec sleep 100")
        for tether, way in itertools.product((TETHER, TREE), WAYS_TO_THE_PORT):
            script = self.start_bash(f"{tether} {way}; exit $?")
            self.pid_in("pid")
            terminals = set(map(terminal_of, self.living()))
            script.kill()
            self.finish(script)
            self.wait_until(lambda: not self.living())
            os.remove("pid")
            with self.subTest(tether=tether, way=way):
                self.assertNotIn(os.stat("port").st_rdev, terminals)


unittest.main()
