#!/usr/bin/env python3
"""The log is a stream, whose reader may be slow, stuck or gone."""
import fcntl
import os
import pty
import socket
import time
import unittest

from harness import TETHER, Case, log_entries, logged, texts_in
from messages import GROUP_EMPTY, PIPE_CLOSED, group_asked, group_stopped, texts_said


class LogStreams(Case):
    def start_with_pipe(self, *arguments, is_full=False):
        """Returns the tether, and the read end of its log, which holds one page."""
        reader, writer = os.pipe()
        self.room = fcntl.fcntl(writer, fcntl.F_SETPIPE_SZ, 4096)
        os.write(writer, b"\n" * self.room * is_full)
        tether = self.start("--log", f"/dev/fd/{writer}", *arguments, pass_fds=[writer])
        os.close(writer)
        return tether, self.enterContext(os.fdopen(reader, "rb", buffering=0))

    def test_process_substitution(self):
        self.assertEqual(self.bash(f"{TETHER} --log >(cat > copy) true"), (0, b"", b""))
        self.assertEqual(logged("copy"), ["started true", "ended"])

    def test_standard_error(self):
        code, output, errors = self.tether("--log", "/dev/stderr", "true")
        self.assertEqual((code, output, texts_in(errors.decode())), (0, b"", ["started true", "ended"]))

    def test_standard_error_that_is_a_socket(self):
        ours, theirs = socket.socketpair()
        with ours, theirs:
            self.assertEqual(self.tether("--log", "/dev/stderr", "true", stderr=theirs)[0], 0)
            self.assertEqual(texts_in(ours.recv(4096).decode()), ["started true", "ended"])
            self.assertEqual(self.tether("--log", "/dev/stderr", "./absent", stderr=theirs)[0], 127)
            self.assertEqual(ours.recv(4096), b"tether: can't run ./absent: no such file or folder\n")

    def test_a_socket_that_is_full(self):
        ours, theirs = socket.socketpair()
        with ours, theirs:
            tether = self.start("--log", "/dev/stdout", "sleep", "100", stdout=theirs)
            self.assertEqual(texts_in(ours.recv(4096).decode()), ["started sleep"])
            self.assertTrue(os.get_blocking(theirs.fileno()))
            with self.assertRaises(BlockingIOError):
                while True:
                    theirs.send(b"\n" * 4096, socket.MSG_DONTWAIT)
            self.writer.close()
            self.assertEqual(self.finish_job(tether), (124, None, group_stopped(PIPE_CLOSED)))

    def test_a_terminal(self):
        screen, terminal = pty.openpty()
        self.assertEqual(self.tether("--log", os.ttyname(terminal), "true"), (0, b"", b""))
        shown = b""
        while shown.count(b"\n") < 2:
            shown += os.read(screen, 4096)
        self.assertEqual(texts_in(shown.decode().replace("\r", "")), ["started true", "ended"])

    def test_the_command_s_standard_error_still_blocks(self):
        code, output, _ = self.tether("--log", "/dev/stderr", "python3", "-c", "import os; print(os.get_blocking(2))")
        self.assertEqual((code, output), (0, b"True\n"))

    def test_a_named_pipe(self):
        os.mkfifo("fifo")
        message = b"tether: can't open the log fifo: nobody is reading it\n"
        self.assertEqual(self.tether("--log", "fifo", "echo", "ran"), (125, b"", message))
        with os.fdopen(os.open("fifo", os.O_RDONLY | os.O_NONBLOCK)) as log:
            self.assertEqual(self.tether("--log", "fifo", "true"), (0, b"", b""))
            self.assertEqual(texts_in(log.read()), ["started true", "ended"])

    def test_the_script_s_pipe_is_refused(self):
        for name in ("/dev/fd/8", "/dev/fd/9"):
            message = f"tether: can't open the log {name}: it's the script's pipe\n".encode()
            self.assertEqual(self.bash(f"{TETHER} --log {name} echo ran; exit $?"), (125, b"", message))

    def test_a_reader_that_has_gone(self):
        tether, log = self.start_with_pipe("sleep", "20")
        self.assertEqual(texts_in(log.read(4096).decode()), ["started sleep"])
        log.close()
        self.writer.close()
        self.assertEqual(self.finish_job(tether), (124, b"", group_stopped(PIPE_CLOSED)))

    def test_a_reader_that_is_stuck(self):
        tether, _ = self.start_with_pipe("sleep", "100", is_full=True)
        self.started("sleep", "100")
        self.writer.close()
        self.assertEqual(self.finish_job(tether), (124, b"", group_stopped(PIPE_CLOSED)))

    def test_a_reader_that_is_late_misses_nothing(self):
        tether, log = self.start_with_pipe("sleep", "100", is_full=True)
        self.started("sleep", "100")
        self.writer.close()
        self.wait_until(lambda: not self.living("sleep"))
        texts = texts_in(log.readall()[self.room :].decode())
        self.assertEqual(texts, ["started sleep", group_asked(PIPE_CLOSED), GROUP_EMPTY, "ended"])
        self.assertEqual(self.finish_job(tether), (124, b"", group_stopped(PIPE_CLOSED)))

    def test_a_slow_reader_gets_all_of_a_long_report(self):
        job = "trap '' TERM; for n in $(seq 300); do sleep 100 & done; exec sleep 101"
        tether, log = self.start_with_pipe("--grace", "0s", "sh", "-c", job)
        self.started("sleep", "101")
        self.writer.close()
        received = b""
        while b" ended\n" not in received and (more := log.read(4096)):
            received += more
            time.sleep(0.1)
        report = texts_said(self.finish_job(tether)[2])
        self.assertEqual((len(report), texts_in(received.decode())), (303, ["started sh", *report, "ended"]))

    def test_many_tethers_share_a_stream(self):
        code, _, errors = self.bash(f"for n in {{1..100}}; do {TETHER} --log /dev/stderr true & done; wait")
        runs = {}
        for _, pid, text in log_entries(errors.decode()):
            runs.setdefault(pid, []).append(text)
        self.assertEqual((code, list(runs.values())), (0, [["started true", "ended"]] * 100))


unittest.main()
