"""What the test scripts share. They try the built program, $PROGRAM, on real processes."""
import contextlib
import glob
import os
import re
import signal
import subprocess
import tempfile
import time
import unittest

from jobs import WRITER

PROGRAM = os.environ["PROGRAM"]
PATIENCE = 30  # Seconds to wait for something that should happen at once.

# README.md's lines for bash. Until `:` has exited it holds a write end too, so PIPE waits for it.
PIPE = "exec 9< <(:) 8> /dev/fd/9; wait $!"
TETHER = '"$PROGRAM" --fd 9 --script $$'


class Case(unittest.TestCase):
    """Runs each test in an empty folder, as a script that holds a pipe."""

    def setUp(self):
        os.chdir(tempfile.mkdtemp(dir="."))
        self.addCleanup(os.chdir, "..")
        reader, writer = os.pipe()
        self.reader = reader
        self.writer = os.fdopen(writer, "wb", buffering=0)
        self.addCleanup(os.close, reader)
        self.addCleanup(self.writer.close)

    def wait_until(self, condition):
        deadline = time.monotonic() + PATIENCE
        while not condition():
            self.assertLess(time.monotonic(), deadline, "it never happened")
            time.sleep(0.005)

    def pid_in(self, name):
        """Waits for a job to write a process ID in a file. That process ends with the test."""
        self.wait_until(lambda: os.path.exists(name) and read(name).endswith("\n"))
        pid = int(read(name))
        try:
            self.addCleanup(kill_exactly, os.pidfd_open(pid))
        except ProcessLookupError:
            pass
        return pid

    def wait_for_child_of(self, pid, name):
        """Until a shell's child has become the program, it has the shell's traps."""
        children = lambda: read(f"/proc/{pid}/task/{pid}/children").split()
        self.wait_until(lambda: any(status_field(child, "Name") == name for child in children()))

    def watching_keeper(self):
        """Returns the keeper's ID once it's watching the job. Only then does it reap an orphan."""
        orphan, keeper = self.pid_in("orphan"), self.pid_in("keeper")
        os.kill(orphan, signal.SIGKILL)
        self.wait_until(lambda: status_field(orphan, "State") is None)
        return keeper

    def start(self, *arguments, fd=None, pass_fds=(), **options):
        options = {"stdout": subprocess.PIPE, "stderr": subprocess.PIPE, **options}
        command = [PROGRAM, "--fd", str(self.reader if fd is None else fd), *arguments]
        return subprocess.Popen(command, pass_fds=[self.reader, *pass_fds], **options)

    def finish(self, tether, input=None):
        """Returns the tether's status, output and errors."""
        output, errors = tether.communicate(input, timeout=PATIENCE)
        return tether.returncode, output, errors

    def tether(self, *arguments, **options):
        return self.finish(self.start(*arguments, **options))

    def start_bash(self, script):
        """Starts a script that first makes a pipe of its own."""
        command = ["bash", "-c", f"{PIPE}; {script}"]
        return subprocess.Popen(command, stdout=subprocess.PIPE, stderr=subprocess.PIPE)

    def bash(self, script):
        return self.finish(self.start_bash(script))


def write(name, text):
    with open(name, "w") as file:
        file.write(text)


def write_program(name, text):
    write(name, text)
    os.chmod(name, 0o755)


def read(name):
    with open(name, errors="replace", newline="") as file:
        return file.read()


def status_for(number):
    """Returns the tether's status for a signal, as README.md gives it and Python reports it."""
    return 128 + number if number in (signal.SIGQUIT, signal.SIGXCPU, 16) else -number


def keeper_of(tether):
    """Returns the keeper's ID, the instant that it has one."""
    while not (children := read(f"/proc/{tether.pid}/task/{tether.pid}/children")):
        assert tether.poll() is None, "the tether has ended"
    return int(children)


def kill_exactly(pidfd):
    try:
        signal.pidfd_send_signal(pidfd, signal.SIGKILL)
    except ProcessLookupError:
        pass
    os.close(pidfd)


def status_field(pid, name):
    """Returns a field of /proc/PID/status, or None if the process is gone."""
    try:
        lines = read(f"/proc/{pid}/status").split("\n")
    except (FileNotFoundError, ProcessLookupError):
        return None
    return next(line.split()[1] for line in lines if line.startswith(name + ":"))


def is_alive(pid):
    return status_field(pid, "State") not in (None, "Z", "X")


TREE = f"{TETHER} --tree"


class TreeCase(Case):
    """Finds a test's processes by their working folder, and kills any that the test leaves."""

    def setUp(self):
        super().setUp()
        self.folder = os.getcwd()
        self.addCleanup(self.wait_until, lambda: not self.kill_leftovers())

    def living(self, *command):
        """Returns the test's living processes whose command lines begin with these words."""
        found = []
        for pid in map(int, filter(str.isdigit, os.listdir("/proc"))):
            try:
                if pid != os.getpid() and os.readlink(f"/proc/{pid}/cwd") == self.folder:
                    if tuple(read(f"/proc/{pid}/cmdline").split("\0")[: len(command)]) == command:
                        found.append(pid)
            except (FileNotFoundError, ProcessLookupError, PermissionError):
                pass
        return found

    def started(self, *command):
        self.wait_until(lambda: self.living(*command))
        return self.living(*command)[0]

    def kill_leftovers(self):
        pids = self.living()
        for pid in pids:
            with contextlib.suppress(ProcessLookupError):
                os.kill(pid, signal.SIGKILL)
        return pids

    def finish_job(self, tether):
        """Like `finish`, and expects every one of the test's processes to have ended."""
        result = self.finish(tether)
        self.assertEqual(self.living(), [])
        return result


class WriterCase(TreeCase):
    """Has the program ./writer, which saves its work when it's asked to stop."""

    def setUp(self):
        super().setUp()
        write_program("writer", WRITER)

    def writers(self, count):
        """Waits for that many to be ready, and returns their IDs."""
        self.wait_until(lambda: os.path.exists("pids") and read("pids").count("\n") == count)
        return [int(pid) for pid in read("pids").split()]

    def collect_saves(self):
        """Returns how many writers saved, and clears their files away for the next run."""
        saves = glob.glob("saved.*")
        for name in ["pids", *saves]:
            os.remove(name)
        return len(saves)


LOGGED = f"{TETHER} --log jobs.log"


def log_entries(log):
    """Returns each line's time, ID and text. Every line has to be whole."""
    found = [re.fullmatch(r"(\d{4}-\d\d-\d\dT\d\d:\d\d:\d\dZ) (\d+) (.+)\n", line) for line in log.splitlines(True)]
    assert all(found), log
    return [(match[1], int(match[2]), match[3]) for match in found]


def texts_in(log):
    return [text for _, _, text in log_entries(log)]


def logged(name="jobs.log"):
    """Returns the texts in a log file, which may not be there yet."""
    return texts_in(read(name)) if os.path.exists(name) else []
