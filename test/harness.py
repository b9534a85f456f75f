"""What the test scripts share. They try the built program, $PROGRAM, on real processes.

jobs.py has the jobs that several of them run, and messages.py has what the tether says.
"""
import contextlib
import glob
import os
import re
import signal
import subprocess
import tempfile
import time
import unittest

from jobs import TWO_SLEEPERS

PROGRAM = os.environ["PROGRAM"]
PATIENCE = 30  # Seconds to wait for something that should happen at once.

# README.md's lines for bash. Until `:` has exited it holds a write end too, so PIPE waits for it.
PIPE = "exec 9< <(:) 8> /dev/fd/9; wait $!"
TETHER = '"$PROGRAM" --fd 9 --script $$'
TREE = f"{TETHER} --tree"
LOGGED = f"{TETHER} --log jobs.log"

# The script lets go of its pipe once the test has made the file `go`.
CLOSE_ON_GO = "until [ -e go ]; do sleep 0.01; done; exec 8>&-"


class Case(unittest.TestCase):
    """Runs each test in an empty folder, as a script that holds a pipe.

    A test's processes are known by that folder, and any that it leaves are killed.
    """

    def setUp(self):
        os.chdir(tempfile.mkdtemp(dir="."))
        self.addCleanup(os.chdir, "..")
        self.folder = os.getcwd()
        reader, writer = os.pipe()
        self.reader = reader
        self.writer = os.fdopen(writer, "wb", buffering=0)
        self.addCleanup(os.close, reader)
        self.addCleanup(self.writer.close)
        self.addCleanup(self.kill_leftovers)

    # Running the tether

    def start(self, *arguments, fd=None, pass_fds=(), **options):
        options = {"stdout": subprocess.PIPE, "stderr": subprocess.PIPE, **options}
        command = [PROGRAM, "--fd", str(self.reader if fd is None else fd), *arguments]
        return subprocess.Popen(command, pass_fds=[self.reader, *pass_fds], **options)

    def start_bash(self, script):
        """Starts a script that first makes a pipe of its own."""
        command = ["bash", "-c", f"{PIPE}; {script}"]
        return subprocess.Popen(command, stdout=subprocess.PIPE, stderr=subprocess.PIPE)

    def finish(self, tether, input=None):
        """Returns the tether's status, output and errors."""
        output, errors = tether.communicate(input, timeout=PATIENCE)
        return tether.returncode, output, errors

    def finish_job(self, tether):
        """Like `finish`, and expects every one of the test's processes to have ended."""
        result = self.finish(tether)
        self.assertEqual(self.living(), [])
        return result

    def tether(self, *arguments, **options):
        return self.finish(self.start(*arguments, **options))

    def bash(self, script):
        return self.finish(self.start_bash(script))

    # Waiting

    def wait_until(self, condition):
        deadline = time.monotonic() + PATIENCE
        while not condition():
            self.assertLess(time.monotonic(), deadline, "it never happened")
            time.sleep(0.005)

    def wait_for_state(self, state, *pids):
        """The state is a letter from proc(5), or None for a process that has been reaped."""
        self.wait_until(lambda: all(status_field(pid, "State") == state for pid in pids))

    def wait_for_child_of(self, pid, name):
        """Until a shell's child has become the program, it has the shell's traps."""
        self.wait_until(lambda: any(status_field(child, "Name") == name for child in children_of(pid)))

    def check_gone_within(self, seconds, find):
        """Expects `find` to list no processes by then."""
        deadline = time.monotonic() + seconds
        self.wait_until(lambda: not find() or time.monotonic() > deadline)
        self.assertEqual(find(), [])

    # Finding the test's processes

    def pid_in(self, name):
        """Waits for a job to write a process ID in a file. That process ends with the test."""
        self.wait_until(lambda: os.path.exists(name) and read(name).endswith("\n"))
        pid = int(read(name))
        with contextlib.suppress(ProcessLookupError):
            self.addCleanup(kill_exactly, os.pidfd_open(pid))
        return pid

    def pids_listed(self, count, folder="."):
        """Waits for that many processes to add their IDs to the file `pids`, and returns them."""
        name = f"{folder}/pids"
        self.wait_until(lambda: os.path.exists(name) and read(name).count("\n") == count)
        return [int(pid) for pid in read(name).split()]

    def living(self, *command):
        """Returns the test's living processes whose command lines begin with these words."""
        found = []
        for pid in map(int, filter(str.isdigit, os.listdir("/proc"))):
            with contextlib.suppress(FileNotFoundError, ProcessLookupError, PermissionError):
                if pid != os.getpid() and os.readlink(f"/proc/{pid}/cwd") == self.folder:
                    if tuple(read(f"/proc/{pid}/cmdline").split("\0")[: len(command)]) == command:
                        found.append(pid)
        return found

    def started(self, *command):
        self.wait_until(lambda: self.living(*command))
        return self.living(*command)[0]

    def watching_keeper(self):
        """Returns the keeper's ID once it's watching the job. Only then does it reap an orphan."""
        orphan, keeper = self.pid_in("orphan"), self.pid_in("keeper")
        os.kill(orphan, signal.SIGKILL)
        self.wait_for_state(None, orphan)
        return keeper

    # Signaling them

    def suspend(self, *pids, send=os.kill):
        for pid in pids:
            send(pid, signal.SIGSTOP)
        self.wait_for_state("T", *pids)

    def kill_keeper(self):
        """Kills the keeper once it's watching the job, and returns the front's ID."""
        keeper = self.watching_keeper()
        front = int(status_field(keeper, "PPid"))
        os.kill(keeper, signal.SIGKILL)
        return front

    def start_two_sleepers(self, script):
        """Starts a script that tethers `sh job`, and waits for that job's two sleepers."""
        write("job", TWO_SLEEPERS)
        started = self.start_bash(script)
        self.started("sleep", "21"), self.started("sleep", "22")
        return started

    def kill_leftovers(self):
        def kill_some():
            pids = self.living()
            for pid in pids:
                with contextlib.suppress(ProcessLookupError):
                    os.kill(pid, signal.SIGKILL)
            return pids

        self.wait_until(lambda: not kill_some())


# Files


def read(name):
    with open(name, errors="replace", newline="") as file:
        return file.read()


def write(name, text):
    with open(name, "w") as file:
        file.write(text)


def write_program(name, text):
    write(name, text)
    os.chmod(name, 0o755)


def build_c(name, source, *flags):
    write(f"{name}.c", source)
    subprocess.run(["cc", *flags, "-o", name, f"{name}.c"], check=True)


def collect_saves():
    """Returns how many copies of WRITER saved, and clears their files away for the next run."""
    saves = glob.glob("saved.*")
    for name in ["pids", *saves]:
        os.remove(name)
    return len(saves)


# Processes


def status_field(pid, name):
    """Returns a field of /proc/PID/status, or None if the process is gone."""
    try:
        lines = read(f"/proc/{pid}/status").split("\n")
    except (FileNotFoundError, ProcessLookupError):
        return None
    return next(line.split()[1] for line in lines if line.startswith(name + ":"))


def is_alive(pid):
    return status_field(pid, "State") not in (None, "Z", "X")


def is_asleep_as(pid, name):
    return status_field(pid, "Name") == name and status_field(pid, "State") == "S"


def children_of(pid):
    return [int(child) for child in read(f"/proc/{pid}/task/{pid}/children").split()]


def keeper_of(tether):
    """Returns the keeper's ID, the instant that it has one."""
    while not (children := children_of(tether.pid)):
        assert tether.poll() is None, "the tether has ended"
    [keeper] = children
    return keeper


def kill_starting_keeper(tether, delay):
    keeper = keeper_of(tether)
    time.sleep(delay)
    os.kill(keeper, signal.SIGKILL)


def kill_exactly(pidfd):
    with contextlib.suppress(ProcessLookupError):
        signal.pidfd_send_signal(pidfd, signal.SIGKILL)
    os.close(pidfd)


def status_for(number):
    """Returns the tether's status for a signal, as README.md gives it and Python reports it."""
    return 128 + number if number in (signal.SIGQUIT, signal.SIGXCPU, 16) else -number


# The log


def log_entries(log):
    """Returns each line's time, ID and text. Every line has to be whole."""
    found = [re.fullmatch(r"(\d{4}-\d\d-\d\dT\d\d:\d\d:\d\dZ) (\d+) (.+)\n", line) for line in log.splitlines(True)]
    assert all(found), log
    return [(match[1], int(match[2]), match[3]) for match in found]


def texts_in(log):
    return [text for _, _, text in log_entries(log)]


def logged(name="jobs.log"):
    """Returns the texts in a log file, which may not be there yet."""
    return texts_in(read(name)) if os.path.exists(name) else []
