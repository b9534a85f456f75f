"""What the test scripts share. They try the built program, $PROGRAM, on real processes."""
import os
import subprocess
import tempfile
import unittest

PROGRAM = os.environ["PROGRAM"]
PATIENCE = 30  # Seconds to wait for something that should happen at once.


class Case(unittest.TestCase):
    """Runs each test in an empty folder."""

    def setUp(self):
        os.chdir(tempfile.mkdtemp(dir="."))
        self.addCleanup(os.chdir, "..")

    def start(self, *arguments, **options):
        options = {"stdout": subprocess.PIPE, "stderr": subprocess.PIPE, **options}
        return subprocess.Popen([PROGRAM, *arguments], **options)

    def finish(self, tether, input=None):
        """Returns the tether's status, output and errors."""
        output, errors = tether.communicate(input, timeout=PATIENCE)
        return tether.returncode, output, errors

    def tether(self, *arguments, **options):
        return self.finish(self.start(*arguments, **options))


def write(name, text):
    with open(name, "w") as file:
        file.write(text)
