#!/usr/bin/env python3
"""README.md's recipes are copied as shown, and the script is killed."""
import os
import re
import subprocess
import sys
import time
import unittest

from harness import PROGRAM, TreeCase, read, write, write_program

README = read(os.path.join(os.path.dirname(os.path.realpath(__file__)), "..", "README.md"))

POOL = """
import multiprocessing
with multiprocessing.get_context("fork").Pool(2) as pool:
    pool.map(analyze, [1, 2], chunksize=1)
"""


def recipe(*words):
    """Returns the lines of the first example that has all of these words."""
    examples = re.findall(r"^```\w+\n(.*?)^```", README, re.MULTILINE | re.DOTALL)
    found = [example for example in examples if all(word in example for word in words)]
    assert found, f"README.md has no example with {words}"
    return found[0].splitlines()


def python_script(launch):
    """Returns the recipe with its call in the function `analyze`, which runs `sleep 20`."""
    *start, call = recipe("subprocess.run")
    call = call.replace('"echo", "analyzing"', '"sleep", "20"')
    return "\n".join([*start, f"def analyze(_=None): {call}", launch])


def bash_script(launch):
    write_program("tethered", "\n".join(recipe("exec tether", '"$@"')))
    return "\n".join([recipe("exec 9<")[0], launch, "exit $?"])


class Recipes(TreeCase):
    def check_jobs_stop(self, interpreter, text, count=1):
        os.makedirs("bin", exist_ok=True)
        if not os.path.exists("bin/tether"):
            os.symlink(PROGRAM, "bin/tether")
        write("script", text)
        environment = {**os.environ, "PATH": f"{self.folder}/bin:{os.environ['PATH']}"}
        with subprocess.Popen([interpreter, "script"], env=environment, stderr=subprocess.DEVNULL) as script:
            try:
                self.wait_until(lambda: len(self.living("sleep", "20")) == count)
                script.kill()
                deadline = time.monotonic() + 2
                self.wait_until(lambda: not self.living("sleep", "20") or time.monotonic() > deadline)
                self.assertEqual(self.living("sleep", "20"), [])
            finally:
                self.wait_until(lambda: not self.kill_leftovers())

    def test_python_with_a_pool(self):
        self.check_jobs_stop(sys.executable, python_script(POOL), count=2)

    def test_the_wrapper(self):
        self.check_jobs_stop("bash", bash_script("./tethered sleep 20"))


unittest.main()
