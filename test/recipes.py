#!/usr/bin/env python3
"""README.md's recipes are copied as shown, and the script is killed."""
import itertools
import os
import re
import subprocess
import sys
import unittest

from harness import PROGRAM, Case, read, write, write_program

README = read(os.path.join(os.path.dirname(os.path.realpath(__file__)), "..", "README.md"))

POOL = """
import multiprocessing
if __name__ == "__main__":
    multiprocessing.get_context("{}").Pool(2).map(analyze, [1, 2], chunksize=1)
"""

# In each, some process other than the script starts the job, or holds the pipe open.
PYTHON_LAUNCHES = (
    "import time\nif os.fork(): analyze()\nelse: time.sleep(100)",
    "if os.fork(): os.wait()\nelse: analyze()",
    "if os.fork(): os.wait()\nelif os.fork(): os.wait()\nelse: os.setsid(); analyze()",
    "import concurrent.futures as futures, multiprocessing\n"
    "futures.ProcessPoolExecutor(2, multiprocessing.get_context('fork')).submit(analyze).result()",
)
SHELL_LAUNCHES = (
    "sleep 100 & JOB",
    "sleep 100 & JOB & wait",
    "(JOB; exit $?)",
    "for n in 1; do JOB; done & wait",
    "output=$(JOB | cat)",
    "echo | xargs JOB",
)


def recipe(*words):
    """Returns the lines of the first example that has all of these words."""
    examples = re.findall(r"^```\w+\n(.*?)^```", README, re.MULTILINE | re.DOTALL)
    found = [example for example in examples if all(word in example for word in words)]
    assert found, f"README.md has no example with {words}"
    return found[0].splitlines()


def python_script(launch):
    """Returns the recipe with its call in the function `analyze`, which runs `sleep 20`."""
    *start, call = recipe("subprocess.run")
    call = call.replace('"echo", "analyzing"', '"sleep", "20"')
    return "\n".join([*start, f"def analyze(_=None): {call}", launch])


def bash_script(launch):
    if "./tethered" in launch:
        write_program("tethered", "\n".join(recipe("exec tether", '"$@"')))
    return "\n".join([recipe("# 9 is the read end")[0], launch, "exit $?"])


class Recipes(Case):
    def setUp(self):
        super().setUp()
        os.mkdir("bin")
        os.symlink(PROGRAM, "bin/tether")
        self.environment = {**os.environ, "PATH": f"{self.folder}/bin:{os.environ['PATH']}"}

    def test_the_first_example(self):
        write("example", "\n".join(recipe("kill -9")))
        pipes = {"stdout": subprocess.PIPE, "stderr": subprocess.STDOUT}
        code, output, _ = self.finish_job(subprocess.Popen(["bash", "example"], env=self.environment, **pipes))
        lines = [line for line in output.decode().splitlines() if not re.search("Killed +bash experiment.sh", line)]
        self.assertEqual((code, lines), (0, recipe("saving\ntether:")))

    def check_jobs_stop(self, interpreter, text, count=1):
        write("script", text)
        with subprocess.Popen([interpreter, "script"], env=self.environment, stderr=subprocess.DEVNULL) as script:
            try:
                self.wait_until(lambda: len(self.living("sleep", "20")) == count)
                script.kill()
                self.check_gone_within(2, lambda: self.living("sleep", "20"))
            finally:
                self.kill_leftovers()

    def test_python_with_a_pool(self):
        for method in ("fork", "spawn", "forkserver"):
            with self.subTest(method):
                self.check_jobs_stop(sys.executable, python_script(POOL.format(method)), count=2)

    def test_the_wrapper(self):
        self.check_jobs_stop("bash", bash_script("./tethered sleep 20"))

    def test_whichever_process_starts_the_job_or_holds_the_pipe(self):
        for launch in PYTHON_LAUNCHES:
            with self.subTest(launch):
                self.check_jobs_stop(sys.executable, python_script(launch))
        tether = recipe("# 9 is the read end")[1].partition(" sh ")[0]
        for launch, start in itertools.product(SHELL_LAUNCHES, (tether, "./tethered")):
            with self.subTest(launch, start=start):
                setup = recipe("export")[0] if start == "./tethered" else ""
                job = launch.replace("JOB", f"{start} sleep 20")
                self.check_jobs_stop("bash", bash_script(f"{setup}\n{job}"))


unittest.main()
