#!/usr/bin/env python3
"""On an ordinary run, everything passes straight through."""
import os
import random
import resource
import signal
import subprocess
import unittest
from concurrent.futures import ThreadPoolExecutor

from harness import TETHER, Case, is_asleep_as, status_for, write


class OrdinaryRun(Case):
    def test_output_and_exit_code(self):
        for code in (0, 1, 2, 124, 137, 255):
            result = self.tether("sh", "-c", f"printf 'a\\0\\377'; echo b >&2; exit {code}")
            self.assertEqual(result, (code, b"a\0\xff", b"b\n"))

    def test_death_by_signal(self):
        for name in ("HUP", "INT", "KILL", "SEGV", "PIPE", "TERM", "USR1"):
            result = self.tether("sh", "-c", f"kill -{name} $$")
            self.assertEqual(result, (-signal.Signals["SIG" + name], b"", b""))

    def test_each_fatal_signal_has_one_status(self):
        harmless = ("CHLD", "CONT", "STOP", "TSTP", "TTIN", "TTOU", "URG", "WINCH")
        fatal = signal.valid_signals() - {signal.Signals["SIG" + name] for name in harmless}
        ending = lambda number: (number, self.tether("sh", "-c", f"ulimit -c 0; kill -{number:d} $$"))
        with ThreadPoolExecutor(8) as pool:
            results = set(pool.map(ending, list(fatal) * 10))
        self.assertEqual(results, {(number, (status_for(number), b"", b"")) for number in fatal})

    def test_sigquit_and_sigxcpu_always_give_an_exit_code(self):
        for name, code in (("QUIT", 131), ("XCPU", 152)):
            script = f"exec {TETHER} sh -c 'ulimit -c 0; kill -{name} $$'"
            with ThreadPoolExecutor(32) as pool:
                results = set(pool.map(lambda _: self.bash(script), range(500)))
            self.assertEqual(results, {(code, b"", b"")})

    def test_the_tether_leaves_no_core_file(self):
        _, most = resource.getrlimit(resource.RLIMIT_CORE)
        allow_cores = lambda: resource.setrlimit(resource.RLIMIT_CORE, (most, most))
        result = self.tether("sh", "-c", "ulimit -c 0; kill -ABRT $$", preexec_fn=allow_cores)
        self.assertEqual((result[0], os.listdir()), (-signal.SIGABRT, []))

    def test_large_input(self):
        data = os.urandom(20_000_000)
        self.assertEqual(self.finish(self.start("cat", stdin=subprocess.PIPE), data), (0, data, b""))

    def test_arguments_arrive_unchanged(self):
        arguments = [b"", b"a b", b"--", b"--help", b"--fd", b"\xff\n", b"*"]
        result = self.tether("printf", "[%s]", *arguments)
        self.assertEqual(result, (0, b"".join(b"[%s]" % each for each in arguments), b""))

    def test_odd_and_large_arguments_from_a_script(self):
        outputs = {
            r"printf '[%s]' '' 'a b' $'x\ny' --grace $'\xff'": b"[][a b][x\ny][--grace][\xff]",
            "sh -c 'echo $#' sh sample{1..50000}.dat": b"50000\n",
            "sh -c 'echo ${#1}' sh " + "w" * 100_000: b"100000\n",
        }
        for command, output in outputs.items():
            self.assertEqual(self.bash(f"{TETHER} {command}"), (0, output, b""))

    def test_any_bytes_arrive_unchanged(self):
        # U+10FEFF is how Stet holds the byte 0xFF in a text.
        pieces = [bytes([byte]) for byte in range(1, 256)] + [char.encode() for char in "é\ufeff\U0010feff"]
        draw = random.Random(1)
        arguments = [b"".join(draw.choices(pieces, k=draw.randrange(300))) for _ in range(10_000)]
        program = b"./print\xff \n"
        os.symlink("/bin/sh", program)
        code, output, errors = self.tether(program, "-c", r'printf "%s\0" "$@"', "sh", *arguments)
        self.assertEqual((code, errors), (0, b""))
        self.assertTrue(output.split(b"\0") == [*arguments, b""])

    def test_variables_and_other_descriptors(self):
        with open("extra", "w") as extra:
            number = extra.fileno()
            environment = {**os.environ, "SAMPLE": "a b"}
            self.tether("bash", "-c", f"echo $SAMPLE >&{number}", pass_fds=[number], env=environment)
        with open("extra") as extra:
            self.assertEqual(extra.read(), "a b\n")

    def test_the_command_gets_nothing_of_the_tether_s_own(self):
        opened = [os.open(f"file{n}", os.O_CREAT | os.O_WRONLY) for n in range(12)]
        for fd in opened:
            self.addCleanup(os.close, fd)
        tether = self.start("sh", "-c", "echo $$ > pid; exec cat", stdin=subprocess.PIPE, pass_fds=opened)
        pid = self.pid_in("pid")
        self.wait_until(lambda: is_asleep_as(pid, "cat"))
        held = {int(fd): os.readlink(f"/proc/{pid}/fd/{fd}") for fd in os.listdir(f"/proc/{pid}/fd")}
        passed = {fd: os.readlink(f"/proc/self/fd/{fd}") for fd in (self.reader, *opened)}
        self.assertEqual({fd: held[fd] for fd in held if fd > 2}, passed)
        self.assertEqual(self.finish(tether, b""), (0, b"", b""))

    def test_the_command_gets_no_variable_of_the_tether_s_own(self):
        _, output, _ = self.tether("env", env={"PATH": os.defpath, "SAMPLE": "a"})
        self.assertEqual(sorted(output.decode().split()), [f"PATH={os.defpath}", "SAMPLE=a"])

    def test_the_command_leads_its_own_group(self):
        _, output, _ = self.tether("cat", "/proc/self/stat")
        fields = output.split()
        self.assertEqual(fields[4], fields[0])

    def test_a_command_that_cannot_run(self):
        self.assertEqual(
            self.tether("./absent"), (127, b"", b"tether: can't run ./absent: no such file or folder\n")
        )
        write("notes", "hello")
        self.assertEqual(self.tether("./notes")[0], 126)
        os.chmod("notes", 0o755)
        self.assertEqual(self.tether("./notes")[0], 126)

    def test_many_runs_at_once(self):
        # On a busy machine, the runtime's own descriptors change while the tether looks at them.
        with ThreadPoolExecutor(8) as pool:
            results = set(pool.map(lambda _: self.tether("echo", "a"), range(2000)))
        self.assertEqual(results, {(0, b"a\n", b"")})

    def run_with_open_files(self, limit):
        set_limit = lambda: resource.setrlimit(resource.RLIMIT_NOFILE, (limit, limit))
        tether = self.start("echo", "ran", preexec_fn=set_limit)
        self.addCleanup(tether.kill)
        return self.finish(tether)

    def test_no_descriptor_is_left_for_the_keeper_s_call(self):
        self.assertEqual(self.run_with_open_files(11)[:2], (125, b""))

    def test_at_any_limit_on_open_files_the_job_runs_or_is_refused(self):
        for limit in range(5, 60):
            with self.subTest(limit):
                code, output, errors = self.run_with_open_files(limit)
                if output or limit >= 50:
                    self.assertEqual((code, output, errors), (0, b"ran\n", b""))
                elif errors.startswith(b"stopped: the file descriptor for reading signals"):
                    self.assertEqual(code, 102)  # Stet's runtime couldn't set itself up.
                else:
                    self.assertEqual(code, 125, errors)
                    self.assertIn(b"tether: ", errors)

    def test_usage(self):
        self.assertEqual(self.tether()[0], 125)
        self.assertEqual(self.tether("--unknown", "true")[0], 125)
        self.assertIn(b"usage", self.tether("--help")[1])


unittest.main()
