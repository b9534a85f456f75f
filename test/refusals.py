#!/usr/bin/env python3
"""When the tether can't start a job, the reason that it gives is true."""
import itertools
import os
import subprocess
import unittest

from harness import TETHER, Case, write, write_program
from messages import said


class Refusals(Case):
    def test_an_empty_command(self):
        self.assertEqual(self.bash(f"{TETHER} ''; exit $?"), (127, b"", b"tether: the command is empty\n"))

    def test_a_descriptor_near_the_limit(self):
        script = 'ulimit -n 1024; exec 1010<&9; "$PROGRAM" --fd 1010 --script $$ touch ran; exit $?'
        code, _, errors = self.bash(script)
        self.assertEqual((code, os.listdir()), (125, []))
        self.assertRegex(errors, b"1010 .*limit on open files")

    def test_a_script_whose_first_line_names_no_program(self):
        self.bash("echo hello > data; printf '#!./data\\n' > a; echo true > b; chmod +x data a b")
        for name in ("./a", "./b"):
            code, _, errors = self.bash(f"{TETHER} --grace 1s {name}; exit $?")
            self.assertEqual(code, 126)
            self.assertIn(b"has no working #! line", errors)

    def test_a_script_whose_interpreter_is_missing_or_may_not_be_run(self):
        write("data", "hello\n")
        write_program("a", "#!./absent\n")
        write_program("b", "#!./data\n")
        for name, status, why in (("./a", 127, "no such file or folder"), ("./b", 126, "access is denied")):
            self.assertEqual(self.bash(f"{TETHER} {name}; exit $?"), (status, b"", said(f"can't run {name}: {why}")))

    def test_any_file_that_linux_finds_no_way_to_run(self):
        write_program("data", "hello\n")
        write_program("script", "#!./data\n")
        lines = ("", "true", "\x7fELF", "#! ", "#!./data", "#! ./data -x", "#!./script", "#!/" + "n" * 300)
        misplaced = (before + "#!/bin/sh" for before in (" ", "\n", "\ufeff"))
        for line, body in itertools.product((*lines, *misplaced), ("\n", "\necho ran\n")):
            with self.subTest(line=line, body=body):
                write_program("job", line + body)
                self.assertRaisesRegex(OSError, "Exec format error", subprocess.run, "./job")
                message = b"tether: can't run ./job: it isn't a program, and has no working #! line\n"
                self.assertEqual(self.tether("./job"), (126, b"", message))

    def test_a_name_that_is_no_program_gives_the_status_that_bash_does(self):
        names = ("", " ", "\n", "-x", "+x", "a=b", "absent", "./absent", "/", "/dev/null", "/dev/null/x", "n" * 300)
        for name in names:
            with self.subTest(name):
                code, _, errors = self.tether("--", name, "argument")
                self.assertEqual(code, self.bash(f"'{name}' argument")[0])
                self.assertNotIn(b"#!", errors)

    def test_any_open_descriptor_works_or_the_limit_is_named(self):
        uses = ("exec N<&9; TETHER --fd N", "exec N> log; TETHER --fd 9 --log /dev/fd/N")
        for use, start, number in itertools.product(uses, ("", "exec"), range(90, 140, 2)):
            opening, _, tether = use.replace("N", str(number)).partition("; ")
            tether = tether.replace("TETHER", f'{start} "$PROGRAM" --script $$')
            with self.subTest(tether):
                code, output, errors = self.bash(f"{opening}; ulimit -n 128; {tether} echo ran; exit $?")
                if (code, output, errors) != (0, b"ran\n", b""):
                    self.assertEqual((code, output), (125, b""))
                    self.assertRegex(errors, b"%d.*limit on open files" % number)


unittest.main()
