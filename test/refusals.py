#!/usr/bin/env python3
"""When the tether can't start a job, the reason that it gives is true."""
import os
import unittest

from harness import TETHER, Case


class Refusals(Case):
    def test_an_empty_command(self):
        self.assertEqual(self.bash(f"{TETHER} ''; exit $?"), (127, b"", b"tether: the command is empty\n"))

    def test_a_descriptor_near_the_limit(self):
        script = 'ulimit -n 1024; exec 1010<&9; "$PROGRAM" --fd 1010 --script $$ touch ran; exit $?'
        code, _, errors = self.bash(script)
        self.assertEqual((code, os.listdir()), (125, []))
        self.assertRegex(errors, b"1010 .*limit on open files")


unittest.main()
