#!/usr/bin/env python3
"""With --log, a file says what became of the job."""
import os
import shutil
import signal
import subprocess
import time
import unittest
from datetime import datetime

from harness import LOGGED, PROGRAM, TETHER, Case, is_alive, log_entries, logged, read, texts_in, write
from messages import (
    GROUP_EMPTY, JOB_EMPTY, LEFT_BEHIND, PIPE_CLOSED, TETHER_KILLED, escaped, group_asked, job_asked, outlasted, said,
)


class Log(Case):
    def test_an_ordinary_run_and_the_next(self):
        began = time.time()
        result = self.bash(f"TZ=JST-9 {LOGGED} sh -c 'echo hi; exit 3' & echo $! > pid; wait $!")
        self.assertEqual((result, logged()), ((3, b"hi\n", b""), ["started sh", "ended"]))
        first = read("jobs.log")
        for stamp, pid, _ in log_entries(first):
            self.assertEqual(pid, int(read("pid")))
            self.assertTrue(int(began) <= datetime.strptime(stamp, "%Y-%m-%dT%H:%M:%S%z").timestamp() <= time.time())

        self.assertEqual(self.bash(f"{LOGGED} true"), (0, b"", b""))
        self.assertTrue(read("jobs.log").startswith(first))
        self.assertEqual(logged()[2:], ["started true", "ended"])

    def test_each_line_is_written_as_it_happens(self):
        tether = self.start("--log", "jobs.log", "--grace", "3s", "sh", "-c", 'trap "" TERM; exec sleep 20')
        sleep = self.started("sleep", "20")
        self.wait_until(lambda: logged() == ["started sh"])
        self.writer.close()
        self.wait_until(lambda: logged() == ["started sh", group_asked(PIPE_CLOSED)])
        self.assertTrue(is_alive(sleep))
        report = [group_asked(PIPE_CLOSED), outlasted(sleep, "sleep"), GROUP_EMPTY]
        self.assertEqual(self.finish_job(tether), (124, b"", said(*report)))
        self.assertEqual(logged(), ["started sh", *report, "ended"])

    def test_a_killed_tether(self):
        tether = self.start("--log", "jobs.log", "sleep", "20", stderr=subprocess.DEVNULL)
        self.wait_until(logged)
        tether.kill()
        self.finish(tether)
        self.assertEqual(logged(), ["started sleep", group_asked(TETHER_KILLED), GROUP_EMPTY, "ended"])
        self.assertEqual({pid for _, pid, _ in log_entries(read("jobs.log"))}, {tether.pid})

    def leave_a_session(self, options):
        write("job", "setsid sleep 20 > /dev/null 2>&1 & until grep -q sleep /proc/$!/comm; do sleep 0.01; done")
        return self.bash(f"{LOGGED} {options} sh job")[0]

    def test_an_escapee(self):
        self.assertEqual(self.leave_a_session(""), 0)
        pid = self.started("sleep", "20")
        self.assertEqual(logged(), ["started sh", escaped(pid, "sleep", pid), "ended"])

    def test_a_tree_s_leftover(self):
        self.assertEqual(self.leave_a_session("--tree"), 122)
        self.assertEqual(logged(), ["started sh", job_asked(LEFT_BEHIND), JOB_EMPTY, "ended"])

    def test_a_log_that_cannot_be_opened(self):
        message = b"tether: can't open the log missing/jobs.log: no such file or folder\n"
        self.assertEqual(self.bash(f"{TETHER} --log missing/jobs.log touch ran"), (125, b"", message))
        self.assertEqual(self.bash(f"{TETHER} --log . touch ran")[0], 125)
        self.assertEqual(os.listdir(), [])

    def test_a_command_that_never_starts(self):
        message = b"tether: can't run ./no-such-command: no such file or folder\n"
        self.assertEqual(self.bash(f"{LOGGED} ./no-such-command"), (127, b"", message))
        self.writer.close()
        self.assertEqual(self.tether("--log", "jobs.log", "true")[0], 124)
        self.assertEqual(read("jobs.log"), "")

    def test_many_tethers_share_a_log(self):
        write("jobs.log", "earlier\n")
        result = self.bash(f"for n in {{1..100}}; do {LOGGED} sleep 0.2 & echo $! >> pids; done; wait")
        self.assertEqual(result, (0, b"", b""))
        first, rest = read("jobs.log").split("\n", 1)
        runs = {}
        for _, pid, text in log_entries(rest):
            runs.setdefault(pid, []).append(text)
        self.assertEqual(first, "earlier")
        self.assertEqual(runs, {int(pid): ["started sleep", "ended"] for pid in read("pids").split()})

    def test_the_lines_follow_a_log_that_is_renamed(self):
        self.assertEqual(self.bash(f"{LOGGED} sh -c 'sleep 0.5; mv jobs.log old.log'; exit $?"), (0, b"", b""))
        self.assertEqual((logged("old.log"), os.listdir()), (["started sh", "ended"], ["old.log"]))

    def test_odd_names(self):
        os.symlink("/bin/true", "a\nb")
        os.symlink("jobs.log", b"link\xff\n")
        self.assertEqual(self.tether("--log", b"link\xff\n", "./a\nb", "argument"), (0, b"", b""))
        self.assertEqual(logged(), [r"started ./a\x0ab", "ended"])

    def test_a_write_that_fails_changes_nothing_else(self):
        for launch in (f"{TETHER} --log /dev/full", f"ulimit -f 0; {LOGGED}"):
            self.assertEqual(self.bash(f"{launch} echo hi"), (0, b"hi\n", b""))
        for output in ("/dev/full", "output"):
            self.assertEqual(self.bash(f"ulimit -f 0; {TETHER} --log /dev/stdout true > {output}"), (0, b"", b""))

    def test_a_line_that_was_cut_short_is_not_joined_to_the_next(self):
        for kilobytes in (1, 4):
            earlier = "e" * (kilobytes * 1024 - 5) + "\n"
            write("jobs.log", earlier)
            self.assertEqual(self.bash(f"(ulimit -f {kilobytes}; {LOGGED} true); {LOGGED} sleep 0"), (0, b"", b""))
            kept, part, rest = read("jobs.log").split("\n", 2)
            self.assertEqual((kept + "\n", len(part), texts_in(rest)), (earlier, 4, ["started sleep", "ended"]))

    def test_a_lock_on_the_log_holds_nothing_up(self):
        self.assertEqual(self.bash(f"flock jobs.log {LOGGED} true; exit $?"), (0, b"", b""))
        self.assertEqual(logged(), ["started true", "ended"])

    @unittest.skipUnless(shutil.which("strace"), "strace plays the dead disk")
    def test_a_dead_disk_does_not_prevent_the_cleanup(self):
        write("jobs.log", "")
        dead_disk = "strace -f -o /dev/null -P $PWD/jobs.log -e inject=write:delay_enter=100s:when=2+"
        script = self.start_bash(f"exec {dead_disk} {LOGGED} sleep 100")
        self.wait_until(logged)
        self.started("sleep", "100")
        os.kill(self.started(PROGRAM), signal.SIGTERM)
        self.wait_until(lambda: not self.living("sleep"))
        self.assertEqual(logged(), ["started sleep"])
        script.kill()
        self.finish_job(script)

    def test_the_command_does_not_get_the_log(self):
        self.assertNotIn(b"jobs.log", self.tether("--log", "jobs.log", "ls", "-l", "/proc/self/fd")[1])

    def test_a_file_that_is_also_standard_error(self):
        self.assertEqual(self.bash(f"{TETHER} --log /dev/stderr sh -c 'sleep 0.2; echo hi >&2' 2> errors")[0], 0)
        lines = read("errors").splitlines(True)
        lines.remove("hi\n")
        self.assertEqual(texts_in("".join(lines)), ["started sh", "ended"])

    def test_help(self):
        self.assertIn(b"--log FILE", self.tether("--help")[1])


unittest.main()
