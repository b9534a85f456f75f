#!/usr/bin/env python3
"""With --tree, the job is the command and all its descendants."""
import re
import signal
import time
import unittest

from harness import PIPE, TETHER, TREE, Case, build_c, is_alive, read, write
from jobs import appender
from messages import JOB_EMPTY, LEFT_BEHIND, PIPE_CLOSED, TETHER_KILLED, job_stopped, said

SUSPENDED_SAVER = """
import os, signal, subprocess
signal.pthread_sigmask(signal.SIG_BLOCK, [signal.SIGTERM])
print(os.getpid(), file=open("pid", "w"), flush=True)
os.kill(os.getpid(), signal.SIGSTOP)
signal.sigwait([signal.SIGTERM])
unblock = lambda: signal.pthread_sigmask(signal.SIG_SETMASK, [])
subprocess.run(["sh", "-c", "sleep 1; echo saved > out"], preexec_fn=unblock)
print(1 + (signal.SIGTERM in signal.sigpending()))
"""

# Each process forks into a new session and exits at once, which Python is too slow for. It gives
# up after 10 s, and says so.
HOPPER = """
#include <signal.h>
#include <stdio.h>
#include <time.h>
#include <unistd.h>
int main(void) {
    signal(SIGTERM, SIG_IGN);
    for (time_t end = time(0) + 10; time(0) < end; setsid())
        if (fork()) _exit(0);
    puts("never caught");
}
"""


class Tree(Case):
    def test_the_option_is_listed_and_takes_no_value(self):
        self.assertIn(b"--tree", self.tether("--help")[1])
        self.assertEqual(self.tether("--tree=false", "echo", "ran")[:2], (125, b""))
        self.assertEqual(self.tether("--tree", "sh", "-c", "echo $0; exit 3", "--tree"), (3, b"--tree\n", b""))

    def kill_script_of_wrapper(self, tether, redirection=""):
        write("write", appender("writer"))
        script = self.start_bash(f"{tether} sh -c 'timeout 1h sh write {redirection}; echo done'; exit $?")
        self.pid_in("writer")
        script.kill()
        return script

    def test_a_writer_under_timeout_is_stopped(self):
        _, output, errors = self.finish_job(self.kill_script_of_wrapper(TREE))
        self.assertEqual(output, b"")
        self.assertTrue(errors.endswith(b", so the job was asked to stop\n" + said(JOB_EMPTY)), errors)

    def test_without_the_option_it_runs_on(self):
        errors = self.finish(self.kill_script_of_wrapper(TETHER, "> /dev/null 2>&1"))[2]
        writer = self.pid_in("writer")
        self.assertIn(b"tether: %d (sh) left the group" % writer, errors)
        self.assertTrue(is_alive(writer))

    def test_a_job_under_set_m_is_stopped_when_the_front_is_killed(self):
        tether = self.start("--tree", "bash", "-c", "set -m; sleep 100 & wait")
        self.started("sleep", "100")
        tether.kill()
        self.assertEqual(self.finish_job(tether), (-signal.SIGKILL, b"", job_stopped(TETHER_KILLED)))

    def test_one_that_is_left_behind_is_stopped(self):
        for code, status in ((0, 122), (4, 4)):
            script = self.start_bash(f"{TREE} sh -c 'setsid sleep 100 & exit {code}'; exit $?")
            self.assertEqual(self.finish_job(script), (status, b"", job_stopped(LEFT_BEHIND)))

    def test_setsid_as_the_command(self):
        script = self.start_bash(f"{TREE} setsid sh -c 'sleep 3; exit 3'; exit $?")
        self.assertEqual(self.finish_job(script), (122, b"", job_stopped(LEFT_BEHIND)))

    def test_one_may_linger(self):
        job = 'setsid sh -c "sleep 2; echo late" & echo early'
        self.assertEqual(self.tether("--tree", "--linger", "1h", "sh", "-c", job), (0, b"early\nlate\n", b""))

    def test_a_suspended_orphan_is_asked_once_and_its_helper_is_not(self):
        write("saver", SUSPENDED_SAVER)
        tether = self.start("--tree", "--grace", "1h", "sh", "-c", "(setsid python3 saver &); exec sleep 100")
        pid = self.pid_in("pid")
        self.wait_for_state("T", pid)
        self.writer.close()
        self.assertEqual(self.finish_job(tether), (124, b"1\n", job_stopped(PIPE_CLOSED)))
        self.assertEqual(read("out"), "saved\n")

    def test_a_chain_that_keeps_forking_into_new_sessions(self):
        write("link", """
            trap '' TERM; echo $$ > pid$1
            if [ $1 -lt 5 ]; then setsid sh link $(($1 + 1)); echo next step; exit; fi
            while :; do setsid sleep 100 & sleep 0.01; done
        """)
        tether = self.start("--tree", "--grace", "1s", "sh", "-c", "setsid sh link 1 & wait")
        chain = {self.pid_in(f"pid{n}") for n in range(1, 6)}
        start = time.monotonic()
        tether.terminate()
        self.wait_until(lambda: not all(map(is_alive, chain)))
        self.assertGreaterEqual(time.monotonic() - start, 1)
        code, output, errors = self.finish_job(tether)
        self.assertEqual((code, output), (-signal.SIGTERM, b""))
        self.assertLessEqual(chain, set(map(int, re.findall(rb"(\d+) \(sh\) outlasted the grace", errors))))
        self.assertTrue(errors.endswith(said(JOB_EMPTY)), errors)

    def test_processes_that_are_gone_before_a_scan_ends(self):
        build_c("hopper", HOPPER)
        job = "./hopper; ./hopper"
        for _ in range(3):
            tether = self.start("--tree", "--linger", "200ms", "--grace", "200ms", "sh", "-c", job)
            code, output, errors = self.finish_job(tether)
            self.assertEqual((code, output), (122, b""))
            self.assertTrue(errors.endswith(said(JOB_EMPTY)), errors)

    def test_an_inner_tether_does_not_lengthen_the_grace_period(self):
        write("write", "trap '' TERM; " + appender("writer"))
        write("inner", f"{PIPE}; {TETHER} --grace 1h sh write; exit $?")
        script = self.start_bash(f"{TREE} --grace 1s bash inner; exit $?")
        writer = self.pid_in("writer")
        start = time.monotonic()
        script.kill()
        self.wait_until(lambda: not is_alive(writer))
        self.assertGreaterEqual(time.monotonic() - start, 1)
        self.assertTrue(self.finish_job(script)[2].endswith(said(JOB_EMPTY)))

    def test_the_script_s_other_jobs_are_strangers(self):
        others = f"setsid sleep 100 > /dev/null 2>&1 & {TREE} sh -c 'sleep 2; echo other' &"
        job = "setsid sleep 101 & while kill -0 $0 2> /dev/null; do sleep 0.1; done"
        result = self.bash(f"{others} exec {TREE} sh -c '{job}' $!")
        self.assertEqual(result, (122, b"other\n", job_stopped(LEFT_BEHIND)))
        self.assertEqual(self.living(), [self.started("sleep", "100")])

    def test_trees_that_are_cleaned_up_at_once_spare_another(self):
        times = [str(100 + n) for n in range(5)]
        tethers = [self.start("--tree", "sh", "-c", f"(setsid sleep {n} &); sleep 200") for n in times]
        sleepers = [self.started("sleep", n) for n in times]
        for tether in tethers[1:]:
            tether.terminate()
        for tether in tethers[1:]:
            self.assertEqual(self.finish(tether), (-signal.SIGTERM, b"", job_stopped("the tether got SIGTERM")))
        self.assertEqual(list(filter(is_alive, sleepers)), sleepers[:1])
        self.writer.close()
        self.assertEqual(self.finish_job(tethers[0])[0], 124)

    def test_more_processes_than_descriptors(self):
        write("analysis", "for n in $(seq 1000); do setsid sleep 100 & done; wait")
        script = self.start_bash(f"ulimit -n 128; {TREE} --grace 5s sh analysis; exit $?")
        self.wait_until(lambda: len(self.living("sleep")) == 1000)
        script.kill()
        self.assertEqual(self.finish_job(script)[2].splitlines(keepends=True)[1:], [said(JOB_EMPTY)])


unittest.main()
