#!/usr/bin/env python3
"""Whatever state a member is in, the job runs on, and is then asked to stop and killed on time."""
import glob
import itertools
import os
import time
import unittest

from harness import PATIENCE, Case, build_c, is_alive, kill_exactly, read, write

# It gets into the state that its argument names, once the file `go` is there.
STUCK = r"""
#include <pthread.h>
#include <signal.h>
#include <string.h>
#include <sys/ptrace.h>
#include <unistd.h>
void *idle(void *_) { for (;;) pause(); }
void *trap(void *_) { ptrace(PTRACE_TRACEME, 0, 0, 0); raise(SIGWINCH); return idle(0); }
int main(int argc, char **argv) {
    pthread_t thread;
    signal(SIGTERM, SIG_IGN);
    while (access("go", F_OK)) usleep(50000);
    if (!strcmp(argv[1], "traced")) ptrace(PTRACE_TRACEME, 0, 0, 0);
    if (!strcmp(argv[1], "trapped")) trap(0);
    if (!strcmp(argv[1], "trapped-thread")) pthread_create(&thread, 0, trap, 0);
    if (!strcmp(argv[1], "suspended")) for (;;) raise(SIGSTOP);
    if (!strcmp(argv[1], "vforking") && !vfork()) idle(0);
    if (!strcmp(argv[1], "zombie")) pthread_create(&thread, 0, idle, 0), pthread_exit(0);
    idle(0);
}
"""
STATES = ("traced", "trapped", "trapped-thread", "suspended", "vforking", "zombie")

# The worker notes the request, and has to be killed.
WORKER = "trap 'echo >> asked.$1' TERM; echo > ready.$1; while :; do sleep 100 & wait; done"

# Each is a job, with the options that it needs.
PLACES = (
    ([], "sh worker $0 & exec ./stuck $1"),
    ([], "sh worker $0 & ./stuck $1 & exec sleep 100"),
    ([], "(./stuck $1 &); exec sh worker $0"),
    (["--tree"], "setsid sh worker $0 & exec ./stuck $1"),
    (["--tree"], "(setsid ./stuck $1 &); exec sh worker $0"),
)


class States(Case):
    def test_any_state_in_any_place(self):
        build_c("stuck", STUCK, "-pthread")
        write("worker", WORKER)
        runs = list(itertools.product(STATES, PLACES))
        tethers = [
            self.start(*options, "--linger", "0s", "--grace", "2s", "sh", "-c", job, str(n), state)
            for n, (state, (options, job)) in enumerate(runs)
        ]
        self.wait_until(lambda: len(glob.glob("ready.*")) == len(self.living("./stuck")) == len(runs))
        stuck = self.living("./stuck")
        for pid in stuck:  # Once its first thread has exited, it can't be found by its folder.
            self.addCleanup(kill_exactly, os.pidfd_open(pid))
        write("go", "")
        time.sleep(1)
        self.assertEqual(glob.glob("asked.*"), [])

        self.writer.close()
        start = time.monotonic()
        threads = lambda: [os.path.basename(path) for pid in stuck for path in glob.glob(f"/proc/{pid}/task/*")]
        self.check_gone_within(8, lambda: list(filter(is_alive, threads())) + self.living("sh"))
        self.assertGreaterEqual(time.monotonic() - start, 2)
        for n, (state, place) in enumerate(runs):
            with self.subTest(state=state, place=place):
                self.assertEqual(read(f"asked.{n}"), "\n")

                # The keeper can't reap a thread that it traces, so that verdict takes 30 s more.
                if state != "trapped-thread":
                    self.assertEqual(tethers[n].wait(PATIENCE), 124)


unittest.main()
