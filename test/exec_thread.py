#!/usr/bin/env python3
"""A worker keeps calling exec from a thread other than its first. slow/ has many more runs."""
import os
import unittest

from harness import TETHER, TREE, Case, build_c

BATCHES = int(os.environ.get("BATCHES", 1))

AGAIN = """
#include <pthread.h>
#include <stdio.h>
#include <stdlib.h>
#include <time.h>
#include <unistd.h>
void *again(void *argv) { execv("./again", argv); return 0; }
int main(int argc, char **argv) {
  if (time(0) >= atol(argv[1])) return puts("done") < 0;
  pthread_t thread; pthread_create(&thread, 0, again, argv); pause();
}
"""


class ExecFromThread(Case):
    def test_it_is_waited_for(self):
        build_c("again", AGAIN, "-static")
        job = "--linger 30s sh -c './again $(($(date +%s) + 8)) &'"
        for _ in range(BATCHES):
            scripts = [self.start_bash(f"{tether} {job}; exit $?") for tether in (TETHER, TREE) * 4]
            self.assertEqual([self.finish(script) for script in scripts], [(0, b"done\n", b"")] * 8)


os.nice(10)  # The workers keep every core busy, and other scripts run beside this one.
unittest.main()
