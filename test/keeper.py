#!/usr/bin/env python3
"""The keeper itself is killed."""
import os
import signal
import unittest

from harness import Case, status_field

# Every job begins with this. The keeper reaps the orphan only once it's watching the job.
START = "(sleep 100 & echo $! > orphan); echo $PPID > keeper; echo $$ > pid"


class Keeper(Case):
    def watching_keeper(self):
        orphan, keeper = self.pid_in("orphan"), self.pid_in("keeper")
        os.kill(orphan, signal.SIGKILL)
        self.wait_until(lambda: status_field(orphan, "State") is None)
        return keeper

    def test_it_is_not_taken_for_the_command_s_death(self):
        tether = self.start("sh", "-c", f"{START}; exec sleep 100")
        os.kill(self.watching_keeper(), signal.SIGKILL)
        message = b"tether: cleanup NOT finished: the keeper died, and the job's group can't be found\n"
        self.assertEqual(self.finish(tether), (123, b"", message))

    def test_once_the_run_is_over_the_status_stands(self):
        # The job fills standard error, so the keeper is stuck at its first message.
        tether = self.start("sh", "-c", f"{START}; exec yes >&2")
        pid = self.pid_in("pid")
        keeper = self.watching_keeper()
        self.wait_until(lambda: (status_field(pid, "Name"), status_field(pid, "State")) == ("yes", "S"))
        self.writer.close()
        self.wait_until(lambda: status_field(pid, "State") is None)
        self.wait_until(lambda: status_field(keeper, "State") == "S")
        os.kill(keeper, signal.SIGKILL)
        self.assertEqual(self.finish(tether)[0], 124)


unittest.main()
