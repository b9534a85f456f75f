"""Shell commands that several scripts use as jobs. Each writes its ID in a file once it's ready."""

# A job begins with this for `Case.watching_keeper`.
NAME_KEEPER = "(sleep 100 & echo $! > orphan); echo $PPID > keeper"

# After that, this has `sleep 21` in a session of its own, and `sleep 22` in the group.
TWO_SLEEPERS = f"{NAME_KEEPER}; setsid sleep 21 > /dev/null 2>&1 & sleep 22 & wait"

# Many copies can run at once. Each saves the moment that it's asked to stop.
WRITER = """#!/bin/sh
trap 'echo > saved.$$; exit' TERM
echo $$ >> pids
while :; do sleep 0.1; done
"""


def slow_saver(pid_file, seconds=0.3):
    """Once it's asked to stop, it takes that long to write `saved` in the file `result`."""
    return f"trap 'sleep {seconds}; echo saved > result; exit 0' TERM; echo $$ > {pid_file}; sleep 100 & wait"


def stubborn_sleeper(pid_file):
    """It has to be killed."""
    return f"trap '' TERM; echo $$ > {pid_file}; exec sleep 100"


def appender(pid_file):
    """It adds to the file `results` for as long as it lives."""
    return f"echo $$ > {pid_file}; while :; do echo line >> results; sleep 0.1; done"
