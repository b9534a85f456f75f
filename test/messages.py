"""What the tether says. Each text is as the log has it, and `said` gives standard error's form."""

GROUP_EMPTY = "cleanup finished: nothing is alive in the group"
JOB_EMPTY = "cleanup finished: nothing is alive in the job"
GROUP_LOST = "cleanup NOT finished: the keeper died, and the job's group can't be found"
ONLY_THE_GROUP = "cleanup NOT finished: the keeper died, so only the group was stopped"

LAUNCHER_WAS_GONE = "the launcher was gone, so the command wasn't started"
KEEPER_DIED_FIRST = "the keeper died, so the command wasn't started"

# The causes of a cleanup.
KEEPER_DIED = "the keeper died"
LEFT_BEHIND = "the command left processes behind"
PIPE_CLOSED = "the script's pipe closed"
TETHER_KILLED = "the tether was killed"


def group_asked(cause):
    return f"{cause}, so the group was asked to stop"


def job_asked(cause):
    return f"{cause}, so the job was asked to stop"


def outlasted(pid, name):
    return f"{pid} ({name}) outlasted the grace period"


def escaped(pid, name, group):
    return f"{pid} ({name}) left the group, and is still running in group {group}"


def said(*texts):
    return "".join(f"tether: {text}\n" for text in texts).encode()


def texts_said(errors):
    return errors.decode().replace("tether: ", "").splitlines()


def group_stopped(cause):
    """Returns all of standard error for a cleanup that had to kill nobody."""
    return said(group_asked(cause), GROUP_EMPTY)


def job_stopped(cause):
    """The same, with --tree."""
    return said(job_asked(cause), JOB_EMPTY)
