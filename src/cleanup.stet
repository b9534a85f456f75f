// Stops a job's process group, and gathers the evidence that it has stopped.
import tasks
import unix
import ./census { Census, is_dead, shows_nobody_alive }
import ./processes { Entry }

// A killed process can take a while to free a large heap, or to return from a slow disk.
pub const wait_after_kill = 30s

// Most jobs stop at once, so the first looks come quickly.
const first_pause = 2ms
const longest_pause = 200ms

// The job's process group.
pub port Group {
  signal(kind: unix.SignalKind)
  census() within forever -> taken(Census) | unreadable
}

pub data Report {
  killed: List<Entry>,  // The members that were seen to outlast the grace period.
  evidence: Census?,    // The last look after the kill, or none if /proc couldn't be read.
}

pub fn Report.is_finished(self) -> Bool {
  claim result == (@evidence is some(seen) and shows_nobody_alive(seen))

  @evidence is some(seen) and seen.is_clear()
}

// Returns false if the task was canceled.
fn sleep_through(time: Duration) -> Bool {
  claim last tasks.Tasks.sleep returned end and result == (end is :woke)

  tasks.sleep(time) is :woke
}

// Looks until the group is clear or `limit` has passed, and returns the last look.
pub fn wait_until_clear(limit: Duration) -> Census? {
  claim if result is some(seen) { last Group.census returned :taken(taken) and taken == seen }

  claim if result is none { not last Group.census returned :taken(_) }
  claim Group.census called

  // It gives up early only if its task is canceled.
  claim (result is some(seen) and shows_nobody_alive(seen))
    or (any Clock.monotonic returned began {
      last Clock.monotonic returned now and now - began >= limit
    })
    or last sleep_through returned false

  start = Clock.monotonic()
  var pause = first_pause
  loop {
    left = limit - (Clock.monotonic() - start)
    seen: Census? = if Group.census() is :taken(taken) { taken } else { none }
    if left <= 0s or (seen is some(found) and found.is_clear()) { return seen }
    if not sleep_through(min(pause, left)) { return seen }
    pause = min(pause * 2, longest_pause)
  }
}

spec fn is_living_members(members: [Entry], look: Census?) -> Bool {
  seen = look else return members.size == 0
  members == seen.entries.filter(entry => entry.group == seen.group and not is_dead(entry))
}

pub fn stop(grace: Duration) -> Report {
  // The group is always asked, woken and killed, in that order, whatever /proc shows.
  claim Group.signal.calls.map(call => call.args.kind) == [:term, :cont, :kill]
  claim before Group.signal(kind) {
    if kind == :kill { wait_until_clear(grace) returned _ }
  }

  claim before wait_until_clear(_) { Group.signal(:cont) called }

  // The evidence is a real look, the latest, and from after the kill.
  claim after Group.signal(kind) returned _ {
    if kind == :kill { Group.census called }
  }

  claim if result.evidence is some(seen) {
    last Group.census returned :taken(taken) and taken == seen
  }

  // The members that are reported as killed are the living ones in the last look before the kill.
  claim before Group.signal(kind) {
    if kind == :kill { wait_until_clear.calls.size == 1 }
  }

  claim any wait_until_clear(limit) returned look {
    limit == grace and is_living_members(result.killed, look)
  }

  // The killed get 30 s to go, before the cleanup gives up on them.
  claim after Group.signal(kind) returned _ {
    if kind == :kill {
      last wait_until_clear(30s) returned look and look == result.evidence
    }
  }

  Group.signal(:term)
  Group.signal(:cont)  // A suspended member can't act on the request until it's resumed.
  before_kill = wait_until_clear(grace)

  // This is sent even if the group looks clear. It reaches every member in one step, which a scan
  // can't, and nobody forks after it.
  Group.signal(:kill)
  Report { killed: before_kill?.survivors() else [], evidence: wait_until_clear(wait_after_kill) }
}
