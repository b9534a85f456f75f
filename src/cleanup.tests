import sim

// A member exits this long after it's asked to, if it's awake. One that's stuck survives SIGKILL.
type Seconds = Int where 0 <= it <= 12
data Member { needs: Seconds, is_suspended: Bool = false, is_stuck: Bool = false }

shared type FakeGroup {
  members: List<Member> = [],
  is_readable: Bool = true,
  asked_at: MonotonicTime? = none,
  is_resumed: Bool = false,
  killed_at: MonotonicTime? = none,
}

FakeGroup is Group {
  fn signal(edit self, kind: unix.SignalKind) {
    match kind {
      :term => @asked_at = Clock.monotonic()
      :cont => @is_resumed = true
      :kill => @killed_at = Clock.monotonic()
      else => panic("an unexpected signal")
    }
  }

  fn census(self) -> Group.census {
    if not @is_readable { return :unreadable }
    var entries = List<Entry>()
    for pid, member in @members {
      is_awake = @is_resumed or not member.is_suspended
      is_done = is_awake and @asked_at is some(at) and Clock.monotonic() >= at + member.needs * 1s
      is_dead = not member.is_stuck and (is_done or @killed_at is not none)
      state: u8 = if is_dead { 'Z' } else if is_awake { 'S' } else { 'T' }
      entries.push(Entry {
        pid,
        name: "job",
        state,
        parent: 1,
        group: 10,
        threads: 1,
        start_time: 0,
      })
    }

    :taken(Census { group: 10, entries, children: [] })
  }
}

with Group = FakeGroup {}

fn time_given() -> Duration {
  (some(asked_at), some(killed_at)) = (Group.asked_at, Group.killed_at) else panic("both are sent")
  killed_at - asked_at
}

test "each member gets the time it needs, up to the grace period" (
  members: List<Member>,
  grace: Seconds,
) {
  Group.members = members
  report = stop(grace * 1s + 500ms)
  too_slow = members.count(member => member.is_stuck or member.needs > grace)
  needed = (members.map(member => member.needs).max() else 0) * 1s
  if too_slow > 0 {
    expect grace * 1s + 500ms <= time_given() <= grace * 1s + 510ms
  } else {
    expect needed <= time_given() <= needed + 210ms
  }

  expect report.killed.size == too_slow
  expect report.is_finished() == not members.any(member => member.is_stuck)
}

test "with no grace period, the kill comes at once" {
  sim.set_max_delay(0ms)
  Group.members = [Member { needs: 1 }]
  expect stop(0s).is_finished()
  expect time_given() == 0s
}

test "a member that can't be killed is given up on after 30 s" {
  Group.members = [Member { needs: 0, is_stuck: true }]
  start = Clock.monotonic()
  expect stop(1s).evidence?.survivors().size == 1
  expect 31s <= Clock.monotonic() - start < 32s
}

test "without /proc, the group gets its grace and is killed, and nothing is declared" {
  Group.is_readable = false
  expect not stop(5s).is_finished()
  expect time_given() >= 5s
}

test "a look that fails is tried again" {
  Group.census.answer_next(each(:unreadable, :malformed))
  expect stop(5s).is_finished()
  expect time_given() < 1s
}
