import sim

// A member exits this long after it's asked to, if it's awake. One that's stuck survives SIGKILL.
type Seconds = Int where 0 <= it <= 12
data Member { needs: Seconds, is_suspended: Bool = false, is_stuck: Bool = false }

shared type FakeGroup {
  members: List<Member> = [],
  is_readable: Bool = true,
  asked_at: MonotonicTime? = none,
  is_resumed: Bool = false,
  killed_at: MonotonicTime? = none,
}

FakeGroup is Group {
  fn signal(edit self, kind: unix.SignalKind) {
    match kind {
      :term => @asked_at = Clock.monotonic()
      :cont => @is_resumed = true
      :kill => @killed_at = Clock.monotonic()
      else => panic("an unexpected signal")
    }
  }

  fn signal_stray_leader(self, _kind: unix.SignalKind) -> Group.signal_stray_leader { :ok }

  fn signal_rest(self, _seen: Census, _kind: unix.SignalKind) -> Group.signal_rest { :ok }

  fn kill_orphans(self) -> Group.kill_orphans { :ok }

  fn census(self, scope: Scope) -> Group.census {
    if not @is_readable { return :unreadable }
    var entries = List<Entry>()
    for pid, member in @members {
      is_awake = @is_resumed or not member.is_suspended
      is_done = is_awake and @asked_at is some(at) and Clock.monotonic() >= at + member.needs * 1s
      is_dead = not member.is_stuck and (is_done or @killed_at is not none)
      state: u8 = if is_dead { 'Z' } else if is_awake { 'S' } else { 'T' }
      entries.push(Entry {
        pid,
        name: "job",
        state,
        parent: 0,
        group: 10,
        session: 5,
        threads: 1,
        start_time: 0,
      })
    }

    :taken(Census { group: 10, entries, children: [], scope })
  }
}

with Group = FakeGroup {}

fn time_given() -> Duration {
  (some(asked_at), some(killed_at)) = (Group.asked_at, Group.killed_at) else panic("both are sent")
  killed_at - asked_at
}

test "each member gets the time it needs, up to the grace period" (
  members: List<Member>,
  grace: Seconds,
) {
  Group.members = members
  report = stop(grace * 1s + 500ms, each(Scope.all))
  too_slow = members.count(member => member.is_stuck or member.needs > grace)
  needed = (members.map(member => member.needs).max() else 0) * 1s
  if too_slow > 0 {
    expect grace * 1s + 500ms <= time_given() <= grace * 1s + 510ms
  } else {
    expect needed <= time_given() <= needed + 210ms
  }

  expect report.killed.size == too_slow
  expect report.is_finished() == not members.any(member => member.is_stuck)
}

test "with no grace period, the kill comes at once" {
  sim.set_max_delay(0ms)
  Group.members = [Member { needs: 1 }]
  expect stop(0s, each(Scope.all)).is_finished()
  expect time_given() == 0s
}

test "a member that can't be killed is given up on after 30 s" {
  Group.members = [Member { needs: 0, is_stuck: true }]
  start = Clock.monotonic()
  expect stop(1s, each(Scope.all)).evidence?.survivors().size == 1
  expect 31s <= Clock.monotonic() - start < 32s
}

test "without /proc, the group gets its grace and is killed, and nothing is declared" {
  Group.is_readable = false
  expect not stop(5s, each(Scope.all)).is_finished()
  expect time_given() >= 5s
}

test "a look that fails is tried again" {
  Group.census.answer_next(each(:unreadable, :malformed))
  expect stop(5s, each(Scope.all)).is_finished()
  expect time_given() < 1s
}

fn sent_to_rest() -> List<unix.SignalKind> { Group.signal_rest.calls.map(call => call.args.kind) }

test "a group's cleanup signals nobody else" {
  Group.members = [Member { needs: 0, is_stuck: true }]
  _ = stop(1s, :group)
  expect sent_to_rest() == []
  expect Group.kill_orphans never called
}

test "the rest of a tree are asked once, and killed for as long as any is alive" {
  Group.members = [Member { needs: 0, is_stuck: true }]
  _ = stop(1s, :tree)
  sent = sent_to_rest()
  expect sent[..3] == [:cont, :term, :cont]
  expect sent.size > 100 and sent[3..].all(kind => kind is :kill)
}

test "a tree's orphans are killed even if no look succeeds" {
  Group.is_readable = false
  expect not stop(1s, :tree).is_finished()
  expect Group.kill_orphans.calls.size > 100
}

test "a look that fails, or lacks a parent, doesn't cost the rest their request" {
  stray = Entry {
    pid: 7,
    name: "job",
    state: 'S',
    parent: 8,
    group: 7,
    session: 5,
    threads: 1,
    start_time: 0,
  }

  torn = Census { group: 10, entries: [stray], children: [], scope: :tree }
  Group.members = [Member { needs: 1 }, Member { needs: 1 }]
  Group.census.answer_next(each(:unreadable, :taken(torn)))
  expect stop(5s, :tree).is_finished()
  expect Group.signal_rest.calls[0].args.seen.survivors().size == 2
}

test "a step that a suspended wrapper begins as it wakes is asked too" {
  wrapper = Entry {
    pid: 7,
    name: "sh",
    state: 'T',
    parent: 0,
    group: 7,
    session: 5,
    threads: 1,
    start_time: 0,
  }

  step = Entry { ..wrapper, pid: 8, state: 'R', parent: 7 }
  asleep = Census { group: 10, entries: [wrapper], children: [7], scope: :tree }
  awake = Census { ..asleep, entries: [Entry { ..wrapper, state: 'S' }, step] }
  Group.census.answer_next(:taken(asleep))
  Group.census.answer_next(:taken(awake))
  _ = stop(5s, :tree)
  expect Group.signal_rest(awake, :term) called
}
