import sim
import unix { FakeProcess }
import ./helpers { job_group, keeper, process }

// A member exits this long after it's asked to, if it's awake. One that's stuck survives SIGKILL.
type Seconds = Int where 0 <= it <= 12
data Member { needs: Seconds, is_suspended: Bool = false, is_stuck: Bool = false }

shared type FakeGroup {
  members: List<Member> = [],
  is_readable: Bool = true,
  asked_at: MonotonicTime? = none,
  is_resumed: Bool = false,
  killed_at: MonotonicTime? = none,
}

FakeGroup is Group {
  fn signal(edit self, kind: unix.SignalKind) {
    match kind {
      :term => @asked_at = Clock.monotonic()
      :cont => @is_resumed = true
      :kill => @killed_at = Clock.monotonic()
      else => panic("an unexpected signal")
    }
  }

  fn signal_stray_leader(self, _kind: unix.SignalKind) -> Group.signal_stray_leader { :ok }

  fn signal_rest(self, _seen: Census, _kind: unix.SignalKind) -> Group.signal_rest { :ok }

  fn resume(self, _seen: Census, _chosen: [Entry]) -> Group.resume { :ok }

  fn kill_orphans(self) -> Group.kill_orphans { :ok }

  fn census(self, scope: Scope) -> Group.census {
    if not @is_readable { return :unreadable }
    var entries = List<Entry>()
    for pid, member in @members {
      is_awake = @is_resumed or not member.is_suspended
      is_done = is_awake and @asked_at is some(at) and Clock.monotonic() >= at + member.needs * 1s
      is_dead = not member.is_stuck and (is_done or @killed_at is not none)
      state: u8 = if is_dead { 'Z' } else if is_awake { 'S' } else { 'T' }
      entries.push(process(pid, state, parent: 0))
    }

    :taken(Census { group: job_group, entries, children: [], scope })
  }
}

with Group = FakeGroup {}, Process = FakeProcess { own_pid: keeper }

fn time_given() -> Duration {
  (some(asked_at), some(killed_at)) = (Group.asked_at, Group.killed_at) else panic("both are sent")
  killed_at - asked_at
}

test "each member gets the time it needs, up to the grace period" (
  members: List<Member>,
  grace: Seconds,
) {
  Group.members = members
  report = stop(grace * 1s + 500ms, each(Scope.all))
  too_slow = members.count(member => member.is_stuck or member.needs > grace)
  needed = (members.map(member => member.needs).max() else 0) * 1s
  if too_slow > 0 {
    expect grace * 1s + 500ms <= time_given() <= grace * 1s + 510ms
  } else {
    expect needed <= time_given() <= needed + 210ms
  }

  expect report.killed.size == too_slow
  expect report.is_finished() == not members.any(member => member.is_stuck)
}

test "with no grace period, the kill comes at once" {
  sim.set_max_delay(0ms)
  Group.members = [Member { needs: 1 }]
  expect stop(0s, each(Scope.all)).is_finished()
  expect time_given() == 0s
}

test "a member that can't be killed is given up on after 30 s" {
  Group.members = [Member { needs: 0, is_stuck: true }]
  start = Clock.monotonic()
  expect stop(1s, each(Scope.all)).evidence?.survivors().size == 1
  expect 31s <= Clock.monotonic() - start < 32s
}

test "without /proc, the group gets its grace and is killed, and nothing is declared" {
  Group.is_readable = false
  expect not stop(5s, each(Scope.all)).is_finished()
  expect time_given() >= 5s
}

test "a look that fails is tried again" {
  Group.census.answer_next(each(:unreadable, :malformed))
  expect stop(5s, each(Scope.all)).is_finished()
  expect time_given() < 1s
}

fn sent_to_rest() -> List<unix.SignalKind> { Group.signal_rest.calls.map(call => call.args.kind) }

test "a group's cleanup signals nobody else" {
  Group.members = [Member { needs: 0, is_stuck: true }]
  _ = stop(1s, :group)
  expect sent_to_rest() == []
  expect Group.kill_orphans never called
}

test "the rest of a tree are asked once, and killed for as long as any is alive" {
  Group.members = [Member { needs: 0, is_stuck: true }]
  _ = stop(1s, :tree)
  sent = sent_to_rest()
  expect sent[..2] == [:term, :cont]
  expect sent.size > 100 and sent[2..].all(kind => kind is :kill)
}

test "a tree's orphans are killed even if no look succeeds" {
  Group.is_readable = false
  expect not stop(1s, :tree).is_finished()
  expect Group.kill_orphans.calls.size > 100
}

test "a look that fails, or lacks a parent, doesn't cost the rest their request" {
  stray = process(7, parent: 8, group: 7)
  torn = Census { group: job_group, entries: [stray], children: [], scope: :tree }
  Group.members = [Member { needs: 1 }, Member { needs: 1 }]
  Group.census.answer_next(each(:unreadable, :taken(torn)))
  expect stop(5s, :tree).is_finished()
  expect Group.signal_rest.calls[0].args.seen.survivors().size == 2
}

test "a step that a wrapper begins, if it has to be woken first, is asked too" {
  leader = process(6, parent: 0, group: 6, session: 6)
  wrapper = Entry { ..leader, pid: 7, state: 'T', parent: 6, group: 7 }
  step = Entry { ..wrapper, pid: 8, state: 'R', parent: 7 }
  asleep = Census { group: job_group, entries: [leader, wrapper], children: [6], scope: :tree }
  awake = Census { ..asleep, entries: [leader, Entry { ..wrapper, state: 'S' }, step] }
  Group.census.answer_next(:taken(asleep))
  Group.census.answer_next(:taken(awake))
  _ = stop(5s, :tree)
  expect Group.signal_rest(awake, :term) called
}

// A process forks its children, and makes a group or a session either before or after that.
type Move = stays | own_group | own_session
data Fork { parent: u8, move: Move, moves_last: Bool, is_suspended: Bool, is_slow: Bool }

data Simulated {
  entry: Entry,
  is_slow: Bool,       // Otherwise it exits the moment that it's awake and has been asked.
  is_elsewhere: Bool,  // It or an ancestor is in a session that the job made.
  requests: Int = 0,
  ran_unasked: Bool = false,
}

// The command is process 10. Like any group's leader, it can't make a session.
fn job_from(forks: [Fork]) -> List<Simulated> {
  var job = List<Simulated>(), handed_down = List<(Int, Int)>()
  for at, fork in forks {
    pid = 10 + at
    parent: Int? = if at == 0 { none } else { Int(fork.parent) % at }
    born = if parent is some(index) { handed_down[index] } else { (pid, keeper) }
    (group, session) = match fork.move {
      :own_group => (pid, born.1)
      :own_session if at > 0 => (pid, pid)
      else => born
    }

    handed_down.push(if fork.moves_last { born } else { (group, session) })
    state: u8 = if fork.is_suspended { 'T' } else { 'S' }
    job.push(Simulated {
      entry: process(pid, state, parent.map(index => 10 + index) else keeper, group, session),
      is_slow: fork.is_slow,
      is_elsewhere: session != keeper or (parent is some(index) and job[index].is_elsewhere),
    })
  }

  job
}

// Follows Linux's rule for orphaned groups, as exit(2) gives it. The tether adopts every orphan.
shared type FakeLinux { tether: Entry, job: List<Simulated>, has_sent_hangup: Bool = false }

fn living(tether: Entry, job: [Simulated]) -> List<Entry> {
  job.map(simulated => simulated.entry).filter(entry => entry.is_living()) + [tether]
}

fn is_orphaned(group: Int, entries: [Entry]) -> Bool {
  not entries.any(
    child => child.group == group
      and entries.any(
        parent => parent.pid == child.parent
          and parent.session == child.session
          and parent.group != group
      )
  )
}

fn FakeLinux.exit(edit self, at: Int) {
  before = living(@tether, @job)
  pid = @job[at].entry.pid
  @job[at].entry.state = 'Z'
  for edit child in @job {
    if child.entry.parent == pid { child.entry.parent = @tether.pid }
  }

  after = living(@tether, @job)
  for entry in after {
    if entry.state == 'T'
        and is_orphaned(entry.group, after)
        and not is_orphaned(entry.group, before) {
      @has_sent_hangup = true
    }
  }
}

// They all get the signal at once, and act on it before the tether's next step.
fn FakeLinux.send(edit self, pids: [Int], kind: unix.SignalKind) {
  for edit simulated in @job {
    if not pids.has(simulated.entry.pid) { continue }
    if kind is :term { simulated.requests += 1 }
    if kind is :kill { simulated.entry.state = 'Z' }
    if kind is :cont and simulated.entry.state == 'T' {
      simulated.entry.state = 'S'
      simulated.ran_unasked = simulated.requests == 0
    }
  }

  for at in 0..@job.size {
    if @job[at].entry.state == 'S' and @job[at].requests > 0 and not @job[at].is_slow { @exit(at) }
  }
}

FakeLinux is Group {
  fn signal(edit self, kind: unix.SignalKind) {
    members = living(@tether, @job).filter(entry => entry.group == job_group)
    @send(members.map(entry => entry.pid), kind)
  }

  fn signal_stray_leader(self, _kind: unix.SignalKind) -> Group.signal_stray_leader { :ok }

  fn signal_rest(edit self, seen: Census, kind: unix.SignalKind) -> Group.signal_rest {
    for entry in seen.family() {
      if entry.group != job_group { @send([entry.pid], kind) }
    }

    :ok
  }

  fn resume(edit self, _seen: Census, chosen: [Entry]) -> Group.resume {
    for entry in chosen { @send([entry.pid], :cont) }
    :ok
  }

  fn kill_orphans(self) -> Group.kill_orphans { :ok }

  fn census(self, scope: Scope) -> Group.census {
    entries = living(@tether, @job)
    children = entries.filter(entry => entry.parent == @tether.pid).map(entry => entry.pid)
    :taken(Census { group: job_group, entries, children, scope })
  }
}

// Stops a job as the process `tether` would, and checks what became of each of its processes.
fn check_stop(forks: [Fork], scope: Scope, tether: Int) {
  var job = job_from(forks)
  if edit job.first() is some(command) { command.entry.parent = tether }
  own = process(tether, 'R', parent: 0, group: tether, session: tether)
  at_first = living(own, job)
  with Group = FakeLinux { tether: own, job }, Process = FakeProcess { own_pid: tether } {
    expect stop(10ms, scope).is_finished()
    for simulated in Group.job {
      is_member = scope is :tree or simulated.entry.group == job_group
      expect simulated.requests == if is_member { 1 } else { 0 }
      if simulated.ran_unasked {
        expect scope is :tree and (simulated.is_elsewhere or tether != keeper)
        expect not is_orphaned(simulated.entry.group, at_first)
      }
    }

    // Without `--tree`, nobody may be resumed first, so only the keeper's session is safe.
    if scope is :tree
        or (tether == keeper and not Group.job.any(simulated => simulated.is_elsewhere)) {
      expect not Group.has_sent_hangup
    }
  }
}

test "in any job, a suspended member runs unasked only to escape a SIGHUP, and none is sent" (
  forks: List<Fork>,
) {
  front = 4
  check_stop(forks, each(Scope.all), tether: each(keeper, front))
}
