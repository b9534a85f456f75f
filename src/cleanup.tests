import sim
import unix { FakeProcess }
import ./fake_linux { FakeLinux, Simulated, is_orphaned, living }
import ./helpers { job_group, keeper, process }

with Members = FakeLinux { tether: keeper }, Process = FakeProcess { own_pid: keeper }

type Seconds = Int where 0 <= it <= 12
data Member { needs: Seconds, is_suspended: Bool = false, is_stuck: Bool = false }

// A job whose members are all in its group.
fn group_of(members: [Member]) -> List<Simulated> {
  List.filled_by(members.size, at => Simulated {
    entry: process(job_group + at, if members[at].is_suspended { 'T' } else { 'S' }),
    needs: members[at].needs * 1s,
    is_stuck: members[at].is_stuck,
  })
}

fn time_given() -> Duration {
  (some(asked_at), some(killed_at)) =
    (Members.group_asked_at, Members.group_killed_at) else panic("both are sent")
  killed_at - asked_at
}

test "each member gets the time it needs, up to the grace period" (
  members: List<Member>,
  grace: Seconds,
) {
  Members.job = group_of(members)
  report = stop(grace * 1s + 500ms, each(Scope.all))
  too_slow = members.count(member => member.is_stuck or member.needs > grace)
  needed = (members.map(member => member.needs).max() else 0) * 1s
  if too_slow > 0 {
    expect grace * 1s + 500ms <= time_given() <= grace * 1s + 510ms
  } else {
    expect needed <= time_given() <= needed + 210ms
  }

  expect report.killed.size == too_slow
  expect report.is_finished() == not members.any(member => member.is_stuck)
}

test "with no grace period, the kill comes at once" {
  sim.set_max_delay(0ms)
  Members.job = group_of([Member { needs: 1 }])
  expect stop(0s, each(Scope.all)).is_finished()
  expect time_given() == 0s
}

test "a member that can't be killed is given up on after 30 s" {
  Members.job = group_of([Member { needs: 0, is_stuck: true }])
  start = Clock.monotonic()
  expect stop(1s, each(Scope.all)).evidence?.survivors().size == 1
  expect 31s <= Clock.monotonic() - start < 32s
}

test "without /proc, the group gets its grace and is killed, and nothing is declared" {
  Members.is_readable = false
  expect not stop(5s, each(Scope.all)).is_finished()
  expect time_given() >= 5s
}

test "a scan that fails is tried again" {
  Members.scan.answer_next(each(:unreadable, :malformed))
  expect stop(5s, each(Scope.all)).is_finished()
  expect time_given() < 1s
}

fn sent_to_descendants() -> List<unix.SignalKind> {
  calls = Members.signal_outsiders.calls.filter(call => call.args.outsiders is :descendants(_))
  calls.map(call => call.args.kind)
}

test "a group's cleanup signals nobody else" {
  Members.job = group_of([Member { needs: 0, is_stuck: true }])
  _ = stop(1s, :group)
  expect sent_to_descendants() == []
  expect Members.kill_orphans never called
}

test "the rest of a tree are asked once, and killed for as long as any is alive" {
  Members.job = group_of([Member { needs: 0, is_stuck: true }])
  _ = stop(1s, :tree)
  sent = sent_to_descendants()
  expect sent[..2] == [:term, :cont]
  expect sent.size > 100 and sent[2..].all(kind => kind is :kill)
}

test "a tree's orphans are killed even if no scan succeeds" {
  Members.job = [Simulated { entry: process(20, group: 20) }]
  Members.is_readable = false
  expect not stop(1s, :tree).is_finished()
  expect Members.kill_orphans.calls.size > 100
  expect not Members.job[0].entry.is_living()
}

test "a leader that has left its group is asked once and killed, even if no scan succeeds" {
  Members.job = [Simulated { entry: process(job_group, 'T', group: keeper), needs: 1h }]
  Members.is_readable = each(true, false)
  _ = stop(1s, each(Scope.all))
  [leader] = Members.job else panic("nobody forks")
  expect leader.requests == 1 and not leader.ran_unasked and not leader.entry.is_living()
}

test "a scan that fails, or lacks a parent, doesn't cost the rest their request" {
  stray = process(7, parent: 8, group: 7)
  torn = Scan { group: job_group, entries: [stray], roots: [], reach: :tree }
  Members.job = group_of([Member { needs: 1 }, Member { needs: 1 }])
  Members.scan.answer_next(each(:unreadable, :taken(torn)))
  expect stop(5s, :tree).is_finished()
  expect Members.signal_outsiders.calls[0].args.outsiders is :descendants(seen)
    and seen.survivors().size == 2
}

test "a step that a wrapper begins, if it has to be woken first, is asked too" {
  leader = process(6, parent: 0, group: 6, session: 6)
  wrapper = Entry { ..leader, pid: 7, state: 'T', parent: 6, group: 7 }
  step = Entry { ..wrapper, pid: 8, state: 'R', parent: 7 }
  asleep = Scan { group: job_group, entries: [leader, wrapper], roots: [6], reach: :tree }
  awake = Scan { ..asleep, entries: [leader, Entry { ..wrapper, state: 'S' }, step] }
  Members.scan.answer_next(:taken(asleep))
  Members.scan.answer_next(:taken(awake))
  _ = stop(5s, :tree)
  expect Members.signal_outsiders(:descendants(awake), :term) called
}

// A process forks its children, and makes a group or a session either before or after that.
type Move = stays | own_group | own_session
data Fork { parent: u8, move: Move, moves_last: Bool, is_suspended: Bool, is_slow: Bool }

// The first is the command. Like any group's leader, it can't make a session.
fn job_from(forks: [Fork]) -> List<Simulated> {
  var job = List<Simulated>(), handed_down = List<(Int, Int)>()
  for at, fork in forks {
    pid = job_group + at
    parent: Int? = if at == 0 { none } else { Int(fork.parent) % at }
    born = if parent is some(index) { handed_down[index] } else { (pid, keeper) }
    (group, session) = match fork.move {
      :own_group => (pid, born.1)
      :own_session if at > 0 => (pid, pid)
      else => born
    }

    handed_down.push(if fork.moves_last { born } else { (group, session) })
    state: u8 = if fork.is_suspended { 'T' } else { 'S' }
    job.push(Simulated {
      entry: process(
        pid,
        state,
        parent.map(index => job_group + index) else keeper,
        group,
        session,
      ),
      needs: if fork.is_slow { 1h } else { 0s },
      is_elsewhere: session != keeper or (parent is some(index) and job[index].is_elsewhere),
    })
  }

  job
}

// Stops a job as the process `tether` would, and checks what became of each of its processes.
fn check_stop(forks: [Fork], reach: Scope, tether: Int) {
  var job = job_from(forks)
  if edit job.first() is some(command) { command.entry.parent = tether }
  at_first = living(tether, job)
  with Members = FakeLinux { tether, job }, Process = FakeProcess { own_pid: tether } {
    expect stop(10ms, reach).is_finished()

    // Nobody forks, so the first round of SIGKILL misses nobody.
    expect Members.orphans_killed == 0
    for simulated in Members.job {
      is_member = reach is :tree or simulated.entry.group == job_group
      expect simulated.requests == if is_member { 1 } else { 0 }
      if simulated.ran_unasked {
        expect reach is :tree and (simulated.is_elsewhere or tether != keeper)
        expect not is_orphaned(simulated.entry.group, at_first)
      }
    }

    // Without `--tree`, nobody may be resumed first, so only the keeper's session is safe.
    if reach is :tree
        or (tether == keeper and not Members.job.any(simulated => simulated.is_elsewhere)) {
      expect not Members.has_sent_hangup
    }
  }
}

test "in any job, a suspended member runs unasked only to escape a SIGHUP, and none is sent" (
  forks: List<Fork>,
) {
  front = 4
  check_stop(forks, each(Scope.all), tether: each(keeper, front))
}
