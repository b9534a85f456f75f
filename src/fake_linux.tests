// A model of a job on Linux, which the cleanup is tested against.
import unix
import ./helpers { job_group, process }
import ./members { Members, Outsiders }
import ./processes { Entry }
import ./scan { Scan, Scope }

pub data Simulated {
  entry: Entry,
  needs: Duration = 0s,        // It exits this long after it's asked to, if it's awake.
  is_stuck: Bool = false,      // It never exits, and survives SIGKILL.
  is_elsewhere: Bool = false,  // It or an ancestor is in a session that the job made.
  requests: Int = 0,
  asked_at: MonotonicTime? = none,
  ran_unasked: Bool = false,
}

// Follows Linux's rule for orphaned groups, as exit(2) gives it. The tether adopts every orphan.
pub shared data FakeLinux {
  tether: Int,
  job: List<Simulated> = [],
  is_readable: Bool = true,
  group_asked_at: MonotonicTime? = none,
  group_killed_at: MonotonicTime? = none,
  orphans_killed: Int = 0,
  has_sent_hangup: Bool = false,
}

// The job's processes and the tether, which leads a session.
fn all_entries(tether: Int, job: [Simulated]) -> List<Entry> {
  own = process(tether, 'R', parent: 0, group: tether, session: tether)
  job.map(simulated => simulated.entry) + [own]
}

pub fn living(tether: Int, job: [Simulated]) -> List<Entry> {
  all_entries(tether, job).filter(entry => entry.is_living())
}

pub fn is_orphaned(group: Int, entries: [Entry]) -> Bool {
  not entries.any(
    child => child.group == group
      and entries.any(
        parent => parent.pid == child.parent
          and parent.session == child.session
          and parent.group != group
      )
  )
}

fn FakeLinux.exit(edit self, at: Int) {
  before = living(@tether, @job)
  pid = @job[at].entry.pid
  @job[at].entry.state = 'Z'
  for edit child in @job {
    if child.entry.parent == pid { child.entry.parent = @tether }
  }

  after = living(@tether, @job)
  for entry in after {
    if entry.state == 'T'
        and is_orphaned(entry.group, after)
        and not is_orphaned(entry.group, before) {
      @has_sent_hangup = true
    }
  }
}

fn Simulated.is_ready_to_exit(self) -> Bool {
  asked_at = @asked_at else return false
  @entry.state == 'S' and not @is_stuck and Clock.monotonic() - asked_at >= @needs
}

fn FakeLinux.let_job_run(edit self) {
  for at in 0..@job.size {
    if @job[at].is_ready_to_exit() { @exit(at) }
  }
}

fn Simulated.receive(edit self, kind: unix.SignalKind) {
  match kind {
    :term => {
      @requests += 1
      @asked_at = @asked_at else Clock.monotonic()
    }
    :cont => if @entry.state == 'T' {
      @entry.state = 'S'
      @ran_unasked = @requests == 0
    }
    :kill => if not @is_stuck { @entry.state = 'Z' }
    else => panic("an unexpected signal")
  }
}

// They all get the signal at once, and act on it before the tether's next step.
fn FakeLinux.send(edit self, targets: [Entry], kind: unix.SignalKind) {
  for edit simulated in @job {
    if targets.any(target => target.pid == simulated.entry.pid) { simulated.receive(kind) }
  }

  @let_job_run()
}

pub FakeLinux is Members {
  fn signal_group(edit self, kind: unix.SignalKind) {
    if kind is :term { @group_asked_at = Clock.monotonic() }
    if kind is :kill { @group_killed_at = Clock.monotonic() }
    @send(living(@tether, @job).filter(entry => entry.group == job_group), kind)
  }

  fn signal_outsiders(
    edit self,
    outsiders: Outsiders,
    kind: unix.SignalKind,
  ) -> Members.signal_outsiders {
    found = match outsiders {
      :stray_leader => living(@tether, @job).filter(entry => entry.pid == job_group)
      :descendants(seen) => seen.family()
    }

    for entry in found {
      if entry.group != job_group { @send([entry], kind) }
    }

    :ok
  }

  fn resume(edit self, _seen: Scan, chosen: [Entry]) -> Members.resume {
    for entry in chosen { @send([entry], :cont) }
    :ok
  }

  fn kill_orphans(edit self) -> Members.kill_orphans {
    orphans =
      living(@tether, @job).filter(entry => entry.parent == @tether and entry.pid != job_group)
    @orphans_killed += orphans.size
    @send(orphans, :kill)
    :ok
  }

  fn scan(edit self, reach: Scope) -> Members.scan {
    if not @is_readable { return :unreadable }
    @let_job_run()
    entries = all_entries(@tether, @job)
    roots = entries.filter(entry => entry.parent == @tether).map(entry => entry.pid)
    :taken(Scan { group: job_group, entries, roots, reach })
  }
}
