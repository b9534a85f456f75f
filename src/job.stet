// The command's process, and the process group that it leads.
//
// A child that asks to be traced gets this process for its tracer, and stops for good at its next
// signal. The runtime then reports it as exited, so /proc is asked too before that's believed.
import exec
import tasks
import unix
import ./scan { Scan, Scope }
import ./cleanup { Group }
import ./orphans
import ./outcome { Refusal, Status }
import ./processes { Entry }
import ./progress
import ./tree

// The leader isn't reaped until `finish`, after the last signal. So its process ID, which is also
// the group's, can't be given to an unrelated process meanwhile.
pub type Job { leader: exec.Child, pub readonly group: Int }

// The command gets a group in the keeper's session. No stranger is in that session, so none can
// join the group. A command that led a session would get the first serial port that it opened as
// its controlling terminal, and its workers would get SIGHUP when it exited.
pub fn Job.start(program: Str, arguments: [Text], shares_input: Bool) -> Job {
  claim before exec.start(_, options) {
    options.group is :new_group and orphans.start_adopting returned _
  }

  claim if succeeds {
    last exec.start returned :started(child)
      and child.id() == result.leader.id()
      and last Exec.pid(child) returned pid
      and pid == result.group
  }

  if program.is_empty() {
    fail Refusal { code: outcome.not_found_code, message: "the command is empty" }
  }

  orphans.start_adopting()

  // A scan relies on /proc numbering processes as this one does.
  if not processes.shows_this_process() { fail Refusal("/proc doesn't show this process") }

  options = exec.Start {
    input: if shares_input { :inherit } else { :discard },
    output: :inherit,
    error: :inherit,
    passes_inherited_fds: true,
    group: :new_group,
    settings: [exec.unset(progress.socket_variable)],
  }

  match exec.start(exec.any_program(program, arguments), options) {
    :started(leader) => Job { group: Exec.pid(leader), leader }
    :not_runnable => fail Refusal {
      code: outcome.cannot_run_code,
      message: "can't run {program}: it isn't a program, and has no working #! line",
    }
    :failed(cause) => fail Refusal {
      code: if cause is :missing { outcome.not_found_code } else { outcome.cannot_run_code },
      message: "can't run {program}: {cause}",
    }
  }
}

// Takes on a job whose keeper has died. Returns none unless its leader is now this one's child.
pub fn Job.take_over(leader_pid: Int) -> Job? {
  claim (result is none) == (last Exec.take_adopted returned :failed(_))
  claim if result is some(taken) {
    taken.group == leader_pid
      and last Exec.take_adopted(leader_pid) returned :ok(child)
      and child.id() == taken.leader.id()
  }

  :ok(leader) = take Exec.take_adopted(leader_pid) else return none
  Job { group: leader_pid, leader }
}

fn Job.has_ended(self) -> Bool {
  claim result == (Exec.has_ended returned true and processes.shows_alive(@group) returned false)

  Exec.has_ended(@leader) and not processes.shows_alive(@group)
}

// No wait tells when a command that has stopped for its tracer is killed.
const pause_while_traced = 200ms

// Returns early if the task is canceled.
pub fn Job.wait_for_command(self) {
  claim any Exec.wait_without_reaping(child) returned _ { child.id() == @leader.id() }

  while Exec.wait_without_reaping(@leader) is :exited and processes.shows_alive(@group) {
    if tasks.sleep(pause_while_traced) is not :woke { return }
  }
}

// Signals the command alone, since its workers may not expect the signal.
pub fn Job.signal_command(self, kind: unix.SignalKind) {
  claim before Exec.signal(child, sent, group) {
    child.id() == @leader.id() and sent == kind and not group
  }

  _ = Exec.signal(@leader, kind, group: false)
}

// Once the command has ended, only a scan reaps, so that no child vanishes before it's been read.
pub fn Job.reap_while_running(self) {
  if not @has_ended() { orphans.reap_if_dead(orphans.seemingly_exited()) }
}

pub Job is Group {
  // A signal fails if every member has become another user. The scan then finds them alive.
  fn signal(self, kind: unix.SignalKind) {
    claim before Exec.signal(child, sent, group) {
      child.id() == @leader.id() and sent == kind and group
    }

    claim Exec.signal called

    _ = Exec.signal(@leader, kind, group: true)
  }

  // The command can move to another group in the session, and is still a member there.
  fn signal_stray_leader(self, kind: unix.SignalKind) -> Group.signal_stray_leader {
    claim before Job.signal_command(_, sent) { sent == kind }

    entry = processes.read_entry(@group) catch _ { none }
    has_left = entry is some(leader) and leader.group != @group

    // A second SIGTERM could make it abandon its save, but a second SIGKILL does no harm.
    if has_left or kind is :kill { @signal_command(kind) }
    :ok
  }

  fn signal_rest(self, seen: Scan, kind: unix.SignalKind) -> Group.signal_rest {
    claim before tree.signal_rest(given, sent) { given == seen and sent == kind }

    tree.signal_rest(seen, kind)
    :ok
  }

  fn resume(self, seen: Scan, chosen: [Entry]) -> Group.resume {
    claim before tree.resume(given, woken) { given == seen and woken == chosen }

    tree.resume(seen, chosen)
    :ok
  }

  fn kill_orphans(self) -> Group.kill_orphans {
    orphans.kill_all()
    :ok
  }

  fn scan(self, reach: Scope) -> Group.scan {
    claim any take_scan(given, wanted) returned taken {
      given?.group == @group and wanted == reach and taken == result
    }

    take_scan(self, reach)
  }
}

// What's left of a job whose leader can't be found. It has no group that's safe to signal.
pub data Orphans {}

pub Orphans is Group {
  fn signal(self, _kind: unix.SignalKind) {}

  fn signal_stray_leader(self, _kind: unix.SignalKind) -> Group.signal_stray_leader { :ok }

  fn signal_rest(self, seen: Scan, kind: unix.SignalKind) -> Group.signal_rest {
    claim before tree.signal_rest(given, sent) { given == seen and sent == kind }

    tree.signal_rest(seen, kind)
    :ok
  }

  fn resume(self, seen: Scan, chosen: [Entry]) -> Group.resume {
    claim before tree.resume(given, woken) { given == seen and woken == chosen }

    tree.resume(seen, chosen)
    :ok
  }

  fn kill_orphans(self) -> Group.kill_orphans {
    orphans.kill_all()
    :ok
  }

  fn scan(self, reach: Scope) -> Group.scan {
    claim take_scan(none, reach) returned result

    take_scan(none, reach)
  }
}

fn take_scan(known_job: read Job?, reach: Scope) -> Group.scan {
  // Nothing that the scan found is left out, and nor is any child, or a leader that's running.
  claim if result is :taken(seen) {
    (seen.group, seen.reach) == (known_job?.group, reach)
      and (any processes.read_all(known) returned entries {
        known.is_empty() and entries.is_prefix_of(seen.entries)
      })
      and (any Exec.adopted returned :ok(pids) {
        every pid in pids { seen.roots.has(pid) }
      })
      and (last Exec.unreaped returned :ok(pids) and every pid in pids { seen.roots.has(pid) })
      and if known_job is some(job) { seen.roots.has(job.group) or Job.has_ended returned true }
  }

  claim if result is :unreadable {
    processes.read_all failed _
      or add_newcomers failed _
      or Exec.adopted returned :failed(_)
      or Exec.unreaped returned :failed(_)
  }

  claim before Exec.adopted { processes.read_all returned _ }

  orphans.catch_up_on_reaping()
  entries = processes.read_all() catch _ { return :unreadable }

  // The order matters. A process that exits between two of these steps shows in the later one,
  // and so do the orphans that it leaves.
  leader: List<Int> = if known_job is some(job) and not job.has_ended() { [job.group] } else { [] }

  :ok(running) = Exec.adopted() else return :unreadable
  :ok(exited) = Exec.unreaped() else return :unreadable
  var seen = Scan { group: known_job?.group, entries, roots: leader + running + exited, reach }

  // Without roots, the keeper has no descendants that the scan could have missed.
  if not seen.roots.is_empty() {
    add_newcomers(edit seen) catch _ { return :unreadable }
  }

  :taken(seen)
}

// Reads the processes that started during the scan. The new roots may all be an escapee's
// orphans, which mustn't count as members. And a process that was seen outside the group may have
// forked a member just before it left, so /proc is listed again after those are read.
fn add_newcomers(edit seen: Scan) {
  claim (seen.group, seen.reach) == (old seen.group, old seen.reach)
    and (old seen.entries).is_prefix_of(seen.entries)
  claim every pid in old seen.roots { seen.roots.has(pid) }

  for pid in seen.unseen() {
    if processes.read_entry(pid) is some(entry) { seen.add_newcomer(entry) }
  }

  known = Set.of(seen.entries.map(entry => entry.pid) + seen.roots)
  for entry in processes.read_all(known) { seen.add_newcomer(entry) }
}

// Reaps the command, and returns how it ended, or none if it can't be reaped yet.
pub fn Job.finish(take self) -> Status? {
  claim before exec.wait_for_end(child) { child.id() == @leader.id() }
  claim match result {
    some(status) => last exec.wait_for_end returned end and is_status_for(status, end)
    none => Job.has_ended returned false
  }

  if @has_ended() { status_of(exec.wait_for_end(@leader)) } else { none }
}

spec fn is_status_for(status: Status, end: exec.StopResult) -> Bool {
  match status {
    :exited(code) => end == :exited(code)
    :killed(signal) => end == :killed(signal)
  }
}

fn status_of(end: exec.StopResult) -> Status {
  claim is_status_for(result, end)

  match end {
    :exited(code) => :exited(u8.of(code) else panic("an exit code is one byte"))
    :killed(signal) => :killed(unix.SignalNumber.of(signal) else panic("Linux has 64 signals"))
    :gone | :timed_out => panic("a child is reaped once, with no time limit")
  }
}
