// The command's process, and the process group that it leads.
//
// A child that asks to be traced gets this process for its tracer, and stops for good at its next
// signal. The runtime then reports it as exited, so /proc is asked too before that's believed.
import exec
import tasks
import unix
import ./orphans
import ./outcome { Refusal, Status }
import ./processes
import ./progress

// The leader isn't reaped until `finish`, after the last signal. So its process ID, which is also
// the group's, can't be given to an unrelated process meanwhile.
pub type Job { leader: exec.Child, pub readonly group: Int }

// The command gets a group in the keeper's session. No stranger is in that session, so none can
// join the group. A command that led a session would get the first serial port that it opened as
// its controlling terminal, and its workers would get SIGHUP when it exited.
pub fn Job.start(program: Str, arguments: [Text], shares_input: Bool) -> Job {
  claim before exec.start(_, options) {
    options.group is :new_group and orphans.start_adopting returned _
  }

  claim if succeeds {
    last exec.start returned :started(child)
      and child.id() == result.leader.id()
      and last Exec.pid(child) returned pid
      and pid == result.group
  }

  if program.is_empty() {
    fail Refusal { code: outcome.not_found_code, message: "the command is empty" }
  }

  orphans.start_adopting()

  // A scan relies on /proc numbering processes as this one does.
  if not processes.shows_this_process() { fail Refusal("/proc doesn't show this process") }

  options = exec.Start {
    input: if shares_input { :inherit } else { :discard },
    output: :inherit,
    error: :inherit,
    passes_inherited_fds: true,
    group: :new_group,
    settings: [exec.unset(progress.socket_variable)],
  }

  match exec.start(exec.any_program(program, arguments), options) {
    :started(leader) => Job { group: Exec.pid(leader), leader }
    :not_runnable => fail Refusal {
      code: outcome.cannot_run_code,
      message: "can't run {program}: it isn't a program, and has no working #! line",
    }
    :failed(cause) => fail Refusal {
      code: if cause is :missing { outcome.not_found_code } else { outcome.cannot_run_code },
      message: "can't run {program}: {cause}",
    }
  }
}

// Takes on a job whose keeper has died. Returns none unless its leader is now this one's child.
pub fn Job.take_over(leader_pid: Int) -> Job? {
  claim (result is none) == (last Exec.take_adopted returned :failed(_))
  claim if result is some(taken) {
    taken.group == leader_pid
      and last Exec.take_adopted(leader_pid) returned :ok(child)
      and child.id() == taken.leader.id()
  }

  :ok(leader) = take Exec.take_adopted(leader_pid) else return none
  Job { group: leader_pid, leader }
}

pub fn Job.has_ended(self) -> Bool {
  claim result == (Exec.has_ended returned true and processes.shows_alive(@group) returned false)

  Exec.has_ended(@leader) and not processes.shows_alive(@group)
}

// No wait tells when a command that has stopped for its tracer is killed.
const pause_while_traced = 200ms

// Returns early if the task is canceled.
pub fn Job.wait_for_command(self) {
  claim any Exec.wait_without_reaping(child) returned _ { child.id() == @leader.id() }

  while Exec.wait_without_reaping(@leader) is :exited and processes.shows_alive(@group) {
    if tasks.sleep(pause_while_traced) is not :woke { return }
  }
}

// This fails if every member has become another user. A scan then finds them alive.
pub fn Job.signal_group(self, kind: unix.SignalKind) {
  claim before Exec.signal(child, sent, group) {
    child.id() == @leader.id() and sent == kind and group
  }

  claim Exec.signal called

  _ = Exec.signal(@leader, kind, group: true)
}

// Signals the command alone, since its workers may not expect the signal.
pub fn Job.signal_command(self, kind: unix.SignalKind) {
  claim before Exec.signal(child, sent, group) {
    child.id() == @leader.id() and sent == kind and not group
  }

  _ = Exec.signal(@leader, kind, group: false)
}

// The command can move to another group in the session, and is still a member there.
pub fn Job.signal_stray_leader(self, kind: unix.SignalKind) {
  claim before Job.signal_command(_, sent) { sent == kind }

  entry = processes.read_entry(@group) catch _ { none }
  has_left = entry is some(leader) and leader.group != @group

  // A second SIGTERM could make it abandon its save, but a second SIGKILL does no harm.
  if has_left or kind is :kill { @signal_command(kind) }
}

// Once the command has ended, only a scan reaps, so that no child vanishes before it's been read.
pub fn Job.reap_while_running(self) {
  if not @has_ended() { orphans.reap_if_dead(orphans.seemingly_exited()) }
}

// Reaps the command, and returns how it ended, or none if it can't be reaped yet.
pub fn Job.finish(take self) -> Status? {
  claim before exec.wait_for_end(child) { child.id() == @leader.id() }
  claim match result {
    some(status) => last exec.wait_for_end returned end and is_status_for(status, end)
    none => Job.has_ended returned false
  }

  if @has_ended() { status_of(exec.wait_for_end(@leader)) } else { none }
}

spec fn is_status_for(status: Status, end: exec.StopResult) -> Bool {
  match status {
    :exited(code) => end == :exited(code)
    :killed(signal) => end == :killed(signal)
  }
}

fn status_of(end: exec.StopResult) -> Status {
  claim is_status_for(result, end)

  match end {
    :exited(code) => :exited(u8.of(code) else panic("an exit code is one byte"))
    :killed(signal) => :killed(unix.SignalNumber.of(signal) else panic("Linux has 64 signals"))
    :gone | :timed_out => panic("a child is reaped once, with no time limit")
  }
}
