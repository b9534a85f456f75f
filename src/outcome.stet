// How a run ended, and how the tether passes that on to the script.
import unix
import ./census { shows_nobody_alive }
import ./cleanup { Report }
import ./processes { Entry }

// The tether's own exit codes. They follow timeout(1) and the shells.
pub const left_behind_code: u8 = 122
pub const unfinished_code: u8 = 123
pub const cut_short_code: u8 = 124
pub const own_failure_code: u8 = 125
pub const cannot_run_code: u8 = 126
pub const not_found_code: u8 = 127

// How a process ended.
pub type Status = exited(u8) | killed(unix.SignalNumber)

// What a process of the tether's prints on standard error, and the status that it then ends with.
pub data Ending { status: Status, messages: List<Text> }

// The tether couldn't start the command.
pub data Refusal { code: u8, message: Text }

pub fn Refusal.new(take message: Text) -> Refusal { Refusal { code: own_failure_code, message } }

pub fn Refusal.ending(self) -> Ending { Ending { status: :exited(@code), messages: [@message] } }

// Why the cleanup began.
pub type Cause =
  | job_ended    // The command exited, and its group emptied.
  | left_behind  // The command exited, and others stayed in its group.
  | pipe_closed  // The script died, or let go of the pipe.
  | script_died  // The script died, and something that it started still holds the pipe.
  | front_died   // The process that the script started was killed.
  | keeper_died  // The keeper was killed, and the front took over.
  | told_to_stop(unix.SignalKind)

pub data Outcome { cause: Cause, command: Status?, cleanup: Report }

pub fn Outcome.status(self) -> Status {
  claim if result != :exited(123) { @cleanup.evidence is some(seen) and shows_nobody_alive(seen) }

  claim if @cleanup.is_finished() and @command is some(own) {
    result == match @cause {
      :job_ended if @cleanup.killed.is_empty() => own
      :job_ended | :left_behind => if own == :exited(0) { :exited(122) } else { own }
      :told_to_stop(signal) => :killed(signal.number)
      :keeper_died => :exited(125)
      else => :exited(124)
    }
  }

  // Whatever had to be stopped may have left its results incomplete, even if it exited with 0.
  claim if result == :exited(0) {
    @command == :exited(0) and @cause is :job_ended and @cleanup.killed.is_empty()
  }

  own = @command else return :exited(unfinished_code)
  if not @cleanup.is_finished() { return :exited(unfinished_code) }
  match @cause {
    :job_ended if @cleanup.killed.is_empty() => own
    :job_ended | :left_behind => if own == :exited(0) { :exited(left_behind_code) } else { own }
    :pipe_closed | :script_died | :front_died => :exited(cut_short_code)
    :keeper_died => :exited(own_failure_code)
    :told_to_stop(signal) => :killed(signal.number)
  }
}

fn explain(cause: Cause) -> Text? {
  match cause {
    :job_ended => none
    :left_behind => "the command left processes behind"
    :pipe_closed => "the script's pipe closed"
    :script_died => "the script died"
    :front_died => "the tether was killed"
    :keeper_died => "the keeper died"
    :told_to_stop(signal) => "the tether got SIG{signal.name.upper_ascii()}"
  }
}

fn label(entry: Entry) -> Text { "{entry.pid} ({entry.name})" }

fn Outcome.doubts(self) -> List<Text> {
  seen = @cleanup.evidence else return ["/proc can't be read"]
  seen.survivors().map(entry => "{label(entry)} is still alive, in state {Char(entry.state)}")
    + seen.unseen().map(pid => "{pid} can't be seen in /proc")
}

// The lines for standard error. An ordinary run has none.
pub fn Outcome.messages(self) -> List<Text> {
  var lines = List<Text>()
  if explain(@cause) is some(reason) { lines.push("{reason}, so the group was asked to stop") }
  for entry in @cleanup.killed { lines.push("{label(entry)} outlasted the grace period") }
  if not @cleanup.is_finished() {
    for doubt in @doubts() { lines.push("cleanup NOT finished: {doubt}") }
  } else if @cause is not :job_ended {
    lines.push("cleanup finished: nothing is alive in the group")
  }

  // The front may have the script's other jobs for children, and can't tell those from escapees.
  if @cause is :keeper_died { return lines }
  for entry in @cleanup.evidence?.escapees() else [] {
    lines.push("{label(entry)} left the group, and is still running in group {entry.group}")
  }

  lines
}

pub fn Outcome.ending(self) -> Ending { Ending { status: @status(), messages: @messages() } }
