// How a run ended, and how the tether passes that on to the script.
import unix
import ./census { shows_nobody_alive }
import ./cleanup { Report }
import ./processes { Entry }

// The tether's own exit codes. They follow timeout(1) and the shells.
pub const unfinished_code: u8 = 123
pub const own_failure_code: u8 = 125
pub const cannot_run_code: u8 = 126
pub const not_found_code: u8 = 127

// How a process ended.
pub type Status = exited(u8) | killed(unix.SignalNumber)

// The tether couldn't start the command.
pub data Refusal { code: u8, message: Text }

pub fn Refusal.new(take message: Text) -> Refusal { Refusal { code: own_failure_code, message } }

// Why the cleanup began.
pub type Cause =
  | job_ended    // The command exited, and its group emptied.
  | left_behind  // The command exited, and others stayed in its group.

pub data Outcome { cause: Cause, command: Status?, cleanup: Report }

pub fn Outcome.status(self) -> Status {
  claim if result != :exited(123) { @cleanup.evidence is some(seen) and shows_nobody_alive(seen) }

  claim if @cleanup.is_finished() and @command is some(own) { result == own }

  some(own) = @command else return :exited(unfinished_code)
  if @cleanup.is_finished() { own } else { :exited(unfinished_code) }
}

fn label(entry: Entry) -> Text { "{entry.pid} ({entry.name})" }

fn Outcome.doubts(self) -> List<Text> {
  seen = @cleanup.evidence else return ["/proc can't be read"]
  seen.survivors().map(entry => "{label(entry)} is still alive, in state {Char(entry.state)}")
    + seen.unseen().map(pid => "{pid} can't be seen in /proc")
}

// The lines for standard error. An ordinary run has none.
pub fn Outcome.messages(self) -> List<Text> {
  var lines = List<Text>()
  match @cause {
    :job_ended => {}
    :left_behind =>
      lines.push("the command left processes in its group, so they were asked to stop")
  }

  for entry in @cleanup.killed { lines.push("{label(entry)} outlasted the grace period") }
  if not @cleanup.is_finished() {
    for doubt in @doubts() { lines.push("cleanup NOT finished: {doubt}") }
  } else if @cause is not :job_ended {
    lines.push("cleanup finished: nothing is alive in the group")
  }

  lines
}
