// How a run ended, and how the tether passes that on to the script.
import io
import unix
import ./cleanup { Report }
import ./processes { Entry }
import ./scan { Scope, shows_nobody_alive }

// The tether's own exit codes. They follow timeout(1) and the shells.
pub const left_behind_code: u8 = 122
pub const unfinished_code: u8 = 123
pub const cut_short_code: u8 = 124
pub const own_failure_code: u8 = 125
pub const cannot_run_code: u8 = 126
pub const not_found_code: u8 = 127

// How a process ended.
pub type Status = exited(u8) | killed(unix.SignalNumber)

// What a process of the tether's prints on standard error, and the status that it then ends with.
// `last_in_log` is what it has yet to add to the log.
pub data Ending { status: Status, messages: List<Text>, last_in_log: List<Text> = [] }

// The tether couldn't start the command.
pub data Refusal { code: RefusalCode, message: Text }

pub type RefusalCode = u8 where 125 <= it <= 127

pub fn Refusal.new(take message: Text) -> Refusal { Refusal { code: own_failure_code, message } }

pub fn Refusal.ending(self) -> Ending { Ending { status: :exited(@code), messages: [@message] } }

pub spec fn is_refusal(ending: Ending) -> Bool {
  ending.status is :exited(125..=127) and ending.messages.size == 1
}

pub fn or_refusal(work: fn() -> Ending fails Refusal | io.Error | processes.Malformed) -> Ending {
  work() catch e {
    match e {
      Refusal(refusal) => refusal.ending()
      io.Error(error) => Refusal("can't read /proc: {error}").ending()
      processes.Malformed(_) => Refusal("can't make sense of /proc").ending()
    }
  }
}

// Why the cleanup began.
pub type Cause =
  | job_ended    // The command exited, and so did the other members.
  | left_behind  // The command exited, and other members stayed.
  | pipe_closed  // The script died, or let go of the pipe.
  | script_died  // The script died, and something that it started still holds the pipe.
  | front_died   // The process that the script started was killed.
  | keeper_died  // The keeper was killed, and the front took over.
  | told_to_stop(unix.SignalKind)

// A command that was cut short has no status if it survived, or if a debugger still holds it.
pub data Outcome { cause: Cause, command: Status?, cleanup: Report, scope: Scope = :group }

pub spec fn has_evidence(report: Report) -> Bool {
  report.evidence is some(seen) and shows_nobody_alive(seen)
}

// An empty group says nothing about the rest of a tree.
pub spec fn has_full_evidence(ended: Outcome) -> Bool {
  has_evidence(ended.cleanup) and (ended.scope is :group or ended.cleanup.reach is :tree)
}

fn Outcome.is_partial(self) -> Bool { @scope is :tree and @cleanup.reach is :group }

fn Outcome.is_finished(self) -> Bool { @cleanup.is_finished() and not @is_partial() }

pub fn Outcome.status(self) -> Status {
  claim if result != :exited(123) { has_full_evidence(self) }
  claim if result == :exited(123) { not has_full_evidence(self) or @command == :exited(123) }

  claim if @is_finished() {
    result == match @cause {
      :job_ended if @cleanup.killed.is_empty() => @command
      :job_ended | :left_behind => if @command == :exited(0) { :exited(122) } else { @command }
      :told_to_stop(signal) => :killed(signal.number)
      :keeper_died => :exited(125)
      else => :exited(124)
    }
  }

  // Whatever had to be stopped may have left its results incomplete, even if it exited with 0.
  claim if result == :exited(0) {
    @command == :exited(0) and @cause is :job_ended and @cleanup.killed.is_empty()
  }

  if not @is_finished() { return :exited(unfinished_code) }
  match @cause {
    :job_ended | :left_behind => {
      own = @command else panic("these causes follow the wait for the command")
      had_to_stop = @cause is :left_behind or not @cleanup.killed.is_empty()
      if had_to_stop and own == :exited(0) { :exited(left_behind_code) } else { own }
    }
    :pipe_closed | :script_died | :front_died => :exited(cut_short_code)
    :keeper_died => :exited(own_failure_code)
    :told_to_stop(signal) => :killed(signal.number)
  }
}

fn explain(cause: Cause) -> Text {
  match cause {
    :job_ended => "the command ended"
    :left_behind => "the command left processes behind"
    :pipe_closed => "the script's pipe closed"
    :script_died => "the script died"
    :front_died => "the tether was killed"
    :keeper_died => "the keeper died"
    :told_to_stop(signal) => "the tether got SIG{signal.name.upper_ascii()}"
  }
}

fn label(entry: Entry) -> Text { "{entry.pid} ({entry.name})" }

// What one line on standard error says.
type Finding =
  | asked_to_stop(Cause)
  | outlasted(Entry)
  | finished
  | unfinished(Text)
  | escaped(Entry)

fn Finding.text(self, reach: Scope) -> Text {
  // No process can forge a verdict by the name that it takes.
  claim result.starts_with("cleanup finished") == (self is :finished)
  claim result.starts_with("cleanup NOT finished") == (self is :unfinished(_))
  claim result != "ended"

  match self {
    :asked_to_stop(cause) if reach is :tree => "{explain(cause)}, so the job was asked to stop"
    :asked_to_stop(cause) => "{explain(cause)}, so the group was asked to stop"
    :outlasted(entry) => "{label(entry)} outlasted the grace period"
    :finished if reach is :tree => "cleanup finished: nothing is alive in the job"
    :finished => "cleanup finished: nothing is alive in the group"
    :unfinished(doubt) => "cleanup NOT finished: {doubt}"
    :escaped(entry) => "{label(entry)} left the group, and is still running in group {entry.group}"
  }
}

fn Outcome.doubts(self) -> List<Text> {
  claim result.is_empty() == has_full_evidence(self)

  left_out: List<Text> = if @is_partial() {
    ["the keeper died, so only the group was stopped"]
  } else {
    []
  }

  seen = @cleanup.evidence else return ["/proc can't be read"] + left_out
  seen.survivors().map(entry => "{label(entry)} is still alive, in state {Char(entry.state)}")
    + seen.unseen().map(pid => "{pid} can't be seen in /proc")
    + left_out
}

fn Outcome.findings(self) -> List<Finding> {
  claim result.has(:finished) == (has_full_evidence(self) and @cause is not :job_ended)
  claim (any finding in result { finding is :unfinished(_) }) == not has_full_evidence(self)
  claim if @cause is not :job_ended { result.has(:asked_to_stop(@cause)) }
  claim every entry in @cleanup.killed { result.has(:outlasted(entry)) }
  claim if @scope is :tree {
    every finding in result { finding is not :escaped(_) }
  }

  claim if @scope is :group and @cause is not :keeper_died and @cleanup.evidence is some(seen) {
    every entry in seen.escapees() { result.has(:escaped(entry)) }
  }

  is_ordinary = @cause is :job_ended
  reason: List<Finding> = if is_ordinary { [] } else { [:asked_to_stop(@cause)] }
  verdict: List<Finding> = if @is_finished() and not is_ordinary { [:finished] } else { [] }

  // The front may have the script's other jobs for children, and can't tell those from escapees.
  // And nobody escapes from a tree.
  escapees: List<Entry> = if @cause is :keeper_died or @scope is :tree {
    []
  } else {
    @cleanup.evidence?.escapees() else []
  }

  reason
    + @cleanup.killed.map(entry => Finding.outlasted(entry))
    + verdict
    + @doubts().map(doubt => Finding.unfinished(doubt))
    + escapees.map(entry => Finding.escaped(entry))
}

// The lines for standard error.
pub fn Outcome.messages(self) -> List<Text> {
  claim (any line in result { line.starts_with("cleanup finished") })
    == (has_full_evidence(self) and @cause is not :job_ended)

  claim (any line in result { line.starts_with("cleanup NOT finished") })
    == not has_full_evidence(self)

  claim if @cause is not :job_ended { not result.is_empty() }

  // An ordinary run adds nothing to the command's own errors.
  claim if @cause is :job_ended and @cleanup.killed.is_empty() and @cleanup.evidence is some(seen) {
    if has_full_evidence(self) and seen.escapees().is_empty() { result.is_empty() }
  }

  @findings().map(finding => finding.text(@cleanup.reach))
}

// The first of the messages, if it's one that's known as the cleanup begins.
pub fn opening_messages(cause: Cause, reach: Scope) -> List<Text> {
  claim not result.has("ended")

  if cause is :job_ended { [] } else { [Finding.asked_to_stop(cause).text(reach)] }
}

// The rest of the messages, and then the word that the next run looks for.
fn Outcome.last_in_log(self) -> List<Text> {
  claim result.has("ended") == has_full_evidence(self)

  rest = @findings().filter(finding => finding is not :asked_to_stop(_))
  last: List<Text> = if @is_finished() { ["ended"] } else { [] }
  rest.map(finding => finding.text(@cleanup.reach)) + last
}

pub fn Outcome.ending(self) -> Ending {
  claim result.status == @status() and result.messages == @messages()
  claim result.last_in_log.has("ended") == has_full_evidence(self)

  Ending { status: @status(), messages: @messages(), last_in_log: @last_in_log() }
}
