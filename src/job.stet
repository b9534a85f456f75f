// The command's process, and the process group that it leads.
import exec
import system
import ./outcome { Refusal, Status }

pub type Job { leader: exec.Child }

// The command gets a session of its own, and not just a group. Only a process in the same session
// can join a group, so no stranger can get into this one, and its leader can't get out.
pub fn Job.start(program: Setting, arguments: [Text]) -> Job {
  options = exec.Start {
    input: :inherit,
    output: :inherit,
    error: :inherit,
    passes_inherited_fds: true,
    group: :new_session,
  }

  match exec.start(exec.any_program(program, arguments), options) {
    :started(leader) => Job { leader }
    :not_runnable => fail Refusal {
      code: outcome.cannot_run_code,
      message: "can't run {program}: it isn't a program, and has no #! line",
    }
    :failed(cause) => fail Refusal {
      code: if cause is :missing { outcome.not_found_code } else { outcome.cannot_run_code },
      message: "can't run {program}: {cause}",
    }
  }
}

// Waits for the command to end, and reaps it.
pub fn Job.finish(take self) -> Status { status_of(exec.wait_for_end(@leader)) }

pub fn status_of(end: exec.StopResult) -> Status {
  match end {
    :exited(code) => :exited(u8(code))
    :killed(signal) => :killed(signal)
    :gone | :timed_out => panic("a child is reaped once, with no time limit")
  }
}
