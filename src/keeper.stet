// Starts the job, watches it, and cleans up after it.
import system
import tasks
import ./cleanup { Group }
import ./job { Job }
import ./lifeline { Lifeline }
import ./outcome { Cause, Outcome }

pub data Times { grace: Duration, linger: Duration }

// The rest of the group gets a moment after the command exits, since a filter such as `>(gzip)` may
// still be writing the command's output.
fn wait_for_job(running: Job, linger: Duration) -> Cause {
  running.wait_for_command()
  with Group = running {
    is_clear = cleanup.wait_until_clear(linger) is some(seen) and seen.is_clear()
    if is_clear { :job_ended } else { :left_behind }
  }
}

fn watch(running: Job, pipe: Lifeline, linger: Duration) -> Cause {
  (ended, is_closed) = tasks.race(() => wait_for_job(running, linger), () => pipe.wait_for_close())
  if is_closed { :pipe_closed } else { ended }
}

// Returns none if the pipe had closed already, and then nothing is started.
pub fn run(pipe: Lifeline, program: Setting, arguments: [Text], times: Times) -> Outcome? {
  claim before Job.start(_, _, _) { last Lifeline.is_closed returned false }

  // Once the job has started, there's no way out but through the cleanup.
  claim after Job.start(_, _, _) returned _ { cleanup.stop(times.grace) returned _ }

  if pipe.is_closed() { return none }
  running = Job.start(program, arguments, shares_input: not pipe.is_standard_input)
  cause = watch(running, pipe, times.linger)
  report = with Group = running { cleanup.stop(times.grace) }
  Outcome { cause, command: running.finish(), cleanup: report }
}
