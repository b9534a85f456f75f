// Starts the job, watches it, and cleans up after it.
import system
import ./cleanup { Group }
import ./job { Job }
import ./outcome { Cause, Outcome }

pub data Times { grace: Duration, linger: Duration }

// The rest of the group gets a moment after the command exits, since a filter such as `>(gzip)` may
// still be writing the command's output.
fn wait_for_job(running: Job, linger: Duration) -> Cause {
  _ = running.wait_for_command()
  with Group = running {
    is_clear = cleanup.wait_until_clear(linger) is some(seen) and seen.is_clear()
    if is_clear { :job_ended } else { :left_behind }
  }
}

pub fn run(program: Setting, arguments: [Text], times: Times) -> Outcome {
  running = Job.start(program, arguments)
  cause = wait_for_job(running, times.linger)
  report = with Group = running { cleanup.stop(times.grace) }
  Outcome { cause, command: running.finish(), cleanup: report }
}
