// The process that starts the job, watches it, and cleans up after it.
import system
import tasks
import ./cleanup { Group }
import ./front { Front }
import ./job { Job }
import ./lifeline { Lifeline }
import ./outcome { Cause, Outcome }

pub data Plan { program: Setting, arguments: List<Text>, grace: Duration, linger: Duration }

// The rest of the group gets a moment after the command exits, since a filter such as `>(gzip)` may
// still be writing the command's output.
fn wait_for_job(running: Job, linger: Duration) -> Cause {
  running.wait_for_command()
  with Group = running {
    is_clear = cleanup.wait_until_clear(linger) is some(seen) and seen.is_clear()
    if is_clear { :job_ended } else { :left_behind }
  }
}

fn watch(running: Job, pipe: Lifeline, parent: Front, linger: Duration) -> Cause {
  (ended, is_closed, is_orphaned) = tasks.race(
    () => wait_for_job(running, linger),
    () => pipe.wait_for_close(),
    () => parent.wait_for_death(),
  )

  if is_closed { :pipe_closed } else if is_orphaned { :front_died } else { ended }
}

// Returns none if the pipe had closed already, and then nothing is started.
pub fn run(plan: Plan, pipe: Lifeline, parent: Front) -> Outcome? {
  claim before Job.start(_, _, _) { last Lifeline.is_closed returned false }

  // Once the job has started, there's no way out but through the cleanup.
  claim after Job.start(_, _, _) returned _ { cleanup.stop(plan.grace) returned _ }

  if pipe.is_closed() { return none }
  running = Job.start(plan.program, plan.arguments, shares_input: not pipe.is_standard_input)
  cause = watch(running, pipe, parent, plan.linger)
  report = with Group = running { cleanup.stop(plan.grace) }
  Outcome { cause, command: running.finish(), cleanup: report }
}
