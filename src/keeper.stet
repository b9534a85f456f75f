// The process that starts the job, watches it, and cleans up after it.
import system
import tasks
import unix
import ./cleanup { Group }
import ./job { Job }
import ./lifeline { Descriptor, Lifeline }
import ./outcome { Cause, Outcome }
import ./watched { Pid, Watched }

pub data Plan { program: Setting, arguments: List<Text>, grace: Duration, linger: Duration }

// The job may run only while all of these last.
pub type Ties { pipe: Lifeline, front: Watched, script: Watched? }

// Returns none if the front or the script has died already.
pub fn Ties.find(pipe: Descriptor, front_pid: Pid, script_pid: Pid?) -> Ties? {
  front = try Watched.find(front_pid)
  if Process.identity().parent != front_pid { return none }  // A stranger has taken its ID.
  script: Watched? = if script_pid is some(pid) { try Watched.find(pid) } else { none }
  Ties { pipe: Lifeline(pipe), front, script }
}

// Returns none if the task was canceled first.
fn Ties.wait_for_break(self) -> Cause? {
  (is_closed, is_script_dead, is_front_dead) = tasks.race(
    () => @pipe.wait_for_close(),
    () => if @script is some(script) {
      script.wait_for_death()
    } else {
      tasks.sleep(forever) is :woke
    },
    () => @front.wait_for_death(),
  )

  if is_closed { return :pipe_closed }
  if is_script_dead { return :script_died }
  if is_front_dead { :front_died } else { none }
}

// The rest of the group gets a moment after the command exits, since a filter such as `>(gzip)` may
// still be writing the command's output.
fn wait_for_job(running: Job, linger: Duration) -> Cause {
  running.wait_for_command()
  with Group = running {
    is_clear = cleanup.wait_until_clear(linger) is some(seen) and seen.is_clear()
    if is_clear { :job_ended } else { :left_behind }
  }
}

fn watch(running: Job, ties: Ties, linger: Duration) -> Cause {
  (ended, broken) = tasks.race(() => wait_for_job(running, linger), () => ties.wait_for_break())
  broken else ended
}

// Returns none if the pipe had closed already, and then nothing is started.
pub fn run(plan: Plan, ties: Ties) -> Outcome? {
  claim before Job.start(_, _, _) { last Lifeline.is_closed returned false }

  // Once the job has started, there's no way out but through the cleanup.
  claim after Job.start(_, _, _) returned _ { cleanup.stop(plan.grace) returned _ }

  if ties.pipe.is_closed() { return none }
  running = Job.start(plan.program, plan.arguments, shares_input: not ties.pipe.is_standard_input)
  cause = watch(running, ties, plan.linger)
  report = with Group = running { cleanup.stop(plan.grace) }
  Outcome { cause, command: running.finish(), cleanup: report }
}
