// The process that starts the job, watches it, and cleans up after it.
import exec
import sockets
import tasks
import unix
import ./cleanup
import ./inbox { stop_signals }
import ./job { Job }
import ./lifeline { Descriptor, Lifeline }
import ./logbook { Logbook }
import ./members { Members, RealMembers }
import ./outcome { Cause, Ending, Outcome, is_refusal, or_refusal }
import ./progress { Plan }
import ./scan { Scope, shows_nobody_alive }
import ./watched { Pid, Watched }

// The job may run only while all of these last.
type Ties { pipe: Lifeline, front: Watched, script: Watched? }

// Returns none if the front or the script has died already.
fn Ties.find(pipe: Descriptor, front_pid: Pid, script_pid: Pid?) -> Ties? {
  claim if succeeds and result is some(ties) {
    ties.front.pid == front_pid and ties.script?.pid == script_pid
  }

  claim if succeeds and result is none {
    Watched.find returned none or (last Process.identity returned own and own.parent != front_pid)
  }

  claim before Lifeline.new(descriptor) { descriptor == pipe }

  front = try Watched.find(front_pid)
  if Process.identity().parent != front_pid { return none }  // A stranger has taken its ID.
  script: Watched? = if script_pid is some(pid) { try Watched.find(pid) } else { none }
  Ties { pipe: Lifeline(pipe), front, script }
}

// True if this is a tie that was seen to break.
spec fn was_broken(ties: Ties, cause: Cause) -> Bool {
  match cause {
    :pipe_closed => Lifeline.wait_for_close returned true
    :script_died => ties.script is some(script) and Watched.wait_for_death(script) returned true
    :front_died => Watched.wait_for_death(ties.front) returned true
    :job_ended | :left_behind | :keeper_died | :told_to_stop(_) => false
  }
}

// Returns none if the task was canceled first.
fn Ties.wait_for_break(self) -> Cause? {
  claim if result is some(cause) { was_broken(self, cause) }

  // Every tie is watched, and no break is overlooked.
  claim Lifeline.wait_for_close called and Watched.wait_for_death(@front) called
  claim if @script is some(script) { Watched.wait_for_death(script) called }
  claim if result is none {
    Lifeline.wait_for_close never returned true and Watched.wait_for_death never returned true
  }

  (is_closed, is_script_dead, is_front_dead) = tasks.race(
    () => @pipe.wait_for_close(),
    () => if @script is some(script) {
      script.wait_for_death()
    } else {
      _ = tasks.sleep(forever)
      false
    },
    () => @front.wait_for_death(),
  )

  if is_closed { return :pipe_closed }
  if is_script_dead { return :script_died }
  if is_front_dead { :front_died } else { none }
}

// The other members get a moment after the command exits, since a filter such as `>(gzip)` may
// still be writing the command's output.
fn wait_for_job(running: Job, linger: Duration, scope: Scope) -> Cause {
  claim result is :job_ended | :left_behind and cleanup.wait_until_clear(linger, scope) called
  claim (result is :job_ended)
    == (last cleanup.wait_until_clear(linger, scope) returned some(seen)
      and shows_nobody_alive(seen))

  claim before cleanup.wait_until_clear(_) { Job.wait_for_command returned _ }

  // Lingering harms nobody.
  claim Members.signal_group never called
    and Members.signal_outsiders never called
    and Members.resume never called
    and Members.kill_orphans never called

  running.wait_for_command()
  with Members = RealMembers { job: running } {
    is_clear = cleanup.wait_until_clear(linger, scope) is some(seen) and seen.is_clear()
    if is_clear { :job_ended } else { :left_behind }
  }
}

// Handles signals until one says to stop. Returns none if the task was canceled first.
fn wait_for_stop_signal(running: Job, signals: sockets.SignalQueue) -> Cause? {
  claim last sockets.SignalQueue.next returned got and match got {
    some(kind) =>
      stop_signals.has(kind) and kind is not :usr1 | :usr2 | :chld and result == :told_to_stop(kind)
    none => result is none
  }

  claim before Job.signal_command(_, kind) {
    not stop_signals.has(kind)
      and kind is not :chld
      and last sockets.SignalQueue.next returned got
      and got == kind
  }

  loop {
    kind = try signals.next()
    if stop_signals.has(kind) { return :told_to_stop(kind) }
    if kind is :chld { running.reap_while_running() } else { running.signal_command(kind) }
  }
}

fn watch(
  running: Job,
  ties: Ties,
  signals: sockets.SignalQueue,
  linger: Duration,
  scope: Scope,
) -> Cause {
  // The cause that's named was seen, and a run that was cut short never passes for one that ended.
  claim match result {
    :told_to_stop(kind) => sockets.SignalQueue.next returned some(kind)
    :pipe_closed | :script_died | :front_died => was_broken(ties, result)
    :job_ended | :left_behind => wait_for_job(_, linger, scope) returned result
      and Ties.wait_for_break returned none
      and wait_for_stop_signal returned none
    :keeper_died => false
  }

  (ended, broken, told) = tasks.race(
    () => wait_for_job(running, linger, scope),
    () => ties.wait_for_break(),
    () => wait_for_stop_signal(running, signals),
  )

  told else broken else ended
}

// Returns none if the pipe had closed already, and then nothing is started.
fn run_job(
  plan: Plan,
  ties: Ties,
  to_front: progress.Sender,
  signals: sockets.SignalQueue,
  edit log: Logbook,
) -> Outcome? {
  claim before Job.start(_, _, _) { last Lifeline.is_closed returned false }

  // Once the job has started, there's no way out but through the cleanup.
  claim after Job.start(_, _, _) returned _ { cleanup.stop(plan.grace, plan.scope) returned _ }

  // The leader is reaped only after the last signal, and once the front has let go of its ID.
  claim before Exec.signal(_, _, _) { Job.finish never called }
  claim before Job.finish(_) {
    cleanup.stop returned _ and last progress.Sender.send(_, :in_transition) returned _
  }

  // The front is told of no other ID than the job's, and knows that a command may be starting.
  claim before Job.start(_, _, _) { last progress.Sender.send(_, :in_transition) returned _ }
  claim before progress.Sender.send(_, stage) {
    stage is :in_transition
      or (Job.finish never called
        and any Job.start returned started { stage == :running(started.group) })
  }

  claim before watch(_, _, _, _) {
    last progress.Sender.send(_, stage) returned _ and stage is :running(_)
  }

  // A run counts as ordinary only if every member ended before it was asked to stop.
  claim before cleanup.stop(_, reach) { watch returned _ and reach == plan.scope }
  claim if succeeds and result?.cause == :job_ended { wait_for_job returned :job_ended }

  // The job is started as planned unless the pipe had closed, and the outcome is what was found.
  claim before Job.start(program, arguments, _) {
    program == plan.program and arguments == plan.arguments
  }

  claim before watch(_, _, _, linger, scope) { linger == plan.linger and scope == plan.scope }
  claim if fails { Job.start failed _ }
  claim if succeeds {
    match result {
      some(ended) => watch returned ended.cause
        and cleanup.stop returned ended.cleanup
        and ended.scope == plan.scope
        and Job.finish returned ended.command
      none => Lifeline.is_closed returned true and Job.start never called
    }
  }

  // Only a command that has started is logged, and the front has its ID before any write is tried.
  claim before Logbook.add(_, texts, _) {
    not texts.has("ended")
      and last progress.Sender.send(_, stage) returned _
      and stage is :running(_)
  }

  claim before watch(_, _, _, _) { Logbook.add_start(_, plan.program) returned _ }

  if ties.pipe.is_closed() { return none }
  to_front.send(:in_transition)
  running = Job.start(plan.program, plan.arguments, shares_input: not ties.pipe.is_standard_input)
  to_front.send(:running(running.group))
  log.add_start(plan.program)
  cause = watch(running, ties, signals, plan.linger, plan.scope)
  log.add(outcome.opening_messages(cause, plan.scope))
  report = with Members = RealMembers { job: running } { cleanup.stop(plan.grace, plan.scope) }
  to_front.send(:in_transition)
  Outcome { cause, command: running.finish(), cleanup: report, scope: plan.scope }
}

const too_late = Ending {
  status: :exited(outcome.cut_short_code),
  messages: ["the launcher was gone, so the command wasn't started"],
}

// Starts nothing if the script or the front is already gone.
fn keep_job(
  plan: Plan,
  front_pid: Pid,
  to_front: progress.Sender,
  signals: sockets.SignalQueue,
  edit log: Logbook,
) -> Ending {
  // Whatever the front holds, neither the keeper nor the command keeps the pipe open.
  claim before run_job(_, _, _, _) { lifeline.close_write_ends(plan.pipe) returned _ }

  claim before Ties.find(pipe, front, script) {
    pipe == plan.pipe and front == front_pid and script == plan.script
  }

  claim before run_job(planned, _, _, _) { planned == plan }
  claim if succeeds {
    if last run_job returned some(ended) {
      result.status == ended.status() and result.messages == ended.messages()
    } else {
      result.status == :exited(124) and (Ties.find returned none or run_job returned none)
    }
  }

  claim before Logbook.add(_, texts, _) { not texts.has("ended") }
  claim if succeeds {
    result.last_in_log.has("ended")
      == (last run_job returned some(ended) and outcome.has_full_evidence(ended))
  }

  ties = Ties.find(plan.pipe, front_pid, plan.script) else return too_late
  run_job(plan, ties, to_front, signals, edit log)?.ending() else too_late
}

spec fn found_no_front() -> Bool {
  progress.Sender.connect returned none or (last Process.identity returned own and own.parent <= 0)
}

// Gets the plan from the front, carries it out, and tells the front the status.
pub fn run(socket: Str, signals: sockets.SignalQueue) -> Ending {
  claim before keep_job(plan, front_pid, _, _) {
    last Process.identity returned own
      and own.parent == front_pid
      and any progress.Sender.connect(_, peer) returned some(sender) {
        peer == front_pid and sender.plan == plan
      }
  }

  // The front is sent the very status that was chosen.
  claim if succeeds {
    (found_no_front() and result.status == :exited(124))
      or (last progress.Sender.send(_, :ended(result.status)) returned _
        and (keep_job returned result
          or ((keep_job failed _ or Logbook.open failed _ or lifeline.check_passed_on failed _)
            and is_refusal(result))))
  }

  // The log says `ended` only if the cleanup found nothing alive in all that the job includes.
  claim before Logbook.add(_, texts, _) {
    if texts.has("ended") {
      any run_job returned some(ended) { outcome.has_full_evidence(ended) }
    }
  }

  claim if succeeds and not found_no_front() { Logbook.finish(_, result.last_in_log) called }

  // If the front has died, this is some other process, which isn't at the socket.
  parent = Pid.of(Process.identity().parent) else return too_late
  to_front = progress.Sender.connect(socket, parent) else return too_late
  var log = Logbook.unused()
  ending = or_refusal(() => {
    lifeline.check_passed_on(to_front.plan.pipe)
    log = Logbook.open(to_front.plan, parent)
    keep_job(to_front.plan, parent, to_front, signals, edit log)
  })

  // Once the front has the status, it won't take over and add lines after these.
  to_front.send(:ended(ending.status))
  log.finish(ending.last_in_log)
  ending
}
