// The process that the script starts. It shares the script's process group, so whatever kills that
// group kills it too. It therefore leaves the job to a second copy of this program, the keeper,
// which has a session of its own. If the keeper is the one that's killed, the front cleans up.
import exec
import sockets
import tasks
import unix
import ./cleanup
import ./inbox { Inbox }
import ./lifeline
import ./logbook { Logbook }
import ./orphans
import ./outcome { Ending, Refusal }
import ./processes
import ./progress { Plan, Stage }
import ./takeover { Takeover }

fn start_keeper(socket: Str) -> exec.ChildId {
  // The keeper's command line is just its name, so `pkill -f` can't take it for a part of the job.
  claim before exec.start_detached(command, given) {
    given.argv0 == "tether-keeper" and command.equals(exec.any_program("/proc/self/exe", []))
  }

  // The job shares this session, and only a process that's in it can join the job's group.
  claim before exec.start_detached(_, given) { given.group is :new_session }

  options = exec.Start {
    input: :inherit,
    output: :inherit,
    error: :inherit,
    passes_inherited_fds: true,
    group: :new_session,
    argv0: "tether-keeper",
    env: [exec.Variable { name: "{progress.socket_variable}", value: socket }],
  }

  match exec.start_detached(exec.any_program("/proc/self/exe"), options) {
    :started(child) => child
    :not_runnable => fail Refusal("can't start the keeper")
    :failed(cause) => fail Refusal("can't start the keeper: {cause}")
  }
}

// Returns none if the keeper died first. The socket's name is then given up.
fn greet(child: exec.ChildId, take listener: progress.Listener, plan: Plan) -> progress.Receiver? {
  (from_keeper, _) =
    tasks.race(() => listener.accept(Exec.pid(child), plan), () => Exec.wait_without_reaping(child))

  from_keeper
}

// The job's leader passes to this process if the keeper dies, and that can be before the keeper's
// end shows. Until the keeper has named it, it's known only by being in the keeper's session.
fn may_be_leader(pid: Int, stage: Stage, keeper: exec.ChildId) -> Bool {
  claim if stage == :running(pid) { result }
  claim if stage is :in_transition and not result {
    last Exec.pid(keeper) returned session
      and processes.shows_in_session(pid, session) returned false
  }

  match stage {
    :running(leader_pid) => pid == leader_pid
    :in_transition => Exec.has_ended(keeper) or processes.shows_in_session(pid, Exec.pid(keeper))
    :not_started | :ended(_) => false
  }
}

// A script that turns into the tether leaves it its children. Unless they're reaped, as a waiting
// shell would, they seem to be still running to `kill -0` and `tail --pid`. The job's leader is
// spared, since it holds the group's ID, and may be the only sign that the command started.
fn reap_earlier_jobs(keeper: exec.ChildId, edit from_keeper: progress.Receiver) {
  claim before progress.Receiver.latest(_) { orphans.seemingly_exited returned _ }
  claim before orphans.reap_if_dead(pids) {
    last progress.Receiver.latest returned stage
      and every pid in pids { may_be_leader(pid, stage, keeper) returned false }
  }

  // The keeper sends its last stage before the leader passes on, so the stage is read second.
  exited = orphans.seemingly_exited()
  stage = from_keeper.latest()
  orphans.reap_if_dead(exited.filter(pid => not may_be_leader(pid, stage, keeper)))
}

fn relay(edit signals: Inbox, child: exec.ChildId, edit from_keeper: progress.Receiver) {
  claim before Exec.signal(target, kind, group) {
    target.id() == child
      and not group
      and not (old signals.ignored).has(kind)
      and last sockets.SignalQueue.next returned some(got)
      and got == kind
  }

  // No signal that's read is dropped, or a canceled job would run on.
  claim after Inbox.next(_, _) returned some(kind) {
    kind is :chld or (old signals.ignored).has(kind) or Exec.signal(_, kind, false) called
  }

  claim last Inbox.next(_, forever) returned none

  while signals.next(forever) is some(kind) {
    if kind is :chld {
      reap_earlier_jobs(child, edit from_keeper)
    } else if not signals.ignored.has(kind) {
      _ = Exec.signal(child, kind, group: false)  // This fails only if the keeper has just ended.
    }
  }
}

fn wait_for_keeper(child: exec.ChildId) { _ = exec.wait_for_end(child) }

// Starts the keeper, and relays signals to it until it ends. Returns the stages that it sent, or
// none if it died before it called.
fn follow_keeper(plan: Plan, edit signals: Inbox) -> progress.Receiver? {
  claim before progress.Listener.accept(_, _, sent) { sent == plan }

  // It signals no process but its keeper.
  claim before relay(_, target, _) { start_keeper returned target }
  claim before wait_for_keeper(target) { start_keeper returned target }
  claim if succeeds {
    wait_for_keeper returned _ and (result is not none or greet returned none)
  }

  listener = progress.Listener()
  child = start_keeper(listener.name)
  var from_keeper = greet(child, listener, plan) else {
    wait_for_keeper(child)
    return none
  }

  _ = tasks.race(() => relay(edit signals, child, edit from_keeper), () => wait_for_keeper(child))
  from_keeper
}

const never_started = Refusal("the keeper died, so the command wasn't started").ending()

// Passes on the keeper's status, or takes over if it died without sending one.
fn conclude(
  plan: Plan,
  take from_keeper: progress.Receiver,
  takeover: Takeover,
  edit log: Logbook,
) -> Ending {
  // It signals no group but the one that the keeper last named.
  claim before Takeover.clean_up(_, leader_pid, given, _) {
    given == plan
      and last progress.Receiver.latest returned stage
      and if leader_pid is some(pid) { stage == :running(pid) } else { stage is :in_transition }
  }

  claim last progress.Receiver.latest returned stage and match stage {
    :ended(status) => result.status == status and result.messages.is_empty()
    :not_started => result == never_started
    :in_transition | :running(_) => Takeover.clean_up returned result
  }

  match from_keeper.latest() {
    :ended(status) => Ending { status, messages: [] }
    :not_started => never_started
    :in_transition => {
      if not from_keeper.has_named_leader() { takeover.log_unreported_start(plan, edit log) }
      takeover.clean_up(none, plan, edit log)
    }
    :running(leader_pid) => takeover.clean_up(leader_pid, plan, edit log)
  }
}

// If the script has turned into this process, as by `exec`, this process holds the script's end of
// the pipe until it ends.
fn run_through_keeper(plan: Plan, is_script: Bool, edit signals: Inbox) -> Ending {
  claim if is_script { lifeline.close_write_ends never called }
  claim before follow_keeper(given, _) {
    given == plan
      and Logbook.open(plan, _) returned _
      and (is_script or lifeline.close_write_ends(plan.pipe) returned _)
  }

  // It takes over only once the keeper has ended, and as far as it found safe before starting that.
  claim before Takeover.prepare(_) { start_keeper never called }
  claim before conclude(given, _, _, _) { given == plan and wait_for_keeper returned _ }
  claim before cleanup.stop(_, reach) {
    (reach is :tree) == (plan.scope is :tree and orphans.will_all_be_ours returned true)
  }

  // A keeper that died never passes for the command.
  claim if succeeds {
    conclude returned result or (follow_keeper returned none and result == never_started)
  }

  claim if succeeds and not last progress.Receiver.latest returned :ended(_) {
    result.status is :exited(123 | 125) and not result.messages.is_empty()
  }

  // The log says `ended` only if the cleanup found nothing alive in all that the job includes.
  claim before Logbook.add(_, texts, _) {
    if texts.has("ended") {
      any cleanup.stop(_, reach) returned report {
        outcome.has_evidence(report) and (plan.scope is :group or reach is :tree)
      }
    }
  }

  var log = Logbook.open(plan, Process.pid())  // This is first, as the log may name a write end.
  if not is_script { lifeline.close_write_ends(plan.pipe) }
  takeover = Takeover.prepare(plan.scope)
  from_keeper = follow_keeper(plan, edit signals) else return never_started
  ending = conclude(plan, from_keeper, takeover, edit log)
  log.finish(ending.last_in_log)
  ending
}

// A shell goes on with its script if a job outlives Ctrl-C. So the front dies by a stop signal even
// if that came too late for the keeper to act on. Only an unfinished cleanup matters more.
pub fn run(plan: Plan, is_script: Bool, queue: sockets.SignalQueue) -> Ending {
  claim before run_through_keeper(given, as_script, _) { given == plan and as_script == is_script }
  claim before Inbox.stop_request(_) { run_through_keeper returned _ }
  claim if succeeds {
    last run_through_keeper returned ended
      and last Inbox.stop_request returned request
      and result.messages == ended.messages
      and result.status == match request {
        some(kind) if ended.status != :exited(123) => :killed(kind.number)
        else => ended.status
      }
  }

  var signals = Inbox(queue, processes.ignored_signals())
  var ending = run_through_keeper(plan, is_script, edit signals)
  if signals.stop_request() is some(kind) and ending.status != :exited(outcome.unfinished_code) {
    ending.status = :killed(kind.number)
  }

  ending
}
