// The process that the script starts. It shares the script's process group, so whatever kills that
// group kills it too. It therefore leaves the job to a second copy of this program, the keeper,
// which has a session of its own. If the keeper is the one that's killed, the front cleans up.
import exec
import sockets
import system
import tasks
import unix
import ./cleanup { Group }
import ./job { Job }
import ./keeper
import ./lifeline { Descriptor }
import ./outcome { Ending, Outcome, Refusal, Status }
import ./processes
import ./progress

const relayed_signals = keeper.stop_signals + keeper.passed_signals

fn start_keeper(socket: Str) -> exec.ChildId {
  own: List<Text> = ["--keeper-for={Process.pid()}", "--socket={socket}"]
  arguments = own + Env.args().map(word => "{word}")
  options = exec.Start {
    input: :inherit,
    output: :inherit,
    error: :inherit,
    passes_inherited_fds: true,
    group: :new_session,
    argv0: "tether-keeper",
  }

  match exec.start_detached(exec.any_program("/proc/self/exe", arguments), options) {
    :started(child) => child
    :not_runnable => fail Refusal("can't start the keeper")
    :failed(cause) => fail Refusal("can't start the keeper: {cause}")
  }
}

// Returns none if the keeper died first. The socket's name is then given up.
fn greet(child: exec.ChildId, take listener: progress.Listener) -> progress.Receiver? {
  (from_keeper, _) =
    tasks.race(() => listener.accept(Exec.pid(child)), () => Exec.wait_without_reaping(child))

  from_keeper
}

// A script that turns into the tether leaves it its children. Unless they're reaped, as a waiting
// shell would, they seem to be still running to `kill -0` and `tail --pid`.
fn reap_earlier_jobs(edit from_keeper: progress.Receiver) {
  claim before progress.Receiver.latest(_) { job.exited_orphans returned _ }
  claim before job.reap_orphans(pids) {
    last progress.Receiver.latest returned stage and every pid in pids { stage != :running(pid) }
  }

  // If the keeper has just died, the job's leader is among these. The keeper named it before that,
  // so the stage has to be read second.
  exited = job.exited_orphans()
  stage = from_keeper.latest()
  job.reap_orphans(exited.filter(pid => stage != :running(pid)))
}

// A signal that the script has ignored for its jobs, as `nohup` and `&` do, stays ignored. It's
// still caught, since the runtime would otherwise answer SIGQUIT with a dump of its tasks.
fn relay(
  signals: sockets.SignalQueue,
  ignored: [unix.SignalKind],
  child: exec.ChildId,
  edit from_keeper: progress.Receiver,
) {
  claim before Exec.signal(target, kind, group) {
    target.id() == child
      and not group
      and not ignored.has(kind)
      and last sockets.SignalQueue.next returned some(got)
      and got == kind
  }

  while signals.next() is some(kind) {
    if kind is :chld {
      reap_earlier_jobs(edit from_keeper)
    } else if not ignored.has(kind) {
      _ = Exec.signal(child, kind, group: false)  // This fails only if the keeper has just ended.
    }
  }
}

fn wait_for_keeper(child: exec.ChildId) -> exec.StopResult { exec.wait_for_end(child) }

// A signal to the script's whole group ends a keeper that has yet to leave that group.
fn without_command(keeper_end: Status) -> Ending {
  claim if result.messages.is_empty() {
    result.status == keeper_end and keeper_end is :killed(1 | 2 | 3 | 10 | 12 | 15)
  } else {
    result.status == :exited(125)
  }

  if relayed_signals.any(kind => keeper_end == :killed(kind.number)) {
    return Ending { status: keeper_end, messages: [] }
  }

  Refusal("the keeper died, so the command wasn't started").ending()
}

const lost_job = Ending {
  status: :exited(outcome.unfinished_code),
  messages: ["cleanup NOT finished: the keeper died, and the job's group can't be found"],
}

fn clean_up_for_keeper(leader_pid: Int, grace: Duration) -> Ending {
  claim before Job.take_over(pid) { pid == leader_pid }
  claim before Exec.signal(_, _, _) { Job.finish never called }
  claim after Job.take_over(_) returned some(_) { cleanup.stop(grace) returned _ }
  claim result.status is :exited(123 | 125) and not result.messages.is_empty()
  claim if result.status == :exited(125) {
    any cleanup.stop returned report { outcome.has_evidence(report) }
  }

  running = Job.take_over(leader_pid) else return lost_job
  report = with Group = running { cleanup.stop(grace) }
  Outcome { cause: :keeper_died, command: running.finish(), cleanup: report }.ending()
}

// If the script has turned into this process, as by `exec`, this process holds the script's end of
// the pipe until it ends.
pub fn run(
  pipe: Descriptor,
  is_script: Bool,
  grace: Duration,
  signals: sockets.SignalQueue,
) -> Ending {
  claim if is_script { lifeline.close_write_ends never called }
  claim before start_keeper(_) { is_script or lifeline.close_write_ends(pipe) returned _ }

  // The front signals no process but its keeper, and no group but the one that the keeper named.
  claim before relay(_, _, target, _) { start_keeper returned target }
  claim before wait_for_keeper(target) { start_keeper returned target }
  claim before clean_up_for_keeper(pid, time) {
    time == grace
      and wait_for_keeper returned _
      and last progress.Receiver.latest returned :running(named)
      and named == pid
  }

  claim if succeeds { wait_for_keeper called }

  // The keeper's status is passed on, and a keeper that died never passes for the command.
  claim if succeeds {
    if last progress.Receiver.latest returned :ended(status) {
      result.status == status and result.messages.is_empty()
    } else {
      without_command returned result
        or (result.status is :exited(123 | 125) and not result.messages.is_empty())
    }
  }

  claim if succeeds {
    clean_up_for_keeper returned result or not last progress.Receiver.latest returned :running(_)
  }

  claim before without_command(_) {
    greet returned none or last progress.Receiver.latest returned :not_started
  }

  if not is_script { lifeline.close_write_ends(pipe) }

  job.adopt_orphans()  // If the keeper dies, the job passes to this process.
  ignored = processes.ignored_signals()
  job.reap_orphans(job.exited_orphans())
  listener = progress.Listener()
  child = start_keeper(listener.name)
  var from_keeper =
    greet(child, listener) else return without_command(job.status_of(wait_for_keeper(child)))

  (_, end) =
    tasks.race(() => relay(signals, ignored, child, edit from_keeper), () => wait_for_keeper(child))

  match from_keeper.latest() {
    :ended(status) => Ending { status, messages: [] }
    :not_started => without_command(job.status_of(end))
    :in_transition => lost_job
    :running(leader_pid) => clean_up_for_keeper(leader_pid, grace)
  }
}
