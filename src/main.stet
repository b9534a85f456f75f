// tether --fd N [OPTIONS] COMMAND [ARGUMENT...]
must only panic explicitly

import cli
import exec
import sockets
import system
import tasks
import unix
import ./cleanup
import ./front
import ./inbox { Inbox }
import ./job { Job }
import ./keeper
import ./lifeline { Descriptor }
import ./logbook { Logbook }
import ./members { Members, RealMembers }
import ./orphans
import ./outcome { Ending, Status, is_refusal, or_refusal }
import ./progress { Plan }
import ./takeover { Takeover }
import ./tree
import ./watched { Pid }

// Runs a command, and stops its whole process group when the script that launched it dies.
data Options {
  fd: Descriptor,  // the read end of a pipe whose write end the script holds
  script: Pid?,  // also watch this process, in case its subshells or children keep the pipe open
  tree: Bool,  // treat all the command's descendants like its group, even those that leave it
  grace: Period = 10s,  // how long the group has between SIGTERM and SIGKILL
  linger: Period = 1s,  // how long the rest of the group may run on after the command exits
  log: cli.File?,  // append a line to this file or stream as the job starts, is stopped and ends
  program: cli.Setting,
  arguments: cli.Rest,
}

Options is cli.Cli {
  fd as "--fd N"
  script as "--script PID"
  grace as "--grace TIME"
  linger as "--linger TIME"
  log as "--log FILE"
  program as "COMMAND"
  arguments as "ARGUMENT"
}

type Period = Duration where it >= 0s, "can't be negative"

// Which of the tether's two processes this is.
type Role = front(Plan) | keeper(socket: Text)

// These are the only ways to signal a process, to reap one, or to get hold of one. Each has claims
// about which process that is.
claim never uses Exec.signal except [Job.signal_group, Job.signal_command, front.relay]
claim never uses Exec.signal_adopted except [orphans.kill_all]
claim never uses ProcessControl.signal except [tree.signal_outsiders, tree.resume]

claim never uses Exec.wait except [
  Job.finish,
  orphans.reap_if_dead,
  orphans.kill_all,
  front.wait_for_keeper,
]

claim never uses Exec.take_adopted except [Job.take_over, orphans.reap_if_dead, orphans.kill_all]
claim never uses Exec.spawn except [Job.start, front.start_keeper]
claim never uses Job.take_over except [Takeover.clean_up]

// The signals of a cleanup are behind the port Members, and its users' claims say when.
claim never uses Job.signal_group except [RealMembers.signal_group]
claim never uses Job.signal_stray_leader except [RealMembers.signal_outsiders]
claim never uses tree.signal_outsiders except [RealMembers.signal_outsiders]
claim never uses tree.resume except [RealMembers.resume]
claim never uses orphans.kill_all except [RealMembers.kill_orphans]
claim never uses Members except [cleanup.stop, keeper.wait_for_job]
claim never uses cleanup.stop except [keeper.run_job, Takeover.clean_up]
claim never uses Takeover.clean_up except [front.conclude]
claim never uses front.start_keeper except [front.follow_keeper]

claim never uses Signals.received except [Inbox.next, keeper.wait_for_stop_signal]
claim never uses Signals.exit_with_signal except [end_with]

// The tether changes no file but by appending to the log.
claim never uses files except [
  files.read,
  FileControl.open_append,
  FileControl.append,
  Exec.open_stream,
  Exec.spawn,
]

claim never uses FileControl.append except [Logbook.add]
claim never uses Logbook.add except [keeper.run, front.run_through_keeper]

// The tether reaches no network. It opens only Unix sockets, and gives them only local names.
claim never uses network except [
  network.io,
  Sockets.open,
  Sockets.bind,
  Sockets.listen,
  Sockets.connect,
  Sockets.peer_credentials,
  Net.accept,
]

claim before Sockets.open(kind) { kind is :local }
claim before Sockets.bind(_, host, _) { is_local_name(host) }
claim before Sockets.connect(_, host, _) { is_local_name(host) }

// An abstract socket's name begins with @. An invalid one becomes NUL, which is always refused.
spec fn is_local_name(host: Str) -> Bool { host.starts_with("@") or host == "\0" }

fn report(message: Str) { Log.line("tether: {system.unquoted_line(message)}") }

// The signals whose action is "Core" in signal(7).
spec fn dumps_core(signal: unix.SignalKind) -> Bool {
  signal is :abrt | :bus | :fpe | :ill | :quit | :segv | :sys | :trap | :xcpu | :xfsz
}

// Returns the exit code. For a signal, it also has this process die by that signal, since a
// shell or Python can tell that apart from an exit code. SIGQUIT and SIGXCPU only get the code.
fn end_with(status: Status) -> u8 {
  claim match status {
    :exited(code) => result == code and Signals.exit_with_signal never called
    :killed(number) => result == 128 + number
      and (Signals.exit_with_signal called
        or unix.SignalKind.of_number(number) is none | some(:quit | :xcpu)
        or ProcessControl.set_resource_limit returned :failed(_))
  }

  claim before Signals.exit_with_signal(signal) { status == :killed(signal.number) }

  // The status is never left to a race. A signal that dumps core doesn't end a process at once, so
  // the runtime's other thread may receive it first, and the process then exits instead.
  claim before Signals.exit_with_signal(signal) {
    not (dumps_core(signal) and signal.can_be_received)
  }

  match status {
    :exited(code) => code
    :killed(number) => {
      // A core file of the tether's would overwrite the command's.
      has_no_core = ProcessControl.set_resource_limit(:core, 0, 0) is :done
      if has_no_core
          and unix.SignalKind.of_number(number) is some(signal)
          and signal is not :quit | :xcpu {
        Signals.exit_with_signal(signal)
      }

      u8(128 + number)
    }
  }
}

fn run(role: Role, signals: sockets.SignalQueue) -> Ending {
  // The front takes the script's place just if `--script` names it.
  claim before front.run(given, as_script, _) {
    role == :front(given) and last Process.pid returned own and as_script == (given.script == own)
  }

  claim if role is :front(_) {
    front.run returned result or (front.run failed _ and is_refusal(result))
  } else {
    keeper.run returned result or (keeper.run failed _ and is_refusal(result))
  }

  or_refusal(() => match role {
    :front(plan) => front.run(plan, is_script: plan.script == Process.pid(), signals)
    :keeper(socket) => keeper.run(socket, signals)
  })
}

fn read_role() -> Role {
  claim if succeeds and result is :front(plan) {
    last cli.read<Options> returned given
      and (plan.pipe, plan.script) == (given.fd, given.script)
      and (plan.grace, plan.linger) == (given.grace, given.linger)
      and (plan.scope is :tree) == given.tree
      and plan.log == given.log?.text()
      and plan.program == given.program.text()
      and plan.arguments == given.arguments.texts()
  }

  if Env.args().is_empty() and Env.get(progress.socket_variable) is some(socket) {
    return :keeper("{socket}")
  }

  options = cli.read<Options>("tether")
  :front(Plan {
    pipe: options.fd,
    script: options.script,
    scope: if options.tree { :tree } else { :group },
    grace: options.grace,
    linger: options.linger,
    log: options.log?.text(),
    program: options.program.text(),
    arguments: options.arguments.texts(),
  })
}

fn main() -> u8 {
  // Every message is printed, and the process ends with the status that came with them.
  claim end_with returned result or cli.read<Options> failed _
  claim before tasks.Exit.quit(code) {
    end_with returned code or cli.read<Options> never returned _
  }

  claim before end_with(_) {
    last run returned ending and every message in ending.messages { report(message) called }
  }

  claim before end_with(status) { last run returned ending and status == ending.status }
  claim before report(message) { last run returned ending and ending.messages.has(message) }
  claim before run(given, _) { read_role returned given }

  // Signals are caught before anything is done, and until the process ends.
  claim before run(_, _) { Signals.open_queue called }
  claim before Signals.release(_, _) { false }

  role = read_role() catch e {
    return if cli.report(e) == 0 { 0 } else { outcome.own_failure_code }
  }

  sockets.receive_signals(inbox.caught_signals, signals => {
    ending = run(role, signals)

    // Nothing is printed until now, since a full or closed standard error mustn't hold up the
    // cleanup.
    for message in ending.messages { report(message) }

    // A return would stop catching signals, and a late one would take the status's place.
    tasks.quit(end_with(ending.status))
  })
}
