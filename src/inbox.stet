// The signals that the tether catches, and which of them ask it to stop.
import sockets
import unix

// These start the cleanup, so that a job has only SIGTERM to handle, however its script is stopped.
pub const stop_signals = unix.SignalKind.all.filter(
  kind => kind.can_be_received and kind is not :usr1 | :usr2 | :chld | :cont | :tstp | :winch
)

claim every kind: unix.SignalKind {
  if kind is :term | :int | :hup | :quit { stop_signals.has(kind) }
}

// SIGUSR1 and SIGUSR2 go to the command. Schedulers use them to ask for a checkpoint.
pub const caught_signals = stop_signals + [:usr1, :usr2, :chld]

// If a signal ends a program, the runtime kills its children's groups with no SIGTERM. So every
// signal that can be caught is, but for those that don't end a process.
claim every kind: unix.SignalKind {
  if kind.can_be_received { caught_signals.has(kind) or kind is :cont | :tstp | :winch }
}

// The front reads its signals through this, so that no request to stop is forgotten.
pub type Inbox {
  queue: read sockets.SignalQueue,
  pub readonly ignored: List<unix.SignalKind>,
  pub readonly first_stop: unix.SignalKind? = none,
}

// A signal that the script has ignored for its jobs, as `nohup` and `&` do, stays ignored. It's
// still caught, since the runtime would otherwise answer SIGQUIT with a dump of its tasks.
pub fn Inbox.new(queue: sockets.SignalQueue, take ignored: List<unix.SignalKind>) -> Inbox {
  Inbox { queue, ignored }
}

// Returns none after `wait`, or if the task is canceled.
pub fn Inbox.next(edit self, wait: Duration) -> unix.SignalKind? {
  claim last sockets.SignalQueue.next(_, wait) returned result
  claim @ignored == old @ignored
  claim if old @first_stop is none
      and result is some(kind)
      and not @ignored.has(kind)
      and stop_signals.has(kind) {
    @first_stop == kind
  } else {
    @first_stop == old @first_stop
  }

  kind = try @queue.next(wait)
  if stop_signals.has(kind) and not @ignored.has(kind) { @first_stop = @first_stop else kind }
  kind
}

// Returns the first request to stop, even if nobody has read it yet.
pub fn Inbox.stop_request(edit self) -> unix.SignalKind? {
  claim result == @first_stop
  claim if old @first_stop is not none { result == old @first_stop }
  claim if result is none { last sockets.SignalQueue.next(_, 0s) returned none }

  while @first_stop is none and @next(wait: 0s) is not none {}
  @first_stop
}
