// Signals this process's descendants one by one, which `--tree` needs for those outside the group.
import unix
import ./processes { Entry }
import ./scan { Scan }

// Returns none if that very process is gone, or can't be read just now.
fn read_again(pid: Int, start_time: Int) -> Entry? {
  claim if result is some(now) {
    now.pid == pid and now.start_time == start_time and processes.read_entry(pid) returned result
  }

  now = try (processes.read_entry(pid) catch _ { none })
  if now.pid == pid and now.start_time == start_time { now } else { none }
}

// The processes that have been shown to descend from this one. A scan doesn't show that, since an
// ID may pass to another process in the middle of a scan.
type Kin { start_times: Map<Int, Int> = Map() }

// If the parent still has its ID now, it had it when the child was read.
fn Kin.has_parent_of(self, child: Entry) -> Bool {
  claim if result {
    Process.pid returned child.parent
      or (@start_times.get(child.parent) is some(start_time)
        and read_again(child.parent, start_time) returned some(_))
  }

  if child.parent == Process.pid() { return true }
  start_time = @start_times.get(child.parent) else return false
  read_again(child.parent, start_time) is not none
}

// Returns the process as it is now, if it's a child of this process or of one that was admitted.
fn Kin.admit(edit self, seen: Entry) -> Entry? {
  claim before Kin.has_parent_of(_, child) {
    last read_again(seen.pid, seen.start_time) returned some(now) and now == child
  }

  claim match result {
    some(now) => (now.pid, now.start_time) == (seen.pid, seen.start_time)
      and Kin.has_parent_of(_, now) returned true
    none => identical(self, old self)
  }

  claim every pid, start_time in @start_times {
    (old @start_times).get(pid) == start_time or (pid, start_time) == (seen.pid, seen.start_time)
  }

  // If its parent dies between the two reads, it has passed to another.
  var refused_parent: Int? = none
  loop {
    now = try read_again(seen.pid, seen.start_time)
    if now.parent == refused_parent { return none }
    if @has_parent_of(now) {
      @start_times[now.pid] = now.start_time
      return now
    }

    refused_parent = now.parent
  }
}

// This fails if it has gone, or has become another user. A scan then finds it alive.
fn send(admitted: Entry, kind: unix.SignalKind) {
  if admitted.pid <= 1 { panic("init is nobody's descendant") }

  // The runtime can also take it for gone in the instant when one of its threads calls `exec`.
  if ProcessControl.signal_exact(admitted.pid, admitted.start_time, kind) is :failed(:missing) {
    _ = ProcessControl.signal_exact(admitted.pid, admitted.start_time, kind)
  }
}

// Signals each descendant that was `seen`, is still one, and is wanted, given how it was then and
// how it is now. Parents come first, or a wrapper could see one step end and begin its next.
fn signal_where(seen: Scan, kind: unix.SignalKind, is_wanted: fn(Entry, Entry) -> Bool) {
  var kin = Kin {}
  for entry in seen.family() {
    now = kin.admit(entry) else continue
    if is_wanted(entry, now) { send(now, kind) }
  }
}

// Follows a signal to the group, and takes it to the rest of the descendants that were `seen`.
pub fn signal_outsiders(seen: Scan, kind: unix.SignalKind) {
  claim before ProcessControl.signal_exact(pid, start_time, sent) {
    sent == kind
      and last Kin.admit(_, entry) returned some(now)
      and (pid, start_time) == (now.pid, now.start_time)
      and (kind is :kill or (entry.group != seen.group and now.group != seen.group))
  }

  signal_where(seen, kind, (then, now) => {
    // A second SIGTERM could make it abandon its save, but a second SIGKILL does no harm.
    may_have_had_it = then.group == seen.group or now.group == seen.group
    kind is :kill or not may_have_had_it
  })
}

// Sends SIGCONT to just these of the descendants that were `seen`, whatever their group.
pub fn resume(seen: Scan, chosen: [Entry]) {
  claim before ProcessControl.signal_exact(pid, start_time, sent) {
    sent is :cont
      and last Kin.admit returned some(now)
      and (pid, start_time) == (now.pid, now.start_time)
      and chosen.any(entry => entry.pid == pid)
  }

  pids = Set.of(chosen.map(entry => entry.pid))
  signal_where(seen, :cont, (_, now) => pids.has(now.pid))
}
