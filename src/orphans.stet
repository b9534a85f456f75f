// The processes that this one has adopted. They never include the leader of a Job.
//
// An orphan that has stopped for its tracer seems to have exited (see job.stet). So reap with
// `reap_if_dead`, which asks /proc too. Only `kill_all` skips that, as it kills them anyway.
import exec
import tasks
import unix
import ./outcome { Refusal }
import ./processes

// A scan relies on this.
pub fn start_adopting() {
  if Exec.adopt_orphans() is :failed(cause) { fail Refusal("can't adopt orphans: {cause}") }
}

// The adopted processes that seem to have exited. If they can't be listed now, the next call gets
// them.
pub fn seemingly_exited() -> List<Int> {
  if Exec.unreaped() is :ok(pids) { pids } else { [] }
}

// The adopted processes, whether or not they've exited.
pub fn all() -> List<Int> {
  running: List<Int> = if Exec.adopted() is :ok(pids) { pids } else { [] }
  running + seemingly_exited()
}

// True if every orphan that this process adopts from now on will descend from a child that it has
// yet to start. A container's first process also adopts the orphans of whoever enters the
// container.
pub fn will_all_be_ours() -> Bool {
  claim if result {
    Exec.adopted returned :ok([])
      and Exec.unreaped returned :ok([])
      and Process.pid never returned 1
  }

  // A child that exits between the two listings shows in the second.
  claim before Exec.unreaped { Exec.adopted returned _ }

  Process.pid() != 1 and Exec.adopted() is :ok([]) and Exec.unreaped() is :ok([])
}

// Leaves alone any that /proc shows alive.
pub fn reap_if_dead(pids: [Int]) {
  claim before Exec.take_adopted(pid) {
    pids.has(pid) and last processes.shows_alive(pid) returned false
  }

  claim before exec.wait_for_end(child) {
    last Exec.take_adopted returned :ok(orphan) and orphan.id() == child.id()
  }

  for pid in pids {
    if processes.shows_alive(pid) { continue }

    // The wait mustn't be canceled. Dropping an unreaped child kills the group that it leads.
    if Exec.take_adopted(pid) is :ok(orphan) {
      _ = tasks.uncanceled(forever, () => exec.wait_for_end(orphan))
    }
  }
}

// Repeats `reap_if_dead` until the exited orphans stop getting fewer. With hundreds still there,
// `Exec.adopted` may not return for as long as a member keeps forking.
pub fn catch_up_on_reaping() {
  var exited = seemingly_exited()
  while not exited.is_empty() {
    reap_if_dead(exited)
    later = seemingly_exited()
    if later.size >= exited.size { return }
    exited = later
  }
}

// Quicker than `reap_if_dead`, as it doesn't ask /proc. One that had only stopped is killed as it's
// dropped.
fn reap_dead_or_alive(pids: [Int]) {
  claim before Exec.take_adopted(pid) { pids.has(pid) }
  claim before Exec.wait(child) {
    last Exec.take_adopted returned :ok(orphan) and orphan.id() == child.id()
  }

  for pid in pids {
    if Exec.take_adopted(pid) is :ok(orphan) {
      _ = tasks.uncanceled(forever, () => Exec.wait(orphan))
    }
  }
}

// Another user's process could keep the chase going forever, so it breaks off for a scan.
const rounds_between_scans = 1000

// Kills the adopted processes, and those that they leave in turn, for as long as more turn up. A
// process that forks and exits at once is gone before a scan of /proc ends, but this is quicker.
pub fn kill_all() {
  claim before Exec.signal_adopted(pid, kind) {
    kind is :kill and last Exec.adopted returned :ok(pids) and pids.has(pid)
  }

  reap_dead_or_alive(seemingly_exited())
  for _ in 0..rounds_between_scans {
    :ok(running) = Exec.adopted() else return
    for pid in running { _ = Exec.signal_adopted(pid, :kill) }
    exited = seemingly_exited()
    if exited.is_empty() { return }
    reap_dead_or_alive(exited)
  }
}
