// Takes a scan of the real processes. scan.stet says what can be concluded from one.
import exec
import ./job { Job }
import ./orphans
import ./processes
import ./scan { Scan, Scope }

// Returns none if /proc can't be read, or the orphans can't be listed.
pub fn take_scan(known_job: read Job?, reach: Scope) -> Scan? {
  // No entry that was read is left out, and nor is any orphan, or a leader that's running.
  claim if result is some(seen) {
    (seen.group, seen.reach) == (known_job?.group, reach)
      and (any processes.read_all(known) returned entries {
        known.is_empty() and entries.is_prefix_of(seen.entries)
      })
      and (any Exec.adopted returned :ok(pids) {
        every pid in pids { seen.roots.has(pid) }
      })
      and (last Exec.unreaped returned :ok(pids) and every pid in pids { seen.roots.has(pid) })
      and if known_job is some(job) { seen.roots.has(job.group) or Job.has_ended returned true }
  }

  claim if result is none {
    processes.read_all failed _
      or add_newcomers failed _
      or Exec.adopted returned :failed(_)
      or Exec.unreaped returned :failed(_)
  }

  claim before Exec.adopted { processes.read_all returned _ }

  orphans.catch_up_on_reaping()
  entries = processes.read_all() catch _ { return none }

  // The order matters. A process that exits between two of these steps shows in the later one,
  // and so do the orphans that it leaves.
  leader: List<Int> = if known_job is some(job) and not job.has_ended() { [job.group] } else { [] }

  :ok(running) = Exec.adopted() else return none
  :ok(exited) = Exec.unreaped() else return none
  var seen = Scan { group: known_job?.group, entries, roots: leader + running + exited, reach }

  // Without roots, the keeper has no descendants that the entries could lack.
  if not seen.roots.is_empty() {
    add_newcomers(edit seen) catch _ { return none }
  }

  seen
}

// Reads the processes that started while the entries were read. The new roots may all be an
// escapee's orphans, which mustn't count as members. And a process that was seen outside the group
// may have forked a member just before it left, so /proc is listed again after those are read.
fn add_newcomers(edit seen: Scan) {
  claim (seen.group, seen.reach) == (old seen.group, old seen.reach)
    and (old seen.entries).is_prefix_of(seen.entries)
  claim every pid in old seen.roots { seen.roots.has(pid) }

  for pid in seen.unseen() {
    if processes.read_entry(pid) is some(entry) { seen.add_newcomer(entry) }
  }

  known = Set.of(seen.entries.map(entry => entry.pid) + seen.roots)
  for entry in processes.read_all(known) { seen.add_newcomer(entry) }
}
