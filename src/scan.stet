// A scan is one reading of the processes in /proc. This says what it shows about a job.
import ./processes { Entry }

// Which processes are a job's members. A `scope` is the one that the script asked for, and a
// `reach` is the one that a scan or a cleanup covers. They differ only if the front has to take
// over.
pub type Scope =
  | group  // The command, and those in the process group that it was given.
  | tree   // The command and all its descendants.

// Reading the entries can miss a member: one that's hidden from this user, or one that was forked
// after the listing by a parent that then died. But the tether adopts its job's orphans, so every
// member is one of the `roots`, or descends from one. Those are listed after the entries are read,
// and if one has no entry, the scan isn't evidence that the job is gone.
pub data Scan {
  group: Int?,  // There's none if the keeper died without naming it.
  entries: List<Entry>,
  roots: List<Int>,  // The leader if it's running, the tether's orphans, and the group's newcomers.
  reach: Scope = :group,
}

pub fn Scan.survivors(self) -> List<Entry> {
  claim result == @entries.filter(entry => is_member(entry, self) and not is_dead(entry))

  others = if @reach is :tree { @descendants() } else { Set<Int>() }
  @entries.filter(
    entry => (entry.group == @group or entry.pid == @group or others.has(entry.pid))
      and entry.is_living()
  )
}

fn Scan.pids(self) -> Set<Int> { Set.of(@entries.map(entry => entry.pid)) }

pub fn Scan.unseen(self) -> List<Int> {
  pids = @pids()
  @roots.filter(pid => not pids.has(pid))
}

// If a parent died during the scan, it may not be clear whose descendant its child is.
pub fn Scan.shows_every_parent(self) -> Bool {
  pids = @pids()
  @entries.all(entry => entry.parent == 0 or pids.has(entry.parent))
}

// Adds a process that the entries lack. One in the group counts as unseen, even if it's a zombie by
// now, since it may have forked in turn. In a tree, so does any root that's a zombie by now.
pub fn Scan.add_newcomer(edit self, take entry: Entry) {
  claim if (entry.group == @group or (@reach is :tree and @roots.has(entry.pid)))
      and not (old @entries).any(seen => seen.pid == entry.pid) {
    not @is_clear()
  }

  if entry.group == @group {
    @roots.push_unique(entry.pid)
  } else if @reach is :group or entry.is_living() {
    @entries.push(entry)
  }
}

// True if `pids` has the roots, and has every process whose parent it has.
spec fn covers_descendants(pids: Set<Int>, roots: [Int], entries: [Entry]) -> Bool {
  (every pid in roots { pids.has(pid) }) and every entry in entries {
    if pids.has(entry.parent) { pids.has(entry.pid) }
  }
}

// Includes the roots themselves.
fn Scan.descendants_of(self, roots: [Int]) -> Set<Int> {
  // It misses no descendant, and since it's the smallest such set, it has no stranger.
  claim covers_descendants(result, roots, @entries)
  claim every other: Set<Int> {
    if covers_descendants(other, roots, @entries) {
      every pid in result { other.has(pid) }
    }
  }

  // A parent usually comes before its children, so this takes few passes.
  var found = Set.of(roots)
  loop {
    invariant every pid in roots { found.has(pid) }

    known = found.size
    for at, entry in @entries {
      invariant found.size >= known
      invariant if found.size == known {
        every done in @entries[..at] {
          if found.has(done.parent) { found.has(done.pid) }
        }
      }

      if found.has(entry.parent) { found.add(entry.pid) }
    }

    if found.size == known { return found }
  }
}

fn Scan.descendants(self) -> Set<Int> {
  claim identical(result, @descendants_of(@roots))

  @descendants_of(@roots)
}

// The living descendants, with parents before their children.
pub fn Scan.family(self) -> List<Entry> {
  by_pid = Map.of(@entries, entry => (entry.pid, entry))

  // The set is in the order that it was found in.
  @descendants().filter_map(pid => copy by_pid.get(pid)).filter(entry => entry.is_living())
}

// The living descendants whose group could be orphaned while they're suspended, which makes Linux
// send it SIGHUP. A group is orphaned once no member has a parent elsewhere in the same session.
// The tether adopts orphans, so one whose ancestors are all in its session keeps such a parent.
pub fn Scan.exposed_to_hangup(self, own_session: Int) -> List<Entry> {
  claim if every entry in @family() { entry.session == own_session } { result.is_empty() }

  family = @family()
  elsewhere = family.filter(entry => entry.session != own_session).map(entry => entry.pid)
  if elsewhere.is_empty() { return [] }

  // A parent that /proc hides may be in the same session.
  by_pid = Map.of(@entries, entry => (entry.pid, entry))
  var not_orphaned = Set<Int>()
  for child in family {
    parent = by_pid.get(child.parent)
    if parent is none or (parent?.session == child.session and parent?.group != child.group) {
      not_orphaned.add(child.group)
    }
  }

  at_risk = @descendants_of(elsewhere)
  family.filter(entry => at_risk.has(entry.pid) and not_orphaned.has(entry.group))
}

// The living descendants that are outside the group.
pub fn Scan.escapees(self) -> List<Entry> {
  claim every entry in result { entry.group != @group and @entries.has(entry) }
  claim every entry in @entries {
    result.has(entry)
      == (entry.group != @group and not is_dead(entry) and @descendants().has(entry.pid))
  }

  descendants = @descendants()
  @entries.filter(
    entry => entry.group != @group and entry.is_living() and descendants.has(entry.pid)
  )
}

// A zombie, unless its other threads still run.
pub spec fn is_dead(entry: Entry) -> Bool { entry.state is 'Z' | 'X' and entry.threads <= 1 }

pub spec fn is_member(entry: Entry, scan: Scan) -> Bool {
  entry.group == scan.group
    or entry.pid == scan.group
    or (scan.reach is :tree and scan.descendants().has(entry.pid))
}

// The rule in the spec's words. Its only helper from the code is `descendants`.
pub spec fn shows_nobody_alive(scan: Scan) -> Bool {
  (every entry in scan.entries {
    if is_member(entry, scan) { is_dead(entry) }
  })
    and every pid in scan.roots {
      any entry in scan.entries { entry.pid == pid }
    }
}

pub fn Scan.is_clear(self) -> Bool {
  claim result == shows_nobody_alive(self)

  // A suspended member could be resumed, and write into the next run's results.
  claim every entry in @entries {
    if entry.group == @group and entry.state is 'T' | 't' { not result }
  }

  // A living descendant has a living ancestor among the roots, or is one of them.
  claim if result and @reach is :tree {
    every pid in @roots {
      any entry in @entries { entry.pid == pid and is_dead(entry) }
    }
  }

  @survivors().is_empty() and @unseen().is_empty()
}
