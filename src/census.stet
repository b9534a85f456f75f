// What one look through /proc shows about a process group.
import ./processes { Entry }

// A scan of /proc can miss a member: one that's hidden from this user, or one that was forked after
// the listing by a parent that then died. But the tether adopts its job's orphans, so every member
// descends from one of its `children`, which are listed after the scan. If the scan didn't see one
// of those, it isn't evidence that the group is empty. Members that are found after the scan are
// listed with them.
pub data Census { group: Int, entries: List<Entry>, children: List<Int> }

pub fn Census.survivors(self) -> List<Entry> {
  @entries.filter(entry => entry.group == @group and entry.is_living())
}

pub fn Census.unseen(self) -> List<Int> {
  @children.filter(pid => not @entries.any(entry => entry.pid == pid))
}

// Adds a process that the scan missed. A member counts as unseen, even if it's a zombie by now,
// since it may have forked in turn.
pub fn Census.add_newcomer(edit self, take entry: Entry) {
  claim if entry.group == @group and not (old @entries).any(seen => seen.pid == entry.pid) {
    not shows_nobody_alive(self)
  }

  if entry.group == @group { @children.push_unique(entry.pid) } else { @entries.push(entry) }
}

// True if `pids` has the children, and has every process whose parent it has.
spec fn covers_descendants(pids: Set<Int>, census: Census) -> Bool {
  (every pid in census.children { pids.has(pid) }) and every entry in census.entries {
    if pids.has(entry.parent) { pids.has(entry.pid) }
  }
}

fn Census.descendants(self) -> Set<Int> {
  // It misses no descendant, and since it's the smallest such set, it has no stranger.
  claim covers_descendants(result, self)
  claim every other: Set<Int> {
    if covers_descendants(other, self) {
      every pid in result { other.has(pid) }
    }
  }

  // A parent usually comes before its children, so this takes few passes.
  var found = Set.of(@children)
  loop {
    invariant every pid in @children { found.has(pid) }

    known = found.size
    for at, entry in @entries {
      invariant found.size >= known
      invariant if found.size == known {
        every done in @entries[..at] {
          if found.has(done.parent) { found.has(done.pid) }
        }
      }

      if found.has(entry.parent) { found.add(entry.pid) }
    }

    if found.size == known { return found }
  }
}

// The living descendants that are outside the group.
pub fn Census.escapees(self) -> List<Entry> {
  claim every entry in result { entry.group != @group and @entries.has(entry) }
  claim every entry in @entries {
    result.has(entry)
      == (entry.group != @group and not is_dead(entry) and @descendants().has(entry.pid))
  }

  descendants = @descendants()
  @entries.filter(
    entry => entry.group != @group and entry.is_living() and descendants.has(entry.pid)
  )
}

// A zombie, unless its other threads still run.
pub spec fn is_dead(entry: Entry) -> Bool { entry.state is 'Z' | 'X' and entry.threads <= 1 }

// The rule in the spec's words, with none of the code's helpers.
pub spec fn shows_nobody_alive(census: Census) -> Bool {
  (every entry in census.entries {
    if entry.group == census.group { is_dead(entry) }
  })
    and every pid in census.children {
      any entry in census.entries { entry.pid == pid }
    }
}

pub fn Census.is_clear(self) -> Bool {
  claim result == shows_nobody_alive(self)

  // A suspended member could be resumed, and write into the next run's results.
  claim every entry in @entries {
    if entry.group == @group and entry.state is 'T' | 't' { not result }
  }

  @survivors().is_empty() and @unseen().is_empty()
}
