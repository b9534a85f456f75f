import system { FakeDisk }
import unix { FakeProcess }
import ./helpers { job_group, keeper, process, stat_of }

with Fs, Disk, FileInfo, FileControl = FakeDisk.new()
with Process, ProcessControl = FakeProcess { own_pid: keeper }

// One that leads a group of its own.
fn entry(pid: Int, parent: Int) -> Entry { process(pid, parent: parent, group: pid) }

// Returns a scan that found `scanned`, though /proc has since come to be `now`.
fn scan_before(scanned: [Entry], now: [Entry]) -> Scan {
  for found in now {
    Process.live_pids.push(found.pid)
    Process.start_times[found.pid] = found.start_time
    Fs.files["/proc/{found.pid}/stat"] = stat_of(found)
  }

  roots = scanned.filter(found => found.parent == keeper).map(found => found.pid)
  Scan { group: job_group, entries: scanned, roots, reach: :tree }
}

// Returns who is signaled, in order.
fn signaled(scanned: [Entry], now: [Entry], kind: unix.SignalKind = :term) -> List<Int> {
  signal_outsiders(scan_before(scanned, now), kind)
  Process.sent_signals.map(sent => sent.pid)
}

test "the rest are signaled from the top down, and the group and strangers aren't" {
  entries = [entry(7, 8), entry(8, 10), entry(10, keeper), entry(30, 1), entry(31, 30)]
  expect signaled(entries, entries) == [8, 7]
}

test "one that's taken for gone as it calls exec is still asked, once" {
  ProcessControl.signal_exact.answer_next(:failed(:missing))
  expect signaled([entry(20, keeper)], [entry(20, keeper)]) == [20]
}

test "a helper that started after the scan isn't asked" {
  expect signaled([entry(20, keeper)], [entry(20, keeper), entry(21, 20)]) == [20]
}

test "one that has joined or left the group isn't asked twice, but is killed" {
  (outside, inside) = (entry(20, keeper), process(20))
  (scanned, now) = each((outside, inside), (inside, outside))
  expect signaled([scanned], [now]) == []
  expect signaled([scanned], [now], :kill) == [20]
}

test "one whose parent has died is signaled, whichever ancestor adopted it" {
  scanned = [entry(20, keeper), entry(21, 20), entry(22, 21)]
  expect signaled(scanned, [entry(20, keeper), entry(22, each(keeper, 20))]) == [20, 22]
}

test "a stranger that has taken a member's ID is spared, and so is its child" {
  now = [Entry { ..entry(20, 1), start_time: 100 }, entry(21, 20)]
  expect signaled([entry(20, keeper), entry(21, 20)], now, each(:term, :kill)) == []
}

test "a stranger is spared if a member has taken its dead parent's ID" {
  scanned = [entry(19, 20), entry(20, keeper)]
  expect signaled(scanned, [entry(19, 1), entry(20, keeper)], each(:term, :kill)) == [20]
}

test "only the chosen are resumed, in the group or out of it, and never a stranger" {
  scanned = [entry(20, keeper), entry(21, 20), process(22, parent: 20)]
  seen = scan_before(scanned[..] + [entry(23, 20)], scanned[..] + [entry(23, 1)])
  resume(seen, seen.entries[1..])
  expect Process.sent_signals.map(sent => sent.pid) == [21, 22]
}
