// Stops a job's members, and gathers the evidence that it has stopped.
import tasks
import unix
import ./members { Members }
import ./processes { Entry }
import ./scan { Scan, Scope, is_dead, is_member, shows_nobody_alive }

// A killed process can take a while to free a large heap, or to return from a slow disk.
pub const wait_after_kill = 30s

// Most jobs stop at once, so the first scans come quickly.
const first_pause = 2ms
const longest_pause = 200ms

// If /proc hides other users' processes, no scan shows every parent.
const scans_before_asking = 3

pub data Report {
  killed: List<Entry>,    // The members that were seen to outlast the grace period.
  evidence: Scan?,        // The last scan after the kill, or none if /proc couldn't be read.
  reach: Scope = :group,  // What was cleaned up, which may be less than the script asked for.
}

pub fn Report.is_finished(self) -> Bool {
  claim result == (@evidence is some(seen) and shows_nobody_alive(seen))

  @evidence is some(seen) and seen.is_clear()
}

// Returns false if the task was canceled.
fn sleep_through(time: Duration) -> Bool {
  claim last tasks.Tasks.sleep returned end and result == (end is :woke)

  tasks.sleep(time) is :woke
}

// Scans until no member is alive or `limit` has passed, and returns the last scan. With
// `kills_rest`, it kills the orphans before each scan, and then the descendants that it finds.
pub fn wait_until_clear(limit: Duration, reach: Scope, kills_rest: Bool = false) -> Scan? {
  claim before Members.signal_rest(seen, kind) {
    kills_rest and kind is :kill and last Members.scan returned :taken(taken) and taken == seen
  }

  claim before Members.kill_orphans { kills_rest }
  claim if result is some(seen) { seen.reach == reach }
  claim if result is some(seen) { last Members.scan returned :taken(taken) and taken == seen }

  claim if result is none { not last Members.scan returned :taken(_) }
  claim Members.scan called

  // It gives up early only if its task is canceled.
  claim (result is some(seen) and shows_nobody_alive(seen))
    or (any Clock.monotonic returned began {
      last Clock.monotonic returned now and now - began >= limit
    })
    or last sleep_through returned false

  start = Clock.monotonic()
  var pause = first_pause
  loop {
    if kills_rest { _ = Members.kill_orphans() }
    left = limit - (Clock.monotonic() - start)
    seen: Scan? = if Members.scan(reach) is :taken(taken) { taken } else { none }
    if left <= 0s or (seen is some(found) and found.is_clear()) { return seen }
    if kills_rest and seen is some(found) { _ = Members.signal_rest(found, :kill) }
    if not sleep_through(min(pause, left)) { return seen }
    pause = min(pause * 2, longest_pause)
  }
}

spec fn is_living_members(members: [Entry], latest: Scan?) -> Bool {
  seen = latest else return members.size == 0
  members == seen.entries.filter(entry => is_member(entry, seen) and not is_dead(entry))
}

// Finds who is to be asked to stop. They get only one request, so a poor scan is tried again.
fn scan_before_asking() -> Scan? {
  claim match result {
    some(seen) => Members.scan(:tree) returned :taken(seen)
    none => Members.scan called and Members.scan never returned :taken(_)
  }

  var latest: Scan? = none
  for _ in 0..scans_before_asking {
    :taken(seen) = Members.scan(:tree) else continue
    if seen.shows_every_parent() { return seen }
    latest = seen
  }

  latest
}

fn signal_members(kind: unix.SignalKind, rest: Scan?) {
  claim before Members.signal_rest(seen, sent) {
    seen == rest and sent == kind and Members.signal_group(kind) returned _
  }

  Members.signal_group(kind)
  if rest is some(seen) {
    _ = Members.signal_rest(seen, kind)
  } else {
    _ = Members.signal_stray_leader(kind)
  }
}

// Resumes those who could get SIGHUP if a parent died of its request while they were suspended.
// Returns who is to be asked to stop.
fn wake_exposed() -> Scan? {
  seen = try scan_before_asking()
  exposed = seen.exposed_to_hangup(Process.identity().session)
  if exposed.is_empty() { return seen }
  _ = Members.resume(seen, exposed)

  // A wrapper that was suspended may now begin its next step, which has to be asked too.
  if exposed.any(entry => entry.state == 'T') { scan_before_asking() else seen } else { seen }
}

pub fn stop(grace: Duration, reach: Scope) -> Report {
  claim result.reach == reach and if result.evidence is some(seen) { seen.reach == reach }

  // Only a tree is signaled beyond its group and leader, and each signal goes to the group first.
  claim before Members.signal_rest(_, kind) {
    reach is :tree and last Members.signal_group(sent) returned _ and sent == kind
  }

  claim before Members.signal_stray_leader(kind) {
    last Members.signal_group(sent) returned _ and sent == kind
  }

  claim before Members.kill_orphans { reach is :tree and Members.signal_group(:kill) returned _ }

  // The rest are asked once, and are found first, so no helper that starts in answer is asked.
  claim Members.signal_rest(_, :term).calls.size <= 1
  claim before scan_before_asking { Members.signal_group(:term) never called }
  claim before Members.signal_rest(seen, kind) {
    kind is :kill
      or (last scan_before_asking returned latest and latest == seen)
      or (last scan_before_asking returned none and scan_before_asking returned some(seen))
  }

  claim if reach is :tree { scan_before_asking called }
  claim scan_before_asking never returned some(_)
    or (Members.signal_rest(_, :term) called and Members.signal_rest(_, :cont).calls.size == 1)

  // The request is already waiting for a suspended member when it next runs.
  claim before Members.signal_group(kind) {
    if kind == :cont { Members.signal_group(:term) returned _ }
  }

  claim before Members.signal_stray_leader(kind) {
    if kind == :cont { Members.signal_stray_leader(:term) returned _ }
  }

  claim before Members.signal_rest(seen, kind) {
    if kind == :cont { Members.signal_rest(seen, :term) returned _ }
  }

  // The exception is a tree's members that are exposed to SIGHUP, who are woken before any request.
  claim before Members.resume(seen, chosen) {
    reach is :tree
      and Members.signal_group never called
      and last scan_before_asking returned some(latest)
      and latest == seen
      and last Process.identity returned own
      and Scan.exposed_to_hangup(seen, own.session) returned chosen
  }

  claim before Members.signal_group(_) {
    if scan_before_asking returned some(_) {
      any Scan.exposed_to_hangup returned exposed {
        exposed.is_empty() or Members.resume(_, exposed) returned _
      }
    }
  }

  // The group is always asked, woken and killed, in that order, whatever /proc shows.
  claim Members.signal_group.calls.map(call => call.args.kind) == [:term, :cont, :kill]
  claim before Members.signal_group(kind) {
    if kind == :kill { wait_until_clear(grace) returned _ }
  }

  claim before wait_until_clear(_, _, _) { Members.signal_group(:cont) called }

  // The evidence is a real scan, the latest, and from after the kill.
  claim after Members.signal_group(kind) returned _ {
    if kind == :kill { Members.scan called }
  }

  claim if result.evidence is some(seen) {
    last Members.scan returned :taken(taken) and taken == seen
  }

  // The members that are reported as killed are the living ones in the last scan before the kill.
  claim before Members.signal_group(kind) {
    if kind == :kill { wait_until_clear.calls.size == 1 }
  }

  claim any wait_until_clear(limit) returned latest {
    limit == grace and is_living_members(result.killed, latest)
  }

  // The killed get 30 s to go, before the cleanup gives up on them.
  claim after Members.signal_group(kind) returned _ {
    if kind == :kill {
      last wait_until_clear(30s) returned latest and latest == result.evidence
    }
  }

  is_tree = reach is :tree
  to_ask = if is_tree { wake_exposed() } else { none }
  signal_members(:term, to_ask)
  signal_members(:cont, to_ask)  // A suspended member now finds the request waiting.
  before_kill = wait_until_clear(grace, reach)

  // This is sent even if the group looks clear. It reaches the whole group in one step, which a
  // scan can't, and nobody in it forks afterward. The rest may, so they're killed at every scan.
  signal_members(:kill, rest: if is_tree { before_kill } else { none })
  evidence = wait_until_clear(wait_after_kill, reach, kills_rest: is_tree)
  Report { killed: before_kill?.survivors() else [], evidence, reach }
}
