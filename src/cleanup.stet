// Stops a job's members, and gathers the evidence that it has stopped.
import tasks
import unix
import ./members { Members, Outsiders }
import ./processes { Entry }
import ./scan { Scan, Scope, is_dead, is_member, shows_nobody_alive }

// A killed process can take a while to free a large heap, or to return from a slow disk.
pub const wait_after_kill = 30s

// Most jobs stop at once, so the first scans come quickly.
const first_pause = 2ms
const longest_pause = 200ms

// If /proc hides other users' processes, no scan shows every parent.
const scans_before_asking = 3

pub data Report {
  killed: List<Entry>,    // The members that were seen to outlast the grace period.
  evidence: Scan?,        // The last scan after the kill, or none if /proc couldn't be read.
  reach: Scope = :group,  // What was cleaned up, which may be less than the script asked for.
}

pub fn Report.is_finished(self) -> Bool {
  claim result == (@evidence is some(seen) and shows_nobody_alive(seen))

  @evidence is some(seen) and seen.is_clear()
}

// Returns false if the task was canceled.
fn sleep_through(time: Duration) -> Bool {
  claim last tasks.Tasks.sleep returned end and result == (end is :woke)

  tasks.sleep(time) is :woke
}

// Scans until no member is alive or `limit` has passed, and returns the last scan. With
// `keeps_killing`, it kills the orphans before each scan, and then the descendants that it finds.
pub fn wait_until_clear(limit: Duration, reach: Scope, keeps_killing: Bool = false) -> Scan? {
  claim never uses Members except [Members.scan, Members.signal_outsiders, Members.kill_orphans]
  claim before Members.kill_orphans { keeps_killing }
  claim before Members.signal_outsiders(outsiders, kind) {
    keeps_killing
      and kind is :kill
      and last Members.scan returned :taken(seen)
      and outsiders == :descendants(seen)
  }

  claim if result is some(seen) { seen.reach == reach }
  claim if result is some(seen) { last Members.scan returned :taken(taken) and taken == seen }

  claim if result is none { not last Members.scan returned :taken(_) }
  claim Members.scan called

  // It gives up early only if its task is canceled.
  claim (result is some(seen) and shows_nobody_alive(seen))
    or (any Clock.monotonic returned began {
      last Clock.monotonic returned now and now - began >= limit
    })
    or last sleep_through returned false

  start = Clock.monotonic()
  var pause = first_pause
  loop {
    if keeps_killing { _ = Members.kill_orphans() }
    left = limit - (Clock.monotonic() - start)
    seen: Scan? = if Members.scan(reach) is :taken(taken) { taken } else { none }
    if left <= 0s or (seen is some(found) and found.is_clear()) { return seen }
    if keeps_killing and seen is some(found) {
      _ = Members.signal_outsiders(:descendants(found), :kill)
    }

    if not sleep_through(min(pause, left)) { return seen }
    pause = min(pause * 2, longest_pause)
  }
}

// A tree's members get only one request, so a poor scan is tried again.
fn scan_before_asking() -> Scan? {
  claim match result {
    some(seen) => Members.scan(:tree) returned :taken(seen)
    none => Members.scan called and Members.scan never returned :taken(_)
  }

  var latest: Scan? = none
  for _ in 0..scans_before_asking {
    :taken(seen) = Members.scan(:tree) else continue
    if seen.shows_every_parent() { return seen }
    latest = seen
  }

  latest
}

// Resumes those who could get SIGHUP if a parent died of its request while they were suspended.
// Returns true if any of them was seen to be suspended.
fn wake_exposed(seen: Scan) -> Bool {
  claim before Members.resume(given, chosen) {
    given == seen
      and last Process.identity returned own
      and Scan.exposed_to_hangup(seen, own.session) returned chosen
  }

  claim any Scan.exposed_to_hangup returned exposed {
    exposed.is_empty() or Members.resume(_, exposed) returned _
  }

  exposed = seen.exposed_to_hangup(Process.identity().session)
  if not exposed.is_empty() { _ = Members.resume(seen, exposed) }
  exposed.any(entry => entry.state == 'T')
}

fn signal_members(outsiders: Outsiders, kind: unix.SignalKind) {
  claim before Members.signal_outsiders(given, sent) {
    given == outsiders and sent == kind and Members.signal_group(kind) returned _
  }

  Members.signal_group(kind)
  _ = Members.signal_outsiders(outsiders, kind)
}

// Everyone gets one SIGTERM and then one SIGCONT, so a suspended member finds the request waiting.
fn send_request(outsiders: Outsiders) {
  claim Members.signal_outsiders(_, :term).calls.size == 1
  claim Members.signal_outsiders(_, :cont).calls.size == 1
  claim before Members.signal_group(kind) {
    kind is :term or (kind is :cont and Members.signal_group(:term) returned _)
  }

  claim before Members.signal_outsiders(given, kind) {
    given == outsiders
      and (kind is :term or (kind is :cont and Members.signal_outsiders(given, :term) returned _))
  }

  signal_members(outsiders, :term)
  signal_members(outsiders, :cont)
}

// Chooses who is asked to stop, and asks them.
fn ask_to_stop(reach: Scope) {
  claim never uses Members except [scan_before_asking, wake_exposed, send_request]
  claim send_request.calls.size == 1

  // A tree's members are found first, so no helper that starts in answer is asked.
  claim if reach is :tree { scan_before_asking called }
  claim before scan_before_asking { send_request never called }
  claim before send_request(outsiders) {
    match outsiders {
      :stray_leader => scan_before_asking never returned some(_)
      :descendants(seen) => scan_before_asking returned some(seen)
        and last scan_before_asking returned latest
        and (latest is none or latest == seen)
    }
  }

  // Only those that are exposed to SIGHUP are woken before the request.
  claim before wake_exposed(seen) {
    send_request never called and last scan_before_asking returned latest and latest == seen
  }

  claim before send_request(outsiders) { outsiders is :stray_leader or wake_exposed returned _ }

  if reach is :group { return send_request(:stray_leader) }

  // If no scan succeeds, the leader is the only outsider that can be found.
  first = scan_before_asking() else return send_request(:stray_leader)
  was_any_suspended = wake_exposed(first)

  // A wrapper that was suspended may now begin its next step, which has to be asked too.
  second = if was_any_suspended { scan_before_asking() } else { none }
  send_request(:descendants(second else first))
}

// Kills whoever is left, and returns the evidence of what became of them.
fn kill(reach: Scope, before_kill: Scan?) -> Scan? {
  claim Members.resume never called
  claim before Members.signal_outsiders(_, kind) { kind is :kill }
  claim before Members.kill_orphans { Members.signal_group(:kill) returned _ }

  // The killed get 30 s to go, before the cleanup gives up on them.
  claim after Members.signal_group(_) returned _ {
    Members.scan called and last wait_until_clear(30s) returned evidence and evidence == result
  }

  // This is sent even if the group looks clear. It reaches the whole group in one step, which a
  // scan can't, and nobody in it forks afterward. The rest may, so they're killed at every scan.
  outsiders: Outsiders = match (reach, before_kill) {
    (:group, _) => :stray_leader
    (:tree, some(seen)) => :descendants(seen)
    (:tree, none) => :stray_leader  // The scan failed, so the rest have to wait for the next.
  }

  signal_members(outsiders, :kill)
  wait_until_clear(wait_after_kill, reach, keeps_killing: reach is :tree)
}

spec fn is_living_members(members: [Entry], latest: Scan?) -> Bool {
  seen = latest else return members.size == 0
  members == seen.entries.filter(entry => is_member(entry, seen) and not is_dead(entry))
}

pub fn stop(grace: Duration, reach: Scope) -> Report {
  // The group is always asked, woken and killed, in that order, whatever /proc shows.
  claim Members.signal_group.calls.map(call => call.args.kind) == [:term, :cont, :kill]

  // Each signal goes to the group first, and only a tree is signaled beyond its group and leader.
  claim before Members.signal_outsiders(outsiders, kind) {
    last Members.signal_group(sent) returned _
      and sent == kind
      and (reach is :tree or outsiders is :stray_leader)
  }

  claim if reach is :group {
    Members.resume never called and Members.kill_orphans never called
  }

  // There are just three steps: the request, a grace period with no signals, and the kill.
  claim never uses Members except [ask_to_stop, wait_until_clear, kill]
  claim ask_to_stop.calls.size == 1 and ask_to_stop(reach) called
  claim before wait_until_clear(_, _, keeps_killing) {
    ask_to_stop returned _ and (not keeps_killing or Members.signal_group(:kill) returned _)
  }

  claim before Members.signal_group(kind) {
    if kind == :kill {
      wait_until_clear(grace) returned _ and wait_until_clear.calls.size == 1
    }
  }

  // Those that are reported as killed are the living members in the last scan before the kill.
  claim any wait_until_clear(limit) returned latest {
    limit == grace and is_living_members(result.killed, latest)
  }

  // The evidence is the latest scan, which is from after the kill.
  claim result.reach == reach and last kill returned evidence and evidence == result.evidence
  claim if result.evidence is some(seen) {
    seen.reach == reach and last Members.scan returned :taken(taken) and taken == seen
  }

  ask_to_stop(reach)
  before_kill = wait_until_clear(grace, reach)
  evidence = kill(reach, before_kill)
  Report { killed: before_kill?.survivors() else [], evidence, reach }
}
