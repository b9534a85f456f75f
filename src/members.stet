// The port through which a cleanup reaches a job's members, and its provider for real processes.
import unix
import ./job { Job }
import ./orphans
import ./processes { Entry }
import ./scan { Scan, Scope }
import ./scanner
import ./tree

pub port Members {
  signal_group(kind: unix.SignalKind)
  signal_stray_leader(kind: unix.SignalKind) within forever
  signal_rest(seen: Scan, kind: unix.SignalKind) within forever
  resume(seen: Scan, chosen: [Entry]) within forever
  kill_orphans() within forever
  scan(reach: Scope) within forever -> taken(Scan) | unreadable
    guarded claim if result is :taken(seen) { seen.reach == reach }
}

// There's no `job` if its leader can't be found, and then no group is safe to signal.
pub data RealMembers { job: read Job? }

pub RealMembers is Members {
  fn signal_group(self, kind: unix.SignalKind) {
    claim before Job.signal_group(target, sent) { target.group == @job?.group and sent == kind }
    claim if @job is not none { Job.signal_group called }

    if @job is some(known) { known.signal_group(kind) }
  }

  fn signal_stray_leader(self, kind: unix.SignalKind) -> Members.signal_stray_leader {
    claim before Job.signal_stray_leader(_, sent) { sent == kind }

    if @job is some(known) { known.signal_stray_leader(kind) }
    :ok
  }

  fn signal_rest(self, seen: Scan, kind: unix.SignalKind) -> Members.signal_rest {
    claim before tree.signal_rest(given, sent) { given == seen and sent == kind }

    tree.signal_rest(seen, kind)
    :ok
  }

  fn resume(self, seen: Scan, chosen: [Entry]) -> Members.resume {
    claim before tree.resume(given, woken) { given == seen and woken == chosen }

    tree.resume(seen, chosen)
    :ok
  }

  fn kill_orphans(self) -> Members.kill_orphans {
    orphans.kill_all()
    :ok
  }

  fn scan(self, reach: Scope) -> Members.scan {
    claim any scanner.take_scan(given, wanted) returned taken {
      given?.group == @job?.group and wanted == reach and match taken {
        some(seen) => result == :taken(seen)
        none => result is :unreadable
      }
    }

    seen = scanner.take_scan(@job, reach) else return :unreadable
    :taken(seen)
  }
}
