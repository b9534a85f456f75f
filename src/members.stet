// The port through which a cleanup reaches a job's members, and its provider for real processes.
import unix
import ./job { Job }
import ./orphans
import ./processes { Entry }
import ./scan { Scan, Scope }
import ./scanner
import ./tree

// Who gets a signal after the group has had it.
pub type Outsiders =
  | stray_leader       // Just the command, if it has moved to another group.
  | descendants(Scan)  // All that this scan shows outside the group, including a stray leader.

pub port Members {
  signal_group(kind: unix.SignalKind)
  signal_outsiders(outsiders: Outsiders, kind: unix.SignalKind) within forever
  resume(seen: Scan, chosen: [Entry]) within forever
  kill_orphans() within forever
  scan(reach: Scope) within forever -> taken(Scan) | unreadable
    guarded claim if result is :taken(seen) { seen.reach == reach }
}

// There's no `job` if its leader can't be found, and then no group is safe to signal.
pub data RealMembers { job: read Job? }

pub RealMembers is Members {
  fn signal_group(self, kind: unix.SignalKind) {
    claim before Job.signal_group(target, sent) { target.group == @job?.group and sent == kind }
    claim if @job is not none { Job.signal_group called }

    if @job is some(known) { known.signal_group(kind) }
  }

  fn signal_outsiders(
    self,
    outsiders: Outsiders,
    kind: unix.SignalKind,
  ) -> Members.signal_outsiders {
    claim before Job.signal_stray_leader(_, sent) { outsiders is :stray_leader and sent == kind }
    claim before tree.signal_outsiders(seen, sent) {
      outsiders == :descendants(seen) and sent == kind
    }

    match outsiders {
      :stray_leader => if @job is some(known) { known.signal_stray_leader(kind) }
      :descendants(seen) => tree.signal_outsiders(seen, kind)
    }

    :ok
  }

  fn resume(self, seen: Scan, chosen: [Entry]) -> Members.resume {
    claim before tree.resume(given, woken) { given == seen and woken == chosen }

    tree.resume(seen, chosen)
    :ok
  }

  fn kill_orphans(self) -> Members.kill_orphans {
    orphans.kill_all()
    :ok
  }

  fn scan(self, reach: Scope) -> Members.scan {
    claim any scanner.take_scan(given, wanted) returned taken {
      given?.group == @job?.group and wanted == reach and match taken {
        some(seen) => result == :taken(seen)
        none => result is :unreadable
      }
    }

    seen = scanner.take_scan(@job, reach) else return :unreadable
    :taken(seen)
  }
}
