// How the front cleans up the job if the keeper is killed.
import exec
import ./cleanup
import ./job { Job }
import ./logbook { Logbook }
import ./members { Members, RealMembers }
import ./orphans
import ./outcome { Ending, Outcome }
import ./progress { Plan }
import ./scan { Scope }

// What the front has to find out before it starts the keeper.
pub type Takeover {
  pub readonly reach: Scope,  // This may be less than the plan's scope.
  earlier_jobs: List<Int>,    // The children that the script left to this process.
}

pub fn Takeover.prepare(scope: Scope) -> Takeover {
  // It goes beyond the group only if no orphan can be another job's.
  claim before orphans.will_all_be_ours { orphans.start_adopting returned _ }
  claim if succeeds {
    (result.reach is :tree) == (scope is :tree and orphans.will_all_be_ours returned true)
  }

  orphans.start_adopting()  // If the keeper dies, the job passes to this process.
  orphans.reap_if_dead(orphans.seemingly_exited())
  reach: Scope = if scope is :tree and orphans.will_all_be_ours() { :tree } else { :group }
  Takeover { reach, earlier_jobs: orphans.all() }
}

// For a keeper that died as it was starting the command. If it got that far, the command has passed
// to this process. If not, the run has no lines.
pub fn Takeover.log_unreported_start(self, plan: Plan, edit log: Logbook) {
  if orphans.all().all(pid => @earlier_jobs.has(pid)) {
    log = Logbook.unused()
  } else {
    log.add_start(plan.program)
  }
}

const no_group = "cleanup NOT finished: the keeper died, and the job's group can't be found"

const lost_job = Ending {
  status: :exited(outcome.unfinished_code),
  messages: [no_group],
  last_in_log: [no_group],
}

// There's no `leader_pid` if the keeper died as it was starting or reaping the command.
pub fn Takeover.clean_up(self, leader_pid: Int?, plan: Plan, edit log: Logbook) -> Ending {
  claim before Job.take_over(pid) { pid == leader_pid }
  claim before cleanup.stop(grace, reach) { grace == plan.grace and reach == @reach }
  claim before Exec.signal(_, _, _) { Job.finish never called }

  // A tree needs no leader, since all that's left of it descends from this process.
  claim before cleanup.stop(_, reach) { reach is :tree or Job.take_over returned some(_) }
  claim (cleanup.stop returned _) == (@reach is :tree or Job.take_over returned some(_))

  claim result.status is :exited(123 | 125) and not result.messages.is_empty()
  claim result.last_in_log.has("ended") == (result.status == :exited(125))
  claim if result.status == :exited(125) {
    (plan.scope is :group or @reach is :tree)
      and any cleanup.stop returned report { outcome.has_evidence(report) }
  }

  found = if leader_pid is some(pid) { Job.take_over(pid) } else { none }
  if found is none and @reach is :group { return lost_job }
  log.add(outcome.opening_messages(:keeper_died, @reach))
  report = with Members = RealMembers { job: found } { cleanup.stop(plan.grace, @reach) }
  command = if take found is some(running) { running.finish() } else { none }
  Outcome { cause: :keeper_died, command, cleanup: report, scope: plan.scope }.ending()
}
