import exec { FakeExec, Scripts }
import io
import system { FakeDisk }
import unix { FakeProcess }

with Process = FakeProcess.new()

const plan = Plan { pipe: 9, script: none, grace: 1s, linger: 1s, program: "job", arguments: [] }

test "without the leader, nothing is signaled or declared" with Exec, Scripts = FakeExec.new() {
  Exec.take_adopted.answer_next(:failed(:missing))
  var log = Logbook.unused()
  takeover = Takeover { reach: :group, earlier_jobs: [] }
  expect takeover.clean_up(41, plan, edit log) == Ending {
    status: :exited(123),
    messages: ["cleanup NOT finished: the keeper died, and the job's group can't be found"],
    last_in_log: ["cleanup NOT finished: the keeper died, and the job's group can't be found"],
  }

  expect Exec.signal never called
}

test "a tree is cleaned up without its leader"
    with Exec, Scripts = FakeExec.new(), Fs, Disk, FileInfo, FileControl = FakeDisk.new() {
  io.make_folders("/proc")
  orphans.start_adopting()
  var log = Logbook.unused()
  takeover = Takeover { reach: :tree, earlier_jobs: [] }
  expect takeover.clean_up(each(41, none), Plan { ..plan, scope: :tree }, edit log) == Ending {
    status: :exited(125),
    messages: [
      "the keeper died, so the job was asked to stop",
      "cleanup finished: nothing is alive in the job",
    ],
    last_in_log: ["cleanup finished: nothing is alive in the job", "ended"],
  }

  expect Exec.signal never called
}

test "a start that the keeper didn't report is logged just if it left an orphan"
    with Exec, Scripts = FakeExec.new(), Fs, Disk, FileInfo, FileControl = FakeDisk.new() {
  orphans.start_adopting()
  var log = Logbook.open_path("jobs.log", "jobs.log", 7)
  has_started = each(true, false)
  Exec.adopted.answer_next(:ok([30]))
  Exec.unreaped.answer_next(:ok(if has_started { [31, 41] } else { [31] }))
  Takeover { reach: :group, earlier_jobs: [30, 31] }.log_unreported_start(plan, edit log)
  log.add(["more"])
  texts = io.read_text("jobs.log").lines().filter_map(line => line.cut_text("Z 7 ").1)
  if has_started { expect texts == ["started job", "more"] } else { expect texts == [] }
}
