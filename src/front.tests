import exec { FakeExec, Scripts }
import io
import system { FakeDisk }

const plan = Plan { pipe: 9, script: none, grace: 1s, linger: 1s, program: "job", arguments: [] }

test "without the leader, nothing is signaled or declared" with Exec, Scripts = FakeExec.new() {
  Exec.take_adopted.answer_next(:failed(:missing))
  expect clean_up_for_keeper(41, plan, :group) == Ending {
    status: :exited(123),
    messages: ["cleanup NOT finished: the keeper died, and the job's group can't be found"],
  }

  expect Exec.signal never called
}

test "a tree is cleaned up without its leader"
    with Exec, Scripts = FakeExec.new(), Fs, Disk, FileInfo, FileControl = FakeDisk.new() {
  io.make_folders("/proc")
  job.adopt_orphans()
  expect clean_up_for_keeper(41, Plan { ..plan, scope: :tree }, :tree) == Ending {
    status: :exited(125),
    messages: [
      "the keeper died, so the job was asked to stop",
      "cleanup finished: nothing is alive in the job",
    ],
    last_in_log: ["cleanup finished: nothing is alive in the job", "ended"],
  }

  expect Exec.signal never called
}
