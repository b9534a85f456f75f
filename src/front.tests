import exec { FakeExec, Scripts }

const plan = Plan { pipe: 9, script: none, grace: 1s, linger: 1s, program: "job", arguments: [] }

test "without the leader, nothing is signaled or declared" with Exec, Scripts = FakeExec.new() {
  Exec.take_adopted.answer_next(:failed(:missing))
  expect clean_up_for_keeper(41, plan, :group) == Ending {
    status: :exited(123),
    messages: ["cleanup NOT finished: the keeper died, and the job's group can't be found"],
  }

  expect Exec.signal never called
}
