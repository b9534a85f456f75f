import exec { FakeExec, Scripts }
import unix { FakeProcess }

with Exec, Scripts = FakeExec.new()
with Process, ProcessControl = FakeProcess { own_pid: 5 }

test "with no child, every orphan will be the job's" {
  adopt_orphans()
  expect will_own_every_orphan()
}

test "a child leaves that in doubt, even one that has just exited, and so does a failed listing" {
  adopt_orphans()
  if each(true, false) {
    Exec.adopted.answer_next(each(:ok([41]), :failed(:busy)))
  } else {
    Exec.unreaped.answer_next(each(:ok([41]), :failed(:busy)))
  }

  expect not will_own_every_orphan()
}

test "a container's first process can't tell whose an orphan is" {
  adopt_orphans()
  Process.own_pid = 1
  expect not will_own_every_orphan()
}
