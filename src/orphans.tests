import exec { FakeExec, Orphan, Scripts }
import system { FakeDisk }
import unix { FakeProcess }
import ./helpers { keeper, process, stat_of }

with Exec, Scripts = FakeExec.new()
with Process, ProcessControl = FakeProcess { own_pid: keeper }
with Fs, Disk, FileInfo, FileControl = FakeDisk.new()

test "with no child, every orphan will be the job's" {
  start_adopting()
  expect will_all_be_ours()
}

test "a child leaves that in doubt, even one that has just exited, and so does a failed listing" {
  start_adopting()
  if each(true, false) {
    Exec.adopted.answer_next(each(:ok([41]), :failed(:busy)))
  } else {
    Exec.unreaped.answer_next(each(:ok([41]), :failed(:busy)))
  }

  expect not will_all_be_ours()
}

test "a container's first process can't tell whose an orphan is" {
  start_adopting()
  Process.own_pid = 1
  expect not will_all_be_ours()
}

fn show(pid: Int, state: u8) { Fs.files["/proc/{pid}/stat"] = stat_of(process(pid, state)) }

test "of the orphans that seem to have exited, one that /proc shows alive is left alone" {
  start_adopting()
  Exec.orphans = [Orphan { pid: 41 }, Orphan { pid: 42 }, Orphan { pid: 43 }]
  show(41, 't')
  show(42, 'Z')
  reap_if_dead(seemingly_exited())
  expect seemingly_exited() == [41]
}
