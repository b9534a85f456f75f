import ./helpers { process }
import ./scan { Scan }

const stuck = process(11, 'D', name: "fit")

fn after_success(evidence: Scan?) -> Outcome {
  Outcome { cause: :job_ended, command: :exited(0), cleanup: Report { killed: [], evidence } }
}

test "an ordinary run is silent" {
  ended = after_success(Scan { group: 10, entries: [], roots: [] })
  expect ended.status() == :exited(0) and ended.messages().is_empty()
}

test "survivors and hidden processes are named, and override the command's status" {
  ended = after_success(Scan { group: 10, entries: [stuck], roots: [11, 12] })
  expect ended.status() == :exited(123)
  expect ended.messages() == [
    "cleanup NOT finished: 11 (fit) is still alive, in state D",
    "cleanup NOT finished: 12 can't be seen in /proc",
  ]
}

test "without evidence, cleanup isn't finished" {
  ended = after_success(none)
  expect ended.status() == :exited(123)
  expect ended.messages() == ["cleanup NOT finished: /proc can't be read"]
}

test "a cut-short run says why, who was killed, how it ended and who escaped" {
  posing = Entry { ..stuck, name: "cleanup finished", state: 'S' }
  escapee = Entry { ..stuck, pid: 20, name: "daemon", group: 20 }
  evidence = Scan { group: 10, entries: [escapee], roots: [20] }
  cleanup = Report { killed: [posing], evidence }
  expect Outcome { cause: :script_died, command: :killed(9), cleanup }.messages() == [
    "the script died, so the group was asked to stop",
    "11 (cleanup finished) outlasted the grace period",
    "cleanup finished: nothing is alive in the group",
    "20 (daemon) left the group, and is still running in group 20",
  ]
}

test "in a tree, a survivor outside the group is no escapee, and gives 123" {
  outsider = Entry { ..stuck, group: 11 }
  evidence = Scan { group: 10, entries: [outsider], roots: [11], reach: :tree }
  cleanup = Report { killed: [outsider], evidence, reach: :tree }
  ended = Outcome { cause: :left_behind, command: :exited(0), cleanup, scope: :tree }
  expect ended.status() == :exited(123)
  expect ended.messages() == [
    "the command left processes behind, so the job was asked to stop",
    "11 (fit) outlasted the grace period",
    "cleanup NOT finished: 11 (fit) is still alive, in state D",
  ]
}

test "the log gets the same messages, and then `ended` if cleanup is finished" (ended: Outcome) {
  opening = opening_messages(ended.cause, ended.cleanup.reach)
  is_unfinished = ended.messages().any(line => line.starts_with("cleanup NOT finished"))
  last: List<Text> = if is_unfinished { [] } else { ["ended"] }
  expect opening + ended.last_in_log() == ended.messages() + last
}
