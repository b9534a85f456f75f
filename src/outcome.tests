import ./census { Census }

const stuck = Entry { pid: 11, name: "fit", state: 'D', parent: 5, group: 10, threads: 1 }

fn after_success(evidence: Census?) -> Outcome {
  Outcome { cause: :job_ended, command: :exited(0), cleanup: Report { killed: [], evidence } }
}

test "an ordinary run is silent" {
  ended = after_success(Census { group: 10, entries: [], children: [] })
  expect ended.status() == :exited(0) and ended.messages().is_empty()
}

test "survivors and hidden processes are named, and override the command's status" {
  ended = after_success(Census { group: 10, entries: [stuck], children: [11, 12] })
  expect ended.status() == :exited(123)
  expect ended.messages() == [
    "cleanup NOT finished: 11 (fit) is still alive, in state D",
    "cleanup NOT finished: 12 can't be seen in /proc",
  ]
}

test "without evidence, cleanup isn't finished" {
  ended = after_success(none)
  expect ended.status() == :exited(123)
  expect ended.messages() == ["cleanup NOT finished: /proc can't be read"]
}
