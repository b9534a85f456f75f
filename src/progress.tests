test "the front reads the last stage that was sent" (stages: List<Stage>) {
  received = stages.map(stage => line_for(stage)).join("")
  expect latest_in(received) == (stages.last() else :not_started)
}

test "a line that makes no sense names no process" {
  expect latest_in(line_for(:running(41)) + "41\n") == :in_transition
}

test "a plan that was cut short isn't taken for a shorter one" (plan: Plan) {
  whole = json.encode(plan)
  for size in 0..whole.size {
    expect json.try_decode<Plan>(whole.first_bytes(size)) is none
  }
}
