fn entry(pid: Int, state: u8, group: Int = 10, parent: Int = 5) -> Entry {
  Entry { pid, name: "job", state, parent, group, threads: 1, start_time: 0 }
}

fn is_clear(entries: [Entry], children: [Int] = []) -> Bool {
  Census { group: 10, entries, children }.is_clear()
}

test "zombies and strangers don't count" {
  expect is_clear([])
  expect is_clear([entry(10, 'Z'), entry(11, 'Z'), entry(12, 'R', group: 12)], children: [11, 12])
}

test "a running, suspended or stuck member counts" {
  expect not is_clear([entry(10, 'Z'), entry(11, each('R', 'S', 'T', 't', 'D'))])
}

test "a child that the scan missed leaves the question open" {
  expect not is_clear([entry(10, 'Z')], children: [11])
}

test "a newcomer outside the group settles it, and one inside doesn't, even as a zombie" {
  var seen = Census { group: 10, entries: [entry(10, 'Z')], children: [11] }
  seen.add_newcomer(entry(11, each('S', 'Z'), group: 20))
  expect seen.is_clear()
  seen.add_newcomer(entry(12, each('S', 'Z'), parent: 11))
  expect not seen.is_clear()
}

test "escapees are the living descendants in other groups, in any order of IDs" {
  entries = [
    entry(7, 'S', group: 20, parent: 8),
    entry(8, 'T', group: 20, parent: 20),
    entry(10, 'Z'),
    entry(20, 'S', group: 20),
    entry(21, 'Z', group: 20, parent: 20),
    entry(30, 'S', group: 30, parent: 1),
    entry(31, 'S', group: 30, parent: 30),
  ]

  expect Census { group: 10, entries, children: [20] }.escapees().map(found => found.pid)
    == [7, 8, 20]
}
