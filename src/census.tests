fn entry(pid: Int, state: u8, group: Int = 10, parent: Int = 5) -> Entry {
  Entry { pid, name: "job", state, parent, group, session: 5, threads: 1, start_time: 0 }
}

fn is_clear(entries: [Entry], children: [Int] = []) -> Bool {
  Census { group: 10, entries, children }.is_clear()
}

test "zombies and strangers don't count" {
  expect is_clear([])
  expect is_clear([entry(10, 'Z'), entry(11, 'Z'), entry(12, 'R', group: 12)], children: [11, 12])
}

test "a running, suspended or stuck member counts" {
  expect not is_clear([entry(10, 'Z'), entry(11, each('R', 'S', 'T', 't', 'D'))])
}

test "the leader counts in any group" {
  expect not is_clear([entry(10, 'S', group: 5)], children: [10])
}

test "a child that the scan missed leaves the question open" {
  expect not is_clear([entry(10, 'Z')], children: [11])
}

test "a newcomer outside the group settles it, and one inside doesn't, even as a zombie" {
  var seen = Census { group: 10, entries: [entry(10, 'Z')], children: [11] }
  seen.add_newcomer(entry(11, each('S', 'Z'), group: 20))
  expect seen.is_clear()
  seen.add_newcomer(entry(12, each('S', 'Z'), parent: 11))
  expect not seen.is_clear()
}

test "escapees are the living descendants in other groups, in any order of IDs" {
  entries = [
    entry(7, 'S', group: 20, parent: 8),
    entry(8, 'T', group: 20, parent: 20),
    entry(10, 'Z'),
    entry(20, 'S', group: 20),
    entry(21, 'Z', group: 20, parent: 20),
    entry(30, 'S', group: 30, parent: 1),
    entry(31, 'S', group: 30, parent: 30),
  ]

  expect Census { group: 10, entries, children: [20] }.escapees().map(found => found.pid)
    == [7, 8, 20]
}

fn tree_of(entries: [Entry], children: [Int]) -> Census {
  Census { group: 10, entries, children, scope: :tree }
}

test "in a tree, a descendant counts in any group, and zombies and strangers still don't" {
  others = [entry(10, 'Z'), entry(20, 'Z', group: 20), entry(30, 'S', group: 30, parent: 1)]
  expect tree_of(others, children: [20]).is_clear()
  living = [entry(21, each('S', 'T'), group: 21), entry(22, 'S', group: 22, parent: 21)]
  expect tree_of(others[..] + living, children: [20, 21]).survivors() == living
}

test "in a tree, no new child settles it, in any group or state" {
  var seen = tree_of([entry(10, 'Z')], children: [11])
  seen.add_newcomer(entry(11, each('S', 'Z'), group: each(10, 20)))
  expect not seen.is_clear()
}

test "a family has parents before their children, in any order of IDs" (ids: List<u8>) {
  chain = Set.of(ids.map(id => 100 + Int(id))).keys()
  var entries: List<Entry> = [entry(30, 'S', group: 30, parent: 1)]
  for at, pid in chain {
    entries.push(entry(pid, 'S', group: pid, parent: chain.get(at - 1) else 5))
  }

  seen = tree_of(entries.sorted_by(found => found.pid), children: chain.first_items(1))
  expect seen.family().map(found => found.pid) == chain
}
