import ./helpers { keeper, process }

fn is_clear(entries: [Entry], roots: [Int] = []) -> Bool {
  Scan { group: 10, entries, roots }.is_clear()
}

test "zombies and strangers don't count" {
  expect is_clear([])
  expect is_clear([process(10, 'Z'), process(11, 'Z'), process(12, 'R', group: 12)], roots: [
    11, 12,
  ])
}

test "a running, suspended or stuck member counts" {
  expect not is_clear([process(10, 'Z'), process(11, each('R', 'S', 'T', 't', 'D'))])
}

test "the leader counts in any group" {
  expect not is_clear([process(10, 'S', group: 5)], roots: [10])
}

test "a root that has no entry leaves the question open" {
  expect not is_clear([process(10, 'Z')], roots: [11])
}

test "a newcomer outside the group settles it, and one inside doesn't, even as a zombie" {
  var seen = Scan { group: 10, entries: [process(10, 'Z')], roots: [11] }
  seen.add_newcomer(process(11, each('S', 'Z'), group: 20))
  expect seen.is_clear()
  seen.add_newcomer(process(12, each('S', 'Z'), parent: 11))
  expect not seen.is_clear()
}

test "escapees are the living descendants in other groups, in any order of IDs" {
  entries = [
    process(7, 'S', parent: 8, group: 20),
    process(8, 'T', parent: 20, group: 20),
    process(10, 'Z'),
    process(20, 'S', group: 20),
    process(21, 'Z', parent: 20, group: 20),
    process(30, 'S', parent: 1, group: 30),
    process(31, 'S', parent: 30, group: 30),
  ]

  expect Scan { group: 10, entries, roots: [20] }.escapees().map(found => found.pid) == [7, 8, 20]
}

fn tree_of(entries: [Entry], roots: [Int]) -> Scan {
  Scan { group: 10, entries, roots, reach: :tree }
}

test "in a tree, a descendant counts in any group, and zombies and strangers still don't" {
  others = [process(10, 'Z'), process(20, 'Z', group: 20), process(30, 'S', parent: 1, group: 30)]
  expect tree_of(others, roots: [20]).is_clear()
  living = [process(21, each('S', 'T'), group: 21), process(22, 'S', parent: 21, group: 22)]
  expect tree_of(others[..] + living, roots: [20, 21]).survivors() == living
}

test "in a tree, no new root settles it, in any group or state" {
  var seen = tree_of([process(10, 'Z')], roots: [11])
  seen.add_newcomer(process(11, each('S', 'Z'), group: each(10, 20)))
  expect not seen.is_clear()
}

test "a family has parents before their children, in any order of IDs" (ids: List<u8>) {
  chain = Set.of(ids.map(id => 100 + Int(id))).keys()
  var entries: List<Entry> = [process(30, 'S', parent: 1, group: 30)]
  for at, pid in chain {
    entries.push(process(pid, 'S', parent: chain.get(at - 1) else keeper, group: pid))
  }

  seen = tree_of(entries.sorted_by(found => found.pid), roots: chain.first_items(1))
  expect seen.family().map(found => found.pid) == chain
}
