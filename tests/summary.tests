// Examples of a report's summary, as text and as data.

import heapcheck { Object, ObjectHeap }
import ./helpers { ids_of, link, link_list, make }

test "the leak with most failures comes first, whatever the heap has done since" {
  var heap = ObjectHeap.new()
  listeners = make(edit heap, 3, "Listener", ["next", "session"])
  sessions = make(edit heap, 4, "Session")
  history = make(edit heap, 1, "Array", items: 2)[0]
  heap.set_root("listeners", listeners[0])
  link_list(edit heap, listeners)
  for at in 0..3 { link(edit heap, listeners[at], "session", sessions[at]) }
  heap.set_root("history", history)
  heap.set_item(history, 1, sessions[3])
  ids = [3, 1, 0, 2].map(at => heap.assert_dead(sessions[at]))
  report = heap.collect()
  expected = """
    8 live, 0 freed, 4 assertions failed
    3x Session#5 should be dead, but is still reachable:
      listeners.next.session
    1x Session#7 should be dead, but is still reachable:
      history[1]
    """

  if each(true, false) { expect "{report.summary()}" == expected }
  for root in ["listeners", "history"] { heap.set_root(root, none) }
  second = heap.collect()
  _ = make(edit heap, 8, "Other")
  expect "{report.summary()}" == expected
  expect report.summary().groups.map(group => ids_of(group.failures)) == [ids[1..], ids[..1]]
  expect second.summary().groups.size == 0
  expect "{second.summary()}" == "0 live, 8 freed, 0 assertions failed"
}

test "the broken limits on one type are one group, which divides its instances by shape" {
  var heap = ObjectHeap.new()
  pools = make(edit heap, 3, "Array", items: 2)
  sessions = make(edit heap, 5, "Session")
  for at, root in ["pool", "pool0", "pool17"] { heap.set_root(root, pools[at]) }
  for at, session in sessions { heap.set_item(pools[(at + 1) / 2], (at + 1) % 2, session) }
  for limit in [3, 4] { heap.assert_at_most(limit, of: heap.type_of(sessions[0])) }
  summary = heap.collect().summary()
  expect "{summary}" == """
    8 live, 0 freed, 2 assertions failed
    2x Session should have at most 3 instances, but has 5:
      4x pool0[0]
      1x pool[1]
    """

  expect summary.groups[0].shapes.map(alike => alike.map(path => path.object()))
    == [sessions[1..], sessions[..1]]
}

test "a failure is behind the first object on its path that should be dead" {
  var heap = ObjectHeap.new()
  session = make(edit heap, 1, "Session", ["buffer"])[0]
  buffers = make(edit heap, 3, "Buffer", ["next"])
  heap.set_root("current", session)
  link(edit heap, session, "buffer", buffers[0])
  link(edit heap, buffers[0], "next", buffers[1])
  heap.set_root("spare", buffers[2])
  ids = [buffers[2], buffers[2], buffers[1], buffers[0], session].map(o => heap.assert_dead(o))
  summary = heap.collect().summary()
  expect "{summary}" == """
    4 live, 0 freed, 5 assertions failed
    1x Session#1 should be dead, but is still reachable:
      current
      and 2 more reached through these
    2x Buffer#4 should be dead, but is still reachable:
      spare
    """

  expect summary.groups.map(group => ids_of(group.failures)) == [ids[4..], ids[..2]]
  expect summary.groups.map(group => ids_of(group.behind)) == [ids[2..4], ids[..0]]
}

test "a step within one type only counts if it's the last" {
  var heap = ObjectHeap.new()
  nodes = make(edit heap, 3, "Node", ["left", "right", "value"])
  sessions = make(edit heap, 4, "Session", ["previous"])
  heap.set_root("tree", nodes[0])
  link(edit heap, nodes[0], "left", nodes[1])
  link(edit heap, nodes[1], "right", nodes[2])
  link(edit heap, nodes[0], "value", sessions[0])
  link(edit heap, nodes[2], "value", sessions[1])
  link(edit heap, sessions[0], "previous", sessions[2])
  link(edit heap, sessions[2], "previous", sessions[3])
  heap.assert_at_most(0, of: heap.type_of(sessions[0]))
  expect "{heap.collect().summary()}" == """
    7 live, 0 freed, 1 assertion failed
    1x Session should have at most 0 instances, but has 4:
      2x tree.value
      2x tree.value.previous
    """
}

test "each way of failing has its own group" {
  var heap = ObjectHeap.new()
  array = make(edit heap, 1, "Array", items: 2)[0]
  buffers = make(edit heap, 2, "Buffer")
  pools = make(edit heap, 2, "Pool")
  third = heap.allocate(heap.type_of(buffers[0]))
  heap.set_root("a", array)
  for at, buffer in buffers {
    heap.set_item(array, at, buffer)
    heap.set_root("b{at + 1}", buffer)
    heap.assert_unshared(buffer)
  }

  heap.set_root("pool", pools[0])
  heap.set_root("c", third)
  for owner in reverse pools { heap.assert_owned(third, owner) }
  expect "{heap.collect().summary()}" == """
    5 live, 1 freed, 4 assertions failed
    2x Buffer#2 should have one reference to it, but has at least two:
      b1
      a[0]
    1x Buffer#6 has outlived its owner:
      c
    1x Buffer#6 can be reached without passing its owner, Pool#4:
      c
    """
}

const letters = "abcdefghijklmnopqrstuv"

fn rooted_leaves(edit heap: ObjectHeap, count: Size) -> List<Object> {
  leaves = make(edit heap, count, "Leaf")
  for at, leaf in leaves { heap.set_root(letters[at..at + 1], leaf) }
  leaves
}

test "the text shows 20 groups, and counts the rest" {
  var heap = ObjectHeap.new()
  count = each(20, 21, 22)
  for leaf in rooted_leaves(edit heap, count) { heap.assert_dead(leaf) }
  var expected = "{count} live, 0 freed, {count} assertions failed"
  for at in 0..20 {
    expected.add(
      "\n1x Leaf#{at + 1} should be dead, but is still reachable:\n  {letters[at..at + 1]}"
    )
  }

  if count > 20 { expected.add("\nand {count - 20} more") }
  summary = heap.collect().summary()
  expect "{summary}" == expected and summary.groups.size == count
}

test "the text shows 20 shapes of a limit, and counts the rest" {
  var heap = ObjectHeap.new()
  count = each(20, 21, 22)
  leaves = rooted_leaves(edit heap, count)
  heap.assert_at_most(0, of: heap.type_of(leaves[0]))
  var expected = "{count} live, 0 freed, 1 assertion failed"
  expected.add("\n1x Leaf should have at most 0 instances, but has {count}:")
  for letter in letters[..20].chars { expected.add("\n  1x {letter}") }
  if count > 20 { expected.add("\n  and {count - 20} more") }
  summary = heap.collect().summary()
  expect "{summary}" == expected and summary.groups[0].shapes.size == count
}

test "a name doesn't add a line to a summary" {
  var heap = ObjectHeap.new()
  object = make(edit heap, 1, "A\u{2028}B")[0]
  heap.set_root("A\u{2028}B", object)
  heap.assert_dead(object)
  report = heap.collect()
  expect "{report.summary()}".lines() == [
    "1 live, 0 freed, 1 assertion failed",
    `1x "A\u2028B"#1 should be dead, but is still reachable:`,
    `  "A\u2028B"`,
  ]

  expect "{report}" == "{report.summary()}".replace("1x ", "")
}

test "a failure from another report isn't read as one of this report's" {
  var heap = ObjectHeap.new()
  leaves = rooted_leaves(edit heap, 1)
  for _ in 0..2 { heap.assert_dead(leaves[0]) }
  var report = heap.collect()
  heap.set_root("a", none)
  heap.set_root("b", leaves[0])
  report.failures.insert(each(0..=2), heap.collect().failures[0])
  expect "{report.summary()}" == """
    1 live, 0 freed, 3 assertions failed
    2x Leaf#1 should be dead, but is still reachable:
      a
    1x Leaf#1 should be dead, but is still reachable:
      b
    """
}

test "one summary has a leak, what's behind it and the limit that it breaks" {
  var heap = ObjectHeap.new()
  pool = make(edit heap, 1, "Pool", items: 1)[0]
  listeners = make(edit heap, 3, "Listener", ["next", "session"])
  sessions = make(edit heap, 4, "Session", ["buffer"])
  heap.set_root("pool", pool)
  heap.set_item(pool, 0, sessions[3])
  heap.set_root("listeners", listeners[0])
  link_list(edit heap, listeners)
  for at, buffer in make(edit heap, 3, "Buffer") {
    link(edit heap, listeners[at], "session", sessions[at])
    link(edit heap, sessions[at], "buffer", buffer)
    for object in [sessions[at], buffer] { heap.assert_dead(object) }
  }

  heap.assert_at_most(1, of: heap.type_of(sessions[0]))
  expect "{heap.collect().summary()}" == """
    11 live, 0 freed, 7 assertions failed
    3x Session#5 should be dead, but is still reachable:
      listeners.session
      and 3 more reached through these
    1x Session should have at most 1 instance, but has 4:
      3x listeners.session
      1x pool[0]
    """
}
