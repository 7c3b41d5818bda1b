// Examples of what's new in one report since another.

import heapcheck { Object, ObjectHeap }
import ./helpers { ids_of, link, make }

test "only the new failure is kept, whatever the heap has done since" {
  var heap = ObjectHeap.new()
  sessions = make(edit heap, 2, "Session")
  for at, root in ["a", "b"] { heap.set_root(root, sessions[at]) }
  heap.assert_dead(sessions[0])
  first = heap.collect()
  heap.assert_dead(sessions[1])
  second = heap.collect()
  if each(false, true) {
    for root in ["a", "b"] { heap.set_root(root, none) }
    expect "{heap.collect().new_since(second)}" == "0 live, 2 freed, 0 assertions failed"
  }

  expect "{second.new_since(first)}" == """
    2 live, 0 freed, 1 assertion failed
    Session#2 should be dead, but is still reachable:
      b
    """

  expect first.failures.size == 1 and second.failures.size == 2
  expect "{second.new_since(second)}" == "2 live, 0 freed, 0 assertions failed"
  expect "{first.new_since(second)}" == "2 live, 0 freed, 0 assertions failed"
}

test "a failure stays old when its object moves and its assertion is made again" {
  var heap = ObjectHeap.new()
  session = make(edit heap, 1, "Session")[0]
  heap.set_root("a", session)
  id = heap.assert_dead(session)
  first = heap.collect()
  heap.withdraw(id)
  heap.set_root("b", session)
  heap.set_root("a", none)
  for _ in 0..2 { heap.assert_dead(session) }
  second = heap.collect()
  expect second.failures.size == 2
  expect "{second.new_since(first)}" == "1 live, 0 freed, 0 assertions failed"
}

test "an assertion that fails in another way is new" {
  var heap = ObjectHeap.new()
  pool = make(edit heap, 1, "Pool")[0]
  buffer = make(edit heap, 1, "Buffer")[0]
  heap.set_root("pool", pool)
  heap.set_root("c", buffer)
  heap.assert_owned(buffer, owner: pool)
  first = heap.collect()
  heap.set_root("pool", none)
  second = heap.collect()
  third = heap.collect()
  outlived = "Buffer#2 has outlived its owner:\n  c"
  expect "{second.new_since(first)}" == "1 live, 1 freed, 1 assertion failed\n{outlived}"
  third.new_since(second).require_no_failures()
  expect "{third.new_since(first)}" == "1 live, 0 freed, 1 assertion failed\n{outlived}"
}

test "a broken limit is new when its count differs" {
  var heap = ObjectHeap.new()
  session_type = heap.define_type("Session", [])
  for root in ["a", "b"] { heap.set_root(root, heap.allocate(session_type)) }
  heap.assert_at_most(1, of: session_type)
  first = heap.collect()
  second = heap.collect()
  second.new_since(first).require_no_failures()

  heap.set_root("c", heap.allocate(session_type))
  third = heap.collect()
  expect "{third.new_since(second)}" == """
    3 live, 0 freed, 1 assertion failed
    Session should have at most 1 instance, but has 3:
      a
      b
      c
    """

  // There are two again, though not the same two.
  heap.set_root("a", none)
  fourth = heap.collect()
  expect fourth.new_since(third).failures.size == 1
  fourth.new_since(second).require_no_failures()
}

test "a new failure that's there twice is kept twice, and isn't behind an old one" {
  var heap = ObjectHeap.new()
  session = make(edit heap, 1, "Session", ["buffer"])[0]
  buffer = make(edit heap, 1, "Buffer")[0]
  heap.set_root("current", session)
  link(edit heap, session, "buffer", buffer)
  heap.assert_dead(session)
  first = heap.collect()
  ids = List.filled_by(2, _ => heap.assert_dead(buffer))
  news = heap.collect().new_since(first)
  expect ids_of(news.failures) == ids
  expect "{news.summary()}" == """
    2 live, 0 freed, 2 assertions failed
    2x Buffer#2 should be dead, but is still reachable:
      current.buffer
    """
}

// Frees the object that this root holds, and puts a new one of its type there.
fn replace_object(edit heap: ObjectHeap, root: Str) -> Object {
  of = heap.type_of(heap.root(root) else panic("the root holds an object"))
  heap.set_root(root, none)
  _ = heap.collect()
  successor = heap.allocate(of)
  heap.set_root(root, successor)
  successor
}

test "a failure is new if its object has taken a freed one's number" {
  var heap = ObjectHeap.new()
  pool = make(edit heap, 1, "Pool")[0]
  var buffer = make(edit heap, 1, "Buffer", ["next"])[0]
  heap.set_root("pool", pool)
  heap.set_root("c", buffer)
  reports = List.filled_by(2, round => {
    if round > 0 { buffer = replace_object(edit heap, "c") }
    link(edit heap, buffer, "next", buffer)
    heap.assert_dead(buffer)
    heap.assert_unshared(buffer)
    heap.assert_owned(buffer, owner: pool)
    heap.assert_owned(buffer, owner: heap.allocate(heap.type_of(pool)))
    heap.collect()
  })

  messages = reports.map(report => report.failures.map(failure => failure.message))
  expect messages[0].size == 4 and messages[0] == messages[1]
  later = each(0, 1)
  expect ids_of(reports[later].new_since(reports[1 - later]).failures)
    == ids_of(reports[later].failures)
}

test "another owner with the same number only matters if the message names it" {
  var heap = ObjectHeap.new()
  pool = make(edit heap, 1, "Pool")[0]
  buffer = make(edit heap, 1, "Buffer")[0]
  heap.set_root("pool", pool)
  heap.set_root("c", buffer)
  outlived = heap.assert_owned(buffer, owner: pool)
  first = heap.collect()
  successor = replace_object(edit heap, "pool")
  reached_around = heap.assert_owned(buffer, owner: successor)
  second = heap.collect()
  expect second.failures[1].message == first.failures[0].message
  expect ids_of(second.new_since(first).failures) == [outlived, reached_around]

  heap.withdraw(outlived)
  heap.set_root("pool", none)
  third = heap.collect()
  expect third.failures.map(failure => failure.message) == ["Buffer#2 has outlived its owner"]
  third.new_since(second).require_no_failures()
}
