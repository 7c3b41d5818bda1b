// The call that a test makes on a report. test/failing_tests.sh shows what such a test prints.

import heapcheck { ObjectHeap, Report }
import random
import ./helpers { make }
import ./random_changes { reports_of_one_heap }

// The text that the call fails with, if it does.
fn complaint(report: Report) -> Text? {
  report.require_no_failures() catch failure { return "{failure}" }
  none
}

test "the call fails on each report of a leak, and succeeds on what's new in the second" {
  var heap = ObjectHeap.new()
  session = make(edit heap, 1, "Session")[0]
  heap.set_root("a", session)
  heap.collect().require_no_failures()

  heap.assert_dead(session)
  first = heap.collect()
  second = heap.collect()
  expected = """
    1 live, 0 freed, 1 assertion failed
    1x Session#1 should be dead, but is still reachable:
      a
    """

  expect complaint(first) == expected and complaint(second) == expected
  second.new_since(first).require_no_failures()
}

test "the call fails with the summary's text exactly when there's a failure" (seed: u64) {
  var rng = random.new(seed)
  for report in reports_of_one_heap(edit rng) {
    expect complaint(report) == if report.failures is [] { none } else { "{report.summary()}" }
  }
}

test "the call goes by the failures that are left in the report's list" {
  var heap = ObjectHeap.new()
  session_type = heap.type_of(make(edit heap, 3, "Session")[0])
  _ = heap.collect()
  pool = make(edit heap, 1, "Pool", items: 2)[0]
  heap.set_root("pool", pool)
  for index in [1, 0] {
    session = heap.allocate(session_type)
    heap.set_item(pool, index, session)
    heap.assert_owned(session, owner: pool)
  }

  buffer = make(edit heap, 1, "Buffer")[0]
  heap.set_root("b", buffer)
  heap.assert_at_most(2, of: session_type)
  heap.assert_at_most(0, of: heap.type_of(buffer))
  heap.assert_at_most(1, of: session_type)
  heap.withdraw(heap.assert_at_most(0, of: heap.type_of(pool)))
  var report = heap.collect()
  expect "{report}" == """
    4 live, 0 freed, 2 assertions failed
    Buffer should have at most 0 instances, but has 1:
      b
    Session should have at most 1 instance, but has 2:
      pool[1]
      pool[0]
    """

  _ = report.failures.remove(0)
  expect complaint(report) == """
    4 live, 0 freed, 1 assertion failed
    1x Session should have at most 1 instance, but has 2:
      2x pool[1]
    """

  _ = report.failures.remove(0)
  report.require_no_failures()
}

test "a limit of 0 holds in a heap that has never had an object" {
  var heap = ObjectHeap.new()
  heap.assert_at_most(0, of: heap.define_type("Session", []))
  report = heap.collect()
  for text in ["{report}", "{report.summary()}", "{report.new_since(report)}"] {
    expect text == "0 live, 0 freed, 0 assertions failed"
  }

  report.require_no_failures()
}
