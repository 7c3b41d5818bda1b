// The call that a test makes on a report. test/failing_tests.sh shows what such a test prints.

import heapcheck { ObjectHeap, Report }
import random
import ./helpers { make }
import ./random_heaps { reports_of_one_heap }

// The text that the call fails with, if it does.
fn complaint(report: Report) -> Text? {
  report.require_no_failures() catch failure { return "{failure}" }
  none
}

test "the call fails on each report of a leak, and succeeds on what's new in the second" {
  var heap = ObjectHeap.new()
  session = make(edit heap, 1, "Session")[0]
  heap.set_root("a", session)
  heap.collect().require_no_failures()

  heap.assert_dead(session)
  first = heap.collect()
  second = heap.collect()
  expected = """
    1 live, 0 freed, 1 assertion failed
    1x Session#1 should be dead, but is still reachable:
      a
    """

  expect complaint(first) == expected and complaint(second) == expected
  second.new_since(first).require_no_failures()
}

test "the call fails with the summary's text exactly when there's a failure" (seed: u64) {
  var rng = random.new(seed)
  for report in reports_of_one_heap(edit rng) {
    expect complaint(report) == if report.failures is [] { none } else { "{report.summary()}" }
  }
}
