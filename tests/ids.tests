// A heap never gives out an id twice, or withdrawing an old assertion could end a new one.

import heapcheck { ObjectHeap }
import ./helpers { make }

test "the id of an assertion about a freed object isn't the next one's" {
  var heap = ObjectHeap.new()
  gone = make(edit heap, 1, "Session")[0]
  session_type = heap.type_of(gone)
  _ = heap.collect()
  first = heap.assert_dead(gone)
  heap.set_root("a", heap.allocate(session_type))
  expect heap.assert_at_most(0, of: session_type) != first

  heap.withdraw(first)
  expect "{heap.collect()}" == """
    1 live, 0 freed, 1 assertion failed
    Session should have at most 0 instances, but has 1:
      a
    """
}
