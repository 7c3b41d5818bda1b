// A copy of a heap is another heap. What came from before the copy is good in both.

import heapcheck { ObjectHeap }
import ./helpers { ids_of, make }

test "a handle, an id and a report from before a copy are good in both heaps" {
  var heap = ObjectHeap.new()
  session = make(edit heap, 1, "Session")[0]
  heap.set_root("a", session)
  id = heap.assert_dead(session)
  first = heap.collect()

  var other = copy heap
  other.withdraw(id)
  other.set_root("b", session)
  other.assert_unshared(session)
  var later = other.collect()
  expect "{later.new_since(first)}" == """
    1 live, 0 freed, 1 assertion failed
    Session#1 should have one reference to it, but has at least two:
      a
      b
    """

  later.failures.extend(first.failures)
  expect later.summary().groups.map(group => group.failures[0].way) == [:shared, :not_dead]

  second = heap.collect()
  expect ids_of(second.failures) == [id] and second.failures[0].assertion == :dead(session)
  second.new_since(first).require_no_failures()
}
