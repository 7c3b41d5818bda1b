// A search of the log has to find a number, so each is written in plain digits.

import heapcheck { ObjectHeap }
import ./helpers { link, make }

test "a summary writes its thousands without commas" {
  var heap = ObjectHeap.new()
  nodes = make(edit heap, 5000, "Node", ["next"])[2500..]
  heap.set_root("list", nodes[0])
  for at in 1..nodes.size { link(edit heap, nodes[at - 1], "next", nodes[at]) }
  for node in nodes { heap.assert_dead(node) }
  heap.assert_at_most(2000, of: heap.type_of(nodes[0]))
  expect "{heap.collect().summary()}" == """
    2500 live, 2500 freed, 2501 assertions failed
    1x Node#2501 should be dead, but is still reachable:
      list
      and 2499 more reached through these
    1x Node should have at most 2000 instances, but has 2500:
      2499x list.next
      1x list
    """
}
