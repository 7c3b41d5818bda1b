// A collection's memory has to grow with the heap plus the assertions, and not with their product.

import heapcheck { ObjectHeap }
import sim

fn bytes_to_collect(edit heap: ObjectHeap, failure_count: Size) -> Int {
  sim.bytes_allocated(() => { expect heap.collect().failures.size == failure_count })
}

test "a limit that's asserted as each instance is made takes linear memory" {
  var heap = ObjectHeap.new()
  session = heap.define_type("Session", [])
  pool = heap.allocate(heap.define_type("Pool", []), items: 2000)
  heap.set_root("pool", pool)
  for index in 0..2000 {
    heap.set_item(pool, index, heap.allocate(session))
    heap.assert_at_most(10, of: session)
  }

  expect bytes_to_collect(edit heap, failure_count: 2000) <= 2000 * 1000
}
