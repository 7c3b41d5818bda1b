// A heap never gives out an id twice, or withdrawing an old assertion could end a new one.

import heapcheck { AssertionId, Object, ObjectHeap }
import random
import ./helpers { make, pick }

test "the id of an assertion about a freed object isn't the next one's" {
  var heap = ObjectHeap.new()
  gone = make(edit heap, 1, "Session")[0]
  session_type = heap.type_of(gone)
  _ = heap.collect()
  first = heap.assert_dead(gone)
  heap.set_root("a", heap.allocate(session_type))
  expect heap.assert_at_most(0, of: session_type) != first

  heap.withdraw(first)
  expect "{heap.collect()}" == """
    1 live, 0 freed, 1 assertion failed
    Session should have at most 0 instances, but has 1:
      a
    """
}

// The heap is tiny, so its objects and assertions often all go, and their places are used again.
test "no id is given out twice, whatever has been withdrawn or freed" (seed: u64) {
  var rng = random.new(seed), heap = ObjectHeap.new(), ids = List<AssertionId>()
  node_type = heap.define_type("Node", [])
  var objects: List<Object> = [heap.allocate(node_type)]
  for _ in 0..60 {
    recent = objects.last_items(3)
    object = pick(edit rng, recent)
    owner = pick(edit rng, recent)
    match rng.below(10) {
      0 => objects.push(heap.allocate(node_type))
      1 => heap.set_root("root{rng.below(2)}", if heap.has(object) { object } else { none })
      2 => _ = heap.collect()
      3 | 4 => for id in ids.last_items(rng.below(4)) { heap.withdraw(id) }
      5 => ids.push(heap.assert_at_most(0, of: node_type))
      6 if heap.has(object) => ids.push(heap.assert_unshared(object))
      7 if heap.has(object) and heap.has(owner) and object != owner =>
        ids.push(heap.assert_owned(object, owner))
      else => ids.push(heap.assert_dead(object))
    }
  }

  for at, id in ids { expect not ids[..at].has(id) }
}
