// A collection's memory has to grow with the heap plus the assertions, and not with their product.

import heapcheck { Object, ObjectHeap, Type }
import sim

fn bytes_to_collect(edit heap: ObjectHeap, failure_count: Size) -> Int {
  sim.bytes_allocated(() => { expect heap.collect().failures.size == failure_count })
}

test "a limit that's asserted as each instance is made takes linear memory" {
  var heap = ObjectHeap.new()
  session = heap.define_type("Session", [])
  pool = heap.allocate(heap.define_type("Pool", []), items: 2000)
  heap.set_root("pool", pool)
  for index in 0..2000 {
    heap.set_item(pool, index, heap.allocate(session))
    heap.assert_at_most(10, of: session)
  }

  expect bytes_to_collect(edit heap, failure_count: 2000) <= 2000 * 1000
}

type Kind = dead | unshared | owned | same_limit | other_limit

const link_count = 400

// The heap has this many leaves, and a list whose length grows with them. Its last links, which
// each have a type of their own, get these assertions. All of them are false.
fn bytes_for(kind: Kind, leaf_count: Size, failure_count: Size) -> Int {
  var heap = ObjectHeap.new()
  leaf = heap.define_type("Leaf", [])
  array = heap.define_type("Array", [])
  leaves = heap.allocate(array, items: leaf_count)
  heap.set_root("leaves", leaves)
  for index in 0..leaf_count { heap.set_item(leaves, index, heap.allocate(leaf)) }

  for number in 0..link_count {
    own_type = heap.define_type("Link{number}", [])
    link = push_link(edit heap, own_type)
    if number >= failure_count { continue }
    match kind {
      :dead => heap.assert_dead(link)
      :unshared => heap.assert_unshared(link)
      :owned => heap.assert_owned(link, owner: leaves)
      :same_limit => heap.assert_at_most(number, of: leaf)
      :other_limit => heap.assert_at_most(0, of: own_type)
    }
  }

  for _ in 0..leaf_count / 500 { _ = push_link(edit heap, array) }
  bytes_to_collect(edit heap, failure_count)
}

// Each link refers to the next one twice.
fn push_link(edit heap: ObjectHeap, of: Type) -> Object {
  link = heap.allocate(of, items: 2)
  for index in 0..2 { heap.set_item(link, index, heap.root("list")) }
  heap.set_root("list", link)
  link
}

fn bytes_for_one_more(kind: Kind, leaf_count: Size) -> Int {
  extra = bytes_for(kind, leaf_count, link_count) - bytes_for(kind, leaf_count, 1)
  extra / (link_count - 1)
}

test "one more failure of any kind costs about the same in a heap that's a hundred times larger" {
  kind = each(Kind.all)
  expect bytes_for_one_more(kind, 100_000) <= bytes_for_one_more(kind, 1000) * 5 / 4
}
