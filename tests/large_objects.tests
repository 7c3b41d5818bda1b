// The rules don't depend on how many fields or items an object has.

import heapcheck { Object, ObjectHeap }

// Roots both pools, and asserts of each that it owns the session.
fn report_on_pools(edit heap: ObjectHeap, pools: [Object; 2], session: Object) -> List<Text> {
  heap.set_root("pool", pools[0])
  heap.set_root("spare", pools[1])
  for pool in pools { heap.assert_owned(session, owner: pool) }
  "{heap.collect()}".lines().map(line => copy line)
}

test "neither of two pools owns what's far down the array that they share" {
  (size, index) = each((100, 70), (6_000_000, 5_999_999))
  var heap = ObjectHeap.new()
  pool_type = heap.define_type("Pool", ["slots"])
  pools = [heap.allocate(pool_type), heap.allocate(pool_type)]
  array = heap.allocate(heap.define_type("Array", []), items: size)
  session = heap.allocate(heap.define_type("Session", []))
  for pool in pools { heap.set(pool, heap.field(pool_type, "slots"), array) }
  heap.set_item(array, index, session)
  expect report_on_pools(edit heap, pools, session) == [
    "4 live, 0 freed, 2 assertions failed",
    "Session#4 can be reached without passing its owner, Pool#1:",
    "  spare.slots[{index}]",
    "Session#4 can be reached without passing its owner, Pool#2:",
    "  pool.slots[{index}]",
  ]
}

test "neither of two pools owns what each holds far down its own items" {
  (size, index) = each((100, 70), (6_000_000, 5_999_999))
  var heap = ObjectHeap.new()
  pool_type = heap.define_type("Pool", [])
  pools = [heap.allocate(pool_type, items: size), heap.allocate(pool_type, items: size)]
  session = heap.allocate(heap.define_type("Session", []))
  for pool in pools { heap.set_item(pool, index, session) }
  expect report_on_pools(edit heap, pools, session) == [
    "3 live, 0 freed, 2 assertions failed",
    "Session#3 can be reached without passing its owner, Pool#1:",
    "  spare[{index}]",
    "Session#3 can be reached without passing its owner, Pool#2:",
    "  pool[{index}]",
  ]
}

test "an object can have millions of items" {
  var heap = ObjectHeap.new()
  array = heap.allocate(heap.define_type("Array", []), items: 6_000_000)
  expect heap.item_count(array) == 6_000_000
}

test "a type can have hundreds of fields, or tens of thousands" {
  count = each(300, 70_000)
  var heap = ObjectHeap.new()
  names = List.filled_by(count, number => "f{number}")
  wide = heap.define_type("Wide", names.map(name => name[..]))
  first = heap.allocate(wide)
  second = heap.allocate(wide)
  heap.set_root("r", first)
  heap.set(first, heap.field(wide, "f{count - 1}"), second)
  heap.assert_dead(second)
  [failure] = heap.collect().failures else panic("expected one failure")
  expect failure.paths.map(path => "{path}") == ["r.f{count - 1}"]
}
