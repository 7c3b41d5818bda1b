// Collects, and says how often the object in each slot was scanned.
pub fn collect_and_count_scans(edit heap: ObjectHeap) -> (Report, Map<Slot, Int>) {
  noted_before = Scans.note.calls.size
  report = with Scans = Uncounted {} { heap.mark_sweep_and_check() }
  var counts = Map<Slot, Int>()
  for call in Scans.note.calls[noted_before..] { counts.increment(call.args.slot) }
  (report, counts)
}

test "fields, items and roots start empty, and hold what they're given" {
  var heap = ObjectHeap.new()
  table_type = heap.define_type("Table", ["parent", "spare"])
  parent = heap.field(table_type, "parent")
  spare = heap.field(table_type, "spare")
  a = heap.allocate(table_type, items: 2)
  b = heap.allocate(table_type)
  expect heap.get(a, parent) is none and heap.item(a, 1) is none and heap.root("main") is none

  heap.set(a, parent, b)
  heap.set_item(a, 0, a)
  heap.set_root("main", a)
  expect heap.get(a, parent) == b and heap.item(a, 0) == a and heap.root("main") == a
  expect heap.get(a, spare) is none and heap.item(a, 1) is none and heap.get(b, parent) is none
  expect heap.item_count(a) == 2 and heap.item_count(b) == 0
  expect heap.type_of(a) == table_type and heap.object_count() == 2

  heap.set(a, parent, none)
  heap.set_root("main", none)
  expect heap.get(a, parent) is none and heap.root("main") is none
}

test "names that would make a path ambiguous are refused" {
  var heap = ObjectHeap.new()
  expect heap.define_type("Node", ["next", "next"]) fails :duplicate_name("next")
  _ = heap.define_type("Node", ["next"])
  expect heap.define_type("Node", []) fails :duplicate_name("Node")
  expect "{Misuse.duplicate_name("Node")}" == "the name Node is used twice"
}

test "a field or an item that the object doesn't have is refused" {
  var heap = ObjectHeap.new()
  node_type = heap.define_type("Node", ["next"])
  array_type = heap.define_type("Array", [])
  array = heap.allocate(array_type, items: 2)
  expect heap.field(node_type, "last") fails :no_such_field("last")
  expect heap.set(array, heap.field(node_type, "next"), array) fails :field_of_another_type

  index = each(Int.min_value(), -1, 2, Int.max_value())
  expect heap.item(array, index) fails :no_such_item(_)
  expect heap.set_item(array, index, array) fails :no_such_item(_)
}

test "an object too large to number is refused before any memory is taken" {
  var heap = ObjectHeap.new()
  array_type = heap.define_type("Array", [])
  expect heap.allocate(array_type, items: each(0xffff_ffff, 1 << 56)) fails :heap_full
  expect heap.object_count() == 0
}

test "a handle from another heap can't reach outside this one" {
  var heap = ObjectHeap.new(), other = ObjectHeap.new()
  leaf = heap.allocate(heap.define_type("Leaf", []))
  pair_type = other.define_type("Pair", ["left", "right"])
  extra_type = other.define_type("Extra", [])
  _ = other.allocate(pair_type)

  expect heap.allocate(extra_type) fails :unknown_type
  expect heap.assert_at_most(1, of: extra_type) fails :unknown_type
  expect heap.get(leaf, other.field(pair_type, "right")) fails :field_of_another_type
  expect heap.set_root("main", other.allocate(pair_type)) fails :freed_object
}

test "a cycle is freed once its root is removed, and its handles go stale" {
  var heap = ObjectHeap.new()
  node_type = heap.define_type("Node", ["next"])
  next = heap.field(node_type, "next")
  a = heap.allocate(node_type)
  b = heap.allocate(node_type)
  heap.set(a, next, b)
  heap.set(b, next, a)
  heap.set_root("ring", a)
  expect heap.collect().live_count == 2

  heap.set_root("ring", none)
  expect heap.collect().freed_count == 2

  successor = heap.allocate(node_type)
  expect heap.has(successor) and not heap.has(a) and not heap.has(b)
  expect heap.get(b, next) fails :freed_object
  expect heap.set(successor, next, b) fails :freed_object
  expect heap.set_root("ring", b) fails :freed_object
  expect heap.get(successor, next) is none and heap.root("ring") is none
}
