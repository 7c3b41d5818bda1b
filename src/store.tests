test "a steady turnover of objects of every size needs no more slots" {
  var memory = Store.new()
  array_type = memory.define_type("Array", [])
  for size in 0..500 {
    newest = memory.allocate(array_type, size)
    var live = SlotSet.new(memory.slot_count())
    live.add(newest.slot)
    memory.sweep(live)
    expect memory.item_count(newest) == size and memory.slot_count() <= 3
  }
}

// No generated test would get this far, so it starts just short of the limit.
test "a slot is retired before its generation can wrap around" {
  var memory = Store.new()
  leaf_type = memory.define_type("Leaf", [])
  slot = memory.allocate(leaf_type, 0).slot
  headers.wear_out(edit memory.headers, slot)
  memory.sweep(SlotSet.new(memory.slot_count()))
  expect memory.allocate(leaf_type, 0).slot != slot
}
