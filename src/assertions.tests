// No generated test would get this far, so it starts just short of the limit.
test "assertions keep their ids and their order when the offsets run out" {
  var memory = Store.new(), asserted = Assertions { made_count: 0xffff_fffe }
  leaf_type = memory.define_type("Leaf", [])
  objects = List.filled_by(5, _ => memory.allocate(leaf_type, 0))
  var ids = List<AssertionId>()
  for object in reverse objects[2..] { ids.push(asserted.add_owned(object, objects[0])) }
  expect asserted.listed.size == 1

  _ = asserted.prepare(memory)
  expect asserted.listed.map(entry => entry.id()) == ids

  ids.push(asserted.add_unshared(objects[1]))
  expect asserted.listed.size == 3
  asserted.move_to_list(memory, [objects[1].slot])
  expect asserted.listed.map(entry => entry.id()) == ids
}
