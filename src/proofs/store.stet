part of store

// How many objects of a type are left after a sweep, which changes no survivor's type.
proof fn count_survivors(
  objects: [Slot],
  live: SlotSet,
  before: Headers,
  after: Headers,
  number: Int,
) {
  require every slot: Slot {
    if live.holds(slot) { after.type_at(slot) == before.type_at(slot) }
  }

  claim survivors(objects, live).count(slot => after.type_at(slot) == number)
    == objects.count(slot => before.type_at(slot) == number)
      - dead(objects, live).count(slot => before.type_at(slot) == number)
}
