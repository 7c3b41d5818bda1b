import ./scans { Scans, Uncounted }

with Scans = Uncounted {}

// Each owner is the head of a list, and the lists' nodes are dealt out in turn over the slots.
fn lists(owner_count: Size, length: Size) -> (Cells, SlotSet) {
  last = owner_count * length
  var memory = Cells.new(), owners = SlotSet.new(last + 1)
  for slot in 1..=Slot(last) {
    memory.add_slot()
    memory.allocate(slot, 2)
    if slot <= owner_count {
      owners.add(slot)
    } else {
      memory.write(Slot(slot - owner_count), 0, slot)
    }
  }

  (memory, owners)
}

// Returns the objects that were marked, and the owners that were refused.
fn mark_lists(memory: Cells, owners: SlotSet, part_size: Size) -> (List<Slot>, List<Slot>) {
  var by_slot = flags.initial(memory, [])
  for owner in owners.list() { by_slot[owner] |= flags.reached | flags.owner }
  marked = mark(View { cells: memory, asserted_owners: [], flags: by_slot }, owners, part_size)
  (marked.objects.list(), marked.refused)
}

test "a tree is marked whole, whichever parts its objects are in" {
  (memory, owners) = lists(100, length: 4)
  expect mark_lists(memory, owners, each(1, 2, 256))
    == (List.filled_by(300, n => Slot(101 + n)), [])
}

test "trees that share an object are refused, until one lets go of it" {
  var (memory, owners) = lists(3, length: 2)
  memory.write(1, 1, 6)
  expect mark_lists(memory, owners, 1).1 == [1, 3]
  memory.write(3, 0, slots.null)
  expect mark_lists(memory, owners, 1) == ([4, 5, 6], [])
}

test "a deep tree is marked whole" {
  (memory, owners) = lists(1, length: 1000)
  expect mark_lists(memory, owners, 1) == (List.filled_by(999, n => Slot(2 + n)), [])
}
