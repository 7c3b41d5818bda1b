import ./scans { Scans, Uncounted }

with Scans = Uncounted {}

// Each owner is the head of a list, and the lists' nodes are dealt out in turn over the slots.
fn lists(owner_count: Size, length: Size) -> (Cells, SlotSet) {
  last = owner_count * length
  var cells = Cells.new(), owner_set = SlotSet.new(last + 1)
  for slot in 1..=Slot(last) {
    cells.add_slot()
    cells.allocate(slot, 2)
    if slot <= owner_count {
      owner_set.add(slot)
    } else {
      cells.write(Slot(slot - owner_count), 0, slot)
    }
  }

  (cells, owner_set)
}

// Returns the objects that were marked, and the owners that were refused.
fn mark_lists(cells: Cells, owner_set: SlotSet, part_size: Size) -> (List<Slot>, List<Slot>) {
  var by_slot = flags.initial(cells, [])
  for owner in owner_set.list() { by_slot[owner] |= flags.reached | flags.owner }
  marked = mark(View { cells: cells, asserted_owners: [], flags: by_slot }, owner_set, part_size)
  (marked.objects.list(), marked.refused)
}

test "a tree is marked whole, whichever parts its objects are in" {
  (cells, owner_set) = lists(100, length: 4)
  expect mark_lists(cells, owner_set, each(1, 2, 256))
    == (List.filled_by(300, n => Slot(101 + n)), [])
}

test "trees that share an object are refused, until one lets go of it" {
  var (cells, owner_set) = lists(3, length: 2)
  cells.write(1, 1, 6)
  expect mark_lists(cells, owner_set, 1).1 == [1, 3]
  cells.write(3, 0, slots.null)
  expect mark_lists(cells, owner_set, 1) == ([4, 5, 6], [])
}

test "a deep tree is marked whole" {
  (cells, owner_set) = lists(1, length: 1000)
  expect mark_lists(cells, owner_set, 1) == (List.filled_by(999, n => Slot(2 + n)), [])
}
