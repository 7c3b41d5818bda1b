part of store

// These slots have been vacated, and the others are as they were.
spec fn are_freed(
  freed: [Slot],
  headers: Headers,
  old_headers: Headers,
  cells: Cells,
  old_cells: Cells,
) -> Bool {
  headers.slot_count() == old_headers.slot_count()
    and cells.tags.size == old_cells.tags.size
    and every slot: Slot {
      if freed.has(slot) {
        is_vacated(headers, old_headers, slot) and not cells.has(slot)
      } else {
        headers.is_same_at(old_headers, slot) and cells.is_same_at(old_cells, slot)
      }
    }
}

spec fn are_discounted(freed: [Slot], headers: Headers, after: [Counts], before: [Counts]) -> Bool {
  after.size == before.size and every number, counts in after {
    counts.fields == before[number].fields
      and counts.instances == before[number].instances - instances_in(freed, headers, number)
  }
}

// A sweep changes no survivor's type.
proof fn counts_after_sweep(objects: [Slot], live: SlotSet, before: Headers, after: Headers) {
  require every slot: Slot {
    if live.holds(slot) { after.type_at(slot) == before.type_at(slot) }
  }

  claim every number: Int {
    instances_in(survivors(objects, live), after, number)
      == instances_in(objects, before, number) - instances_in(dead(objects, live), before, number)
  }
}
