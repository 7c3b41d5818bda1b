part of heapcheck

// The list has each object whose attached assertion may be false. Those are all in the log.
spec fn has_all_broken(marks: Marks, broken: [Slot]) -> Bool {
  (every slot in broken { marks.is_reached(slot) }) and every slot: Slot {
    if marks.heap.reaches(slot) and not broken.has(slot) {
      not marks.second_references.has(slot)
        and (not marks.watches(slot, flags.owned) or marks.has_live_owner(slot))
    }
  }
}

spec fn is_live_set(live: SlotSet, memory: Store) -> Bool {
  every slot: Slot { live.holds(slot) == memory.snapshot().reaches(slot) }
}

proof fn pruned_fit_the_swept_heap(
  prepared: Assertions,
  pruned: Assertions,
  before: Store,
  swept: Store,
  live: SlotSet,
) {
  require prepared.are_about(before), prepared.have_owners_in(before)
  require is_live_set(live, before),
    swept.is_swept_from(before),
    pruned.is_pruned_from(prepared, live)
  claim pruned.are_about(swept) and pruned.can_name_owners_in(swept)
  claim every slot: Slot {
    if pruned.attached_owner(slot) is some(owner) { prepared.attached_owner(slot) == owner }
  }
}

proof fn attached_owners_survive(
  prepared: Assertions,
  pruned: Assertions,
  moved: Assertions,
  before: Store,
  swept: Store,
  marks: Marks,
  live: SlotSet,
  broken: [Slot],
) {
  require prepared.are_about(before), prepared.have_owners_in(before)
  require is_live_set(live, before),
    swept.is_swept_from(before),
    pruned.is_pruned_from(prepared, live)
  require identical(marks.heap, before.snapshot()), marks.asserted_owners == prepared.owners
  require prepared.are_watched_by(marks.watched, before)
  require has_all_broken(marks, broken), moved.has_moved(pruned, broken)
  claim moved.are_about(swept) and moved.have_owners_in(swept)

  pruned_fit_the_swept_heap(prepared, pruned, before, swept, live)
  prove every slot: Slot {
    if moved.attached_owner(slot) is some(owner) {
      prepared.attached_owner(slot) == owner and live.holds(owner.slot)
    }
  } by {
    prove live.holds(slot) and not broken.has(slot) and prepared.has_owned_at(slot)
    prove marks.watches(slot, flags.owned) and marks.has_live_owner(slot)
  }
}
