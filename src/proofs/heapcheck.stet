part of heapcheck

// Marking has been through this heap, and has looked out for all that these assertions need.
spec fn is_marked(memory: Store, asserted: Assertions, marks: Marks, ownership: Ownership) -> Bool {
  asserted.is_in_order()
    and asserted.are_about(memory)
    and asserted.have_owners_in(memory)
    and asserted.are_watched_by(marks.watched, memory)
    and identical(marks.heap, memory.snapshot())
    and marks.asserted_owners == asserted.owner_by_slot
    and marks.is_complete()
    and ownership.has_all_of(marks)
}

// The assertions about freed objects have gone, and the others stand as they did.
spec fn keeps_only_survivors(after: Assertions, before: Assertions, swept: Store) -> Bool {
  every number: Int {
    was = before.standing.get(number)
    after.standing.get(number)
      == if was?.object() is some(object) and not swept.holds(object) { none } else { was }
  }
}

// The heap has been swept, each false assertion is listed, and each listed one can be judged.
spec fn is_ready_to_check(
  swept: Store,
  asserted: Assertions,
  marks: Marks,
  ownership: Ownership,
) -> Bool {
  marks.is_complete()
    and marking.is_swept_by(swept, marks)
    and ownership.has_all_of(marks)
    and marks.asserted_owners == asserted.owner_by_slot
    and asserted.are_about(swept)
    and asserted.have_owners_in(swept)
    and attached_are_true(asserted, marks.heap)
    and every entry in asserted.listed {
      not entry.is_withdrawn and checking.can_judge(swept, marks, entry.assertion)
    }
}

// The list has each object whose attached assertion may be false. Those are all in the log.
spec fn has_all_broken(marks: Marks, broken: [Slot]) -> Bool {
  (every slot in broken { marks.is_reached(slot) }) and every slot: Slot {
    if marks.heap.reaches(slot) and not broken.has(slot) {
      not marks.second_references.has(slot)
        and (not marks.watches(slot, flags.owned)
          or (marks.has_live_owner(slot) and marks.is_owned_as_asserted(slot)))
    }
  }
}

spec fn is_live_set(live: SlotSet, memory: Store) -> Bool {
  every slot: Slot { live.holds(slot) == memory.snapshot().reaches(slot) }
}

proof fn pruned_fit_the_swept_heap(
  prepared: Assertions,
  pruned: Assertions,
  before: Store,
  swept: Store,
  live: SlotSet,
) {
  require prepared.are_about(before), prepared.have_owners_in(before)
  require is_live_set(live, before),
    swept.is_swept_from(before),
    pruned.is_pruned_from(prepared, live)
  claim pruned.are_about(swept) and pruned.can_name_owners_in(swept)
  claim every slot: Slot {
    if pruned.attached_owner(slot) is some(owner) { prepared.attached_owner(slot) == owner }
  }
}

proof fn attached_owners_survive(
  prepared: Assertions,
  pruned: Assertions,
  moved: Assertions,
  before: Store,
  swept: Store,
  marks: Marks,
  live: SlotSet,
  broken: [Slot],
) {
  require prepared.are_about(before), prepared.have_owners_in(before)
  require is_live_set(live, before),
    swept.is_swept_from(before),
    pruned.is_pruned_from(prepared, live)
  require identical(marks.heap, before.snapshot()), marks.asserted_owners == prepared.owner_by_slot
  require prepared.are_watched_by(marks.watched, before)
  require has_all_broken(marks, broken), moved.has_moved(pruned, broken)
  claim moved.are_about(swept) and moved.have_owners_in(swept)

  pruned_fit_the_swept_heap(prepared, pruned, before, swept, live)
  prove every slot: Slot {
    if moved.attached_owner(slot) is some(owner) {
      prepared.attached_owner(slot) == owner and live.holds(owner.slot)
    }
  } by {
    prove live.holds(slot) and not broken.has(slot) and prepared.has_owned_at(slot)
    prove marks.watches(slot, flags.owned) and marks.has_live_owner(slot)
  }
}

spec fn is_right_report(failures: [Failure], before: ObjectHeap) -> Bool {
  (every at, failure in failures {
    before.assertion(failure.id) == failure.assertion
      and every earlier in 0..at { failures[earlier].id.is_before(failure.id) }
  })
    and every id: AssertionId {
      if before.assertion(id) is some(made) {
        failures.any(failure => failure.id == id) == before.is_false(made)
      }
    }
}

spec fn keeps_live_assertions(after: ObjectHeap, before: ObjectHeap) -> Bool {
  every number: Int {
    was = before.asserted.standing.get(number)
    after.asserted.standing.get(number)
      == if was?.object() is some(object) and not before.can_reach(object) { none } else { was }
  }
}

// No assertion that's still attached is false.
spec fn attached_are_true(asserted: Assertions, heap: Snapshot) -> Bool {
  every slot: Slot {
    not (asserted.has_unshared_at(slot) and heap.is_shared(slot))
      and if asserted.attached_owner(slot) is some(owner) {
        not heap.reaches_around(slot, owner.slot)
      }
  }
}

proof fn false_ones_are_listed(
  prepared: Assertions,
  pruned: Assertions,
  moved: Assertions,
  before: Store,
  swept: Store,
  marks: Marks,
  live: SlotSet,
  broken: [Slot],
) {
  require prepared.are_about(before), moved.are_about(swept), marks.is_complete()
  require is_live_set(live, before),
    swept.is_swept_from(before),
    pruned.is_pruned_from(prepared, live)
  require identical(marks.heap, before.snapshot()), prepared.are_watched_by(marks.watched, before)
  require marks.asserted_owners == prepared.owner_by_slot
  require has_all_broken(marks, broken), moved.has_moved(pruned, broken)
  claim marking.is_swept_by(swept, marks) and attached_are_true(moved, marks.heap)
  claim every entry in moved.listed {
    not entry.is_withdrawn and checking.can_judge(swept, marks, entry.assertion)
  }

  reachability.reachable_objects_exist(marks.heap)
  marking.needed_visits_are_made(marks)
  prove every slot: Slot {
    if moved.has_unshared_at(slot) { not marks.heap.is_shared(slot) }
  } by {
    marking.second_reference_means_shared(marks, slot)
  }

  prove every entry in moved.listed {
    not entry.is_withdrawn and checking.can_judge(swept, marks, entry.assertion)
  } by {
    prove not entry.is_withdrawn and moved.standing.get(entry.number) == entry.assertion
    cases pruned.listed.has(entry)
  }
}

// A listed assertion's verdict is what the assertion means.
proof fn verdict_is_meaning(before: ObjectHeap, swept: Store, assertion: Assertion) {
  require swept.is_swept_from(before.memory)
  require if assertion.object() is some(object) { swept.holds(object) }
  claim checking.verdict(swept, before.memory.snapshot(), assertion) == before.is_false(assertion)

  if assertion is :at_most(of, _) {
    count_same(
      swept.occupied,
      slot => swept.headers.type_at(slot) == of.number,
      slot => before.memory.headers.type_at(slot) == of.number,
    )
  }
}

proof fn listed_verdicts_are_enough(before: ObjectHeap, after: ObjectHeap, failures: [Failure]) {
  spec heap = before.memory.snapshot()
  spec failed = failures.map(failure => checking.entry_of(failure))

  require after.memory.is_swept_from(before.memory), keeps_live_assertions(after, before)
  require after.asserted.have_owners_in(after.memory)
  require attached_are_true(after.asserted, heap),
    every entry in after.asserted.listed { not entry.is_withdrawn }
  require checking.are_judged(after.asserted.listed, failed, after.memory, heap)
  require every failure in failures { failure.id == checking.entry_of(failure).id() }

  claim is_right_report(failures, before)

  prove every at, failure in failures { after.assertion(failure.id) == failure.assertion } by {
    prove after.asserted.listed.has(failed[at])
  }

  prove every id: AssertionId {
    if before.assertion(id) is some(made) {
      failures.any(failure => failure.id == id) == before.is_false(made)
    }
  } by {
    if after.assertion(id) is some(kept) {
      verdict_is_meaning(before, after.memory, kept)
      if after.asserted.listed.first_where(entry => entry.number == assertions.number_of(id))
          is some(entry) {
        prove entry.id() == id and entry.assertion == kept
        prove failures.any(failure => failure.id == id) == failed.has(entry)
      } else {
        prove not before.is_false(kept)
        prove not failures.any(failure => failure.id == id)
      }
    } else {
      prove not failures.any(failure => failure.id == id)
    }
  }
}

proof fn attached_owners_are_watched(prepared: Assertions, memory: Store, marks: Marks) {
  require prepared.are_watched_by(marks.watched, memory),
    marks.asserted_owners == prepared.owner_by_slot
  claim marks.watches_attached_owners()
}
