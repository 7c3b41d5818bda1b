part of checking

// The marks are of this heap, as it was before the sweep.
pub spec fn is_swept_by(memory: Store, marks: Marks) -> Bool {
  memory.snapshot().roots == marks.heap.roots and every slot: Slot {
    if marks.heap.reaches(slot) {
      memory.cells.is_same_at(marks.heap.cells, slot)
        and (slot == null or memory.headers.is_occupied(slot))
    } else {
      not memory.headers.is_occupied(slot)
    }
  }
}

// Its subject has survived, and marking has logged what's needed to judge it.
pub spec fn can_judge(memory: Store, marks: Marks, assertion: Assertion) -> Bool {
  match assertion {
    :dead(object) | :owned(object, _) => memory.holds(object) and marks.is_reached(object.slot)
    :unshared(object) =>
      memory.holds(object) and marks.watches(object.slot, flags.wants_second_reference)
    :at_most(_, _) => true
  }
}

// Whether an assertion about a survivor is false. It's none for ownership by a survivor, which is
// only tested.
pub spec fn verdict(memory: Store, heap: Snapshot, assertion: Assertion) -> Bool? {
  match assertion {
    :dead(_) => true
    :unshared(object) => heap.is_shared(object.slot)
    :owned(_, owner) => if memory.holds(owner) { none } else { true }
    :at_most(of, limit) => store.instances_in(memory.occupied, memory.headers, of.number) > limit
  }
}

// The failed entries are among these, in order. They include all that are false, and none that's
// true.
pub spec fn are_judged(entries: [Entry], failed: [Entry], memory: Store, heap: Snapshot) -> Bool {
  (every at, entry in failed {
    entries.has(entry)
      and verdict(memory, heap, entry.assertion) != false
      and every earlier in 0..at { failed[earlier].number < entry.number }
  })
    and every entry in entries {
      verdict(memory, heap, entry.assertion) != true or failed.has(entry)
    }
}

// The entry that a failure is about.
pub spec fn entry_of(failure: Failure) -> Entry {
  Entry { number: failure.id.number, assertion: failure.assertion }
}

spec fn reports(failure: Failure, refuted: Refuted) -> Bool {
  failure.id == refuted.entry.id() and failure.assertion == refuted.entry.assertion
}
