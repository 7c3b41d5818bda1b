part of checking

// Its subject has survived, and marking has logged what's needed to judge it.
pub spec fn can_judge(memory: Store, marks: Marks, assertion: Assertion) -> Bool {
  match assertion {
    :dead(object) => memory.holds(object) and marks.is_reached(object.slot)
    :owned(object, owner) => memory.holds(object)
      and marks.is_reached(object.slot)
      and object.slot != owner.slot
      and (not memory.holds(owner)
        or (marks.is_reached(owner.slot) and marks.watches(owner.slot, flags.owner)))
    :unshared(object) =>
      memory.holds(object) and marks.watches(object.slot, flags.wants_second_reference)
    :at_most(_, _) => true
  }
}

// Whether an assertion about a survivor has to fail. It's none if there's a way around a live
// owner, since only tests show that each of those is found.
pub spec fn verdict(memory: Store, heap: Snapshot, assertion: Assertion) -> Bool? {
  match assertion {
    :dead(_) => true
    :unshared(object) => heap.is_shared(object.slot)
    :owned(object, owner) => if not memory.holds(owner) {
      true
    } else if heap.reaches_around(object.slot, owner.slot) {
      none
    } else {
      false
    }
    :at_most(of, limit) => store.instances_in(memory.occupied, memory.headers, of.number) > limit
  }
}

// The failed entries are among these, in order. They include all that are false, and none that's
// true.
pub spec fn are_judged(entries: [Entry], failed: [Entry], memory: Store, heap: Snapshot) -> Bool {
  (every at, entry in failed {
    entries.has(entry)
      and verdict(memory, heap, entry.assertion) != false
      and every earlier in 0..at { failed[earlier].number < entry.number }
  })
    and every entry in entries {
      verdict(memory, heap, entry.assertion) != true or failed.has(entry)
    }
}

// The entry that a failure is about.
pub spec fn entry_of(failure: Failure) -> Entry {
  Entry { number: assertions.number_of(failure.id), assertion: failure.assertion }
}

spec fn reports(failure: Failure, refuted: Refuted) -> Bool {
  failure.id == refuted.entry.id() and failure.assertion == refuted.entry.assertion
}

// The trails are what a failure of this assertion should have.
spec fn shows(evidence: [Trail], assertion: Assertion, trails: Trails) -> Bool {
  (every trail in evidence { trails.end_of(trail) != null }) and match assertion {
    :dead(object) | :owned(object, _) => evidence is [only] and trails.end_of(only) == object.slot
    :unshared(object) => evidence is [first, second]
      and trails.end_of(first) == object.slot
      and trails.end_of(second) == object.slot
      and trails.last_reference(first) != trails.last_reference(second)
    :at_most(of, _) => {
      instances = store.of_type(trails.memory.occupied, trails.memory.headers, of.number)
      evidence.size == instances.size
        and every at, trail in evidence { trails.end_of(trail) == instances[at] }
    }
  }
}

spec fn Checker.has_shown(self, before: Checker, assertion: Assertion, found: Evidence?) -> Bool {
  @trails.continues(before.trails)
    and if found is some(evidence) { shows(evidence.trails, assertion, @trails) } else { true }
}

spec fn are_visits_to(visits: [VisitId], objects: [Slot], marks: Marks) -> Bool {
  visits.size == objects.size and every at, visit in visits { visit == marks.visit_of(objects[at]) }
}

// Each type has the visits to all of its objects.
spec fn are_logged(instances: Instances, memory: Store, marks: Marks) -> Bool {
  every number, visits in instances {
    are_visits_to(visits, store.of_type(memory.occupied, memory.headers, number), marks)
      and every visit in visits { 0 < visit < marks.visits.size }
  }
}

// The places say where each of these numbers is, and have no others.
spec fn are_places_of(places: [u32?], numbers: [u32]) -> Bool {
  (every place, number in numbers { places.get(number) is some(some(found)) and found == place })
    and every number, place in places {
      if place is some(found) { numbers.get(found) == number }
    }
}

proof fn joined_visits(
  first: [VisitId],
  second: [VisitId],
  before: [Slot],
  batch: [Slot],
  memory: Store,
  marks: Marks,
  number: u32,
) {
  require are_visits_to(first, store.of_type(before, memory.headers, number), marks)
  require are_visits_to(second, store.of_type(batch, memory.headers, number), marks)
  claim are_visits_to(first + second, store.of_type(before + batch, memory.headers, number), marks)
}
