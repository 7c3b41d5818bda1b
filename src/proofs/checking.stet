part of checking

// Its subject has survived, and marking has logged what's needed to judge it.
pub spec fn can_judge(memory: Store, marks: Marks, assertion: Assertion) -> Bool {
  match assertion {
    :dead(object) => memory.holds(object) and marks.is_reached(object.slot)
    :owned(object, owner) => memory.holds(object)
      and marks.is_reached(object.slot)
      and object.slot != owner.slot
      and (not memory.holds(owner)
        or (marks.is_reached(owner.slot) and marks.watches(owner.slot, flags.owner)))
    :unshared(object) =>
      memory.holds(object) and marks.watches(object.slot, flags.wants_second_reference)
    :at_most(_, _) => true
  }
}

// The search for ways around owners knows of its objects.
spec fn is_searched(ownership: Ownership, assertion: Assertion) -> Bool {
  if assertion is :owned(object, _) { ownership.log.is_reached(object.slot) } else { true }
}

// Whether an assertion about a survivor has to fail.
pub spec fn verdict(memory: Store, heap: Snapshot, assertion: Assertion) -> Bool {
  match assertion {
    :dead(_) => true
    :unshared(object) => heap.is_shared(object.slot)
    :owned(object, owner) => not memory.holds(owner) or heap.reaches_around(object.slot, owner.slot)
    :at_most(of, limit) => store.instances_in(memory.occupied, memory.headers, of.number) > limit
  }
}

// The failed entries are among these, in order. They include all that are false, and none that's
// true.
pub spec fn are_judged(entries: [Entry], failed: [Entry], memory: Store, heap: Snapshot) -> Bool {
  (every at, entry in failed {
    entries.has(entry)
      and verdict(memory, heap, entry.assertion)
      and every earlier in 0..at { failed[earlier].number < entry.number }
  })
    and every entry in entries {
      not verdict(memory, heap, entry.assertion) or failed.has(entry)
    }
}

// The entry that a failure is about.
pub spec fn entry_of(failure: Failure) -> Entry {
  Entry { number: assertions.number_of(failure.id), assertion: failure.assertion }
}

spec fn reports(failure: Failure, refuted: Refuted) -> Bool {
  failure.id == refuted.entry.id()
    and failure.assertion == refuted.entry.assertion
    and failure.way == refuted.evidence.way
}

// The trails are what a failure of this assertion should have.
spec fn shows(evidence: [Trail], assertion: Assertion, trails: Trails) -> Bool {
  (every trail in evidence { trails.end_of(trail) != null }) and match assertion {
    :dead(object) => evidence is [only] and trails.end_of(only) == object.slot
    :owned(object, owner) => evidence is [only]
      and trails.end_of(only) == object.slot
      and not (trails.memory.holds(owner) and trails.objects_on(only).has(owner.slot))
    :unshared(object) => evidence is [first, second]
      and trails.end_of(first) == object.slot
      and trails.end_of(second) == object.slot
      and trails.last_reference(first) != trails.last_reference(second)
    :at_most(_, _) => true
  }
}

// Each type has a trail to each of its objects, oldest first.
spec fn lead_to_instances(by_type: InstanceTrails, trails: Trails) -> Bool {
  every number, found in by_type {
    instances = store.of_type(trails.memory.occupied, trails.memory.headers, number)
    found.size == instances.size and every at, trail in found {
      trails.end_of(trail) == instances[at] and trails.end_of(trail) != null
    }
  }
}

spec fn lead_to_visits(found: [Trail], visits: [VisitId], trails: Trails, marks: Marks) -> Bool {
  found.size == visits.size and every at, trail in found {
    trails.end_of(trail) == marks.slot_at(visits[at]) and trails.end_of(trail) != null
  }
}

spec fn are_paths_of(made: [Path], found: [Trail], trails: Trails) -> Bool {
  made.size == found.size and every at, path in made { path.is_trail(trails, found[at]) }
}

spec fn are_paths_by_type(
  shared: Map<u32, Frozen<List<Path>>>,
  by_type: InstanceTrails,
  trails: Trails,
) -> Bool {
  every number, made in shared {
    by_type.get(number) is some(found) and are_paths_of(made, found, trails)
  }
}

spec fn Checker.has_shown(self, before: Checker, assertion: Assertion, found: Evidence?) -> Bool {
  @trails.continues(before.trails)
    and if found is some(evidence) {
      shows(evidence.trails, assertion, @trails) and evidence.way == way_of(assertion, @memory)
    } else {
      true
    }
}
