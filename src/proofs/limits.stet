part of limits

spec fn are_distinct(numbers: [u32]) -> Bool {
  every later in 0..numbers.size {
    every earlier in 0..later { numbers[earlier] != numbers[later] }
  }
}

spec fn are_visits_to(visits: [VisitId], objects: [Slot], marks: Marks) -> Bool {
  visits.size == objects.size and every at, visit in visits { visit == marks.visit_of(objects[at]) }
}

// Each type has the visits to all of its objects.
pub spec fn are_logged(instances: Instances, memory: Store, marks: Marks) -> Bool {
  every number, visits in instances {
    are_visits_to(visits, store.of_type(memory.occupied, memory.headers, number), marks)
      and every visit in visits { 0 < visit < marks.visits.size }
  }
}

spec fn visits_at(found: [Instance], place: Int) -> [VisitId] {
  found.filter(instance => instance.place == place).map(instance => instance.visit)
}

// It has the visits to each of these types' objects in the batch.
spec fn are_instances_in(
  found: [Instance],
  batch: [Slot],
  numbers: [u32],
  memory: Store,
  marks: Marks,
) -> Bool {
  every place, number in numbers {
    are_visits_to(visits_at(found, place), store.of_type(batch, memory.headers, number), marks)
  }
}

// Each of these types has a list of the visits to its objects.
spec fn are_visits_by_place(
  by_place: [List<VisitId>],
  objects: [Slot],
  numbers: [u32],
  memory: Store,
  marks: Marks,
) -> Bool {
  by_place.size == numbers.size and every place, visits in by_place {
    are_visits_to(visits, store.of_type(objects, memory.headers, numbers[place]), marks)
  }
}

spec fn have_gained(by_place: [List<VisitId>], before: [List<VisitId>], found: [Instance]) -> Bool {
  by_place.size == before.size
    and every place, visits in by_place { visits == before[place] + visits_at(found, place) }
}

// The places say where each of these numbers is, and have no others.
spec fn are_places_of(places: [u32?], numbers: [u32]) -> Bool {
  (every place, number in numbers { places.get(number) is some(some(found)) and found == place })
    and every number, place in places {
      if place is some(found) { numbers.get(found) == number }
    }
}

proof fn joined_visits(
  before: [List<VisitId>],
  after: [List<VisitId>],
  found: [Instance],
  done: [Slot],
  batch: [Slot],
  numbers: [u32],
  memory: Store,
  marks: Marks,
) {
  require are_visits_by_place(before, done, numbers, memory, marks)
  require are_instances_in(found, batch, numbers, memory, marks), have_gained(after, before, found)
  claim are_visits_by_place(after, done + batch, numbers, memory, marks)
}
