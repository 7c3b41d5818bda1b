// Decides which limits on instances are broken, and finds the instances of those types.

part proofs/limits

import parallel
import ./assertions { Entry }
import ./lookahead
import ./marking { Marks, VisitId, is_swept_by, not_logged }
import ./private_trees { Source }
import ./reachability
import ./slots { Slot, objects_per_batch }
import ./store { Store, Type }

// The visits to the objects of each type that's over a limit, oldest first, by the type's number.
pub type Instances = Map<u32, List<VisitId>>

// One of those objects, and its type's place among the types that are over a limit.
data Instance { place: u32, visit: VisitId }

pub fn is_broken(memory: Store, of: Type, limit: Size) -> Bool { memory.instance_count(of) > limit }

// Finds the instances of the types that are over their limits, and sees that they're in the log,
// which is where their paths come from.
pub inline fn logged_instances(
  memory: Store,
  edit marks: Marks,
  asserted_owners: [Slot],
  entries: [Entry],
) -> Instances {
  proved require marks.is_complete()
    and is_swept_by(memory, marks)
    and asserted_owners == marks.asserted_owners
  claim marks.is_complete() and marks.is_indexed() and (old marks.visits).is_prefix_of(marks.visits)
  claim every slot: Slot { marks.is_reached(slot) or not (old marks).is_reached(slot) }
  claim marks.regions == old marks.regions and are_logged(result, memory, marks)

  marks.index_visits()
  numbers = types_over_limits(memory, entries)
  if numbers.is_empty() { return Instances() }
  instances = instances_of(memory, marks, numbers)
  if not instances.any((_, visits) => visits.has(not_logged)) { return instances }

  // Some are in private trees, which marking left out of the log. Logging those takes a second scan
  // of them all, so it waits until a search has shown the need. Then the search is made again.
  proof reachability.roots_are_reached(marks.heap)
  marks.log_private_trees(Source { cells: memory.cells, asserted_owners })
  instances_of(memory, marks, numbers)
}

// The number of each type that has a broken limit, just once.
fn types_over_limits(memory: Store, entries: [Entry]) -> List<u32> {
  claim are_distinct(result)

  var numbers = Set<u32>()
  for entry in entries {
    if entry.assertion is :at_most(of, limit) and is_broken(memory, of, limit) {
      numbers.add(of.number)
    }
  }

  numbers.keys()
}

// One pass over the heap serves all of these types. An instance's visit may be `not_logged`.
fn instances_of(memory: Store, marks: Marks, numbers: [u32]) -> Instances {
  proved require marks.is_indexed() and are_distinct(numbers)
  claim every number, visits in result {
    are_visits_to(visits, store.of_type(memory.occupied, memory.headers, number), marks)
  }

  var places = List<u32?>.filled(memory.types.size, none)
  for place, number in numbers {
    invariant are_places_of(places, numbers[..place])

    places[number] = u32(place)
  }

  objects = memory.occupied[..]
  batches = parallel.filled_by(objects.size.ceil_div(objects_per_batch), at => {
    instances_in_batch(memory, marks, batch_of(objects, at), numbers, places)
  })

  var by_place = List.filled(numbers.size, List<VisitId>())
  for at, batch in batches {
    invariant are_visits_by_place(
      by_place,
      objects[..min(at * objects_per_batch, objects.size)],
      numbers,
      memory,
      marks,
    )

    spec done = objects[..at * objects_per_batch]
    spec before = by_place
    add_instances(edit by_place, batch)
    proof joined_visits(
      before,
      by_place,
      batch,
      done,
      batch_of(objects, at),
      numbers,
      memory,
      marks,
    )
    prove objects[..min((at + 1) * objects_per_batch, objects.size)] == done + batch_of(objects, at)
  }

  var instances = Instances()
  for place, visits in take by_place {
    invariant every number, kept in instances {
      are_visits_to(kept, store.of_type(objects, memory.headers, number), marks)
    }

    instances[numbers[place]] = visits
  }

  instances
}

inline fn add_instances(edit by_place: [List<VisitId>], batch: [Instance]) {
  claim have_gained(by_place, old by_place, batch)

  for instance in batch { by_place[instance.place].push(instance.visit) }
}

inline fn batch_of(objects: [Slot], at: Int) -> [Slot] {
  objects[at * objects_per_batch..min((at + 1) * objects_per_batch, objects.size)]
}

// Finds the objects of these types. `places` gives a type's position among them.
inline fn instances_in_batch(
  memory: Store,
  marks: Marks,
  batch: [Slot],
  numbers: [u32],
  places: [u32?],
) -> List<Instance> {
  proved require marks.is_indexed() and are_places_of(places, numbers)
  claim are_instances_in(result, batch, numbers, memory, marks)

  var found = List<(u32, Slot)>()
  for at, slot in batch {
    invariant are_instances_in(
      found.map(pair => Instance { place: pair.0, visit: VisitId(marks.visit_of(pair.1)) }),
      batch[..at],
      numbers,
      memory,
      marks,
    )

    if batch.get(at + lookahead.searched_objects) is some(later) { memory.headers.prefetch(later) }
    if places[memory.type_in(slot).number] is some(place) { found.push((place, slot)) }
  }

  // This is a loop of its own, so that its waits for memory overlap.
  found.map(((place, slot)) => Instance { place, visit: marks.visit_to(slot) })
}
