// Judges each assertion by what marking found, and gathers the paths for those that are false.

part proofs/checking

import parallel
import ./assertions { Assertion, Assertions, Entry }
import ./flags
import ./marking { Marks, VisitId, is_swept_by, roots_visit }
import ./messages { Messages, QuotedNames }
import ./ownership { Ownership, Route }
import ./paths { Path }
import ./private_trees { Source }
import ./reachability { Snapshot }
import ./report { Failure, Way, is_shown_in, way_of }
import ./slots { Slot, batch_size, null }
import ./store { Object, Store, Type }
import ./trails { KnownTrails, Trail, Trails }

// Why an assertion is false. A limit has no trails here, since it shares those of its type.
data Evidence { way: Way, trails: List<Trail> = [] }

data Refuted { entry: Entry, evidence: Evidence }

// The visits to the objects of each type that's over a limit, oldest first, by the type's number.
type Instances = Map<u32, List<VisitId>>

// The trails to the same objects.
type InstanceTrails = Map<u32, List<Trail>>

// One of those objects, and its type's place among the types that are over a limit.
data Instance { place: u32, visit: VisitId }

type Checker {
  memory: read Store,
  marks: read Marks,
  owners: Ownership,
  trails: Trails,
  known_by_route: List<KnownTrails> = List.filled(Route.all.size, KnownTrails.new()),
}
  claim @marks.is_indexed() and @marks.is_complete() and is_swept_by(@memory, @marks)
  claim @owners.is_of(@marks) and @trails.are_of(@marks) and identical(@trails.memory, @memory)
  claim every route: Route {
    @known_by_route.get(Int(route)) is some(known) and known.are_in(@trails, @marks, @owners, route)
  }

// The heap has to have been swept, and the assertions pruned, so that each is about a live object.
// Any that's false has to be listed.
pub fn find_failures(
  memory: Store,
  take marks: Marks,
  take owners: Ownership,
  asserted: Assertions,
  quoted_names: QuotedNames,
  collection: Size,
) -> List<Failure> {
  proved require marks.is_complete() and is_swept_by(memory, marks) and owners.has_all_of(marks)
  proved require asserted.is_in_order() and asserted.owners == marks.asserted_owners
  proved require every entry in asserted.listed {
    not entry.is_withdrawn and can_judge(memory, marks, entry.assertion)
  }

  claim are_judged(asserted.listed, result.map(failure => entry_of(failure)), memory, marks.heap)
  claim every failure in result {
    failure.id == entry_of(failure).id() and is_shown_in(failure, memory)
  }

  claim report.are_found_together(result)
  claim every failure in result { failure.way == way_of(failure.assertion, memory) }

  entries = asserted.listed[..]
  if entries.all(entry => is_kept_limit(memory, entry.assertion)) { return [] }
  instances = logged_instances(memory, edit marks, asserted.owners, entries)
  has_many_paths = instances.map((_, visits) => visits.size).sum() > memory.slot_count() / 8
  trails = Trails.new(memory, marks, collection, keeps_log: has_many_paths)
  var checker = Checker { memory, marks, owners, trails }
  refuted = checker.refute_all(entries)
  if refuted.is_empty() { return [] }
  by_type = checker.trails_to_instances(instances)
  unfinished = take checker.trails
  spec failed = refuted.map(found => found.entry)
  finished = unfinished.finish(memory, marks)
  failures = failures_of(refuted, by_type, finished, Messages { memory, quoted_names })
  prove failures.map(failure => entry_of(failure)) == failed
  failures
}

inline fn Checker.refute_all(edit self, entries: [Entry]) -> List<Refuted> {
  proved require every at, entry in entries {
    can_judge(@memory, @marks, entry.assertion)
      and is_searched(@owners, entry.assertion)
      and every earlier in 0..at { entries[earlier].number < entry.number }
  }

  claim are_judged(entries, result.map(found => found.entry), @memory, @marks.heap)

  claim every found in result { shows(found.evidence.trails, found.entry.assertion, @trails) }
  claim every found in result { found.evidence.way == way_of(found.entry.assertion, @memory) }

  var refuted = List<Refuted>()
  for at, entry in entries {
    invariant are_judged(entries[..at], refuted.map(found => found.entry), @memory, @marks.heap)

    if entries.get(at + 16)?.assertion.subject() is some(slot) { @marks.prefetch_visit_to(slot) }
    if @refute(entry.assertion) is some(evidence) { refuted.push(Refuted { entry, evidence }) }
  }

  refuted
}

inline fn failures_of(
  take refuted: List<Refuted>,
  by_type: InstanceTrails,
  trails: Frozen<Trails>,
  messages: Messages,
) -> List<Failure> {
  proved require trails.is_finished() and lead_to_instances(by_type, trails)
  proved require every found in refuted {
    shows(found.evidence.trails, found.entry.assertion, trails)
  }

  claim every failure in result { is_shown_in(failure, trails.memory) }
  claim report.are_all_in(result, trails)
  claim result.size == refuted.size
    and every at, failure in result { reports(failure, refuted[at]) }

  shared = paths_to_instances(by_type, trails)
  var failures = List<Failure>()
  for Refuted { entry, evidence } in take refuted {
    invariant report.are_all_in(failures, trails)
    invariant every failure in failures { is_shown_in(failure, trails.memory) }

    failures.push(Failure {
      id: entry.id(),
      assertion: entry.assertion,
      way: evidence.way,
      message: messages.of_failure(entry.assertion, evidence.way),
      paths: if entry.assertion is :at_most(of, _) {
        shared.get(of.number) else panic("each broken limit's instances were found")
      } else {
        paths_of(evidence.trails, trails)
      },
    })
  }

  failures
}

fn paths_to_instances(
  by_type: InstanceTrails,
  trails: Frozen<Trails>,
) -> Map<u32, Frozen<List<Path>>> {
  proved require trails.is_finished() and lead_to_instances(by_type, trails)
  claim are_paths_by_type(result, by_type, trails)

  var shared = Map<u32, Frozen<List<Path>>>()
  for number, found in by_type { shared[number] = paths_of(found, trails) }

  shared
}

inline fn paths_of(found: [Trail], trails: Frozen<Trails>) -> Frozen<List<Path>> {
  proved require trails.is_finished() and every trail in found { trails.end_of(trail) != null }
  claim are_paths_of(result, found, trails)

  Frozen.of(found.map(trail => paths.path_of(trails, trail)))
}

fn is_kept_limit(memory: Store, assertion: Assertion) -> Bool {
  assertion is :at_most(of, limit) and memory.instance_count(of) <= limit
}

fn Checker.refute(edit self, assertion: Assertion) -> Evidence? {
  proved require can_judge(@memory, @marks, assertion) and is_searched(@owners, assertion)
  claim (result is not none) == verdict(@memory, @marks.heap, assertion)
  claim @has_shown(old self, assertion, result)

  match assertion {
    :dead(object) => @refute_dead(object)
    :unshared(object) => @refute_unshared(object)
    :owned(object, owner) => @refute_owned(object, owner)
    :at_most(of, limit) => refute_at_most(@memory, of, limit)
  }
}

fn Checker.refute_dead(edit self, object: Object) -> Evidence {
  proved require can_judge(@memory, @marks, :dead(object))
  claim @has_shown(old self, :dead(object), result)

  Evidence { way: :not_dead, trails: [@trail_to(object.slot)] }
}

fn Checker.refute_unshared(edit self, object: Object) -> Evidence? {
  proved require can_judge(@memory, @marks, :unshared(object))
  claim (result is not none) == @marks.heap.is_shared(object.slot)
  claim @has_shown(old self, :unshared(object), result)

  proof marking.second_reference_means_shared(@marks, object.slot)
  proof reachability.roots_are_reached(@marks.heap)
  second = try @marks.second_references.get(object.slot)
  prove @marks.place_of(second) != @marks.first_reference(@marks.visit_of(object.slot))
  to_holder = @trail(:marked, second.holder)
  Evidence {
    way: :shared,
    trails: [@trail_to(object.slot), @trails.extend(@memory, to_holder, second.index, object.slot)],
  }
}

fn Checker.refute_owned(edit self, object: Object, owner: Object) -> Evidence? {
  proved require can_judge(@memory, @marks, :owned(object, owner))
  proved require is_searched(@owners, :owned(object, owner))
  claim (result is not none) == verdict(@memory, @marks.heap, :owned(object, owner))
  claim @has_shown(old self, :owned(object, owner), result)

  if not @memory.has(owner) {
    return Evidence { way: :outlived_owner, trails: [@trail_to(object.slot)] }
  }

  visit = @marks.visit_to(object.slot)
  route = try @owners.route_around(@marks, @marks.visit_to(owner.slot), visit)
  Evidence { way: :reached_around_owner, trails: [@trail(route, visit)] }
}

fn refute_at_most(memory: Store, of: Type, limit: Size) -> Evidence? {
  if memory.instance_count(of) <= limit { none } else { Evidence { way: :over_limit } }
}

fn Checker.trails_to_instances(edit self, instances: Instances) -> InstanceTrails {
  proved require are_logged(instances, @memory, @marks)
  claim @trails.continues(old @trails) and lead_to_instances(result, @trails)

  var by_type = InstanceTrails()
  for number, visits in instances {
    invariant @trails.continues(old @trails) and lead_to_instances(by_type, @trails)

    by_type[number] = @trails_to_all(visits)
  }

  by_type
}

inline fn Checker.trails_to_all(edit self, visits: [VisitId]) -> List<Trail> {
  proved require every visit in visits { 0 < visit < @marks.visits.size }
  claim @trails.continues(old @trails) and lead_to_visits(result, visits, @trails, @marks)

  var trails = List<Trail>()
  trails.reserve_exact(visits.size)
  for visit in visits { trails.push(@trail(:marked, visit)) }

  trails
}

// Finds the instances of the types that are over their limits, and sees that they're in the log.
inline fn logged_instances(
  memory: Store,
  edit marks: Marks,
  asserted_owners: [Slot],
  entries: [Entry],
) -> Instances {
  proved require marks.is_complete()
    and is_swept_by(memory, marks)
    and asserted_owners == marks.asserted_owners
  claim marks.is_complete() and marks.is_indexed() and (old marks.visits).is_prefix_of(marks.visits)
  claim every slot: Slot { marks.is_reached(slot) or not (old marks).is_reached(slot) }
  claim marks.regions == old marks.regions and are_logged(result, memory, marks)

  marks.index_visits()
  instances = instances_over_limits(memory, marks, entries)
  if not instances.any((_, visits) => visits.has(roots_visit)) { return instances }
  proof reachability.roots_are_reached(marks.heap)
  marks.log_private_trees(Source { cells: memory.cells, asserted_owners })
  instances_over_limits(memory, marks, entries)
}

// One pass serves every limit that's broken.
fn instances_over_limits(memory: Store, marks: Marks, entries: [Entry]) -> Instances {
  proved require marks.is_indexed()
  claim every number, visits in result {
    are_visits_to(visits, store.of_type(memory.occupied, memory.headers, number), marks)
  }

  var over_limits = Set<u32>()
  for entry in entries {
    if entry.assertion is :at_most(of, limit) and memory.instance_count(of) > limit {
      over_limits.add(of.number)
    }
  }

  var instances = Instances()
  if over_limits.is_empty() { return instances }
  numbers = over_limits.keys()
  var places = List<u32?>.filled(memory.types.size, none)
  for place, number in numbers {
    invariant are_places_of(places, numbers[..place])

    places[number] = u32(place)
  }

  objects = memory.occupied[..]
  batches = parallel.filled_by(objects.size.ceil_div(batch_size), at => {
    instances_in_batch(memory, marks, batch_of(objects, at), numbers, places)
  })

  var by_place = List.filled(numbers.size, List<VisitId>())
  for at, batch in batches {
    invariant are_visits_by_place(
      by_place,
      objects[..min(at * batch_size, objects.size)],
      numbers,
      memory,
      marks,
    )

    spec done = objects[..at * batch_size]
    spec before = by_place
    add_instances(edit by_place, batch)
    proof joined_visits(
      before,
      by_place,
      batch,
      done,
      batch_of(objects, at),
      numbers,
      memory,
      marks,
    )
    prove objects[..min((at + 1) * batch_size, objects.size)] == done + batch_of(objects, at)
  }

  for place, visits in take by_place {
    invariant every number, kept in instances {
      are_visits_to(kept, store.of_type(objects, memory.headers, number), marks)
    }

    instances[numbers[place]] = visits
  }

  instances
}

inline fn add_instances(edit by_place: [List<VisitId>], batch: [Instance]) {
  claim have_gained(by_place, old by_place, batch)

  for instance in batch { by_place[instance.place].push(instance.visit) }
}

inline fn batch_of(objects: [Slot], at: Int) -> [Slot] {
  objects[at * batch_size..min((at + 1) * batch_size, objects.size)]
}

// Finds the objects of these types. `places` gives a type's position among them.
inline fn instances_in_batch(
  memory: Store,
  marks: Marks,
  batch: [Slot],
  numbers: [u32],
  places: [u32?],
) -> List<Instance> {
  proved require marks.is_indexed() and are_places_of(places, numbers)
  claim are_instances_in(result, batch, numbers, memory, marks)

  var found = List<(u32, Slot)>()
  for at, slot in batch {
    invariant are_instances_in(
      found.map(pair => Instance { place: pair.0, visit: VisitId(marks.visit_of(pair.1)) }),
      batch[..at],
      numbers,
      memory,
      marks,
    )

    if batch.get(at + 64) is some(later) { memory.headers.prefetch(later) }
    if places[memory.type_in(slot).number] is some(place) { found.push((place, slot)) }
  }

  // This is a loop of its own, so that its waits for memory overlap.
  found.map(((place, slot)) => Instance { place, visit: marks.visit_to(slot) })
}

// The path that marking took.
fn Checker.trail_to(edit self, slot: Slot) -> Trail {
  claim @trails.continues(old @trails)
    and @trails.leads_to(result, @marks, :marked, @marks.visit_of(slot))

  @trail(:marked, @marks.visit_to(slot))
}

inline fn Checker.trail(edit self, route: Route, target: VisitId) -> Trail {
  proved require target < @marks.visits.size
  claim @trails.continues(old @trails) and @trails.leads_to(result, @marks, route, target)
  claim @trails.goes_around(result, @owners, route, target)

  prove every owner: Slot {
    if @owners.avoids(:marked, owner, target) { not @marks.path_to(target).has(owner) }
  } by {
    ownership.marked_path_avoids(@owners, @marks, owner, target)
  }

  if route is :marked and @trails.has_whole_log() { target } else { @add_trail(route, target) }
}

fn Checker.add_trail(edit self, route: Route, target: VisitId) -> Trail {
  proved require target < @marks.visits.size
  claim @trails.continues(old @trails) and @trails.leads_to(result, @marks, route, target)
  claim @trails.goes_around(result, @owners, route, target)

  @trails.add_route(@memory, @marks, @owners, route, edit @known_by_route[Int(route)], target)
}
