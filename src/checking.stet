// Judges each assertion by what marking found, and gathers the paths for those that are false.

part proofs/checking

import parallel
import ./assertions { Assertion, Assertions, Entry }
import ./flags
import ./marking { Marks, VisitId, roots_visit }
import ./ownership { Ownership, Route }
import ./paths { KnownTrails, Trail, Trails }
import ./private_trees { Source }
import ./reachability { Snapshot }
import ./report { Failure }
import ./slots { Slot, batch_size, null }
import ./store { Object, Store, Type }

// Why an assertion is false.
data Evidence { message: Text, trails: List<Trail> }

data Refuted { entry: Entry, evidence: Evidence }

// The visits to the objects of each type that's over a limit, oldest first, by the type's number.
type Instances = Map<u32, List<VisitId>>

type Checker {
  memory: read Store,
  marks: read Marks,
  owners: Ownership,
  trails: Trails,
  known_by_route: List<KnownTrails> = List.filled(Route.all.size, KnownTrails.new()),
  instances: read Instances,
}
  claim @marks.is_indexed() and @marks.is_complete() and is_swept_by(@memory, @marks)

// The heap has to have been swept, and the assertions pruned, so that each is about a live object.
// Any that's false has to be listed.
pub fn find_failures(
  memory: Store,
  take marks: Marks,
  take owners: Ownership,
  asserted: Assertions,
) -> List<Failure> {
  proved require marks.is_complete() and is_swept_by(memory, marks)
  proved require asserted.is_in_order() and asserted.owners == marks.asserted_owners
  proved require every entry in asserted.listed {
    not entry.is_withdrawn and can_judge(memory, marks, entry.assertion)
  }

  claim are_judged(asserted.listed, result.map(failure => entry_of(failure)), memory, marks.heap)
  claim every failure in result { failure.id == entry_of(failure).id() }

  entries = asserted.listed[..]
  if entries.all(entry => is_kept_limit(memory, entry.assertion)) { return [] }
  marks.index_visits()
  var instances = instances_over_limits(memory, marks, entries)
  if instances.any((_, visits) => visits.has(roots_visit)) {
    marks.log_private_trees(Source { cells: memory.cells, asserted_owners: asserted.owners })
    instances = instances_over_limits(memory, marks, entries)
  }

  has_many_paths = instances.map((_, visits) => visits.size).sum() > memory.slot_count() / 8
  trails = if has_many_paths { Trails.with_whole_log(marks) } else { Trails.new() }
  var checker = Checker { memory, marks, owners, instances, trails }
  refuted = checker.refute_all(entries)
  if refuted.is_empty() { return [] }
  unfinished = take checker.trails
  failures_of(refuted, unfinished.finish(memory, marks))
}

inline fn Checker.refute_all(edit self, entries: [Entry]) -> List<Refuted> {
  proved require every at, entry in entries {
    can_judge(@memory, @marks, entry.assertion)
      and every earlier in 0..at { entries[earlier].number < entry.number }
  }

  claim are_judged(entries, result.map(found => found.entry), @memory, @marks.heap)

  var refuted = List<Refuted>()
  for at, entry in entries {
    invariant are_judged(entries[..at], refuted.map(found => found.entry), @memory, @marks.heap)

    if entries.get(at + 16)?.assertion.subject() is some(slot) { @marks.prefetch_visit_to(slot) }
    if @refute(entry.assertion) is some(evidence) { refuted.push(Refuted { entry, evidence }) }
  }

  refuted
}

inline fn failures_of(take refuted: List<Refuted>, trails: Frozen<Trails>) -> List<Failure> {
  claim result.size == refuted.size
    and every at, failure in result { reports(failure, refuted[at]) }

  var failures = List<Failure>()
  for at, Refuted { entry, evidence } in take refuted {
    invariant failures.size == at
      and every earlier, failure in failures { reports(failure, (old refuted)[earlier]) }

    failures.push(Failure {
      id: entry.id(),
      assertion: entry.assertion,
      message: evidence.message,
      paths: evidence.trails.map(trail => paths.path_of(trails, trail)),
    })
  }

  failures
}

fn is_kept_limit(memory: Store, assertion: Assertion) -> Bool {
  assertion is :at_most(of, limit) and memory.instance_count(of) <= limit
}

fn Checker.refute(edit self, assertion: Assertion) -> Evidence? {
  proved require can_judge(@memory, @marks, assertion)
  claim if verdict(@memory, @marks.heap, assertion) is some(is_false) {
    (result is not none) == is_false
  }

  match assertion {
    :dead(object) => @refute_dead(object)
    :unshared(object) => @refute_unshared(object)
    :owned(object, owner) => @refute_owned(object, owner)
    :at_most(of, limit) => @refute_at_most(of, limit)
  }
}

fn Checker.refute_dead(edit self, object: Object) -> Evidence {
  Evidence {
    message: "{@memory.describe(object)} should be dead, but is still reachable",
    trails: [@trail_to(object.slot)],
  }
}

fn Checker.refute_unshared(edit self, object: Object) -> Evidence? {
  proved require can_judge(@memory, @marks, :unshared(object))
  claim (result is not none) == @marks.heap.is_shared(object.slot)

  proof marking.second_reference_means_shared(@marks, object.slot)
  second = try @marks.second_references.get(object.slot)
  to_holder = @trail(:marked, second.holder)
  Evidence {
    message: "{@memory.describe(object)} should have one reference to it, but has at least two",
    trails: [@trail_to(object.slot), @trails.extend(@memory, to_holder, second.index, object.slot)],
  }
}

fn Checker.refute_owned(edit self, object: Object, owner: Object) -> Evidence? {
  claim result is not none or @memory.holds(owner)

  if not @memory.has(owner) {
    return Evidence {
      message: "{@memory.describe(object)} has outlived its owner",
      trails: [@trail_to(object.slot)],
    }
  }

  visit = @marks.visit_to(object.slot)
  route = try @owners.route_around(@marks, @marks.visit_to(owner.slot), visit)
  owner_name = @memory.describe(owner)
  Evidence {
    message: "{@memory.describe(object)} can be reached without passing its owner, {owner_name}",
    trails: [@trail(route, visit)],
  }
}

fn Checker.refute_at_most(edit self, of: Type, limit: Size) -> Evidence? {
  claim (result is not none) == verdict(@memory, @marks.heap, :at_most(of, limit))

  count = @memory.instance_count(of)
  if count <= limit { return none }

  instances = @instances.get(of.number) else panic("each broken limit's instances were found")
  trails = instances.map(visit => @trail(:marked, visit))
  allowed = limit.with_noun("instance", "instances")
  Evidence {
    message: "{@memory.type_name(of)} should have at most {allowed}, but has {count}",
    trails,
  }
}

// One pass serves every limit that's broken.
fn instances_over_limits(memory: Store, marks: Marks, entries: [Entry]) -> Instances {
  proved require marks.is_indexed()

  var numbers = Set<u32>()
  for entry in entries {
    if entry.assertion is :at_most(of, limit) and memory.instance_count(of) > limit {
      numbers.add(of.number)
    }
  }

  var instances = Instances()
  if numbers.is_empty() { return instances }
  var places = List<u32?>.filled(memory.types.size, none)
  for number in numbers {
    places[number] = u32(instances.size)
    instances[number] = []
  }

  batches = parallel.map(memory.occupied.chunks(batch_size).list(), batch => {
    var found = List.filled(numbers.size, List<Slot>())
    for at, slot in batch {
      if batch.get(at + 64) is some(later) { memory.headers.prefetch(later) }
      if places[memory.type_in(slot).number] is some(place) { found[place].push(slot) }
    }

    found.map(of_type => of_type.map(slot => marks.visit_to(slot)))
  })

  for batch in batches {
    for place, visits in batch { instances.value_at(place).extend(visits) }
  }

  instances
}

// The path that marking took.
fn Checker.trail_to(edit self, slot: Slot) -> Trail { @trail(:marked, @marks.visit_to(slot)) }

inline fn Checker.trail(edit self, route: Route, target: VisitId) -> Trail {
  if route is :marked and @trails.has_whole_log() { target } else { @add_trail(route, target) }
}

fn Checker.add_trail(edit self, route: Route, target: VisitId) -> Trail {
  edit known = @known_by_route[Int(route)]
  @trails.add_tree_path(@memory, @marks, edit known, target, visit => {
    @owners.via(@marks, route, visit)
  })
}
