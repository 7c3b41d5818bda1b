// Judges each assertion by what marking found, and gathers the paths for those that are false.

part proofs/checking

import ./assertions { Assertion, Assertions, Entry }
import ./flags
import ./limits { Instances }
import ./lookahead
import ./marking { Marks, VisitId, is_swept_by }
import ./messages { Messages, QuotedNames }
import ./ownership { Ownership, Route, marked_path_avoids }
import ./paths { Path }
import ./reachability { Snapshot }
import ./report { Failure, Way, is_shown_in, way_of }
import ./slots { Slot, null }
import ./store { Object, Store }
import ./trails { KnownTrails, Trail, Trails }

// Why an assertion is false. A limit has no trails here, since it shares those of its type.
data Evidence { way: Way, trails: List<Trail> = [] }

data Refuted { entry: Entry, evidence: Evidence, message: Text }

// The trails to the objects of each type that's over a limit, oldest first, by the type's number.
type InstanceTrails = Map<u32, List<Trail>>

type Checker {
  memory: read Store,
  marks: read Marks,
  ownership: Ownership,
  trails: Trails,
  known_by_route: List<KnownTrails> = List.filled(Route.all.size, KnownTrails.new()),
}
  claim @marks.is_indexed() and @marks.is_complete() and is_swept_by(@memory, @marks)
  claim @ownership.is_of(@marks) and @trails.are_of(@marks) and identical(@trails.memory, @memory)
  claim every route: Route {
    @known_by_route.get(Int(route)) is some(known)
      and known.are_in(@trails, @marks, @ownership, route)
  }

// The heap has to have been swept, and the assertions pruned, so that each is about a live object.
// Any that's false has to be listed.
pub fn find_failures(
  memory: Store,
  take marks: Marks,
  take ownership: Ownership,
  asserted: Assertions,
  quoted_names: QuotedNames,
  collection: Size,
) -> List<Failure> {
  proved require marks.is_complete() and is_swept_by(memory, marks) and ownership.has_all_of(marks)
  proved require asserted.is_in_order() and asserted.owner_by_slot == marks.asserted_owners
  proved require every entry in asserted.listed {
    not entry.is_withdrawn and can_judge(memory, marks, entry.assertion)
  }

  claim are_judged(asserted.listed, result.map(failure => entry_of(failure)), memory, marks.heap)
  claim every failure in result {
    failure.id == entry_of(failure).id() and is_shown_in(failure, memory)
  }

  claim report.are_found_together(result)
  claim every failure in result { failure.way == way_of(failure.assertion, memory) }

  entries = asserted.listed[..]
  if entries.all(entry => is_kept_limit(memory, entry.assertion)) { return [] }
  instances = limits.logged_instances(memory, edit marks, asserted.owner_by_slot, entries)
  trails = Trails.new(memory, marks, collection, keeps_log: is_worth_keeping_log(memory, instances))
  var checker = Checker { memory, marks, ownership, trails }
  refuted = checker.refute_all(entries, Messages { memory, quoted_names })
  if refuted.is_empty() { return [] }
  by_type = checker.trails_by_type(instances)
  unfinished = take checker.trails
  spec failed = refuted.map(found => found.entry)
  failures = failures_of(refuted, by_type, unfinished.finish(memory, marks))
  prove failures.map(failure => entry_of(failure)) == failed
  failures
}

// Once there's a path for more than one slot in this many, it's quicker to keep marking's whole log
// than to copy their links out of it.
const slots_per_path_to_keep_log = 8

fn is_worth_keeping_log(memory: Store, instances: Instances) -> Bool {
  path_count = instances.map((_, visits) => visits.size).sum()
  path_count > memory.slot_count() / slots_per_path_to_keep_log
}

inline fn Checker.refute_all(edit self, entries: [Entry], messages: Messages) -> List<Refuted> {
  proved require every at, entry in entries {
    can_judge(@memory, @marks, entry.assertion)
      and is_searched(@ownership, entry.assertion)
      and every earlier in 0..at { entries[earlier].number < entry.number }
  }

  claim are_judged(entries, result.map(found => found.entry), @memory, @marks.heap)

  claim every found in result { shows(found.evidence.trails, found.entry.assertion, @trails) }
  claim every found in result { found.evidence.way == way_of(found.entry.assertion, @memory) }

  var refuted = List<Refuted>()
  for at, entry in entries {
    invariant are_judged(entries[..at], refuted.map(found => found.entry), @memory, @marks.heap)

    if entries.get(at + lookahead.judged_assertions)?.assertion.subject() is some(slot) {
      @marks.prefetch_visit_to(slot)
    }

    evidence = @refute(entry.assertion) else continue

    // It's written now, while its objects' headers are still in the cache.
    message = messages.of_failure(entry.assertion, evidence.way)
    refuted.push(Refuted { entry, evidence, message })
  }

  refuted
}

inline fn failures_of(
  take refuted: List<Refuted>,
  by_type: InstanceTrails,
  trails: Frozen<Trails>,
) -> List<Failure> {
  proved require trails.is_finished() and lead_to_instances(by_type, trails)
  proved require every found in refuted {
    shows(found.evidence.trails, found.entry.assertion, trails)
  }

  claim every failure in result { is_shown_in(failure, trails.memory) }
  claim report.are_all_in(result, trails)
  claim result.size == refuted.size
    and every at, failure in result { reports(failure, refuted[at]) }

  shared = paths_to_instances(by_type, trails)
  var failures = List<Failure>()
  for Refuted { entry, evidence, message } in take refuted {
    invariant report.are_all_in(failures, trails)
    invariant every failure in failures { is_shown_in(failure, trails.memory) }

    failures.push(Failure {
      id: entry.id(),
      assertion: entry.assertion,
      way: evidence.way,
      message,
      paths: if entry.assertion is :at_most(of, _) {
        shared.get(of.number) else panic("each broken limit's instances were found")
      } else {
        paths_of(evidence.trails, trails)
      },
    })
  }

  failures
}

fn paths_to_instances(
  by_type: InstanceTrails,
  trails: Frozen<Trails>,
) -> Map<u32, Frozen<List<Path>>> {
  proved require trails.is_finished() and lead_to_instances(by_type, trails)
  claim are_paths_by_type(result, by_type, trails)

  var shared = Map<u32, Frozen<List<Path>>>()
  for number, found in by_type { shared[number] = paths_of(found, trails) }

  shared
}

inline fn paths_of(found: [Trail], trails: Frozen<Trails>) -> Frozen<List<Path>> {
  proved require trails.is_finished() and every trail in found { trails.end_of(trail) != null }
  claim are_paths_of(result, found, trails)

  Frozen.of(found.map(trail => paths.path_of(trails, trail)))
}

fn is_kept_limit(memory: Store, assertion: Assertion) -> Bool {
  assertion is :at_most(of, limit) and not limits.is_broken(memory, of, limit)
}

fn Checker.refute(edit self, assertion: Assertion) -> Evidence? {
  proved require can_judge(@memory, @marks, assertion) and is_searched(@ownership, assertion)
  claim (result is not none) == verdict(@memory, @marks.heap, assertion)
  claim @has_shown(old self, assertion, result)

  match assertion {
    :dead(object) => @refute_dead(object)
    :unshared(object) => @refute_unshared(object)
    :owned(object, owner) => @refute_owned(object, owner)
    :at_most(of, limit) => if limits.is_broken(@memory, of, limit) {
      Evidence { way: :over_limit }
    } else {
      none
    }
  }
}

fn Checker.refute_dead(edit self, object: Object) -> Evidence {
  proved require can_judge(@memory, @marks, :dead(object))
  claim @has_shown(old self, :dead(object), result)

  Evidence { way: :not_dead, trails: [@marked_trail(object.slot)] }
}

fn Checker.refute_unshared(edit self, object: Object) -> Evidence? {
  proved require can_judge(@memory, @marks, :unshared(object))
  claim (result is not none) == @marks.heap.is_shared(object.slot)
  claim @has_shown(old self, :unshared(object), result)

  proof marking.second_reference_means_shared(@marks, object.slot)
  proof reachability.roots_are_reached(@marks.heap)
  second = try @marks.second_references.get(object.slot)
  prove @marks.place_of(second) != @marks.first_reference(@marks.visit_of(object.slot))
  to_holder = @trail_along(:marked, second.holder)
  Evidence {
    way: :shared,
    trails: [
      @marked_trail(object.slot),
      @trails.extend(@memory, to_holder, second.index, object.slot),
    ],
  }
}

fn Checker.refute_owned(edit self, object: Object, owner: Object) -> Evidence? {
  proved require can_judge(@memory, @marks, :owned(object, owner))
  proved require is_searched(@ownership, :owned(object, owner))
  claim (result is not none) == verdict(@memory, @marks.heap, :owned(object, owner))
  claim @has_shown(old self, :owned(object, owner), result)

  if not @memory.has(owner) {
    return Evidence { way: :outlived_owner, trails: [@marked_trail(object.slot)] }
  }

  visit = @marks.visit_to(object.slot)
  route = try @ownership.route_around(@marks, @marks.visit_to(owner.slot), visit)
  Evidence { way: :reached_around_owner, trails: [@trail_along(route, visit)] }
}

fn Checker.trails_by_type(edit self, instances: Instances) -> InstanceTrails {
  proved require limits.are_logged(instances, @memory, @marks)
  claim @trails.continues(old @trails) and lead_to_instances(result, @trails)

  var by_type = InstanceTrails()
  for number, visits in instances {
    invariant @trails.continues(old @trails) and lead_to_instances(by_type, @trails)

    by_type[number] = @trails_for_one_type(visits)
  }

  by_type
}

inline fn Checker.trails_for_one_type(edit self, visits: [VisitId]) -> List<Trail> {
  proved require every visit in visits { 0 < visit < @marks.visits.size }
  claim @trails.continues(old @trails) and lead_to_visits(result, visits, @trails, @marks)

  var trails = List<Trail>()
  trails.reserve_exact(visits.size)
  for visit in visits { trails.push(@trail_along(:marked, visit)) }

  trails
}

// The path that marking took to an object.
fn Checker.marked_trail(edit self, slot: Slot) -> Trail {
  claim @trails.continues(old @trails)
    and @trails.leads_to(result, @marks, :marked, @marks.visit_of(slot))

  @trail_along(:marked, @marks.visit_to(slot))
}

// The path that any route takes. If the log is kept, marking's own paths are trails already.
inline fn Checker.trail_along(edit self, route: Route, target: VisitId) -> Trail {
  proved require target < @marks.visits.size
  claim @trails.continues(old @trails) and @trails.leads_to(result, @marks, route, target)
  claim @trails.goes_around(result, @ownership, route, target)

  prove every owner: Slot {
    if @ownership.avoids(:marked, owner, target) { not @marks.path_to(target).has(owner) }
  } by {
    marked_path_avoids(@ownership, @marks, owner, target)
  }

  if route is :marked and @trails.has_whole_log() { target } else { @store_links(route, target) }
}

// Stores those steps of the route's path that no earlier trail has.
fn Checker.store_links(edit self, route: Route, target: VisitId) -> Trail {
  proved require target < @marks.visits.size
  claim @trails.continues(old @trails) and @trails.leads_to(result, @marks, route, target)
  claim @trails.goes_around(result, @ownership, route, target)

  @trails.add_route(@memory, @marks, @ownership, route, edit @known_by_route[Int(route)], target)
}
