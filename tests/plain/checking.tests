// Judges each assertion by what marking found, and gathers the paths for those that are false.

import ./assertions { Assertion, Entry }
import ./marking { Marks }
import ./ownership { Ownership, Route }
import ./paths { KnownTrails, Trail, Trails }
import ./report { Failure }
import ./store { Object, Slot, Store, Type }

// Why an assertion is false.
data Evidence { message: Text, trails: List<Trail> }

type Checker {
  memory: read Store,
  marks: read Marks,
  owners: read Ownership,
  trails: Trails = Trails.new(),
  known_by_route: List<KnownTrails> = List.filled(Route.all.size, KnownTrails.new()),
  // Each type's objects, by its number. It's empty until a limit is broken.
  instances: List<List<Slot>> = [],
}

// Tells marking what to look out for.
pub fn prepare(edit marks: Marks, memory: Store, entries: [Entry]) {
  for entry in entries {
    if entry.is_withdrawn { continue }
    match entry.assertion {
      :unshared(object) => marks.watch_for_sharing(object.slot)
      // A freed owner's slot may belong to another object by now.
      :owned(_, owner) => if memory.has(owner) { marks.watch_as_owner(owner.slot) }
      :dead(_) | :at_most(_, _) => {}
    }
  }
}

// The heap has to have been swept, and the entries pruned, so that each is about a live object.
pub fn find_failures(
  memory: Store,
  marks: Marks,
  owners: Ownership,
  entries: [Entry],
) -> List<Failure> {
  var checker = Checker { memory, marks, owners }, refuted = List<(Entry, Evidence)>()
  for at, entry in entries {
    if checker.refute(entry.assertion) is some(evidence) { refuted.push((entry, evidence)) }
  }

  trails = Frozen.of(take checker.trails)
  var failures = List<Failure>()
  for (entry, evidence) in take refuted {
    failures.push(Failure {
      id: entry.id,
      assertion: entry.assertion,
      message: evidence.message,
      paths: evidence.trails.map(trail => paths.path_of(trails, trail)),
    })
  }

  failures
}

fn Checker.refute(edit self, assertion: Assertion) -> Evidence? {
  match assertion {
    :dead(object) => @refute_dead(object)
    :unshared(object) => @refute_unshared(object)
    :owned(object, owner) => @refute_owned(object, owner)
    :at_most(of, limit) => @refute_at_most(of, limit)
  }
}

fn Checker.refute_dead(edit self, object: Object) -> Evidence {
  Evidence {
    message: "{@memory.describe(object)} should be dead, but is still reachable",
    trails: [@trail(:marked, object.slot)],
  }
}

fn Checker.refute_unshared(edit self, object: Object) -> Evidence? {
  second = try @marks.second_reference(object.slot)
  to_holder = @trail(:marked, second.holder)
  Evidence {
    message: "{@memory.describe(object)} should have one reference to it, but has at least two",
    trails: [
      @trail(:marked, object.slot),
      @trails.extend(@memory, to_holder, second.index, object.slot),
    ],
  }
}

fn Checker.refute_owned(edit self, object: Object, owner: Object) -> Evidence? {
  if not @memory.has(owner) {
    return Evidence {
      message: "{@memory.describe(object)} has outlived its owner",
      trails: [@trail(:marked, object.slot)],
    }
  }

  route = try @owners.route_around(@marks, owner.slot, object.slot)
  owner_name = @memory.describe(owner)
  Evidence {
    message: "{@memory.describe(object)} can be reached without passing its owner, {owner_name}",
    trails: [@trail(route, object.slot)],
  }
}

fn Checker.refute_at_most(edit self, of: Type, limit: Size) -> Evidence? {
  count = @memory.instance_count(of)
  if count <= limit { return none }
  if @instances.is_empty() { @instances = instances_by_type(@memory) }

  var trails = List<Trail>()
  for slot in copy @instances[of.number] { trails.push(@trail(:marked, slot)) }
  name = store.spelled(@memory.type_name(of))
  allowed = if limit == 1 { "1 instance" } else { "{limit} instances" }
  Evidence { message: "{name} should have at most {allowed}, but has {count}", trails }
}

// One pass serves every limit that's broken.
fn instances_by_type(memory: Store) -> List<List<Slot>> {
  var instances = List.filled(memory.types.size, List<Slot>())
  for slot in memory.occupied { instances[memory.type_in(slot).number].push(slot) }
  instances
}

fn Checker.trail(edit self, route: Route, target: Slot) -> Trail {
  edit known = @known_by_route[Int(route)]
  @trails.add_tree_path(@memory, edit known, target, slot => @owners.via(@marks, route, slot))
}
