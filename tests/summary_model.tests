// Compares a summary with a slow, plain one, which is written from NOTES.md's words. That spells
// out each path's steps, and compares failures two at a time.

import heapcheck { Failure, Group, Object, ObjectHeap, Path, Report, Step }
import random { Rng }
import ./helpers { pick }

// A holder's type, and its field, or none for an item.
type Kind = (Text, Text?)

fn kind_at(steps: [Step], at: Int) -> Kind? {
  match steps[at].label {
    :root(_) => none
    :field(name) => (steps[at - 1].type_name, name)
    :item(_) => (steps[at - 1].type_name, none)
  }
}

data Shape { root: List<u8>, last: Kind?, between: Set<Kind> }

fn shape_of(path: Path) -> Shape {
  steps = path.steps()
  :root(name) = steps[0].label else panic("a path starts at a root")
  var shape = Shape { root: [], last: kind_at(steps, steps.size - 1), between: Set() }
  for run in name.bytes.chunks_by(byte => byte.is_digit()) {
    if run[0].is_digit() { shape.root.push('0') } else { shape.root.extend(run) }
  }

  for at in 1..steps.size - 1 {
    if steps[at].type_name != steps[at - 1].type_name and kind_at(steps, at) is some(kind) {
      shape.between.add(kind)
    }
  }

  shape
}

fn type_of(failure: Failure) -> Text? { failure.paths[0].steps().last()?.type_name }

fn are_alike(a: Failure, b: Failure) -> Bool {
  if a.way != b.way or type_of(a) != type_of(b) { return false }
  if a.assertion is :at_most(_, _) { return true }
  shapes = a.paths.map(shape_of)
  shapes == b.paths.map(shape_of) or shapes.reversed() == b.paths.map(shape_of)
}

// The failure that this one is behind.
fn leader_of(failure: Failure, report: Report) -> Failure? {
  if failure.assertion is not :dead(_) { return none }
  steps = failure.paths[0].steps()
  for step in steps[..steps.size - 1] {
    for other in report.failures {
      if other.assertion == :dead(step.object) { return other }
    }
  }

  none
}

fn divided(paths: [Path]) -> List<List<Path>> {
  var parts = List<List<Path>>()
  for path in paths {
    found = parts.find_where(part => shape_of(part[0]) == shape_of(path))
    if found is some(at) { parts[at].push(path) } else { parts.push([path]) }
  }

  parts.sorted_by(part => -part.size)
}

fn plain_groups(report: Report) -> List<Group> {
  var groups = List<Group>()
  for failure in report.failures {
    if leader_of(failure, report) is not none { continue }
    if groups.find_where(group => are_alike(group.failures[0], failure)) is some(at) {
      groups[at].failures.push(failure)
    } else {
      shapes = if failure.assertion is :at_most(_, _) { divided(failure.paths) } else { [] }
      groups.push(Group { failures: [failure], behind: [], shapes })
    }
  }

  for failure in report.failures {
    leader = leader_of(failure, report) else continue
    for edit group in groups {
      if group.failures.any(own => own.id == leader.id) { group.behind.push(failure) }
    }
  }

  groups.sorted_by(group => -(group.failures.size + group.behind.size))
}

fn expect_plain_groups(report: Report) {
  groups = report.summary().groups
  expected = plain_groups(report)
  expect groups.size == expected.size
  for at, group in groups {
    expect group.failures.map(own => own.id) == expected[at].failures.map(own => own.id)
    expect group.behind.map(other => other.id) == expected[at].behind.map(other => other.id)
    expect instances_in(group) == instances_in(expected[at])
  }
}

fn instances_in(group: Group) -> List<List<(Object, Text)>> {
  group.shapes.map(alike => alike.map(path => (path.object(), "{path}")))
}

// Has a root or one of these objects refer to the target, if the place that it picks is empty.
fn hold(edit heap: ObjectHeap, edit rng: Rng, holders: [Object], target: Object) -> ignorable Bool {
  if holders.is_empty() or rng.chance(0.1) {
    root = pick(edit rng, ["a", "a1", "a23", "a4b5", "a66b0", "b{holders.size}"])
    if heap.root(root) is not none { return false }
    heap.set_root(root, target)
    return true
  }

  holder = pick(edit rng, holders)
  if rng.chance(0.4) {
    field = heap.field(heap.type_of(holder), pick(edit rng, ["x", "y"])) catch _ { return false }
    if heap.get(holder, field) is not none { return false }
    heap.set(holder, field, target)
  } else {
    index = rng.below(heap.item_count(holder))
    if heap.item(holder, index) is not none { return false }
    heap.set_item(holder, index, target)
  }

  true
}

// It has few types and names, so that many paths are alike, and many others nearly so.
fn random_report(edit rng: Rng) -> Report {
  var heap = ObjectHeap.new(), objects = List<Object>()
  all_types = [
    heap.define_type("A", ["x"]),
    heap.define_type("B", []),
    heap.define_type("C", ["y", "x"]),
  ]
  types = all_types[..rng.between(1, 3)]
  garbage = heap.allocate(types[0])
  spread = pick(edit rng, [2, 5, 60])
  for _ in 0..rng.between(2, 60) {
    object = heap.allocate(pick(edit rng, types), items: 3)
    while not hold(edit heap, edit rng, objects.last_items(spread), object) {}
    objects.push(object)
  }

  for _ in 0..rng.below(2 * objects.size) {
    hold(edit heap, edit rng, objects, pick(edit rng, objects))
  }

  for _ in 0..rng.below(60) {
    object = pick(edit rng, objects)
    owner = pick(edit rng, objects)
    match rng.below(20) {
      0 => heap.assert_at_most(rng.below(5), of: pick(edit rng, types))
      1..=5 => heap.assert_dead(object)
      6 | 7 => heap.assert_owned(object, owner: garbage)
      8..=11 if object != owner => heap.assert_owned(object, owner)
      else => heap.assert_unshared(object)
    }
  }

  heap.collect()
}

test "a summary has the plain one's groups" (seed: u64) {
  var rng = random.new(seed)
  expect_plain_groups(random_report(edit rng))
}

test "so does that of a report whose failures have been thinned and reordered" (seed: u64) {
  var rng = random.new(seed), report = random_report(edit rng)
  rng.shuffle(edit report.failures)
  report.failures.truncate(report.failures.size * 2 / 3)
  expect_plain_groups(report)
}
