// Which paths are alike. A shape says what holds an object, whichever item, link of a list or
// numbered root that may be.

part proofs/shapes

import ./number_sets { NumberSets, SetId }
import ./paths { Step, step_of, steps_to }
import ./trails { Trail, Trails, start }

// What it means for two paths to have the same shape.
pub spec fn have_same_shape(a: [Step], b: [Step]) -> Bool {
  root_pattern(a) == root_pattern(b)
    and kind_at(a, a.size - 1) == kind_at(b, b.size - 1)
    and every kind: NamedKind { has_between(a, kind) == has_between(b, kind) }
}

// The names of a step's holder's type and of its field, which is none for any item.
pub type NamedKind = (Text, Text?)

// A root has no kind.
pub spec fn kind_at(steps: [Step], at: Int) -> NamedKind? {
  holder = try steps.get(at - 1)
  step = try steps.get(at)
  if step.label is :field(name) { (holder.type_name, name) } else { (holder.type_name, none) }
}

pub spec fn has_between(steps: [Step], kind: NamedKind) -> Bool {
  any at in 1..steps.size - 1 {
    kind_at(steps, at) == kind and steps[at].type_name != steps[at - 1].type_name
  }
}

pub spec fn root_pattern(steps: [Step]) -> [u8] {
  if steps.first()?.label is :root(name) { with_zeros(name.bytes) } else { [] }
}

// Each run of ASCII digits is replaced by 0.
pub spec fn with_zeros(name: [u8]) -> [u8] {
  last = name.last() else return []
  before = with_zeros(name[..name.size - 1])
  if last is not '0'..='9' { return before + [last] }
  if name.get(name.size - 2) is '0'..='9' { before } else { before + ['0'] }
}

// Two paths of one collection have the same shape exactly when these are equal.
pub type Shape { root: u32, between: SetId, last: u32 }

Shape is Ordered

// A step's holder's type and its field. All of a type's items count as one field, after the others.
data Kind { holder: u32, field: u32 }

// The parts of shapes are known by their positions here.
type Parts {
  roots: Map<List<u8>, ()> = Map(),
  kinds: Map<Kind?, ()> = Map(),
  kind_sets: NumberSets = NumberSets.new(),
}

// Each trail has one of these shapes, and two trails only share one if their paths are alike.
pub spec fn tell_apart(shapes: [Shape], trails: Trails) -> Bool {
  every a: Trail {
    every b: Trail {
      if trails.has(a) and trails.has(b) and shapes.get(a) == shapes.get(b) {
        have_same_shape(steps_to(trails, a), steps_to(trails, b))
      }
    }
  }
}

// The shape of each trail, which comes from that of the trail that it continues. The start has no
// steps, so its entry means nothing.
pub fn shapes_of(trails: Trails) -> List<Shape> {
  proved require trails.is_finished()
  claim tell_apart(result, trails)

  var parts = Parts {}
  var shapes: List<Shape> = [Shape { root: 0, between: number_sets.empty, last: 0 }]
  for trail in start + 1..trails.count() {
    // The numbers in each shape so far still stand for that trail's root and kinds.
    invariant shapes.size == trail and parts.describe_all(shapes, trails)

    spec before = parts
    shape = parts.shape_of(trails, trail, shapes)
    proof descriptions_last(before, parts, shapes, trails)
    shapes.push(shape)
  }

  proof described_are_told_apart(parts, shapes, trails)

  shapes
}

fn Parts.shape_of(edit self, trails: Trails, trail: Trail, earlier: [Shape]) -> Shape {
  proved require trails.has(trail) and earlier.size == trail and @describe_all(earlier, trails)
  claim @continues(old self) and @describe(result, trails, trail)

  prove every number: Size {
    number_sets.empty < @kind_sets.count() and not @kind_sets.has(number_sets.empty, number)
  } by {
    number_sets.empty_has_none(@kind_sets, number)
  }

  link = trails.last_link(trail)
  last = u32(@kinds.position_or_insert(last_kind(trails, trail), ()))
  if link.previous == start {
    root = @roots.position_or_insert(without_numbers(trails.root_names[link.index]), ())
    return Shape { root: u32(root), between: number_sets.empty, last }
  }

  before = earlier[link.previous]
  if not changes_type(trails, link.previous) { return Shape { ..before, last } }
  Shape { root: before.root, between: @kind_sets.add(before.between, before.last), last }
}

// It's none if the trail is only a root.
fn last_kind(trails: Trails, trail: Trail) -> Kind? {
  proved require trails.has(trail)
  claim result == kind_of(trails, trail)

  link = trails.last_link(trail)
  if link.previous == start { return none }
  holder = trails.last_link(link.previous).type_number
  Kind { holder, field: u32(min(Int(link.index), trails.types.value_at(holder).size)) }
}

// Whether a trail's last step leads from an object to one of another type.
fn changes_type(trails: Trails, trail: Trail) -> Bool {
  proved require trails.has(trail)
  claim result == leaves_type(trails, trail)

  link = trails.last_link(trail)
  link.previous != start and trails.last_link(link.previous).type_number != link.type_number
}

fn without_numbers(name: [u8]) -> List<u8> {
  claim result == with_zeros(name)

  var pattern = List<u8>(), is_in_number = false
  for at, byte in name {
    invariant pattern == with_zeros(name[..at]) and is_in_number == (name.get(at - 1) is '0'..='9')

    if not byte.is_digit() { pattern.push(byte) } else if not is_in_number { pattern.push('0') }
    is_in_number = byte.is_digit()
  }

  pattern
}
