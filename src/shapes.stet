// Which paths are alike. A shape says what holds an object, whichever item, link of a list or
// numbered root that may be.

import ./number_sets { NumberSets, SetId }
import ./paths { Trail, Trails, start }

// Two paths of one collection have the same shape exactly when these are equal.
pub type Shape { root: u32, between: SetId, last: u32 }

Shape is Ordered

// A step's holder's type and its field. All of a type's items count as one field, after the others.
data Kind { holder: u32, field: u32 }

// The parts of shapes are known by their positions here.
type Parts {
  roots: Map<Text, ()> = Map(),
  kinds: Map<Kind?, ()> = Map(),
  kind_sets: NumberSets = NumberSets.new(),
}

// The shape of each trail, which comes from that of the trail that it continues. The start has no
// steps, so its entry means nothing.
pub fn shapes_of(trails: Trails) -> List<Shape> {
  var parts = Parts {}
  var shapes: List<Shape> = [Shape { root: 0, between: number_sets.empty, last: 0 }]
  for trail in start + 1..trails.count() { shapes.push(parts.shape_of(trails, trail, shapes)) }

  shapes
}

fn Parts.shape_of(edit self, trails: Trails, trail: Trail, earlier: [Shape]) -> Shape {
  link = trails.last_link(trail)
  last = u32(@kinds.position_or_insert(last_kind(trails, trail), ()))
  if link.previous == start {
    root = @roots.position_or_insert(without_numbers(trails.root_names[link.index]), ())
    return Shape { root: u32(root), between: number_sets.empty, last }
  }

  before = earlier[link.previous]
  if not changes_type(trails, link.previous) { return Shape { ..before, last } }
  Shape { root: before.root, between: @kind_sets.add(before.between, before.last), last }
}

// It's none if the trail is only a root.
fn last_kind(trails: Trails, trail: Trail) -> Kind? {
  link = trails.last_link(trail)
  if link.previous == start { return none }
  holder = trails.last_link(link.previous).type_number
  Kind { holder, field: u32(min(Int(link.index), trails.types.value_at(holder).size)) }
}

// Whether a trail's last step leads from an object to one of another type.
fn changes_type(trails: Trails, trail: Trail) -> Bool {
  link = trails.last_link(trail)
  link.previous != start and trails.last_link(link.previous).type_number != link.type_number
}

// Replaces each run of ASCII digits with 0.
fn without_numbers(name: Str) -> Text {
  var text = ""
  for c in name.chars {
    if c is not '0'..='9' { text.push_char(c) } else if not text.ends_with("0") { text.push('0') }
  }

  text
}
