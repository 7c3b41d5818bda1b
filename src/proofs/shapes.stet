part of shapes

// These four describe a trail's shape a link at a time, with numbers for its types and fields.
spec fn root_of(trails: Trails, trail: Trail) -> [u8] {
  decreases trail

  link = trails.link_at(trail) else return []
  if start < link.previous < trail { return root_of(trails, link.previous) }
  if trails.root_names.get(link.index) is some(name) { with_zeros(name.bytes) } else { [] }
}

spec fn kind_of(trails: Trails, trail: Trail) -> Kind? {
  link = try trails.link_at(trail)
  holder = (try trails.link_at(link.previous)).type_number
  fields = (try trails.types.entry_list().get(holder)).value
  Kind { holder, field: if link.index < fields.size { link.index } else { u32(fields.size) } }
}

spec fn leaves_type(trails: Trails, trail: Trail) -> Bool {
  trails.link_at(trail) is some(link)
    and trails.link_at(link.previous) is some(holder)
    and holder.type_number != link.type_number
}

spec fn passes(trails: Trails, trail: Trail, kind: Kind?) -> Bool {
  decreases trail

  trails.link_at(trail) is some(link)
    and start < link.previous < trail
    and (passes(trails, link.previous, kind)
      or (leaves_type(trails, link.previous) and kind_of(trails, link.previous) == kind))
}

// The shape's numbers stand for this trail's root, its last kind and the kinds in between.
spec fn Parts.describe(self, shape: Shape, trails: Trails, trail: Trail) -> Bool {
  @roots.entry_list().get(shape.root) is some(root)
    and root.key == root_of(trails, trail)
    and @kinds.position(kind_of(trails, trail)) == Int(shape.last)
    and shape.between < @kind_sets.count()
    and (every number: Size {
      number < @kinds.size or not @kind_sets.has(shape.between, number)
    })
    and every kind: Kind? {
      passes(trails, trail, kind) == @has_kind(shape.between, kind)
    }
}

spec fn Parts.has_kind(self, set: SetId, kind: Kind?) -> Bool {
  @kinds.position(kind) is some(number) and @kind_sets.has(set, number)
}

spec fn Parts.describe_all(self, shapes: [Shape], trails: Trails) -> Bool {
  every trail: Trail {
    if start < trail < shapes.size { @describe(shapes[trail], trails, trail) }
  }
}

spec fn Parts.continues(self, before: Parts) -> Bool {
  before.roots.entry_list().is_prefix_of(@roots.entry_list())
    and before.kinds.entry_list().is_prefix_of(@kinds.entry_list())
    and @kind_sets.continues(before.kind_sets)
}

proof fn description_lasts(
  before: Parts,
  after: Parts,
  shape: Shape,
  trails: Trails,
  trail: Trail,
) {
  require after.continues(before), before.describe(shape, trails, trail)
  claim after.describe(shape, trails, trail)

  prove every kind: Kind? {
    if before.kinds.position(kind) is some(number) {
      after.kinds.position(kind) == number
    } else {
      (after.kinds.position(kind) else before.kinds.size) >= before.kinds.size
    }
  }
}

proof fn descriptions_last(before: Parts, after: Parts, shapes: [Shape], trails: Trails) {
  require after.continues(before), before.describe_all(shapes, trails)
  claim after.describe_all(shapes, trails)

  prove every trail: Trail {
    if start < trail < shapes.size { after.describe(shapes[trail], trails, trail) }
  } by {
    description_lasts(before, after, shapes[trail], trails, trail)
  }
}

spec fn name_of(trails: Trails, numbered: Kind?) -> NamedKind? {
  kind = try numbered
  entry = try trails.types.entry_list().get(kind.holder)
  (entry.key, entry.value.get(kind.field))
}

// A trail's steps are those of the trail that it continues, and one more.
pub proof fn steps_continue(trails: Trails, trail: Trail) {
  spec steps = steps_to(trails, trail)

  require trails.has(trail)

  claim trails.link_at(trail) is some(link)
    and link.previous < trail
    and steps
      == steps_to(trails, link.previous) + [step_of(trails, trails.link_at(link.previous), link)]
    and (link.previous == start) == (steps.size == 1)
    and link.type_number < trails.types.size
    and (link.previous != start or link.index < trails.root_names.size)
}

proof fn root_is_named(trails: Trails, trail: Trail) {
  require trails.has(trail)
  claim root_pattern(steps_to(trails, trail)) == root_of(trails, trail)
  decreases trail

  steps_continue(trails, trail)
  if trails.link_at(trail) is some(link) and link.previous != start {
    root_is_named(trails, link.previous)
  }
}

proof fn last_kind_is_named(trails: Trails, trail: Trail) {
  spec steps = steps_to(trails, trail)

  require trails.has(trail)

  claim kind_at(steps, steps.size - 1) == name_of(trails, kind_of(trails, trail))
  claim leaves_type(trails, trail) == ends_in_another_type(steps)

  steps_continue(trails, trail)
  if trails.link_at(trail) is some(link) and link.previous != start {
    steps_continue(trails, link.previous)
  }
}

spec fn ends_in_another_type(steps: [Step]) -> Bool {
  steps.size > 1 and steps[steps.size - 1].type_name != steps[steps.size - 2].type_name
}

proof fn last_step_comes_between(steps: [Step], next: Step, kind: NamedKind) {
  claim has_between(steps + [next], kind)
    == (has_between(steps, kind)
      or (ends_in_another_type(steps) and kind_at(steps, steps.size - 1) == kind))
}

proof fn kinds_between_are_named(trails: Trails, trail: Trail, named: NamedKind) {
  require trails.has(trail)
  claim has_between(steps_to(trails, trail), named) == any kind: Kind? {
    passes(trails, trail, kind) and name_of(trails, kind) == named
  }

  decreases trail

  steps_continue(trails, trail)
  if trails.link_at(trail) is some(link) and link.previous != start {
    kinds_between_are_named(trails, link.previous, named)
    last_kind_is_named(trails, link.previous)
    last_step_comes_between(
      steps_to(trails, link.previous),
      step_of(trails, trails.link_at(link.previous), link),
      named,
    )
  }
}

proof fn one_shape_means_alike(parts: Parts, shape: Shape, trails: Trails, a: Trail, b: Trail) {
  require trails.has(a),
    trails.has(b),
    parts.describe(shape, trails, a),
    parts.describe(shape, trails, b)
  claim have_same_shape(steps_to(trails, a), steps_to(trails, b))

  root_is_named(trails, a)
  last_kind_is_named(trails, a)
  last_kind_is_named(trails, b)
  prove every kind: Kind? { passes(trails, a, kind) == passes(trails, b, kind) }
  prove every kind: NamedKind {
    has_between(steps_to(trails, a), kind) == has_between(steps_to(trails, b), kind)
  } by {
    kinds_between_are_named(trails, a, kind)
  }
}

proof fn described_are_told_apart(parts: Parts, shapes: [Shape], trails: Trails) {
  require parts.describe_all(shapes, trails),
    every trail: Trail { trail < shapes.size or not trails.has(trail) }
  claim tell_apart(shapes, trails)

  prove every a: Trail {
    every b: Trail {
      if trails.has(a) and trails.has(b) and shapes.get(a) == shapes.get(b) {
        have_same_shape(steps_to(trails, a), steps_to(trails, b))
      }
    }
  } by {
    one_shape_means_alike(parts, shapes[a], trails, a, b)
  }
}
