// Makes the same calls on the package and on its plain version, and expects the same answers.

import heapcheck { AssertionId, Misuse, Object, ObjectHeap, Type }
import random { Rng }
import /src/slots
import ./plain/plain

// The type with number n has the first n of these.
const field_names: List<Text> = ["a", "b", "c", "d"]

// Objects and assertions are known by their positions in these lists.
type Both {
  rng: Rng,
  tuned: ObjectHeap = ObjectHeap.new(),
  plain: plain.ObjectHeap = plain.ObjectHeap.new(),
  types: List<(Type, plain.Type)> = [],
  objects: List<(Object, plain.Object)> = [],
  ids: List<(AssertionId, plain.AssertionId)> = [],
  unfreed: List<Int> = [],
}

fn Both.new(seed: u64) -> Both {
  var both = Both { rng: random.new(seed) }
  names: List<Str> = field_names.map(name => name[..])
  for count in 0..=names.size {
    both.types.push(
      (
        both.tuned.define_type("Type{count}", names[..count]),
        both.plain.define_type("Type{count}", names[..count]),
      )
    )
  }

  both
}

fn Both.allocate(edit self, fields: Int, items: Size = 0) -> Int {
  tuned = @tuned.allocate(@types[fields].0, items)
  untuned = @plain.allocate(@types[fields].1, items)
  expect tuned.slot == untuned.slot
  @objects.push((tuned, untuned))
  @unfreed.push(@objects.size - 1)
  @objects.size - 1
}

fn Both.field_count(self, n: Int) -> Int { @plain.type_of(@objects[n].1).number }

fn Both.cell_count(self, n: Int) -> Int { @field_count(n) + @plain.item_count(@objects[n].1) }

fn Both.set(edit self, holder: Int, cell: Int, target: Int?) {
  (tuned, untuned) = @objects[holder]
  targets = target.map(n => @objects[n])
  fields = @field_count(holder)
  if cell < fields {
    @tuned.set(tuned, @tuned.field(@types[fields].0, field_names[cell]), targets.map(t => t.0))
    @plain.set(untuned, @plain.field(@types[fields].1, field_names[cell]), targets.map(t => t.1))
  } else {
    @tuned.set_item(tuned, cell - fields, targets.map(t => t.0))
    @plain.set_item(untuned, cell - fields, targets.map(t => t.1))
  }
}

fn Both.set_root(edit self, name: Str, target: Int?) {
  @tuned.set_root(name, target.map(n => @objects[n].0))
  @plain.set_root(name, target.map(n => @objects[n].1))
}

fn Both.assert_dead(edit self, n: Int) {
  @ids.push((@tuned.assert_dead(@objects[n].0), @plain.assert_dead(@objects[n].1)))
}

fn Both.assert_unshared(edit self, n: Int) {
  @ids.push((@tuned.assert_unshared(@objects[n].0), @plain.assert_unshared(@objects[n].1)))
}

fn Both.assert_owned(edit self, n: Int, owner: Int) {
  if n == owner { return }
  @ids.push(
    (
      @tuned.assert_owned(@objects[n].0, @objects[owner].0),
      @plain.assert_owned(@objects[n].1, @objects[owner].1),
    )
  )
}

fn Both.assert_at_most(edit self, limit: Size, fields: Int) {
  (tuned, untuned) = @types[fields]
  @ids.push((@tuned.assert_at_most(limit, tuned), @plain.assert_at_most(limit, untuned)))
}

fn Both.withdraw(edit self, at: Int) {
  @tuned.withdraw(@ids[at].0)
  @plain.withdraw(@ids[at].1)
}

fn Both.collect(edit self) {
  tuned = @tuned.collect()
  untuned = @plain.collect()
  expect "{tuned}" == "{untuned}" and tuned.rescanned_count == untuned.rescanned_count
  expect tuned.failures.size == untuned.failures.size
  for at, failure in tuned.failures {
    expected = untuned.failures[at]
    expect @ids.has((failure.id, expected.id)) and failure.message == expected.message
    expect failure.paths.map(
      path => path.steps().map(s => "{s.label} {s.type_name} {s.object.slot}")
    )
      == expected.paths.map(
        path => path.steps().map(s => "{s.label} {s.type_name} {s.object.slot}")
      )
  }

  for (object, plain_object) in @objects { expect @tuned.has(object) == @plain.has(plain_object) }
  @unfreed = @unfreed.filter(n => @plain.has(@objects[n].1))
  for n in @unfreed { @expect_same_cells(n) }
}

fn Both.expect_same_cells(self, n: Int) {
  (tuned, untuned) = @objects[n]
  (tuned_type, plain_type) = @types[@field_count(n)]
  for name in field_names[..@field_count(n)] {
    expect @tuned.get(tuned, @tuned.field(tuned_type, name))?.slot
      == @plain.get(untuned, @plain.field(plain_type, name))?.slot
  }

  expect @tuned.item_count(tuned) == @plain.item_count(untuned)
  for index in 0..@plain.item_count(untuned) {
    expect @tuned.item(tuned, index)?.slot == @plain.item(untuned, index)?.slot
  }
}

fn Both.any_object(edit self) -> Int { @unfreed[@rng.below(@unfreed.size)] }

fn Both.allocate_any(edit self) -> Int {
  @allocate(@rng.below(5), items: if @rng.chance(0.8) { 0 } else { @rng.below(12) })
}

// Does one thing at random, which may well break an assertion.
fn Both.disturb(edit self) {
  n = @any_object()
  other = @any_object()
  target: Int? = if @rng.chance(0.2) { none } else { other }
  match @rng.below(12) {
    0 => @assert_dead(n)
    1 | 2 => @assert_unshared(n)
    3 | 4 => @assert_owned(n, other)
    5 => @assert_at_most(@rng.below(30), @rng.below(5))
    6 | 7 => if not @ids.is_empty() { @withdraw(@rng.below(@ids.size)) }
    8 => @set_root("spare{@rng.below(2)}", target)
    else => if @cell_count(n) > 0 { @set(n, @rng.below(@cell_count(n)), target) }
  }
}

// Builds a tree that may have owners within it, and may point back at its owner or at what's
// common.
fn Both.add_tree(edit self, owner: Int, common: [Int], depth: Int) -> Int {
  top = @allocate_any()
  if @rng.chance(0.6) { @assert_owned(top, owner) }
  if @rng.chance(0.15) { @assert_unshared(top) }

  inner_owner = if @rng.chance(if depth == 0 { 0.9 } else { 0.1 }) { top } else { owner }
  for cell in 0..min(@cell_count(top), 4) {
    match @rng.below(8) {
      0..=3 if depth < 3 => @set(top, cell, @add_tree(inner_owner, common, depth + 1))
      4 | 5 => @set(top, cell, common[@rng.below(common.size)])
      6 => @set(top, cell, inner_owner)
      else => {}
    }
  }

  top
}

test "pools of trees that are replaced and disturbed get the plain answers" (seed: u64) {
  var both = Both.new(seed), common = List<Int>(), pools = List<Int>()
  for number in 0..3 {
    common.push(both.allocate(0))
    both.set_root("common{number}", common[number])
    pools.push(both.allocate(0, items: 8))
    both.set_root("pool{number}", pools[number])
  }

  for _ in 0..6 {
    for _ in 0..both.rng.below(16) {
      pool = pools[both.rng.below(pools.size)]
      both.set(pool, both.rng.below(8), both.add_tree(pool, common, 0))
    }

    for _ in 0..both.rng.below(8) { both.disturb() }
    both.collect()
  }
}

test "a small, tangled heap gets the plain answers" (seed: u64) {
  var both = Both.new(seed)
  for _ in 0..10 {
    for _ in 0..both.rng.between(1, 5) {
      newest = both.allocate_any()
      holder = both.any_object()
      if holder == newest or both.cell_count(holder) == 0 {
        both.set_root("root{both.rng.below(3)}", newest)
      } else {
        both.set(holder, both.rng.below(both.cell_count(holder)), newest)
      }
    }

    for _ in 0..both.rng.below(16) { both.disturb() }
    both.collect()
  }
}

test "a chain whose paths are too long to show gets the plain answers" (seed: u64) {
  var both = Both.new(seed), last = both.allocate(2)
  both.set_root("chain", last)
  for _ in 0..100 {
    next = both.allocate(both.rng.between(2, 4))
    both.set(last, both.rng.below(2), next)
    if both.rng.chance(0.1) { both.assert_dead(next) }
    last = next
  }

  both.collect()
}

test "a heap that's large enough to be split among cores gets the plain answers" {
  set_time_limit(120s)
  var both = Both.new(1)
  common = both.allocate(0)
  pool = both.allocate(0, items: 8000)
  both.set_root("common", common)
  both.set_root("pool", pool)
  for round in 0..2 {
    for index in 0..8000 {
      if round == 0 or both.rng.chance(0.3) {
        both.set(pool, index, both.add_tree(pool, [common], 0))
      }
    }

    for _ in 0..20 { both.disturb() }
    both.assert_at_most(0, fields: round)
    expect both.unfreed.size > 2 * slots.objects_per_batch
    both.collect()
  }
}
