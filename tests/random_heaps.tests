// Compares random heaps of several shapes with the model.

import random { Rng }
import /src/slots
import ./helpers { pick }
import ./random_changes {
  Forest, add_reference, any_kind, assert_something, disturb, grow, set_any_cell,
}
import ./twins { Twins }

test "a heap that grows, is rewired and is collected agrees with the model" (seed: u64) {
  var rng = random.new(seed), twins = Twins.new()
  for _ in 0..6 {
    for _ in 0..rng.between(1, 20) { grow(edit twins, edit rng) }
    for _ in 0..rng.below(10) { disturb(edit twins, edit rng) }
    for _ in 0..rng.below(10) { assert_something(edit twins, edit rng) }
    twins.collect()
  }
}

test "a heap and its copies each agree with their own model as they part ways" (seed: u64) {
  var rng = random.new(seed), heaps: List<Twins> = [Twins.new()]
  for _ in 0..10 {
    if rng.chance(0.3) { heaps.push(pick(edit rng, heaps)) }
    edit twins = heaps[rng.below(heaps.size)]
    for _ in 0..rng.between(1, 8) { grow(edit twins, edit rng) }
    for _ in 0..rng.below(4) { disturb(edit twins, edit rng) }
    for _ in 0..rng.below(8) { assert_something(edit twins, edit rng) }
    if rng.chance(0.6) { twins.collect() }
  }

  for edit twins in heaps { twins.collect() }
}

test "a few objects or many are each said to own all the others" (seed: u64) {
  var rng = random.new(seed), twins = Twins.new()
  count = rng.between(2, 24)
  for _ in 0..count { grow(edit twins, edit rng) }
  for _ in 0..rng.below(count) { add_reference(edit twins, edit rng) }

  share = pick(edit rng, [0.15, 0.3, 0.6, 1.0])
  for owner in 0..count {
    if not rng.chance(share) { continue }
    for n in 0..count {
      if n != owner { twins.assert(:owned(n, owner)) }
    }
  }

  twins.collect()
}

test "pools of trees that are replaced and disturbed agree with the model" (seed: u64) {
  var forest = Forest.new(Twins.new(), seed, pool_count: 3, pool_size: 8)
  for round in 0..6 {
    forest.replant(if round == 0 { 1.0 } else { 0.25 })
    for _ in 0..forest.rng.below(10) { forest.meddle() }
    forest.twins.collect()
  }
}

test "a heap that's large enough to be split among cores agrees with the model" {
  set_time_limit(120s)
  var forest = Forest.new(Twins.new(), 1, pool_count: 40, pool_size: 300)
  for round in 0..4 {
    forest.replant(if round == 0 { 1.0 } else { 0.3 })

    // The first round has nothing wrong, and the last needs a path to every leaf.
    for _ in 0..round * 24 { forest.meddle() }
    if round == 3 { forest.twins.assert(:at_most(:leaf, 0)) }
    forest.twins.collect(counts_scans: round is 0 | 3)
    expect forest.twins.model.unfreed().size > 4 * slots.objects_per_batch
  }
}

// This makes hundreds of references between regions, and asks about each object and every owner
// above it.
test "a large heap whose owners' parts refer into each other agrees with the model" (seed: u64) {
  set_time_limit(120s)
  var rng = random.new(seed), twins = Twins.new()
  top = twins.allocate(:pair, items: 40)
  twins.set_root("main", top)

  // For each object, the owners on the way to it, and itself if it's one.
  var owners_above: List<List<Int>> = [[top]]
  while owners_above.size < 2000 {
    holder = rng.below(owners_above.size)
    cell = any_empty_cell(twins, edit rng, holder) else continue
    n = twins.allocate(any_kind(edit rng), items: pick(edit rng, [0, 0, 1, 2, 2, 12]))
    twins.set(holder, cell, n)
    for owner in owners_above[holder] { twins.assert(:owned(n, owner)) }
    owners_above.push(copy owners_above[holder])
    if rng.chance(0.4) { owners_above[n].push(n) }
  }

  for _ in 0..2 {
    for _ in 0..rng.between(100, 600) {
      holder = rng.below(owners_above.size)
      cell = any_empty_cell(twins, edit rng, holder) else continue
      twins.set(holder, cell, rng.below(owners_above.size))
    }

    twins.collect()
  }
}

test "long arrays that refer to each other, at any index, agree with the model" (seed: u64) {
  var rng = random.new(seed), twins = Twins.new()
  count = rng.between(3, 24)
  for n in 0..count {
    twins.allocate(any_kind(edit rng), items: 1 << rng.below(12))
    if n == 0 {
      twins.set_root("main", n)
    } else {
      set_any_cell(edit twins, edit rng, rng.below(n), n)
    }
  }

  for _ in 0..rng.below(count) {
    set_any_cell(edit twins, edit rng, rng.below(count), rng.below(count))
  }

  for owner in 0..count {
    if rng.chance(0.5) { continue }
    for n in 0..count {
      if n != owner { twins.assert(:owned(n, owner)) }
    }
  }

  twins.collect()
}

fn any_empty_cell(twins: Twins, edit rng: Rng, holder: Int) -> Int? {
  cells = twins.model.nodes[holder].cells
  if cells.is_empty() { return none }
  cell = rng.below(cells.size)
  if cells[cell] is none { cell } else { none }
}
