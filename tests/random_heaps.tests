import heapcheck { Report }
import random { Rng }
import /src/slots
import ./model { Kind }
import ./twins { Twins }

fn pick<T: Copy>(edit rng: Rng, choices: [T]) -> T { choices[rng.below(choices.size)] }

// Points one of the holder's cells at the target, if it has any.
fn link(edit twins: Twins, edit rng: Rng, holder: Int, target: Int?) {
  cell_count = twins.model.nodes[holder].cells.size
  if cell_count > 0 { twins.set(holder, rng.below(cell_count), target) }
}

// Adds an object, and hangs it from one of the newest few, so that the heap gets deep.
fn grow(edit twins: Twins, edit rng: Rng) {
  holders = twins.model.unfreed().filter(n => twins.model.nodes[n].cells.has(none))
  newest = twins.allocate(pick(edit rng, Kind.all), items: rng.below(4))
  if holders.is_empty() { return twins.set_root("main", newest) }

  holder = pick(edit rng, holders.last_items(4))
  cell = twins.model.nodes[holder].cells.find(none) else panic("a holder has an empty cell")
  twins.set(holder, cell, newest)
}

fn disturb(edit twins: Twins, edit rng: Rng) {
  objects = twins.model.unfreed()
  target: Int? = if rng.chance(0.1) { none } else { pick(edit rng, objects) }
  if rng.chance(0.1) {
    twins.set_root(pick(edit rng, ["main", "other", "third"]), target)
  } else {
    link(edit twins, edit rng, pick(edit rng, objects), target)
  }
}

// Fills an empty cell, so that nothing is cut off.
fn add_reference(edit twins: Twins, edit rng: Rng) {
  objects = twins.model.unfreed()
  holder = pick(edit rng, objects)
  cell = twins.model.nodes[holder].cells.find(none) else return
  twins.set(holder, cell, pick(edit rng, objects))
}

fn assert_something(edit twins: Twins, edit rng: Rng) {
  n = pick(edit rng, twins.model.unfreed())
  other = pick(edit rng, twins.model.unfreed())
  twins.assert(match rng.below(8) {
    0 => :dead(n)
    1 => :at_most(pick(edit rng, Kind.all), rng.below(12))
    2..=5 if n != other => :owned(max(n, other), min(n, other))
    else => :unshared(n)
  })

  if rng.chance(0.2) { twins.withdraw(rng.below(twins.standing.size)) }
}

test "a heap that grows, is rewired and is collected agrees with the model" (seed: u64) {
  var rng = random.new(seed), twins = Twins.new()
  for _ in 0..6 {
    for _ in 0..rng.between(1, 20) { grow(edit twins, edit rng) }
    for _ in 0..rng.below(10) { disturb(edit twins, edit rng) }
    for _ in 0..rng.below(10) { assert_something(edit twins, edit rng) }
    twins.collect()
  }
}

test "a heap and its copies each agree with their own model as they part ways" (seed: u64) {
  var rng = random.new(seed), heaps: List<Twins> = [Twins.new()]
  for _ in 0..10 {
    if rng.chance(0.3) { heaps.push(pick(edit rng, heaps)) }
    edit twins = heaps[rng.below(heaps.size)]
    for _ in 0..rng.between(1, 8) { grow(edit twins, edit rng) }
    for _ in 0..rng.below(4) { disturb(edit twins, edit rng) }
    for _ in 0..rng.below(8) { assert_something(edit twins, edit rng) }
    if rng.chance(0.6) { twins.collect() }
  }

  for edit twins in heaps { twins.collect() }
}

// The heap is small, and is often dropped whole, so that its numbers pass to other objects.
pub fn reports_of_one_heap(edit rng: Rng) -> List<Report> {
  var twins = Twins.new()
  List.filled_by(8, _ => {
    if rng.chance(0.4) {
      for root in twins.model.roots.keys() { twins.set_root(root, none) }
      twins.collect()
    }

    for _ in 0..rng.between(1, 4) { grow(edit twins, edit rng) }
    for _ in 0..rng.below(4) { disturb(edit twins, edit rng) }
    for _ in 0..rng.below(16) { assert_something(edit twins, edit rng) }
    twins.collect()
  })
}

test "a few objects or many are each said to own all the others" (seed: u64) {
  var rng = random.new(seed), twins = Twins.new()
  count = rng.between(2, 24)
  for _ in 0..count { grow(edit twins, edit rng) }
  for _ in 0..rng.below(count) { add_reference(edit twins, edit rng) }

  share = pick(edit rng, [0.15, 0.3, 0.6, 1.0])
  for owner in 0..count {
    if not rng.chance(share) { continue }
    for n in 0..count {
      if n != owner { twins.assert(:owned(n, owner)) }
    }
  }

  twins.collect()
}

// Pools of trees, as in a server. An object's assertions hold when it's made.
type Forest { twins: Twins, rng: Rng, common: List<Int> = [], pools: List<Int> = [] }

fn Forest.new(seed: u64, pool_count: Size, pool_size: Size) -> Forest {
  var forest = Forest { twins: Twins.new(), rng: random.new(seed) }
  for number in 0..pool_count {
    forest.common.push(forest.twins.allocate(:link))
    forest.twins.set_root("common{number}", forest.common[number])
    forest.pools.push(forest.twins.allocate(:leaf, items: pool_size))
    forest.twins.set_root("pool{number}", forest.pools[number])
  }

  forest
}

// Builds a tree that may have owners within it, and may point back at its owner or at what's
// common.
fn Forest.add_tree(edit self, owner: Int, depth: Int) -> Int {
  kind = pick(edit @rng, [Kind.leaf, :link, :pair, :pair])
  top = @twins.allocate(kind, items: if @rng.chance(0.7) { 0 } else { @rng.below(4) })
  inner_owner = if @rng.chance(if depth == 0 { 0.9 } else { 0.1 }) { top } else { owner }

  // Only an object's first assertion is attached to it, so each kind gets to be first.
  if inner_owner != top and @rng.chance(0.15) { @twins.assert(:unshared(top)) }
  if @rng.chance(0.6) { @twins.assert(:owned(top, owner)) }
  for cell in 0..@twins.model.nodes[top].cells.size {
    match @rng.below(8) {
      0..=4 if depth < 3 => @twins.set(top, cell, @add_tree(inner_owner, depth + 1))
      5 => @twins.set(top, cell, pick(edit @rng, @common))
      6 => @twins.set(top, cell, inner_owner)
      else => {}
    }
  }

  top
}

// Puts new trees in about this share of the pools' items.
fn Forest.replant(edit self, share: F64) {
  for pool in copy @pools {
    for index in 0..@twins.model.nodes[pool].cells.size {
      if @rng.chance(share) { @twins.set(pool, index, @add_tree(pool, 0)) }
    }
  }
}

// Does one thing at random, which may well break an assertion.
fn Forest.meddle(edit self) {
  match @rng.below(6) {
    0 | 1 => assert_something(edit @twins, edit @rng)
    2 => disturb(edit @twins, edit @rng)
    3 | 4 => add_reference(edit @twins, edit @rng)
    else => if not @twins.standing.is_empty() { @twins.withdraw(@rng.below(@twins.standing.size)) }
  }
}

test "pools of trees that are replaced and disturbed agree with the model" (seed: u64) {
  var forest = Forest.new(seed, pool_count: 3, pool_size: 8)
  for round in 0..6 {
    forest.replant(if round == 0 { 1.0 } else { 0.25 })
    for _ in 0..forest.rng.below(8) { forest.meddle() }
    forest.twins.collect()
  }
}

test "a heap that's large enough to be split among cores agrees with the model" {
  set_time_limit(120s)
  var forest = Forest.new(1, pool_count: 40, pool_size: 400)
  for round in 0..4 {
    forest.replant(if round == 0 { 1.0 } else { 0.3 })

    // The first round has nothing wrong, and the last needs a path to every leaf.
    for _ in 0..round * 20 { forest.meddle() }
    if round == 3 { forest.twins.assert(:at_most(:leaf, 0)) }
    forest.twins.collect(counts_scans: round is 0 | 3)
    expect forest.twins.model.unfreed().size > 4 * slots.objects_per_batch
  }
}

// This makes hundreds of references between regions, and asks about each object and every owner
// above it.
test "a large heap whose owners' parts refer into each other agrees with the model" (seed: u64) {
  set_time_limit(120s)
  var rng = random.new(seed), twins = Twins.new()
  top = twins.allocate(:pair, items: 40)
  twins.set_root("main", top)

  // For each object, the owners on the way to it, and itself if it's one.
  var owners_above: List<List<Int>> = [[top]]
  while owners_above.size < 2000 {
    holder = rng.below(owners_above.size)
    cell = any_empty_cell(twins, edit rng, holder) else continue
    n = twins.allocate(pick(edit rng, Kind.all), items: pick(edit rng, [0, 0, 1, 2, 2, 12]))
    twins.set(holder, cell, n)
    for owner in owners_above[holder] { twins.assert(:owned(n, owner)) }
    owners_above.push(copy owners_above[holder])
    if rng.chance(0.4) { owners_above[n].push(n) }
  }

  for _ in 0..2 {
    for _ in 0..rng.between(100, 600) {
      holder = rng.below(owners_above.size)
      cell = any_empty_cell(twins, edit rng, holder) else continue
      twins.set(holder, cell, rng.below(owners_above.size))
    }

    twins.collect()
  }
}

test "long arrays that refer to each other, at any index, agree with the model" (seed: u64) {
  var rng = random.new(seed), twins = Twins.new()
  count = rng.between(3, 24)
  for n in 0..count {
    twins.allocate(pick(edit rng, Kind.all), items: 1 << rng.below(12))
    if n == 0 { twins.set_root("main", n) } else { link(edit twins, edit rng, rng.below(n), n) }
  }

  for _ in 0..rng.below(count) {
    link(edit twins, edit rng, rng.below(count), rng.below(count))
  }

  for owner in 0..count {
    if rng.chance(0.5) { continue }
    for n in 0..count {
      if n != owner { twins.assert(:owned(n, owner)) }
    }
  }

  twins.collect()
}

fn any_empty_cell(twins: Twins, edit rng: Rng, holder: Int) -> Int? {
  cells = twins.model.nodes[holder].cells
  if cells.is_empty() { return none }
  cell = rng.below(cells.size)
  if cells[cell] is none { cell } else { none }
}
