// Random ways to build and change a heap, for the tests in other files.

import heapcheck { Report }
import random { Rng }
import ./helpers { pick }
import ./model { Kind }
import ./twins { Twins }

// Points one of the holder's cells at the target, if it has any.
pub fn set_any_cell(edit twins: Twins, edit rng: Rng, holder: Int, target: Int?) {
  cell_count = twins.model.nodes[holder].cells.size
  if cell_count > 0 { twins.set(holder, rng.below(cell_count), target) }
}

// Adds an object, and hangs it from one of the newest few, so that the heap gets deep.
pub fn grow(edit twins: Twins, edit rng: Rng) {
  holders = twins.model.unfreed().filter(n => twins.model.nodes[n].cells.has(none))
  newest = twins.allocate(pick(edit rng, Kind.all), items: rng.below(4))
  if holders.is_empty() { return twins.set_root("main", newest) }

  holder = pick(edit rng, holders.last_items(4))
  cell = twins.model.nodes[holder].cells.find(none) else panic("a holder has an empty cell")
  twins.set(holder, cell, newest)
}

pub fn disturb(edit twins: Twins, edit rng: Rng) {
  objects = twins.model.unfreed()
  target: Int? = if rng.chance(0.1) { none } else { pick(edit rng, objects) }
  if rng.chance(0.1) {
    twins.set_root(pick(edit rng, ["main", "other", "third"]), target)
  } else {
    set_any_cell(edit twins, edit rng, pick(edit rng, objects), target)
  }
}

// Fills an empty cell, so that nothing is cut off.
pub fn add_reference(edit twins: Twins, edit rng: Rng) {
  objects = twins.model.unfreed()
  holder = pick(edit rng, objects)
  cell = twins.model.nodes[holder].cells.find(none) else return
  twins.set(holder, cell, pick(edit rng, objects))
}

pub fn assert_something(edit twins: Twins, edit rng: Rng) {
  n = pick(edit rng, twins.model.unfreed())
  other = pick(edit rng, twins.model.unfreed())
  twins.assert(match rng.below(8) {
    0 => :dead(n)
    1 => :at_most(pick(edit rng, Kind.all), rng.below(12))
    2..=5 if n != other => :owned(max(n, other), min(n, other))
    else => :unshared(n)
  })

  if rng.chance(0.2) { twins.withdraw(rng.below(twins.standing.size)) }
}

// The heap is small, and is often dropped whole, so that its numbers pass to other objects.
pub fn reports_of_one_heap(edit rng: Rng) -> List<Report> {
  var twins = Twins.new()
  List.filled_by(8, _ => {
    if rng.chance(0.4) {
      for root in twins.model.roots.keys() { twins.set_root(root, none) }
      twins.collect()
    }

    for _ in 0..rng.between(1, 4) { grow(edit twins, edit rng) }
    for _ in 0..rng.below(4) { disturb(edit twins, edit rng) }
    for _ in 0..rng.below(16) { assert_something(edit twins, edit rng) }
    twins.collect()
  })
}

// Pools of trees, as in a server. An object's assertions hold when it's made.
pub type Forest { pub twins: Twins, pub rng: Rng, common: List<Int> = [], pools: List<Int> = [] }

pub fn Forest.new(seed: u64, pool_count: Size, pool_size: Size) -> Forest {
  var forest = Forest { twins: Twins.new(), rng: random.new(seed) }
  for number in 0..pool_count {
    forest.common.push(forest.twins.allocate(:link))
    forest.twins.set_root("common{number}", forest.common[number])
    forest.pools.push(forest.twins.allocate(:leaf, items: pool_size))
    forest.twins.set_root("pool{number}", forest.pools[number])
  }

  forest
}

// Builds a tree that may have owners within it, and may point back at its owner or at what's
// common.
fn Forest.add_tree(edit self, owner: Int, depth: Int) -> Int {
  kind = pick(edit @rng, [Kind.leaf, :link, :pair, :pair])
  top = @twins.allocate(kind, items: if @rng.chance(0.7) { 0 } else { @rng.below(4) })
  inner_owner = if @rng.chance(if depth == 0 { 0.9 } else { 0.1 }) { top } else { owner }

  // Only an object's first assertion is attached to it, so each kind gets to be first.
  if inner_owner != top and @rng.chance(0.15) { @twins.assert(:unshared(top)) }
  if @rng.chance(0.6) { @twins.assert(:owned(top, owner)) }
  for cell in 0..@twins.model.nodes[top].cells.size {
    match @rng.below(8) {
      0..=4 if depth < 3 => @twins.set(top, cell, @add_tree(inner_owner, depth + 1))
      5 => @twins.set(top, cell, pick(edit @rng, @common))
      6 => @twins.set(top, cell, inner_owner)
      else => {}
    }
  }

  top
}

// Puts new trees in about this share of the pools' items.
pub fn Forest.replant(edit self, share: F64) {
  for pool in copy @pools {
    for index in 0..@twins.model.nodes[pool].cells.size {
      if @rng.chance(share) { @twins.set(pool, index, @add_tree(pool, 0)) }
    }
  }
}

// Does one thing at random, which may well break an assertion.
pub fn Forest.meddle(edit self) {
  match @rng.below(6) {
    0 | 1 => assert_something(edit @twins, edit @rng)
    2 => disturb(edit @twins, edit @rng)
    3 | 4 => add_reference(edit @twins, edit @rng)
    else => if not @twins.standing.is_empty() { @twins.withdraw(@rng.below(@twins.standing.size)) }
  }
}
