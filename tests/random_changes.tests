// Random ways to build and change a heap, for the tests in other files.

import heapcheck { Report }
import random { Rng }
import ./helpers { pick }
import ./model { Kind }
import ./twins { Twins }

pub fn any_kind(edit rng: Rng) -> Kind {
  if rng.chance(0.2) { return pick(edit rng, [Kind.triple, :quad]) }
  pick(edit rng, [Kind.leaf, :link, :pair, :pair])
}

// Most have no items, and so keep their cells in their slots.
pub fn allocate_any(edit twins: Twins, edit rng: Rng) -> Int {
  items = if rng.chance(0.7) { 0 } else { rng.below(pick(edit rng, [4, 4, 12])) }
  twins.allocate(any_kind(edit rng), items)
}

// Points one of the holder's cells at the target, if it has any.
pub fn set_any_cell(edit twins: Twins, edit rng: Rng, holder: Int, target: Int?) {
  cell_count = twins.model.nodes[holder].cells.size
  if cell_count > 0 { twins.set(holder, rng.below(cell_count), target) }
}

// Adds an object, and hangs it from one of the newest few, so that the heap gets deep.
pub fn grow(edit twins: Twins, edit rng: Rng) {
  holders = twins.model.unfreed().filter(n => twins.model.nodes[n].cells.has(none))
  newest = twins.allocate(any_kind(edit rng), items: rng.below(4))
  if holders.is_empty() { return twins.set_root("main", newest) }

  holder = pick(edit rng, holders.last_items(4))
  cell = twins.model.nodes[holder].cells.find(none) else panic("a holder has an empty cell")
  twins.set(holder, cell, newest)
}

// Changes a root or a cell, which may cut something off.
pub fn disturb(edit twins: Twins, edit rng: Rng) {
  objects = twins.model.unfreed()
  target: Int? = if rng.chance(0.1) { none } else { pick(edit rng, objects) }
  if rng.chance(0.1) {
    twins.set_root(pick(edit rng, ["main", "other", "third"]), target)
  } else {
    set_any_cell(edit twins, edit rng, pick(edit rng, objects), target)
  }
}

// Fills an empty cell, so that nothing is cut off.
pub fn add_reference(edit twins: Twins, edit rng: Rng) {
  objects = twins.model.unfreed()
  holder = pick(edit rng, objects)
  cell = twins.model.nodes[holder].cells.find(none) else return
  twins.set(holder, cell, pick(edit rng, objects))
}

pub fn assert_something(edit twins: Twins, edit rng: Rng) {
  n = pick(edit rng, twins.model.unfreed())
  other = pick(edit rng, twins.model.unfreed())
  twins.assert(match rng.below(9) {
    0 => :dead(n)
    1 => :at_most(any_kind(edit rng), rng.below(pick(edit rng, [6, 12, 30])))
    2..=5 if n != other => :owned(max(n, other), min(n, other))
    6 if n != other => :owned(n, other)
    else => :unshared(n)
  })

  if rng.chance(0.2) { twins.withdraw(rng.below(twins.standing.size)) }
}

// Does one thing at random, which may well break an assertion.
pub fn meddle(edit twins: Twins, edit rng: Rng) {
  match rng.below(7) {
    0 | 1 => assert_something(edit twins, edit rng)
    2 => disturb(edit twins, edit rng)
    3 | 4 => add_reference(edit twins, edit rng)
    5 => if not twins.standing.is_empty() { twins.withdraw(rng.below(twins.standing.size)) }
    else => if not twins.withdrawn.is_empty() {
      twins.withdraw_again(rng.below(twins.withdrawn.size))
    }
  }
}

// The heap is small, and is often dropped whole, so that its numbers pass to other objects.
pub fn reports_of_one_heap(edit rng: Rng) -> List<Report> {
  var twins = Twins.new()
  List.filled_by(8, _ => {
    if rng.chance(0.4) {
      for root in twins.model.roots.keys() { twins.set_root(root, none) }
      twins.collect()
    }

    for _ in 0..rng.between(1, 4) { grow(edit twins, edit rng) }
    for _ in 0..rng.below(4) { disturb(edit twins, edit rng) }
    for _ in 0..rng.below(16) { assert_something(edit twins, edit rng) }
    twins.collect()
  })
}

// Pools of trees, as in a server. An object's assertions hold when it's made, unless they're rash.
pub type Forest {
  pub twins: Twins,
  pub rng: Rng,
  // The share of new objects that are said to be unshared even if their trees point back at them.
  rash_share: F64,
  common: List<Int> = [],
  pools: List<Int> = [],
}

pub fn Forest.new(
  take twins: Twins,
  seed: u64,
  pool_count: Size,
  pool_size: Size,
  rash_share: F64 = 0.0,
) -> Forest {
  var forest = Forest { twins, rng: random.new(seed), rash_share }
  for number in 0..pool_count {
    forest.common.push(forest.twins.allocate(:link))
    forest.twins.set_root("common{number}", forest.common[number])
    forest.pools.push(forest.twins.allocate(:leaf, items: pool_size))
    forest.twins.set_root("pool{number}", forest.pools[number])
  }

  forest
}

// Builds a tree that may have owners within it, and may point back at its owner or at what's
// common.
fn Forest.add_tree(edit self, owner: Int, depth: Int) -> Int {
  top = allocate_any(edit @twins, edit @rng)
  inner_owner = if @rng.chance(if depth == 0 { 0.9 } else { 0.1 }) { top } else { owner }

  // Only an object's first assertion is attached to it, so each kind gets to be first.
  if inner_owner != top and @rng.chance(0.15) { @twins.assert(:unshared(top)) }
  if @rng.chance(0.6) { @twins.assert(:owned(top, owner)) }
  if @rng.chance(@rash_share) { @twins.assert(:unshared(top)) }
  for cell in 0..@twins.model.nodes[top].cells.size {
    match @rng.below(8) {
      0..=3 if depth < 3 => @twins.set(top, cell, @add_tree(inner_owner, depth + 1))
      4 | 5 => @twins.set(top, cell, pick(edit @rng, @common))
      6 => @twins.set(top, cell, inner_owner)
      else => {}
    }
  }

  top
}

// Puts new trees in about this share of the pools' items.
pub fn Forest.replant(edit self, share: F64) {
  for pool in copy @pools {
    for index in 0..@twins.model.nodes[pool].cells.size {
      if @rng.chance(share) { @twins.set(pool, index, @add_tree(pool, 0)) }
    }
  }
}

pub fn Forest.meddle(edit self) { meddle(edit @twins, edit @rng) }
