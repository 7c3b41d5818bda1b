import random { Rng }
import ./model { Kind }
import ./twins { Twins }

fn pick<T: Copy>(edit rng: Rng, choices: [T]) -> T { choices[rng.below(choices.size)] }

// Points one of the holder's cells at the target, if it has any.
fn link(edit twins: Twins, edit rng: Rng, holder: Int, target: Int?) {
  cell_count = twins.model.nodes[holder].cells.size
  if cell_count > 0 { twins.set(holder, rng.below(cell_count), target) }
}

// Adds an object, and hangs it from one of the newest few, so that the heap gets deep.
fn grow(edit twins: Twins, edit rng: Rng) {
  holders = twins.model.unfreed().filter(n => twins.model.nodes[n].cells.has(none))
  newest = twins.allocate(pick(edit rng, Kind.all), items: rng.below(4))
  if holders.is_empty() { return twins.set_root("main", newest) }

  holder = pick(edit rng, holders.last_items(4))
  cell = twins.model.nodes[holder].cells.find(none) else panic("a holder has an empty cell")
  twins.set(holder, cell, newest)
}

fn disturb(edit twins: Twins, edit rng: Rng) {
  objects = twins.model.unfreed()
  target: Int? = if rng.chance(0.1) { none } else { pick(edit rng, objects) }
  if rng.chance(0.1) {
    twins.set_root(pick(edit rng, ["main", "other", "third"]), target)
  } else {
    link(edit twins, edit rng, pick(edit rng, objects), target)
  }
}

// Fills an empty cell, so that nothing is cut off.
fn add_reference(edit twins: Twins, edit rng: Rng) {
  objects = twins.model.unfreed()
  holder = pick(edit rng, objects)
  cell = twins.model.nodes[holder].cells.find(none) else return
  twins.set(holder, cell, pick(edit rng, objects))
}

fn assert_something(edit twins: Twins, edit rng: Rng) {
  n = pick(edit rng, twins.model.unfreed())
  other = pick(edit rng, twins.model.unfreed())
  twins.assert(match rng.below(8) {
    0 => :dead(n)
    1 => :at_most(pick(edit rng, Kind.all), rng.below(12))
    2..=5 if n != other => :owned(max(n, other), min(n, other))
    else => :unshared(n)
  })

  if rng.chance(0.2) { twins.withdraw(rng.below(twins.standing.size)) }
}

test "a heap that grows, is rewired and is collected agrees with the model" (seed: u64) {
  var rng = random.new(seed), twins = Twins.new()
  for _ in 0..6 {
    for _ in 0..rng.between(1, 20) { grow(edit twins, edit rng) }
    for _ in 0..rng.below(10) { disturb(edit twins, edit rng) }
    for _ in 0..rng.below(10) { assert_something(edit twins, edit rng) }
    twins.collect()
  }
}

test "a few objects or many are each said to own all the others" (seed: u64) {
  var rng = random.new(seed), twins = Twins.new()
  count = rng.between(2, 24)
  for _ in 0..count { grow(edit twins, edit rng) }
  for _ in 0..rng.below(count) { add_reference(edit twins, edit rng) }

  share = pick(edit rng, [0.15, 0.3, 0.6, 1.0])
  for owner in 0..count {
    if not rng.chance(share) { continue }
    for n in 0..count {
      if n != owner { twins.assert(:owned(n, owner)) }
    }
  }

  twins.collect()
}
