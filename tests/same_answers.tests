// Makes the same calls on the package and on its plain version, and expects the same answers.

import random
import /src/slots
import ./helpers { pick }
import ./model { Kind }
import ./random_changes { Forest, allocate_any, meddle, set_any_cell }
import ./twins { Twins }

test "pools of trees that are replaced and disturbed get the plain answers" (seed: u64) {
  var forest = Forest.new(Twins.with_plain(), seed, pool_count: 3, pool_size: 8, rash_share: 0.15)
  for _ in 0..6 {
    forest.replant(forest.rng.float() * 2.0 / 3.0)
    for _ in 0..forest.rng.below(14) { forest.meddle() }
    forest.twins.collect(counts_scans: false)
  }
}

test "a small, tangled heap gets the plain answers" (seed: u64) {
  var rng = random.new(seed), twins = Twins.with_plain()
  for _ in 0..10 {
    for _ in 0..rng.between(1, 5) {
      newest = allocate_any(edit twins, edit rng)
      holder = pick(edit rng, twins.model.unfreed())
      if holder == newest or twins.model.nodes[holder].cells.is_empty() {
        twins.set_root("root{rng.below(3)}", newest)
      } else {
        set_any_cell(edit twins, edit rng, holder, newest)
      }
    }

    for _ in 0..rng.below(28) { meddle(edit twins, edit rng) }
    twins.collect(counts_scans: false)
  }
}

test "a chain whose paths are too long to show gets the plain answers" (seed: u64) {
  var rng = random.new(seed), twins = Twins.with_plain(), last = twins.allocate(:pair)
  twins.set_root("chain", last)
  for _ in 0..100 {
    next = twins.allocate(pick(edit rng, [Kind.pair, :triple, :quad]))
    twins.set(last, rng.below(2), next)
    if rng.chance(0.1) { twins.assert(:dead(next)) }
    last = next
  }

  twins.collect(counts_scans: false)
}

test "a heap that's large enough to be split among cores gets the plain answers" {
  set_time_limit(120s)
  var forest = Forest.new(Twins.with_plain(), 1, pool_count: 1, pool_size: 8000, rash_share: 0.15)
  for round in 0..2 {
    forest.replant(if round == 0 { 1.0 } else { 0.3 })
    for _ in 0..35 { forest.meddle() }
    forest.twins.assert(:at_most(Kind.all[round], 0))
    expect forest.twins.model.unfreed().size > 2 * slots.objects_per_batch
    forest.twins.collect(counts_scans: false)
  }
}
