// A slot's header changes form after 255 uses, or for a type whose number is 254 or more. These
// tests take the public calls across both lines, and compare every answer with the model's.

import ./twins { Twins }

// Replaces the rooted objects with three new ones, of which every kind of assertion is false.
fn replace_all(edit twins: Twins, has_limit: Bool) {
  holder = twins.allocate(:pair, items: 1)
  owner = twins.allocate(:link)
  leaf = twins.allocate(:leaf)
  twins.set_root("main", holder)
  twins.set(holder, 0, owner)
  twins.set(owner, 0, leaf)
  twins.set(holder, 2, leaf)
  while not twins.standing.is_empty() { twins.withdraw(0) }
  twins.assert(:owned(leaf, owner))
  twins.assert(:unshared(leaf))
  twins.assert(:dead(holder))

  // A broken limit has a small heap's paths read from a copy of the headers, which is other code.
  if has_limit { twins.assert(:at_most(:leaf, 0)) }
  twins.collect(counts_scans: false)

  // This owner is freed, and its handle has to be worked out again from its slot.
  lost_owner = twins.allocate(:leaf)
  twins.assert(:owned(owner, lost_owner))
  twins.collect(counts_scans: false)
}

test "handles stay apart as each slot is used over 256 times" {
  set_time_limit(120s)
  var twins = Twins.new(), uses = Map<Int, Int>()
  for round in 0..520 { replace_all(edit twins, has_limit: round % 3 == 0) }
  for n in 0..twins.model.nodes.size { uses.increment(twins.slot_of(n)) }
  expect uses.all((_, count) => count > 256)
}

test "types keep their names, fields and limits, whatever their numbers" {
  var twins = Twins.new(first_type_number: each(252, 253, 254, 255, 256, 65_535))
  for round in 0..4 { replace_all(edit twins, has_limit: round < 2) }
}
