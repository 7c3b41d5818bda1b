part of number_sets

spec fn is_member(nodes: [MapEntry<Node, ()>], set: SetId, number: Int) -> Bool {
  decreases max(number, 0)

  node = nodes.get(set)?.key else return false
  if number < 64 { return number >= 0 and has_bit(node.bits, number) }
  is_member(nodes, if number % 2 == 0 { node.even } else { node.odd }, (number - 64) / 2)
}

// The empty set is there, and so is each set that a node refers to.
spec fn is_closed(nodes: [MapEntry<Node, ()>]) -> Bool {
  nodes.get(empty)?.key == Node {}
    and every entry in nodes { entry.key.even < nodes.size and entry.key.odd < nodes.size }
}

proof fn old_member_stays(
  before: [MapEntry<Node, ()>],
  after: [MapEntry<Node, ()>],
  set: SetId,
  number: Size,
) {
  require is_closed(before), before.is_prefix_of(after), set < before.size
  claim is_member(after, set, number) == is_member(before, set, number)
  decreases number

  if number >= 64 {
    old_member_stays(before, after, before[set].key.even, (number - 64) / 2)
    old_member_stays(before, after, before[set].key.odd, (number - 64) / 2)
  }
}

proof fn old_sets_stay(before: [MapEntry<Node, ()>], after: [MapEntry<Node, ()>]) {
  require is_closed(before), before.is_prefix_of(after)
  claim every set: SetId {
    every number: Size {
      if set < before.size {
        is_member(after, set, number) == is_member(before, set, number)
      }
    }
  } by {
    old_member_stays(before, after, set, number)
  }
}

pub proof fn empty_has_none(sets: NumberSets, number: Size) {
  claim empty < sets.count() and not sets.has(empty, number)
  decreases number

  if number >= 64 { empty_has_none(sets, (number - 64) / 2) }
}
