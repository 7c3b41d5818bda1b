// Sets of numbers, which are equal exactly when their ids are.
//
// A path through a hundred thousand types has as many sets of them on the way, each one larger than
// the last. So a set is a tree, and adding a number only makes the few nodes that lead to it.

part proofs/number_sets

// The position of a set's top node.
pub type SetId = u32

pub const empty: SetId = 0

// The members under 64 are bits. Each other is in the set `even` or `odd`, as (number - 64) / 2.
data Node { bits: u64 = 0, even: SetId = empty, odd: SetId = empty }

// No node is kept twice, which is why no set has two ids.
pub type NumberSets { nodes: Map<Node, ()> }
  claim is_closed(@nodes.entry_list())

pub spec fn NumberSets.count(self) -> Int { @nodes.size }

pub spec fn NumberSets.has(self, set: SetId, number: Int) -> Bool {
  is_member(@nodes.entry_list(), set, number)
}

// Each set that was there before has the members that it had.
pub spec fn NumberSets.continues(self, before: NumberSets) -> Bool {
  before.count() <= @count() and every set: SetId {
    every number: Size {
      if set < before.count() { @has(set, number) == before.has(set, number) }
    }
  }
}

pub fn NumberSets.new() -> NumberSets {
  var nodes = Map<Node, ()>()
  nodes[Node {}] = ()
  NumberSets { nodes }
}

// Returns the set that has this number too. The old set stays as it was.
// allow(deep-input): each call halves the number.
pub fn NumberSets.add(edit self, set: SetId, number: Size) -> SetId {
  proved require set < @count()
  claim terminates
  claim result < @count() and (old @nodes).entry_list().is_prefix_of(@nodes.entry_list())
  claim @continues(old self)
  claim every other: Size {
    @has(result, other) == (other == number or (old self).has(set, other))
  }

  var node = copy @nodes.key_at(set)
  if number < 64 {
    node.bits |= u64(1) << number
  } else if number % 2 == 0 {
    node.even = @add(node.even, (number - 64) / 2)
  } else {
    node.odd = @add(node.odd, (number - 64) / 2)
  }

  spec before = @nodes.entry_list()
  added = SetId(@nodes.position_or_insert(node, ()))
  proof old_sets_stay(before, @nodes.entry_list())
  proof old_sets_stay((old @nodes).entry_list(), @nodes.entry_list())
  added
}
