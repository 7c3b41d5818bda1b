// Sets of numbers, which are equal exactly when their ids are.
//
// A path through a hundred thousand types has as many sets of them on the way, each one larger than
// the last. So a set is a tree, and adding a number only makes the few nodes that lead to it.

// The position of a set's top node.
pub type SetId = u32

pub const empty: SetId = 0

// The members under 64 are bits. Each other is in the set `even` or `odd`, as (number - 64) / 2.
data Node { bits: u64 = 0, even: SetId = empty, odd: SetId = empty }

// No node is kept twice, which is why no set has two ids.
pub type NumberSets { nodes: Map<Node, ()> }

pub fn NumberSets.new() -> NumberSets {
  var nodes = Map<Node, ()>()
  nodes[Node {}] = ()
  NumberSets { nodes }
}

// Returns the set that has this number too. The old set stays as it was.
pub fn NumberSets.add(edit self, set: SetId, number: Size) -> SetId {
  claim terminates

  var node = copy @nodes.key_at(set)
  if number < 64 {
    node.bits |= u64(1) << number
  } else if number % 2 == 0 {
    node.even = @add(node.even, (number - 64) / 2)
  } else {
    node.odd = @add(node.odd, (number - 64) / 2)
  }

  SetId(@nodes.position_or_insert(node, ()))
}
