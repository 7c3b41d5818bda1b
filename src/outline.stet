// The words in which the two spanning trees are proved to be independent. None of this is built.
//
// The nodes can be put in an order in which each comes before its red parent, and after its blue
// parent unless that dominates it. So a node that's on both paths to another has to dominate it.

part proofs/outline

// The tree of a depth-first walk, with each node's semidominator. Nodes are known by their ranks,
// and a node's descendants are those from its own rank up to its end.
pub spec data Outline { parents: List<Int>, ends: List<Int>, semis: List<Int> }

pub spec fn Outline.parent(self, node: Int) -> Int { @parents.get(node) else 0 }

pub spec fn Outline.end(self, node: Int) -> Int { @ends.get(node) else 0 }

pub spec fn Outline.semi(self, node: Int) -> Int { @semis.get(node) else 0 }

pub spec fn Outline.has(self, node: Int) -> Bool { 0 <= node < @parents.size }

// A node counts as being above itself.
pub spec fn Outline.is_above(self, upper: Int, node: Int) -> Bool {
  0 <= upper <= node < @end(upper) and @has(node)
}

pub spec fn Outline.is_tree(self) -> Bool {
  @ends.size == @parents.size and every node in 0..@parents.size {
    @is_above(node, node)
      and (node == 0 or (@parent(node) < node and @is_above(@parent(node), node)))
      and @is_above(0, node)
      and every upper in 0..node {
        if @is_above(upper, node) { upper <= @parent(node) and @end(node) <= @end(upper) }
      }
  }
}

pub spec fn Outline.is_valid(self) -> Bool {
  @is_tree()
    and every node in 1..@parents.size { @semi(node) < node and @is_above(@semi(node), node) }
}

// The first semidominator on the walk's path to a node, leaving out the ranks up to a limit. It's
// the node itself if that leaves none.
pub spec fn Outline.low(self, limit: Int, node: Int) -> Int {
  decreases node
  claim if @is_valid() and limit >= 0 and @has(node) { result <= limit and @is_above(result, node) }

  if node <= limit or not 0 <= @parent(node) < node { return node }
  min(@semi(node), @low(limit, @parent(node)))
}

// No edge leads past the upper node to the walk's path below it, so there's no way around it.
pub spec fn Outline.dominates(self, upper: Int, node: Int) -> Bool { @low(upper, node) == upper }

// The walk and the semidominators have taken this edge into account.
pub spec fn Outline.allows(self, from: Int, to: Int) -> Bool {
  @has(from)
    and @has(to)
    and (to == 0 or @semi(to) <= @low(to, from))
    and (from >= to or @is_above(from, to))
}

// How often `low` moves a limit further up, until it comes to one that dominates the node.
pub spec fn Outline.jumps(self, limit: Int, node: Int) -> Int {
  decreases limit
  claim result >= 0

  next = @low(limit, node)
  if 0 <= next < limit { 1 + @jumps(next, node) } else { 0 }
}

// Whether it's the blue tree that comes to the node from its semidominator.
pub spec fn Outline.is_blue(self, node: Int) -> Bool { @jumps(@semi(node), node) % 2 == 0 }

// Whether a node can have this parent in the blue tree, or else in the red one.
pub spec fn Outline.is_parent(self, from: Int, to: Int, in_blue: Bool) -> Bool {
  @allows(from, to)
    and if @is_blue(to) == in_blue { @low(to, from) == @semi(to) } else { from == @parent(to) }
}

pub spec fn Outline.is_before(self, first: Int, second: Int) -> Bool {
  if first < second {
    @jumps(@low(first, second), first) % 2 == 1
  } else {
    second < first and @jumps(@low(second, first), second) % 2 == 0
  }
}
