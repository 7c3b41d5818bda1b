part of outline

// The last node on the walk's path to this one whose rank isn't over the limit. If the limit is an
// earlier node, that's where their paths part.
pub spec fn Outline.fork(self, limit: Int, node: Int) -> Int {
  decreases node
  claim if @is_valid() and limit >= 0 and @has(node) {
    result <= limit
      and @is_above(result, node)
      and @low(limit, node) == @low(result, node)
      and every upper in 0..=limit {
        if @is_above(upper, node) { upper <= result }
      }
  }

  if node <= limit or not 0 <= @parent(node) < node { node } else { @fork(limit, @parent(node)) }
}

pub proof fn low_splits(tree: Outline, limit: Int, middle: Int, node: Int) {
  require tree.is_valid(), 0 <= limit <= middle, tree.is_above(middle, node)
  claim tree.low(limit, node) == min(tree.low(limit, middle), tree.low(middle, node))
  decreases node

  if middle < node { low_splits(tree, limit, middle, tree.parent(node)) }
}

// A later limit leaves out more.
proof fn low_rises(tree: Outline, limit: Int, later: Int, node: Int) {
  require tree.is_valid(), 0 <= limit <= later, tree.has(node)
  claim tree.low(limit, node) <= tree.low(later, node)
  decreases node

  if later < node { low_rises(tree, limit, later, tree.parent(node)) }
}

// Only the first jump can start from the path below the middle node.
pub proof fn jumps_split(tree: Outline, limit: Int, middle: Int, node: Int) {
  require tree.is_valid(), 0 <= limit <= middle, tree.is_above(middle, node)
  claim tree.jumps(limit, node)
    == if tree.low(middle, node) < limit {
      1 + tree.jumps(min(tree.low(limit, middle), tree.low(middle, node)), middle)
    } else {
      tree.jumps(limit, middle)
    }

  decreases limit

  low_splits(tree, limit, middle, node)
  if tree.low(limit, node) < limit { jumps_split(tree, tree.low(limit, node), middle, node) }
}

// From anywhere that a jump passes over, it takes as many more, or one fewer.
proof fn jumps_are_close(tree: Outline, passed: Int, limit: Int, node: Int) {
  require tree.is_valid(), tree.has(node), 0 <= passed, tree.low(limit, node) <= passed <= limit
  claim tree.jumps(passed, node) <= tree.jumps(limit, node) <= tree.jumps(passed, node) + 1
  decreases limit

  low_rises(tree, passed, limit, node)
  if passed < limit { jumps_are_close(tree, tree.low(limit, node), passed, node) }
}

spec fn have_same_parity(a: Int, b: Int) -> Bool { a % 2 == b % 2 }

// Two paths part at the fork, and the limit is that of a third node, which left them above it.
proof fn parity_carries_over(tree: Outline, fork: Int, first: Int, second: Int, limit: Int) {
  spec low = tree.low(fork, second)

  require tree.is_valid(), tree.is_above(fork, first), tree.is_above(fork, second)
  require 0 <= limit <= fork, have_same_parity(tree.jumps(low, first), tree.jumps(limit, second))

  claim have_same_parity(tree.jumps(limit, first), tree.jumps(low, first))

  jumps_split(tree, low, fork, first)
  jumps_split(tree, limit, fork, first)
  jumps_split(tree, limit, fork, second)
  low_rises(tree, min(low, limit), max(low, limit), fork)
  own = tree.low(fork, first)
  landing = min(low, tree.low(limit, fork))
  if low < limit and tree.low(low, fork) < own < landing {
    low_rises(tree, landing, low, fork)
    jumps_are_close(tree, own, landing, fork)
    jumps_are_close(tree, own, low, fork)
    jumps_are_close(tree, landing, low, fork)
  }
}

// No three nodes go round in a circle.
proof fn has_no_triangle(tree: Outline, a: Int, b: Int, c: Int) {
  require tree.is_valid(), 0 <= a < b < c, tree.has(c), tree.is_before(a, b) == tree.is_before(b, c)
  claim tree.is_before(a, c) == tree.is_before(a, b)

  upper = tree.fork(a, b)
  lower = tree.fork(b, c)
  x = tree.low(a, b)
  y = tree.low(b, c)
  if lower <= a {
    prove tree.fork(a, c) == lower and lower <= upper
    parity_carries_over(tree, upper, a, b, y)
    return
  }

  // The paths to b and c part below the fork where they left the path to a.
  prove tree.is_above(upper, lower) and tree.fork(a, c) == upper
  low_splits(tree, upper, lower, b)
  low_splits(tree, upper, lower, c)
  shared = tree.low(upper, lower)
  if y <= upper { parity_carries_over(tree, upper, a, b, y) }

  if x < shared < y { parity_holds_between(tree, upper, lower, a, b, y) }
}

// The same, if the third node left the second's path below the upper fork, at the lower one.
proof fn parity_holds_between(
  tree: Outline,
  upper: Int,
  lower: Int,
  first: Int,
  second: Int,
  limit: Int,
) {
  spec low = tree.low(upper, second)
  spec shared = tree.low(upper, lower)

  require tree.is_valid(), tree.is_above(upper, first), tree.is_above(upper, lower)
  require tree.is_above(lower, second), low < shared < limit <= lower
  require have_same_parity(tree.jumps(low, first), tree.jumps(limit, second))

  claim have_same_parity(tree.jumps(shared, first), tree.jumps(low, first))

  low_splits(tree, upper, lower, second)
  low_splits(tree, limit, lower, second)
  low_rises(tree, min(limit, upper), limit, lower)
  if tree.low(limit, lower) < low {
    parity_carries_over(tree, upper, first, second, limit)
    jumps_are_close(tree, low, limit, first)
    jumps_are_close(tree, shared, limit, first)
    low_rises(tree, shared, limit, first)
    jumps_are_close(tree, low, shared, first)
  } else {
    jumps_split(tree, low, upper, second)
    jumps_split(tree, low, upper, first)
    jumps_split(tree, shared, upper, first)
    low_rises(tree, low, shared, upper)
  }
}

pub proof fn order_is_transitive(tree: Outline, a: Int, b: Int, c: Int) {
  require tree.is_valid(), tree.has(a), tree.has(b), tree.has(c)
  require tree.is_before(a, b), tree.is_before(b, c)
  claim tree.is_before(a, c)

  first = min(a, min(b, c))
  last = max(a, max(b, c))
  middle = a + b + c - first - last
  if tree.is_before(first, middle) == tree.is_before(middle, last) {
    has_no_triangle(tree, first, middle, last)
  }
}

// The nodes that one dominates are next to it in the order.
pub proof fn dominated_stay_together(tree: Outline, upper: Int, node: Int, other: Int) {
  require tree.is_valid(), tree.has(upper), tree.has(node), tree.has(other)
  require tree.dominates(upper, node), not tree.dominates(upper, other)
  claim tree.is_before(node, other) == tree.is_before(upper, other)

  low = tree.low(upper, other)
  if other < upper { return }
  if node < other {
    fork = tree.fork(node, other)
    if fork >= upper {
      low_splits(tree, upper, fork, node)
    } else {
      prove tree.fork(upper, other) == fork
    }

    jumps_split(tree, low, upper, node)
  } else {
    fork = tree.fork(other, node)
    limit = tree.low(other, node)
    low_splits(tree, upper, fork, node)
    low_splits(tree, limit, fork, other)
    low_rises(tree, upper, limit, fork)
    jumps_split(tree, low, upper, other)
  }
}

// The only way in to the nodes that one dominates is through that one.
pub proof fn edge_stays_dominated(tree: Outline, upper: Int, from: Int, to: Int) {
  require tree.is_valid(), tree.has(upper), tree.allows(from, to)
  require tree.dominates(upper, to), upper != to
  claim tree.dominates(upper, from)

  fork = tree.fork(to, from)
  low_splits(tree, upper, fork, to)
}

pub proof fn parents_are_in_order(tree: Outline, from: Int, to: Int, in_blue: Bool) {
  require tree.is_valid(), to > 0, tree.is_parent(from, to, in_blue)
  claim from != to
  claim if in_blue {
    tree.is_before(from, to) or tree.dominates(from, to)
  } else {
    tree.is_before(to, from)
  }

  if from < to { jumps_split(tree, tree.low(from, to), from, to) }
}
