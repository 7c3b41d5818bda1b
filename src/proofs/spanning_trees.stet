part of spanning_trees

spec fn Buckets.holds(self, bucket: Int, number: Int) -> Bool {
  opaque
  @stacks.get(bucket) is some(stack) and any held in stack { held == number }
}

// The links agree with the stacks, and no number is there twice.
spec fn Buckets.are_linked(self) -> Bool {
  @stacks.size == @top.size and @under.size <= nothing and every bucket, stack in @stacks {
    @top[bucket] == (stack.last() else nothing) and every at, number in stack {
      @under.get(number) == (stack.get(at - 1) else nothing) and every other, rival in @stacks {
        every place, held in rival { held != number or (other == bucket and place == at) }
      }
    }
  }
}

// It's `nothing` if the walk hasn't come to the node.
spec fn rank_in(ranks: [u32], node: Int) -> Int { ranks.get(node) else nothing }

// The visits are those of this tree. Each is to a different node, by an edge from its parent.
spec fn are_walked(visits: [Visit], ranks: [u32], tree: Outline, edges: [Edge]) -> Bool {
  0 < visits.size <= ranks.size < nothing
    and visits.size + ranks.count_of(nothing) == ranks.size
    and tree.parents.size == visits.size
    and rank_in(ranks, 0) == 0
    and (every node, rank in ranks { rank == nothing or visits.get(rank)?.node == node })
    and every rank, visit in visits {
      rank_in(ranks, visit.node) == rank
        and visit.parent == tree.parent(rank)
        and (rank == 0
          or (edges.get(visit.tree_edge) is some(edge)
            and edge.to == visit.node
            and rank_in(ranks, edge.from) == visit.parent))
    }
}

// The walk has come to the edge's end, and if it came there later, it was by way of the start.
spec fn is_followed(edge: Edge, ranks: [u32], tree: Outline) -> Bool {
  from = rank_in(ranks, edge.from)
  to = rank_in(ranks, edge.to)
  tree.has(from) and tree.has(to) and (to <= from or tree.is_above(from, to))
}

spec fn Walk.is_depth_first(self, edges: [Edge]) -> Bool {
  @outline.is_tree()
    and are_walked(@visits, @ranks, @outline, edges)
    and every edge in edges { is_followed(edge, @ranks, @outline) }
}

// A node has no end until the walk has left it, and those are the ones above the current one.
spec fn is_open_at(tree: Outline, current: Int) -> Bool {
  tree.is_tree() and tree.has(current) and every rank in 0..tree.parents.size {
    if tree.is_above(rank, current) {
      tree.end(rank) == nothing
    } else {
      tree.end(rank) <= tree.parents.size
    }
  }
}

// The best node is on the walk's path below the limit, and none there has an earlier semidominator.
// They all have their semidominators, as the nodes from `first` on do.
spec fn is_best(best: Best, tree: Outline, first: Int, limit: Int, node: Int) -> Bool {
  limit < best.rank
    and tree.is_above(best.rank, node)
    and tree.semi(best.rank) == best.semi
    and every upper in limit + 1..=node {
      if tree.is_above(upper, node) { upper >= first and best.semi <= tree.semi(upper) }
    }
}

proof fn best_is_low(best: Best, tree: Outline, first: Int, limit: Int, node: Int) {
  require tree.is_valid(), limit >= 0, is_best(best, tree, first, limit, node)
  claim tree.low(limit, node) == best.semi

  low_has_bound(tree, limit, node, best.semi)
}

proof fn low_has_bound(tree: Outline, limit: Int, node: Int, bound: Int) {
  require tree.is_valid(), 0 <= limit < node, tree.has(node)
  require every upper in limit + 1..=node {
    if tree.is_above(upper, node) { bound <= tree.semi(upper) }
  }

  claim bound <= tree.low(limit, node)
  decreases node

  if limit < tree.parent(node) { low_has_bound(tree, limit, tree.parent(node), bound) }
}

spec fn Forest.has_right_links(self) -> Bool {
  @outline.is_valid()
    and @links.size == @outline.parents.size == @outline.semis.size
    and 0 < @first_linked <= @links.size < nothing
    and every rank, link in @links {
      if rank < @first_linked {
        link.above == nothing and link.best.rank == rank and link.best.semi == rank
      } else {
        @outline.is_above(link.above, rank)
          and is_best(link.best, @outline, @first_linked, link.above, rank)
      }
    }
}

// The links lead from this rank through those that have been climbed, and then to the top one.
spec fn Forest.has_climbed(self, rank: Int, top: Int) -> Bool {
  (@climbed.first() else top) == rank and every at, below in @climbed {
    @first_linked <= top < below
      and @links.get(below)?.above == (@climbed.get(at + 1) else top)
      and every earlier in 0..at { below < @climbed[earlier] }
  }
}

spec fn with_semi(tree: Outline, rank: Int, semi: Int) -> Outline {
  Outline { ..tree, semis: tree.semis.with_item_at(rank, semi) }
}

proof fn later_lows_stay(tree: Outline, after: Outline, limit: Int, node: Int) {
  require after.parents == tree.parents,
    every rank: Int { rank <= limit or after.semi(rank) == tree.semi(rank) }
  claim after.low(limit, node) == tree.low(limit, node)
  decreases node

  if limit < node and 0 <= tree.parent(node) < node {
    later_lows_stay(tree, after, limit, tree.parent(node))
  }
}

// The visit's semi_edge leads to it, and accounts for its semidominator.
spec fn has_semi_edge(visit: Visit, rank: Int, ranks: [u32], tree: Outline, edges: [Edge]) -> Bool {
  edges.get(visit.semi_edge) is some(edge)
    and edge.to == visit.node
    and tree.low(rank, rank_in(ranks, edge.from)) == visit.semi
}

spec fn has_relative(visit: Visit, rank: Int, tree: Outline, first: Int) -> Bool {
  0 <= tree.semi(visit.relative) < nothing
    and is_best(
      Best { rank: visit.relative, semi: u32(tree.semi(visit.relative)) },
      tree,
      first,
      visit.semi,
      rank,
    )
}

// The nodes from `first` on have their semidominators, which are also those of this tree.
spec fn Walk.has_semis(self, tree: Outline, first: Int, edges: [Edge]) -> Bool {
  (every rank, visit in @visits {
    if rank >= first {
      visit.semi == tree.semi(rank) and has_semi_edge(visit, rank, @ranks, tree, edges)
    }
  })
    and every edge in edges {
      to = rank_in(@ranks, edge.to)
      if to >= first { tree.semi(to) <= tree.low(to, rank_in(@ranks, edge.from)) }
    }
}

spec fn Forest.is_of(self, tree: Outline) -> Bool {
  @climbed.is_empty() and @outline.parents == tree.parents and @outline.ends == tree.ends
}

// Each rank before the end has the edges that lead to it.
spec fn has_incoming(incoming: Buckets, edges: [Edge], ranks: [u32], end: Int) -> Bool {
  every rank: Int {
    every at: Int {
      incoming.holds(rank, at)
        == (rank < end and edges.get(at) is some(edge) and rank_in(ranks, edge.to) == rank)
    }
  }
}

// Each linked node has its relative, or is waiting at its semidominator.
spec fn await_relatives(by_semi: Buckets, visits: [Visit], tree: Outline, first: Int) -> Bool {
  (every semi: Int {
    every rank: Int {
      if by_semi.holds(semi, rank) { rank >= first and tree.has(rank) and semi == tree.semi(rank) }
    }
  })
    and every rank in first..visits.size {
      visits[rank].semi == tree.semi(rank)
        and (by_semi.holds(tree.semi(rank), rank) or has_relative(visits[rank], rank, tree, first))
    }
}

spec fn differ_in_relatives(visits: [Visit], before: [Visit]) -> Bool {
  visits.size == before.size
    and every rank, visit in visits { visit == Visit { ..before[rank], relative: visit.relative } }
}

// The rule that the code colors by gives the parity of the jumps.
proof fn color_follows_relative(tree: Outline, visit: Visit, rank: Int) {
  spec low = tree.semi(visit.relative)

  require tree.is_valid(),
    rank > 0,
    visit.semi == tree.semi(rank),
    has_relative(visit, rank, tree, 1)

  claim visit.semi == low or 0 < visit.relative < rank
  claim tree.is_blue(rank) == (visit.semi == low or not tree.is_blue(visit.relative))

  best_is_low(Best { rank: visit.relative, semi: u32(low) }, tree, 1, visit.semi, rank)
  outline.low_splits(tree, visit.semi, visit.relative, rank)
  outline.jumps_split(tree, low, visit.relative, rank)
}

// The tree enters this rank's node by the edge that its color calls for.
spec fn Walk.has_entry(self, entered_by: [u32], rank: Int, edges: [Edge], in_blue: Bool) -> Bool {
  @visits.get(rank) is some(visit)
    and entered_by.get(visit.node) is some(at)
    and edges.get(at) is some(edge)
    and edge.to == visit.node
    and @outline.is_parent(@rank_of(edge.from), rank, in_blue)
}

spec fn Walk.rank_of(self, node: Int) -> Int { rank_in(@ranks, node) }

// Each node has a rank of its own, and a parent of this color.
spec fn Walk.has_colored(self, tree: Tree, in_blue: Bool) -> Bool {
  parents = tree.ancestry.parents
  @outline.is_valid()
    and parents.size == @ranks.size
    and @rank_of(0) == 0
    and every node in 0..parents.size {
      @outline.has(@rank_of(node))
        and @visits.get(@rank_of(node))?.node == node
        and (node == 0 or @outline.is_parent(@rank_of(parents[node]), @rank_of(node), in_blue))
    }
}

spec fn Walk.dominates(self, node: Int, to: Int) -> Bool {
  @outline.dominates(@rank_of(node), @rank_of(to))
}

spec fn Walk.is_before(self, first: Int, second: Int) -> Bool {
  @outline.is_before(@rank_of(first), @rank_of(second))
}

proof fn dominator_is_on_path(walk: Walk, tree: Tree, in_blue: Bool, node: Int, to: Int) {
  require walk.has_colored(tree, in_blue), 0 <= node < walk.ranks.size, 0 <= to < walk.ranks.size
  require walk.dominates(node, to)
  claim tree.ancestry.has_on_path(node, to)
  decreases tree.ancestry.place_of(to)

  if node != to and to > 0 {
    parent = tree.ancestry.parents[to]
    outline.edge_stays_dominated(
      walk.outline,
      walk.rank_of(node),
      walk.rank_of(parent),
      walk.rank_of(to),
    )
    dominator_is_on_path(walk, tree, in_blue, node, parent)
  }
}

// A node comes before all those on its red path.
proof fn red_path_falls(walk: Walk, red: Tree, node: Int, to: Int) {
  require walk.has_colored(red, false), 0 <= node < walk.ranks.size, 0 <= to < walk.ranks.size
  require node != to, red.ancestry.has_on_path(node, to)
  claim walk.is_before(to, node)
  decreases red.ancestry.place_of(to)

  parent = red.ancestry.parents[to]
  outline.parents_are_in_order(walk.outline, walk.rank_of(parent), walk.rank_of(to), false)
  if parent != node {
    red_path_falls(walk, red, node, parent)
    outline.order_is_transitive(
      walk.outline,
      walk.rank_of(to),
      walk.rank_of(parent),
      walk.rank_of(node),
    )
  }
}

// It comes after all those on its blue path, but for its dominators.
proof fn blue_path_rises(walk: Walk, blue: Tree, node: Int, to: Int) {
  require walk.has_colored(blue, true), 0 <= node < walk.ranks.size, 0 <= to < walk.ranks.size
  require blue.ancestry.has_on_path(node, to), walk.is_before(to, node)
  claim walk.dominates(node, to)
  decreases blue.ancestry.place_of(to)

  tree = walk.outline
  parent = blue.ancestry.parents[to]
  (upper, middle, lower) = (walk.rank_of(node), walk.rank_of(parent), walk.rank_of(to))
  outline.parents_are_in_order(tree, middle, lower, true)
  if parent == node { return }
  if walk.dominates(parent, to) {
    // The parent can't dominate a node that's on its own path, so it's on the same side as its
    // child.
    if walk.dominates(parent, node) { dominator_is_on_path(walk, blue, true, parent, node) }
    blue_path_rises(walk, blue, node, parent)

    // What dominates a dominator is one too.
    outline.low_splits(tree, upper, middle, lower)
  } else {
    outline.order_is_transitive(tree, middle, lower, upper)
    blue_path_rises(walk, blue, node, parent)
    if not walk.dominates(node, to) { outline.dominated_stay_together(tree, upper, middle, lower) }
  }
}

proof fn trees_are_independent(walk: Walk, blue: Tree, red: Tree, edges: [Edge]) {
  require walk.is_depth_first(edges),
    walk.outline.is_valid(),
    walk.has_semis(walk.outline, 1, edges)
  require blue.enters_each_node(edges), red.enters_each_node(edges)
  require walk.visits.size == walk.ranks.size == blue.entered_by.size == red.entered_by.size
  require every rank in 1..walk.visits.size {
    walk.has_entry(blue.entered_by, rank, edges, true)
      and walk.has_entry(red.entered_by, rank, edges, false)
  }

  claim are_independent(blue, red, edges)

  prove every edge in edges {
    every node in 0..blue.entered_by.size {
      if node != edge.to and is_on_both(blue, red, node, edge.to) {
        is_on_both(blue, red, node, edge.from)
      }
    }
  } by {
    red_path_falls(walk, red, node, edge.to)
    blue_path_rises(walk, blue, node, edge.to)
    outline.edge_stays_dominated(
      walk.outline,
      walk.rank_of(node),
      walk.rank_of(edge.from),
      walk.rank_of(edge.to),
    )

    // So the node dominates the edge's start, and any tree's path to that has it.
    dominator_is_on_path(walk, blue, true, node, edge.from)
    dominator_is_on_path(walk, red, false, node, edge.from)
  }
}
