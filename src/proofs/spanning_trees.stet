part of spanning_trees

spec fn Buckets.holds(self, bucket: Int, number: Int) -> Bool {
  opaque
  @stacks.get(bucket) is some(stack) and any held in stack { held == number }
}

// The links agree with the stacks, and no number is there twice.
spec fn Buckets.are_linked(self) -> Bool {
  @stacks.size == @top.size and @under.size <= nothing and every bucket, stack in @stacks {
    @top[bucket] == (stack.last() else nothing) and every at, number in stack {
      @under.get(number) == (stack.get(at - 1) else nothing) and every other, rival in @stacks {
        every place, held in rival { held != number or (other == bucket and place == at) }
      }
    }
  }
}

// It's `nothing` if the walk hasn't come to the node.
spec fn rank_in(ranks: [u32], node: Int) -> Int { ranks.get(node) else nothing }

// The visits are those of this tree. Each is to a different node, by an edge from its parent.
spec fn are_walked(visits: [Visit], ranks: [u32], tree: Outline, edges: [Edge]) -> Bool {
  0 < visits.size <= ranks.size < nothing
    and visits.size + ranks.count_of(nothing) == ranks.size
    and tree.parents.size == visits.size
    and rank_in(ranks, 0) == 0
    and (every node, rank in ranks { rank == nothing or visits.get(rank)?.node == node })
    and every rank, visit in visits {
      rank_in(ranks, visit.node) == rank
        and visit.parent == tree.parent(rank)
        and (rank == 0
          or (edges.get(visit.tree_edge) is some(edge)
            and edge.to == visit.node
            and rank_in(ranks, edge.from) == visit.parent))
    }
}

// The walk has come to the edge's end, and if it came there later, it was by way of the start.
spec fn is_followed(edge: Edge, ranks: [u32], tree: Outline) -> Bool {
  from = rank_in(ranks, edge.from)
  to = rank_in(ranks, edge.to)
  tree.has(from) and tree.has(to) and (to <= from or tree.is_above(from, to))
}

spec fn Walk.is_depth_first(self, edges: [Edge]) -> Bool {
  @outline.is_tree() and are_walked(@visits, @ranks, @outline, edges) and every edge in edges {
    rank_in(@ranks, edge.from) == nothing or is_followed(edge, @ranks, @outline)
  }
}

// A node has no end until the walk has left it, and those are the ones above the current one.
spec fn is_open_at(tree: Outline, current: Int) -> Bool {
  tree.is_tree() and tree.has(current) and every rank in 0..tree.parents.size {
    if tree.is_above(rank, current) {
      tree.end(rank) == nothing
    } else {
      tree.end(rank) <= tree.parents.size
    }
  }
}
