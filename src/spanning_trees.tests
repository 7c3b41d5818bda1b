import random

// Which nodes can be reached from node 0 without entering the avoided one.
fn reachable(node_count: Size, edges: [Edge], avoided: Int?) -> List<Bool> {
  var is_reached = List.filled(node_count, false), is_growing = true
  is_reached[0] = true
  while is_growing {
    is_growing = false
    for edge in edges {
      if is_reached[edge.from] and not is_reached[edge.to] and Int(edge.to) != avoided {
        is_reached[edge.to] = true
        is_growing = true
      }
    }
  }

  is_reached
}

fn path_to(target: Int, tree: Tree, edges: [Edge]) -> List<Int> {
  var path = List<Int>(), node = target
  while node != 0 {
    edge = edges[tree.entered_by[node]]
    expect edge.to == node and not path.has(node)
    path.push(node)
    node = edge.from
  }

  path
}

fn expect_independent(node_count: Size, edges: [Edge]) {
  trees = independent_trees(node_count, edges)
  paths = List.filled_by(node_count, target => trees.map(tree => path_to(target, tree, edges)))
  for avoided in 1..node_count {
    for target, can_avoid in reachable(node_count, edges, avoided) {
      expect can_avoid == paths[target].any(path => not path.has(avoided))
      for which, tree in trees {
        expect tree.ancestry.is_on_path(u32(avoided), u32(target))
          == paths[target][which].has(avoided)
      }
    }
  }
}

test "every graph of up to five nodes, without loops or edges back to the start" {
  set_time_limit(120s)
  for node_count in u32(1)..=5 {
    var possible = List<Edge>()
    for from in 0..node_count {
      for to in 1..node_count {
        if from != to { possible.push(Edge { from, to }) }
      }
    }

    for chosen in 0..1 << possible.size {
      var edges = List<Edge>()
      for at, edge in possible {
        if (chosen >> at) & 1 == 1 { edges.push(edge) }
      }

      if not reachable(node_count, edges, none).has(false) { expect_independent(node_count, edges) }
    }
  }
}

test "larger graphs, from long and thin to dense, with any edges in any order" (seed: u64) {
  var rng = random.new(seed), edges = List<Edge>()
  node_count = rng.between(1, 40)
  width = rng.between(1, 6)
  for node in 1..node_count {
    edges.push(Edge { from: u32(node - 1 - rng.below(min(node, width))), to: u32(node) })
  }

  for _ in 0..rng.below(2 * node_count) {
    from = rng.below(node_count)
    limit = if rng.chance(0.8) { min(from + 4, node_count) } else { node_count }
    edges.push(Edge { from: u32(from), to: u32(rng.below(limit)) })
  }

  rng.shuffle(edit edges)
  expect_independent(node_count, edges)
}
