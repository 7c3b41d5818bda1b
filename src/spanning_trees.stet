// Finds two spanning trees of a graph that are independent: the two paths to any node have nothing
// in common but the nodes that every path to it goes through. So if there's any way to a node that
// avoids another, one of the two trees has such a way.
//
// This is Georgiadis and Tarjan's construction, from "Dominator Tree Certification and Independent
// Spanning Trees". It takes O(edges × log nodes) time at worst. The graph library's dominators
// would say whether a node can be avoided, but not how.

part proofs/spanning_trees

import ./ancestry { Ancestry }
import ./outline { Outline }

pub data Edge { from: u32, to: u32 }

// For each node but 0, entered_by has the position of the edge that leads to it in this tree.
pub data Tree { entered_by: List<u32>, ancestry: Ancestry }

pub spec fn Tree.enters_each_node(self, edges: [Edge]) -> Bool {
  @ancestry.parents.size == @entered_by.size and every node in 1..@entered_by.size {
    edges.get(@entered_by[node]) is some(edge)
      and edge.to == node
      and edge.from == @ancestry.parents[node]
  }
}

// Whether a node is on both trees' paths to another.
pub spec fn is_on_both(blue: Tree, red: Tree, node: Int, to: Int) -> Bool {
  blue.ancestry.has_on_path(node, to) and red.ancestry.has_on_path(node, to)
}

// No edge is a way around a node that's on both paths.
pub spec fn are_independent(blue: Tree, red: Tree, edges: [Edge]) -> Bool {
  every edge in edges {
    every node in 0..blue.entered_by.size {
      if node != edge.to and is_on_both(blue, red, node, edge.to) {
        is_on_both(blue, red, node, edge.from)
      }
    }
  }
}

// Ends a linked list, or stands for a number that hasn't been given yet.
const nothing: u32 = 0xffff_ffff

// Every node has to be reachable from node 0.
pub fn independent_trees(node_count: Size, edges: [Edge]) -> [Tree; 2] {
  require 0 < node_count < nothing, edges.size < nothing
  claim every tree in result {
    tree.enters_each_node(edges) and tree.entered_by.size == node_count
  }

  claim are_independent(result[0], result[1], edges)

  var walk = depth_first(node_count, edges)
  walk.find_semidominators(edges)

  // One tree enters a node as the walk did, and the other comes from its semidominator. Which does
  // which is chosen so that the second path stays clear of the first above the semidominator too.
  var blue = List.filled(node_count, nothing), red = List.filled(node_count, nothing)
  var is_blue = List.filled(node_count, false)
  for rank in 1..node_count {
    invariant every earlier in 1..rank {
      is_blue[earlier] == walk.outline.is_blue(earlier)
        and walk.has_entry(blue, earlier, edges, in_blue: true)
        and walk.has_entry(red, earlier, edges, in_blue: false)
    }

    visit = walk.visits[rank]
    proof color_follows_relative(walk.outline, visit, rank)
    is_blue[rank] = visit.semi == walk.visits[visit.relative].semi or not is_blue[visit.relative]
    blue[visit.node] = if is_blue[rank] { visit.semi_edge } else { visit.tree_edge }
    red[visit.node] = if is_blue[rank] { visit.tree_edge } else { visit.semi_edge }
  }

  trees = [tree_of(blue, edges), tree_of(red, edges)]
  proof trees_are_independent(walk, trees[0], trees[1], edges)
  trees
}

fn tree_of(take entered_by: List<u32>, edges: [Edge]) -> Tree {
  proved require every node in 1..entered_by.size { edges.get(entered_by[node])?.to == node }
  claim result.enters_each_node(edges) and result.entered_by == old entered_by

  var parents = List.filled(entered_by.size, u32(0))
  for node in 1..entered_by.size { parents[node] = edges[entered_by[node]].from }

  Tree { entered_by, ancestry: Ancestry.of(parents) }
}

// A node's rank is its place in a depth-first walk. parent, semi and relative are all ranks.
data Visit {
  node: u32,
  parent: u32,
  tree_edge: u32,
  // The semidominator is the first node that has a path to this one through only later nodes.
  // semi_edge is the last edge of that path.
  semi: u32,
  semi_edge: u32 = nothing,
  // Of the nodes on the walk's path from below the semidominator down to this one, the one whose
  // own semidominator comes first.
  relative: u32 = nothing,
}

type Walk { visits: List<Visit>, ranks: List<u32>, outline: ProofOnly<Outline> }

fn depth_first(node_count: Size, edges: [Edge]) -> Walk {
  proved require node_count < nothing and edges.size < nothing
  claim result.is_depth_first(edges) and result.ranks.size == result.visits.size == node_count
  claim every rank, visit in result.visits { visit.semi == rank }

  var outgoing = Buckets.new(node_count, edges.size)
  for at, edge in reverse edges { outgoing.push(edge.from, u32(at)) }

  var visits: List<Visit> = [Visit { node: 0, parent: 0, tree_edge: nothing, semi: 0 }]
  var ranks = List.filled(node_count, nothing), rank: u32 = 0
  ranks[0] = 0
  spec var tree = Outline { parents: [0], ends: [nothing], semis: [] }
  loop {
    invariant is_open_at(tree, rank) and are_walked(visits, ranks, tree, edges)
    invariant every node: Int {
      every number: Int {
        if outgoing.holds(node, number) {
          from = rank_in(ranks, node)
          edges.get(number)?.from == node and (from == nothing or tree.is_above(from, rank))
        }
      }
    }

    invariant every at, edge in edges {
      outgoing.holds(edge.from, at) or is_followed(edge, ranks, tree)
    }

    if outgoing.pop(visits[rank].node) is some(edge) {
      node = edges[edge].to
      if ranks[node] != nothing { continue }
      ranks[node] = u32(visits.size)
      visits.push(Visit { node, parent: rank, tree_edge: edge, semi: ranks[node] })
      spec tree = Outline { ..tree, parents: tree.parents + [rank], ends: tree.ends + [nothing] }
      rank = ranks[node]
    } else if rank == 0 {
      if visits.size < node_count { panic("every node can be reached from the first") }
      return Walk { visits, ranks, outline: proof_only(tree) }
    } else {
      spec tree = Outline { ..tree, ends: tree.ends.with_item_at(rank, visits.size) }
      rank = visits[rank].parent
    }
  }
}

// The main pass of Lengauer and Tarjan's algorithm for dominators.
fn Walk.find_semidominators(edit self, edges: [Edge]) {
  proved require @is_depth_first(edges) and edges.size < nothing
  proved require every rank, visit in @visits { visit.semi == rank }
  claim @is_depth_first(edges) and @outline.is_valid() and @has_semis(@outline, 1, edges)
  claim @visits.size == old @visits.size
  claim every rank in 1..@visits.size { has_relative(@visits[rank], rank, @outline, 1) }

  count = @visits.size
  var incoming = Buckets.new(count, edges.size)
  for at, edge in edges {
    invariant has_incoming(incoming, edges[..at], @ranks, count)

    incoming.push(@ranks[edge.to], u32(at))
  }

  var forest = Forest.new(count, @outline), by_semi = Buckets.new(count, count)
  for rank in reverse 1..u32(count) {
    invariant forest.is_of(@outline) and forest.first_linked == rank and @visits.size == count
    invariant @is_depth_first(edges) and @has_semis(forest.outline, rank, edges)
    invariant every earlier in 0..rank { @visits[earlier].semi == earlier }
    invariant has_incoming(incoming, edges, @ranks, rank)
    invariant await_relatives(by_semi, @visits, forest.outline, rank)
    invariant every semi: Int {
      every below: Int {
        if by_semi.holds(semi, below) { semi < rank - 1 }
      }
    }

    find_semidominator(edit @visits[rank], rank, edit incoming, edit forest, @ranks, edges)
    visit = @visits[rank]
    by_semi.push(visit.semi, rank)
    forest.link(rank, visit)
    prove every below: Int {
      if by_semi.holds(rank - 1, below) { visit.parent == rank - 1 }
    } by {
      prove forest.outline.is_above(rank - 1, below) and forest.outline.is_above(rank - 1, rank)
    }

    find_relatives(edit @visits, visit.parent, edit by_semi, edit forest)
  }

  @outline = forest.outline
}

// Takes the best of the edges that lead to a node.
inline fn find_semidominator(
  edit visit: Visit,
  rank: u32,
  edit incoming: Buckets,
  edit forest: Forest,
  ranks: [u32],
  edges: [Edge],
) {
  spec tree = old forest.outline
  proved require forest.climbed.is_empty()
    and forest.first_linked == rank + 1
    and visit.semi == rank > 0
  proved require has_incoming(incoming, edges, ranks, rank + 1)
  proved require every edge in edges {
    is_followed(edge, ranks, tree) and (rank_in(ranks, edge.to) == rank) == (edge.to == visit.node)
  }

  proved require edges.get(visit.tree_edge) is some(edge)
    and edge.to == visit.node
    and rank_in(ranks, edge.from) < rank
  claim forest.climbed.is_empty() and has_incoming(incoming, edges, ranks, rank)
  claim visit == Visit { ..old visit, semi: visit.semi, semi_edge: visit.semi_edge }
  claim visit.semi < rank
    and tree.is_above(visit.semi, rank)
    and has_semi_edge(visit, rank, ranks, tree, edges)
  claim every edge in edges {
    edge.to != visit.node or visit.semi <= tree.low(rank, rank_in(ranks, edge.from))
  }

  while incoming.pop(rank) is some(edge) {
    invariant every bucket: Int {
      every number: Int {
        if bucket != rank or incoming.holds(bucket, number) {
          incoming.holds(bucket, number) == (old incoming).holds(bucket, number)
        }
      }
    }

    invariant visit.semi == rank
      or (visit.semi < rank and has_semi_edge(visit, rank, ranks, tree, edges))
    invariant every at, other in edges {
      other.to != visit.node
        or incoming.holds(rank, at)
        or visit.semi <= tree.low(rank, rank_in(ranks, other.from))
    }

    semi = forest.best_above(ranks[edges[edge].from]).semi
    if semi < visit.semi { (visit.semi, visit.semi_edge) = (semi, edge) }
  }
}

// The parent's child has just been linked, so the path is known to each node that waits for it.
inline fn find_relatives(
  edit visits: [Visit],
  parent: u32,
  edit by_semi: Buckets,
  edit forest: Forest,
) {
  spec tree = old forest.outline
  spec first = old forest.first_linked
  proved require forest.climbed.is_empty() and tree.has(first) and parent == tree.parent(first)
  proved require await_relatives(by_semi, visits, tree, first)
  claim forest.climbed.is_empty() and await_relatives(by_semi, visits, tree, first)
  claim differ_in_relatives(visits, old visits)
  claim every semi: Int {
    every below: Int {
      if by_semi.holds(semi, below) { semi != parent and (old by_semi).holds(semi, below) }
    }
  }

  while by_semi.pop(parent) is some(below) {
    invariant forest.climbed.is_empty() and await_relatives(by_semi, visits, tree, first)
    invariant every semi: Int {
      every held: Int {
        if by_semi.holds(semi, held) { (old by_semi).holds(semi, held) }
      }
    }

    visits[below].relative = forest.best_above(below).rank
  }
}

// The part of the walk's tree that has been dealt with. A link skips to an ancestor, and has the
// node with the first semidominator among those that it skips, counting the one that it's from.
type Forest {
  links: List<Link>,
  climbed: List<u32> = [],
  // The nodes from this rank on have links, and their semidominators are in the outline.
  first_linked: ProofOnly<Size>,
  outline: ProofOnly<Outline>,
}
  claim @has_right_links()

data Link { above: u32, best: Best }
data Best { rank: u32, semi: u32 }

fn Forest.new(count: Size, tree: ProofOnly<Outline>) -> Forest {
  proved require tree.is_tree() and 0 < count < nothing and tree.parents.size == count
  claim result.is_of(tree) and result.first_linked == count

  Forest {
    first_linked: proof_only(count),
    outline: proof_only(Outline { ..tree, semis: tree.parents }),
    links: List.filled_by(count, n => Link {
      above: nothing,
      best: Best { rank: u32(n), semi: u32(n) },
    }),
  }
}

inline fn Forest.link(edit self, rank: u32, visit: Visit) {
  proved require 0 < rank == @first_linked - 1 and visit.parent == @outline.parent(rank)
  proved require visit.semi < rank and @outline.is_above(visit.semi, rank)
  claim @first_linked == rank and @outline == with_semi(old @outline, rank, visit.semi)
  claim every limit in rank..@links.size {
    every node in 0..@links.size { @outline.low(limit, node) == (old @outline).low(limit, node) }
  } by {
    later_lows_stay(old @outline, @outline, limit, node)
  }

  @links[rank] = Link { above: visit.parent, best: Best { rank, semi: visit.semi } }
  @first_linked = proof_only(rank)
  @outline = proof_only(with_semi(@outline, rank, visit.semi))
}

// The best node from this one up to, but not including, the top of its tree. A tie goes to the
// higher node. Each link on the way is shortened to lead straight to the top.
fn Forest.best_above(edit self, rank: u32) -> Best {
  proved require @climbed.is_empty()
  claim @climbed.is_empty() and result.semi == @outline.low(@first_linked - 1, rank)
  claim rank < @first_linked or is_best(result, @outline, @first_linked, @first_linked - 1, rank)

  var at = rank
  while @links[at].above != nothing and @links[@links[at].above].above != nothing {
    @climbed.push(at)
    at = @links[at].above
  }

  spec var top = at
  while @climbed.pop() is some(below) {
    invariant @has_right_links() and @has_climbed(rank, top)
    invariant top < @first_linked or (@links.get(top) is some(last) and last.above < @first_linked)

    spec top = below
    upper = @links[@links[below].above]
    edit link = @links[below]
    link.above = upper.above
    if upper.best.semi <= link.best.semi { link.best = upper.best }
  }

  proof if rank >= @first_linked and rank < @links.size {
    best_is_low(@links[rank].best, @outline, @first_linked, @first_linked - 1, rank)
  }

  @links[rank].best
}

// Many stacks of numbers in two flat lists. A number can be in only one stack.
type Buckets { top: List<u32>, under: List<u32>, stacks: ProofOnly<List<List<u32>>> }
  claim @are_linked()

fn Buckets.new(bucket_count: Size, number_count: Size) -> Buckets {
  proved require number_count <= nothing
  claim every bucket: Int {
    every number: Int { not result.holds(bucket, number) }
  }

  Buckets {
    top: List.filled(bucket_count, nothing),
    under: List.filled(number_count, nothing),
    stacks: proof_only(range_list(0, bucket_count).map(_ => List<u32>())),
  }
}

fn Buckets.push(edit self, bucket: u32, number: u32) {
  proved require every other: Int { not @holds(other, number) }
  claim every other: Int {
    every held: Int {
      @holds(other, held) == ((old self).holds(other, held) or (other == bucket and held == number))
    }
  }

  @under[number] = replace(edit @top[bucket], number)
  @stacks = proof_only(@stacks.with_item_at(bucket, @stacks[bucket] + [number]))
}

fn Buckets.pop(edit self, bucket: u32) -> u32? {
  claim if result is some(number) {
    (old self).holds(bucket, number)
  } else {
    every held: Int { not @holds(bucket, held) }
  }

  claim every other: Int {
    every held: Int {
      @holds(other, held) == ((old self).holds(other, held) and result != held)
    }
  }

  number = @top[bucket]
  if number == nothing { return none }
  @top[bucket] = @under[number]
  @stacks = proof_only(@stacks.with_item_at(bucket, @stacks[bucket][..@stacks[bucket].size - 1]))
  number
}
