// Says in constant time whether one node of a tree is on the path from the root to another.

part proofs/ancestry

// A node's place in a depth-first walk, and the end of the places that its descendants have.
data Span { first: u32 = 0, end: u32 = 0 }

pub type Ancestry { spans: List<Span>, pub readonly parents: ProofOnly<List<u32>> }
  claim @spans.size == @parents.size
  // The root's path has only the root, and any other node's has that node and its parent's path.
  claim every node in 0..@spans.size { @has_on_path(node, 0) == (node == 0) }
  claim every to in 1..@spans.size {
    parent = @parents[to]
    parent < @spans.size and @place_of(parent) < @place_of(to) and every node in 0..@spans.size {
      @has_on_path(node, to) == (node == to or @has_on_path(node, parent))
    }
  }

// The same as is_on_path.
pub spec fn Ancestry.has_on_path(self, node: Int, to: Int) -> Bool {
  span(@spans, node).first <= span(@spans, to).first < span(@spans, node).end
}

pub spec fn Ancestry.place_of(self, node: Int) -> u32 { span(@spans, node).first }

// The root is node 0, and its own entry is ignored.
pub fn Ancestry.of(parents: [u32]) -> Ancestry {
  require parents.size > 0
  claim result.parents == parents

  // The root is nobody's child, so 0 ends a list of children.
  var first_child = List.filled(parents.size, u32(0))
  var next_sibling = List.filled(parents.size, u32(0))
  for child in 1..parents.size {
    invariant are_linked(parents, first_child, next_sibling)
      and every first in first_child { first < child }

    next_sibling[child] = replace(edit first_child[parents[child]], u32(child))
  }

  var spans = List.filled(parents.size, Span {}), node: u32 = 0, place: u32 = 1
  loop {
    invariant are_linked(parents, first_child, next_sibling) and spans.size == parents.size
    invariant every child in 1..parents.size {
      if is_entered(spans, child) {
        first_child.get(parents[child]) is some(first) and first < child
      }
    }

    invariant is_walk_at(spans, parents, node, place)

    child = first_child[node]
    if child != 0 {
      first_child[node] = next_sibling[child]
      spans[child].first = place
      place += 1
      node = child
    } else {
      spans[node].end = place
      if node == 0 { break }
      node = parents[node]
    }
  }

  if spans.any(found => found.end == 0) { panic("every node of a tree is below its root") }
  Ancestry { spans, parents: proof_only(parents) }
}

// A node counts as being on its own path.
pub fn Ancestry.is_on_path(self, node: u32, to: u32) -> Bool {
  claim result == @has_on_path(node, to) and node < @parents.size and to < @parents.size

  @spans[node].first <= @spans[to].first < @spans[node].end
}
