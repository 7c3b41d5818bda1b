// Says in constant time whether one node of a tree is on the path from the root to another.

// A node's place in a depth-first walk, and the end of the places that its descendants have.
data Span { first: u32 = 0, end: u32 = 0 }

pub type Ancestry { spans: List<Span> }

// The root is node 0, and its own entry is ignored.
pub fn Ancestry.of(parents: [u32]) -> Ancestry {
  require parents.size > 0

  // The root is nobody's child, so 0 ends a list of children.
  var first_child = List.filled(parents.size, u32(0))
  var next_sibling = List.filled(parents.size, u32(0))
  for child in 1..parents.size {
    next_sibling[child] = replace(edit first_child[parents[child]], u32(child))
  }

  var spans = List.filled(parents.size, Span {}), node: u32 = 0, place: u32 = 1
  loop {
    child = first_child[node]
    if child != 0 {
      first_child[node] = next_sibling[child]
      spans[child].first = place
      place += 1
      node = child
    } else {
      spans[node].end = place
      if node == 0 { return Ancestry { spans } }
      node = parents[node]
    }
  }
}

// A node counts as being on its own path.
pub fn Ancestry.is_on_path(self, node: u32, to: u32) -> Bool {
  @spans[node].first <= @spans[to].first < @spans[node].end
}
