part of ancestry

spec fn span(spans: [Span], node: Int) -> Span { spans.get(node) else Span {} }

// Each list has only its own node's children, in falling order.
spec fn are_linked(parents: [u32], first_child: [u32], next_sibling: [u32]) -> Bool {
  first_child.size == next_sibling.size == parents.size
    and (every node, child in first_child { child == 0 or parents.get(child) == node })
    and every child, next in next_sibling {
      next == 0 or (next < child and parents[next] == parents[child])
    }
}

spec fn is_entered(spans: [Span], node: Int) -> Bool { node == 0 or span(spans, node).first != 0 }

// The same as has_on_path, while some spans have no end yet.
spec fn covers(spans: [Span], node: Int, to: Int) -> Bool {
  own = span(spans, node)
  is_entered(spans, node)
    and own.first <= span(spans, to).first
    and (own.end == 0 or span(spans, to).first < own.end)
}

// The spans are right for the nodes that have been entered, and those on the way to this one are
// still open.
spec fn is_walk_at(spans: [Span], parents: [u32], current: u32, place: u32) -> Bool {
  current < spans.size
    and is_entered(spans, current)
    and span(spans, 0) == Span {}
    and (every node, own in spans {
      own.first < place
        and own.end <= place
        and (own.end == 0 or (is_entered(spans, node) and own.first < own.end))
        and covers(spans, node, current) == (is_entered(spans, node) and own.end == 0)
    })
    and every to in 1..min(spans.size, parents.size) {
      parent = parents[to]
      if is_entered(spans, to) {
        parent < spans.size
          and is_entered(spans, parent)
          and spans[parent].first < spans[to].first
          and every node in 0..spans.size {
            covers(spans, node, to) == (node == to or covers(spans, node, parent))
          }
      }
    }
}
