part of ownership

// Each node is one object's, and each edge stands for a real reference to its node's object.
spec fn Graph.is_of(self, marks: Marks) -> Bool {
  @nodes.size > 0
    and @edges.size == @references.size
    and (every node in 1..@nodes.size { 0 < @nodes[node].visit < marks.visits.size })
    and (every visit, node in @node_by_visit {
      node == open_node or @nodes.get(node)?.visit == visit
    })
    and (every at, edge in @edges {
      edge.to == open_node
        or (edge.to < @nodes.size
          and marks.leads_to(@references[at], marks.slot_at(@nodes[edge.to].visit)))
    })
    and every visit in @contested { 0 < visit < marks.visits.size }
}

// Any detours were found in this log.
pub spec fn Ownership.is_of(self, marks: Marks) -> Bool {
  if @detours is some(detours) {
    detours.graph.is_of(marks)
      and detours.blue.enters_each_node(detours.graph.edges)
      and detours.red.enters_each_node(detours.graph.edges)
  } else {
    true
  }
}

// The log only grows, so that stays true.
pub proof fn outlasts_logging(owners: Ownership, before: Marks, after: Marks) {
  require owners.is_of(before),
    before.visits.is_prefix_of(after.visits),
    identical(before.heap, after.heap)
  claim owners.is_of(after)
}
