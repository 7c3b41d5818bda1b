part of ownership

spec fn Graph.node_at(self, visit: Int) -> u32 { @node_by_visit.get(visit) else open_node }

spec fn Graph.visit_at(self, node: Int) -> VisitId { @nodes.get(node)?.visit else roots_visit }

// The object has this node, or it's in the open region and this is the open node.
spec fn Graph.stands_for(self, marks: Marks, node: Int, visit: Int) -> Bool {
  0 <= visit < marks.visits.size
    and if node == open_node {
      marks.region_at(visit) == open_region
    } else {
      node < @nodes.size and @visit_at(node) == visit
    }
}

spec fn Graph.is_contested_at(self, node: Int) -> Bool { @nodes.get(node)?.is_contested else false }

spec fn Graph.crossed_from(self, node: Int) -> Int {
  @nodes.get(node)?.last_crossed_from else open_region
}

spec fn Graph.has_edge(self, from: Int, to: Int) -> Bool {
  any edge in @edges { edge.from == from and edge.to == to }
}

// Each node is one object's, and each edge stands for a real reference between its nodes' objects.
spec fn Graph.is_of(self, marks: Marks) -> Bool {
  @nodes.size > 0
    and @edges.size == @references.size
    and @node_by_visit.size == marks.visits.size
    and (every node in 1..@nodes.size {
      visit = @visit_at(node)
      0 < visit < marks.visits.size
        and @node_at(visit) == node
        and marks.region_at(visit) != open_region
    })
    and (every visit, node in @node_by_visit {
      node == open_node or (node < @nodes.size and @visit_at(node) == visit)
    })
    and (every at, edge in @edges {
      0 < edge.to < @nodes.size
        and marks.leads_to(@references[at], marks.slot_at(@visit_at(edge.to)))
        and @stands_for(marks, edge.from, @references[at].holder)
        and (@is_entry(marks, edge.to) or @references[at] == marks.via_at(@visit_at(edge.to)))
    })
    and (every visit in @contested {
      0 < visit < marks.visits.size and @is_contested_at(@node_at(visit))
    })
    and every node: Int {
      if @is_contested_at(node) {
        node != open_node
          and @contested.has(@visit_at(node))
          and not marks.is_owner_at(@visit_at(node))
      }
    }
}

// Only an owner's node or a contested one can have an edge besides marking's.
spec fn Graph.is_entry(self, marks: Marks, node: Int) -> Bool {
  node != open_node and (@is_contested_at(node) or marks.is_owner_at(@visit_at(node)))
}

// The object has a node, or needs none.
spec fn Graph.includes(self, marks: Marks, visit: Int) -> Bool {
  @stands_for(marks, @node_at(visit), visit)
}

// The nodes before the end have the edges by which marking came to them.
spec fn Graph.has_marked_paths(self, marks: Marks, end: Int) -> Bool {
  every node in 1..end {
    holder = marks.via_at(@visit_at(node)).holder
    @includes(marks, holder) and @has_edge(@node_at(holder), node)
  }
}

spec fn Graph.is_whole(self, marks: Marks) -> Bool {
  @is_of(marks) and @has_marked_paths(marks, @nodes.size)
}

spec fn Graph.continues(self, before: Graph) -> Bool {
  @nodes.size >= before.nodes.size
    and before.edges.is_prefix_of(@edges)
    and before.contested.is_prefix_of(@contested)
    and (every node in 0..before.nodes.size { @visit_at(node) == before.visit_at(node) })
    and (every visit: Int {
      before.node_at(visit) == open_node or @node_at(visit) == before.node_at(visit)
    })
    and every node: Int {
      @crossed_from(node) == before.crossed_from(node)
        and (@is_contested_at(node) or not before.is_contested_at(node))
    }
}

// The reference is an edge, and its target is an owner or is contested.
spec fn Graph.has_contested(self, marks: Marks, holder: Int, target: Int) -> Bool {
  @includes(marks, holder)
    and @is_entry(marks, @node_at(target))
    and @has_edge(@node_at(holder), @node_at(target))
}

// Some edge stands for the crossings from a region to this node.
spec fn Graph.is_entered_from(self, marks: Marks, region: Int, node: Int) -> Bool {
  @is_entry(marks, node) and any edge in @edges {
    edge.to == node and edge.from != open_node and marks.region_at(@visit_at(edge.from)) == region
  }
}

spec fn Graph.has_crossings(self, marks: Marks, end: Int) -> Bool {
  every at, crossing in marks.crossings {
    if at < end {
      @is_entered_from(marks, crossing.from, @node_at(crossing.target))
    }
  }
}

// The holder's cells before the end have been contested, but for those that lead to the open
// region.
spec fn Graph.has_scanned(self, marks: Marks, holder: Int, end: Int) -> Bool {
  every index in 0..end {
    target = marks.visit_of(marks.heap.target(marks.slot_at(holder), index))
    marks.region_at(target) == open_region or @has_contested(marks, holder, target)
  }
}

spec fn Graph.has_scanned_first(self, marks: Marks, count: Int) -> Bool {
  every at, holder in @contested {
    if at < count {
      @has_scanned(marks, holder, marks.heap.size_of(marks.slot_at(holder)))
    }
  }
}

// It has every crossing, and every reference from a contested object.
spec fn Graph.is_complete(self, marks: Marks) -> Bool {
  @is_whole(marks)
    and @has_crossings(marks, marks.crossings.size)
    and @has_scanned_first(marks, @contested.size)
}

// A region's entrance is its owner's node, or else its parent's entrance.
spec fn has_entrance(entrances: [u32], graph: Graph, marks: Marks, region: Int) -> Bool {
  node = graph.node_at(marks.owner_visit(region))
  entrances.get(region)
    == if region == open_region {
      open_node
    } else if node != open_node {
      node
    } else {
      entrances.get(marks.parent_at(region))
    }
}

spec fn Detours.is_of(self, marks: Marks) -> Bool {
  @graph.is_of(marks)
    and @blue.enters_each_node(@graph.edges)
    and @red.enters_each_node(@graph.edges)
    and every region in 0..marks.regions.size { has_entrance(@entrances, @graph, marks, region) }
}

spec fn is_tree_of_regions(tree: Ancestry, marks: Marks) -> Bool {
  tree.parents.size == marks.regions.size
    and every region in 1..marks.regions.size { tree.parents[region] == marks.parent_at(region) }
}

// Any detours and any tree of regions were found in this log.
pub spec fn Ownership.is_of(self, marks: Marks) -> Bool {
  (@detours is not some(detours) or detours.is_of(marks))
    and (@regions is not some(tree) or is_tree_of_regions(tree, marks))
}

// The log only grows, so that stays true.
pub proof fn outlasts_logging(owners: Ownership, before: Marks, after: Marks) {
  require owners.is_of(before),
    before.visits.is_prefix_of(after.visits),
    identical(before.heap, after.heap)
  require before.regions == after.regions
  claim owners.is_of(after)

  prove every region in 1..before.regions.size {
    after.parent_at(region) == before.parent_at(region)
  }
}

// They're different objects in the log, and the owner has a region.
pub spec fn can_compare(marks: Marks, owner: Int, object: Int) -> Bool {
  0 < owner < marks.visits.size
    and 0 < object < marks.visits.size
    and owner != object
    and marks.watches(marks.slot_at(owner), flags.owner)
}

pub spec fn has_way_around(marks: Marks, owner: Int, object: Int) -> Bool {
  marks.heap.reaches_around(marks.slot_at(object), marks.slot_at(owner))
}

proof fn tree_agrees_with_marking(tree: Ancestry, marks: Marks, region: Int, to: Int) {
  require is_tree_of_regions(tree, marks),
    0 <= region < marks.regions.size,
    0 <= to < marks.regions.size
  claim tree.has_on_path(region, to) == marks.passes(region, to)
  decreases to

  if to > 0 {
    tree_agrees_with_marking(tree, marks, region, marks.parent_at(to))
  }
}

proof fn later_region_is_not_passed(marks: Marks, region: Int, to: Int) {
  require to < region
  claim not marks.passes(region, to)
}

// A tree's path to a node stands for a real path to its object.
proof fn tree_path_goes_around(graph: Graph, tree: Tree, marks: Marks, owner: VisitId, node: u32) {
  require graph.is_of(marks), tree.enters_each_node(graph.edges), graph.node_at(owner) != open_node
  require 0 < owner < marks.visits.size, marks.watches(marks.slot_at(owner), flags.owner)
  require 0 < node < tree.entered_by.size, graph.node_at(owner) < tree.entered_by.size
  require not tree.ancestry.has_on_path(graph.node_at(owner), node)
  claim has_way_around(marks, owner, graph.visit_at(node))
  decreases tree.ancestry.place_of(node)

  parent = tree.ancestry.parents[node]
  reference = graph.references[tree.entered_by[node]]
  if parent != open_node {
    tree_path_goes_around(graph, tree, marks, owner, parent)
  } else {
    marking.marked_path_goes_around(marks, marks.region_at(owner), reference.holder)
  }

  reachability.way_around_leads_on(
    marks.heap,
    marks.slot_at(reference.holder),
    marks.slot_at(graph.visit_at(node)),
    marks.slot_at(owner),
  )
}

// Marking's path from a region's entrance passes no other owner that has a node.
proof fn entrance_leads_around(detours: Detours, marks: Marks, owner: VisitId, visit: Int) {
  spec graph = detours.graph

  require detours.is_of(marks), graph.node_at(owner) != open_node, 0 <= visit < marks.visits.size
  require 0 < owner < marks.visits.size, marks.watches(marks.slot_at(owner), flags.owner)
  require detours.entrances.get(marks.region_at(visit)) is some(node)
    and (node == open_node or has_way_around(marks, owner, graph.visit_at(node)))

  claim has_way_around(marks, owner, visit)

  decreases visit

  reachability.roots_are_around(marks.heap, marks.slot_at(owner))
  if visit > 0
      and not (marks.watches(marks.slot_at(visit), flags.owner)
        and graph.node_at(visit) != open_node) {
    entrance_leads_around(detours, marks, owner, marks.via_at(visit).holder)
    marking.marked_step_goes_around(marks, owner, visit)
  }
}

// If a tree avoids the owner on its way to an object's node or entrance, a real path does too.
proof fn detour_is_real(
  detours: Detours,
  tree: Tree,
  marks: Marks,
  owner: VisitId,
  object: VisitId,
  node: u32,
) {
  spec graph = detours.graph

  require detours.is_of(marks),
    tree.enters_each_node(graph.edges),
    can_compare(marks, owner, object),
    graph.node_at(owner) != open_node
  require node
    == if graph.node_at(object) != open_node {
      graph.node_at(object)
    } else {
      detours.entrances.get(marks.region_at(object))
    }

  claim if node < tree.entered_by.size
      and graph.node_at(owner) < tree.entered_by.size
      and not tree.ancestry.has_on_path(graph.node_at(owner), node) {
    has_way_around(marks, owner, object)
  } by {
    if node != open_node { tree_path_goes_around(graph, tree, marks, owner, node) }
    if graph.node_at(object) == open_node { entrance_leads_around(detours, marks, owner, object) }
  }
}

// Its attached owner has survived, and owns it if there are no crossings.
spec fn is_cleared(marks: Marks, slot: Slot) -> Bool {
  marks.has_live_owner(slot) and (marks.crossings.size > 0 or marks.is_owned_as_asserted(slot))
}
