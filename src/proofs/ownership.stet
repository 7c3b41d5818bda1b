part of ownership

spec fn Graph.node_at(self, visit: Int) -> u32 { @node_by_visit.get(visit) else open_node }

spec fn Graph.visit_at(self, node: Int) -> VisitId { @nodes.get(node)?.visit else roots_visit }

// The object has this node, or it's in the open region and this is the open node.
spec fn Graph.stands_for(self, marks: Marks, node: Int, visit: Int) -> Bool {
  0 <= visit < marks.visits.size
    and if node == open_node {
      marks.region_at(visit) == open_region
    } else {
      node < @nodes.size and @visit_at(node) == visit
    }
}

spec fn Graph.is_contested_at(self, node: Int) -> Bool { @nodes.get(node)?.is_contested else false }

spec fn Graph.crossed_from(self, node: Int) -> Int {
  @nodes.get(node)?.last_crossed_from else open_region
}

spec fn Graph.has_edge(self, from: Int, to: Int) -> Bool {
  any edge in @edges { edge.from == from and edge.to == to }
}

// Each node is one object's, and each edge stands for a real reference between its nodes' objects.
spec fn Graph.is_of(self, marks: Marks) -> Bool {
  @nodes.size > 0
    and @edges.size == @references.size
    and @node_by_visit.size == marks.visits.size
    and (every node in 1..@nodes.size {
      visit = @visit_at(node)
      0 < visit < marks.visits.size
        and @node_at(visit) == node
        and marks.region_at(visit) != open_region
    })
    and (every visit, node in @node_by_visit {
      node == open_node or (node < @nodes.size and @visit_at(node) == visit)
    })
    and (every at, edge in @edges {
      0 < edge.to < @nodes.size
        and marks.leads_to(@references[at], marks.slot_at(@visit_at(edge.to)))
        and @stands_for(marks, edge.from, @references[at].holder)
        and (@is_entry(marks, edge.to) or @references[at] == marks.via_at(@visit_at(edge.to)))
    })
    and (every visit in @contested {
      0 < visit < marks.visits.size and @is_contested_at(@node_at(visit))
    })
    and every node: Int {
      if @is_contested_at(node) {
        node != open_node
          and @contested.has(@visit_at(node))
          and not marks.is_owner_at(@visit_at(node))
      }
    }
}

// Only an owner's node or a contested one can have an edge besides marking's.
spec fn Graph.is_entry(self, marks: Marks, node: Int) -> Bool {
  node != open_node and (@is_contested_at(node) or marks.is_owner_at(@visit_at(node)))
}

// The object has a node, or needs none.
spec fn Graph.includes(self, marks: Marks, visit: Int) -> Bool {
  @stands_for(marks, @node_at(visit), visit)
}

// The nodes before the end have the edges by which marking came to them.
spec fn Graph.has_marked_paths(self, marks: Marks, end: Int) -> Bool {
  every node in 1..end {
    holder = marks.via_at(@visit_at(node)).holder
    @includes(marks, holder) and @has_edge(@node_at(holder), node)
  }
}

spec fn Graph.is_whole(self, marks: Marks) -> Bool {
  @is_of(marks) and @has_marked_paths(marks, @nodes.size)
}

spec fn Graph.continues(self, before: Graph) -> Bool {
  @nodes.size >= before.nodes.size
    and before.edges.is_prefix_of(@edges)
    and before.contested.is_prefix_of(@contested)
    and (every node in 0..before.nodes.size { @visit_at(node) == before.visit_at(node) })
    and (every visit: Int {
      before.node_at(visit) == open_node or @node_at(visit) == before.node_at(visit)
    })
    and every node: Int {
      @crossed_from(node) == before.crossed_from(node)
        and (@is_contested_at(node) or not before.is_contested_at(node))
    }
}

// The reference is an edge, and its target is an owner or is contested.
spec fn Graph.has_contested(self, marks: Marks, holder: Int, target: Int) -> Bool {
  @includes(marks, holder)
    and @is_entry(marks, @node_at(target))
    and @has_edge(@node_at(holder), @node_at(target))
}

// Some edge stands for the crossings from a region to this node.
spec fn Graph.is_entered_from(self, marks: Marks, region: Int, node: Int) -> Bool {
  @is_entry(marks, node) and any edge in @edges {
    edge.to == node and edge.from != open_node and marks.region_at(@visit_at(edge.from)) == region
  }
}

spec fn Graph.has_crossings(self, marks: Marks, end: Int) -> Bool {
  every at, crossing in marks.crossings {
    if at < end {
      @is_entered_from(marks, crossing.from, @node_at(crossing.target))
    }
  }
}

// The holder's cells before the end have been contested, but for those that lead to the open
// region.
spec fn Graph.has_scanned(self, marks: Marks, holder: Int, end: Int) -> Bool {
  every index in 0..end {
    target = marks.visit_of(marks.heap.target(marks.slot_at(holder), index))
    marks.region_at(target) == open_region or @has_contested(marks, holder, target)
  }
}

spec fn Graph.has_scanned_first(self, marks: Marks, count: Int) -> Bool {
  every at, holder in @contested {
    if at < count {
      @has_scanned(marks, holder, marks.heap.size_of(marks.slot_at(holder)))
    }
  }
}

// It has every crossing, and every reference from a contested object.
spec fn Graph.is_complete(self, marks: Marks) -> Bool {
  @is_whole(marks)
    and @has_crossings(marks, marks.crossings.size)
    and @has_scanned_first(marks, @contested.size)
}

// A region's entrance is its owner's node, or else its parent's entrance.
spec fn has_entrance(entrances: [u32], graph: Graph, marks: Marks, region: Int) -> Bool {
  node = graph.node_at(marks.owner_visit(region))
  entrances.get(region) is some(entrance)
    and entrance < graph.nodes.size
    and entrance
      == if region == open_region {
        open_node
      } else if node != open_node {
        node
      } else {
        entrances.get(marks.parent_at(region))
      }
}

spec fn Detours.is_of(self, marks: Marks) -> Bool {
  @graph.is_complete(marks)
    and @is_tree(@blue)
    and @is_tree(@red)
    and spanning_trees.are_independent(@blue, @red, @graph.edges)
    and every region in 0..marks.regions.size { has_entrance(@entrances, @graph, marks, region) }
}

spec fn Detours.is_tree(self, tree: Tree) -> Bool {
  tree.enters_each_node(@graph.edges) and tree.entered_by.size == @graph.nodes.size
}

spec fn Detours.entrance_of(self, marks: Marks, visit: Int) -> Int {
  @entrances.get(marks.region_at(visit)) else open_node
}

// The node that stands in for an object.
spec fn Detours.node_for(self, marks: Marks, visit: Int) -> Int {
  if @graph.node_at(visit) != open_node {
    @graph.node_at(visit)
  } else {
    @entrance_of(marks, visit)
  }
}

// Whether an owner's node is on both trees' paths to another.
spec fn Detours.is_behind(self, owner: Int, node: Int) -> Bool {
  spanning_trees.is_on_both(@blue, @red, @graph.node_at(owner), node)
}

spec fn is_tree_of_regions(tree: Ancestry, marks: Marks) -> Bool {
  tree.parents.size == marks.regions.size
    and every region in 1..marks.regions.size { tree.parents[region] == marks.parent_at(region) }
}

// The marks have its log, and perhaps the private trees too by now.
pub spec fn Ownership.is_of(self, marks: Marks) -> Bool {
  @log.visits.is_prefix_of(marks.visits)
    and @log.regions == marks.regions
    and @log.watched == marks.watched
    and identical(@log.heap, marks.heap)
}

// Nothing has been logged since, so it can answer for any object in the log.
pub spec fn Ownership.has_all_of(self, marks: Marks) -> Bool {
  @is_of(marks) and @log.visits == marks.visits and @log.flags == marks.flags
}

// They're different objects in the log, and the owner has a region.
pub spec fn can_compare(marks: Marks, owner: Int, object: Int) -> Bool {
  0 < owner < marks.visits.size
    and 0 < object < marks.visits.size
    and owner != object
    and marks.watches(marks.slot_at(owner), flags.owner)
}

pub spec fn has_way_around(marks: Marks, owner: Int, object: Int) -> Bool {
  marks.heap.reaches_around(marks.slot_at(object), marks.slot_at(owner))
}

proof fn tree_agrees_with_marking(tree: Ancestry, marks: Marks, region: Int, to: Int) {
  require is_tree_of_regions(tree, marks),
    0 <= region < marks.regions.size,
    0 <= to < marks.regions.size
  claim tree.has_on_path(region, to) == marks.passes(region, to)
  decreases to

  if to > 0 {
    tree_agrees_with_marking(tree, marks, region, marks.parent_at(to))
  }
}

proof fn later_region_is_not_passed(marks: Marks, region: Int, to: Int) {
  require to < region
  claim not marks.passes(region, to)
}

// A tree's path to a node stands for a real path to its object.
proof fn tree_path_goes_around(graph: Graph, tree: Tree, marks: Marks, owner: VisitId, node: u32) {
  require graph.is_of(marks), tree.enters_each_node(graph.edges), graph.node_at(owner) != open_node
  require 0 < owner < marks.visits.size, marks.watches(marks.slot_at(owner), flags.owner)
  require 0 < node < tree.entered_by.size, graph.node_at(owner) < tree.entered_by.size
  require not tree.ancestry.has_on_path(graph.node_at(owner), node)
  claim has_way_around(marks, owner, graph.visit_at(node))
  decreases tree.ancestry.place_of(node)

  parent = tree.ancestry.parents[node]
  reference = graph.references[tree.entered_by[node]]
  if parent != open_node {
    tree_path_goes_around(graph, tree, marks, owner, parent)
  } else {
    marking.marked_path_goes_around(marks, marks.region_at(owner), reference.holder)
  }

  reachability.way_around_leads_on(
    marks.heap,
    marks.slot_at(reference.holder),
    marks.slot_at(graph.visit_at(node)),
    marks.slot_at(owner),
  )
}

// Marking's path from a region's entrance passes no other owner that has a node.
proof fn entrance_leads_around(detours: Detours, marks: Marks, owner: VisitId, visit: Int) {
  spec graph = detours.graph

  require detours.is_of(marks), graph.node_at(owner) != open_node, 0 <= visit < marks.visits.size
  require 0 < owner < marks.visits.size, marks.watches(marks.slot_at(owner), flags.owner)
  require detours.entrances.get(marks.region_at(visit)) is some(node)
    and (node == open_node or has_way_around(marks, owner, graph.visit_at(node)))

  claim has_way_around(marks, owner, visit)

  decreases visit

  reachability.roots_are_around(marks.heap, marks.slot_at(owner))
  if visit > 0
      and not (marks.watches(marks.slot_at(visit), flags.owner)
        and graph.node_at(visit) != open_node) {
    entrance_leads_around(detours, marks, owner, marks.via_at(visit).holder)
    marking.marked_step_goes_around(marks, owner, visit)
  }
}

// If a tree avoids the owner on its way to an object's node or entrance, a real path does too.
proof fn detour_is_real(
  detours: Detours,
  tree: Tree,
  marks: Marks,
  owner: VisitId,
  object: VisitId,
  node: u32,
) {
  spec graph = detours.graph

  require detours.is_of(marks),
    tree.enters_each_node(graph.edges),
    can_compare(marks, owner, object),
    graph.node_at(owner) != open_node
  require node
    == if graph.node_at(object) != open_node {
      graph.node_at(object)
    } else {
      detours.entrances.get(marks.region_at(object))
    }

  claim if node < tree.entered_by.size
      and graph.node_at(owner) < tree.entered_by.size
      and not tree.ancestry.has_on_path(graph.node_at(owner), node) {
    has_way_around(marks, owner, object)
  } by {
    if node != open_node { tree_path_goes_around(graph, tree, marks, owner, node) }
    if graph.node_at(object) == open_node { entrance_leads_around(detours, marks, owner, object) }
  }
}

// Marking's path to any node is in the graph, so an owner that has no node is above none.
proof fn owner_above_has_node(graph: Graph, marks: Marks, owner: Int, visit: Int) {
  require graph.is_whole(marks), 0 < owner < marks.visits.size, marks.is_owner_at(owner)
  require graph.includes(marks, visit), marks.passes(marks.region_at(owner), marks.region_at(visit))
  claim graph.node_at(owner) != open_node
  decreases visit

  if visit != owner and visit > roots_visit {
    owner_above_has_node(graph, marks, owner, marks.via_at(visit).holder)
  }
}

// What marking first reached from a contested object is contested too, or is an owner.
proof fn contest_spreads(graph: Graph, marks: Marks, visit: Int) {
  require graph.is_complete(marks), 0 < visit < marks.visits.size
  require graph.is_contested_at(graph.node_at(marks.via_at(visit).holder))
  claim graph.is_entry(marks, graph.node_at(visit))
}

// A tree comes to an uncontested object as marking did, from its region's entrance.
proof fn uncontested_follows_entrance(
  detours: Detours,
  tree: Tree,
  marks: Marks,
  owner: Int,
  visit: Int,
) {
  spec graph = detours.graph

  require detours.is_of(marks),
    detours.is_tree(tree),
    graph.is_entry(marks, graph.node_at(owner)),
    marks.is_owner_at(owner)
  require 0 <= visit < marks.visits.size, not graph.is_contested_at(graph.node_at(visit))

  claim tree.ancestry.has_on_path(graph.node_at(owner), detours.node_for(marks, visit))
    == tree.ancestry.has_on_path(graph.node_at(owner), detours.entrance_of(marks, visit))

  decreases visit

  node = graph.node_at(visit)
  if node != open_node and not marks.is_owner_at(visit) {
    holder = marks.via_at(visit).holder
    if graph.is_contested_at(graph.node_at(holder)) { contest_spreads(graph, marks, visit) }
    prove tree.ancestry.parents[node] == graph.node_at(holder)
      and graph.node_at(holder) != open_node
    uncontested_follows_entrance(detours, tree, marks, owner, holder)
  }
}

// If a node is behind an owner, so is its region's entrance.
proof fn entrance_is_behind(detours: Detours, marks: Marks, owner: Int, visit: Int) {
  spec graph = detours.graph

  require detours.is_of(marks), graph.node_at(owner) != open_node, marks.is_owner_at(owner)
  require 0 <= visit < marks.visits.size, detours.is_behind(owner, detours.node_for(marks, visit))

  claim detours.is_behind(owner, detours.entrance_of(marks, visit))

  decreases visit

  if graph.node_at(visit) != open_node and not marks.is_owner_at(visit) {
    holder = marks.via_at(visit).holder
    prove detours.is_behind(owner, graph.node_at(holder))
    entrance_is_behind(detours, marks, owner, holder)
  }
}

// So is the entrance of the region from which marking came to it, unless it's that owner.
proof fn first_region_is_behind(detours: Detours, marks: Marks, owner: Int, visit: Int) {
  spec graph = detours.graph
  spec holder = marks.via_at(visit).holder

  require detours.is_of(marks), graph.node_at(owner) != open_node, marks.is_owner_at(owner)
  require 0 < visit < marks.visits.size, visit != owner
  require detours.is_behind(owner, detours.node_for(marks, visit))

  claim detours.is_behind(owner, detours.entrance_of(marks, holder))

  if graph.node_at(visit) != open_node {
    prove detours.is_behind(owner, graph.node_at(holder))
    entrance_is_behind(detours, marks, owner, holder)
  }
}

// Whatever refers to an object behind an owner is behind it too.
proof fn holder_is_behind(detours: Detours, marks: Marks, owner: Int, holder: Int, target: Int) {
  spec graph = detours.graph

  require detours.is_of(marks), graph.node_at(owner) != open_node, marks.is_owner_at(owner)
  require 0 < target < marks.visits.size, target != owner, 0 <= holder < marks.visits.size
  require detours.is_behind(owner, detours.node_for(marks, target)),
    marks.has_followed(holder, target)

  claim detours.is_behind(owner, detours.node_for(marks, holder))

  region = marks.region_at(holder)
  first_region_is_behind(detours, marks, owner, target)
  if graph.is_contested_at(graph.node_at(holder)) {
    prove graph.has_scanned(marks, holder, marks.heap.size_of(marks.slot_at(holder)))
    prove marks.region_at(target) != open_region and graph.has_contested(marks, holder, target)
    return
  }

  uncontested_follows_entrance(detours, detours.blue, marks, owner, holder)
  uncontested_follows_entrance(detours, detours.red, marks, owner, holder)
  if marks.has_crossing(region, target) {
    prove graph.is_entered_from(marks, region, graph.node_at(target))
    prove every edge in graph.edges {
      if edge.to == graph.node_at(target) and edge.from != open_node {
        detours.is_behind(owner, detours.entrance_of(marks, graph.visit_at(edge.from)))
      }
    } by {
      entrance_is_behind(detours, marks, owner, graph.visit_at(edge.from))
    }
  }
}

// If marking went through the owner, there's a way around it exactly when a tree has one.
proof fn detours_are_exact(detours: Detours, marks: Marks, owner: VisitId, object: VisitId) {
  spec graph = detours.graph
  spec node = detours.node_for(marks, object)

  require marks.is_complete(), detours.is_of(marks), can_compare(marks, owner, object)
  require marks.passes(marks.region_at(owner), marks.region_at(object))

  claim has_way_around(marks, owner, object)
    == (graph.node_at(owner) != open_node and not detours.is_behind(owner, node))

  if graph.node_at(owner) == open_node {
    prove every crossing in marks.crossings {
      not marks.passes(marks.region_at(owner), marks.region_at(crossing.target))
    } by {
      if marks.passes(marks.region_at(owner), marks.region_at(crossing.target)) {
        owner_above_has_node(graph, marks, owner, crossing.target)
      }
    }

    marking.passed_owner_owns(marks, marks.region_at(owner), object)
    return
  }

  detour_is_real(detours, detours.blue, marks, owner, object, u32(node))
  detour_is_real(detours, detours.red, marks, owner, object, u32(node))
  prove every target in 1..marks.visits.size {
    if detours.is_behind(owner, detours.node_for(marks, target)) and target != owner {
      marks.entered_from(target) != open_region and every holder in 0..marks.visits.size {
        if marks.has_followed(holder, target) {
          detours.is_behind(owner, detours.node_for(marks, holder))
        }
      }
    }
  } by {
    first_region_is_behind(detours, marks, owner, target)
    prove every holder in 0..marks.visits.size {
      if marks.has_followed(holder, target) {
        detours.is_behind(owner, detours.node_for(marks, holder))
      }
    } by {
      holder_is_behind(detours, marks, owner, holder, target)
    }
  }

  marking.guarded_visits_are_owned(
    marks,
    owner,
    visit => detours.is_behind(owner, detours.node_for(marks, visit)),
  )
}

// Whether a route's path to an object, and the object itself, are clear of this owner.
pub spec fn Ownership.avoids(self, route: Route, owner: Slot, visit: Int) -> Bool {
  at = @log.visit_of(owner)
  at > 0
    and @log.is_owner_at(at)
    and 0 <= visit < @log.visits.size
    and if route is :marked {
      not @log.passes(@log.region_at(at), @log.region_at(visit))
    } else {
      @detours is some(detours) and detours.avoids(detours.tree_of(route), @log, at, visit)
    }
}

// A step back along a route stays clear of each owner that the route avoids.
pub spec fn Ownership.keeps_clear(
  self,
  marks: Marks,
  route: Route,
  visit: Int,
  holder: Int,
) -> Bool {
  every owner: Slot {
    if @avoids(route, owner, visit) {
      marks.slot_at(visit) != owner and @avoids(route, owner, holder)
    }
  }
}

spec fn Detours.tree_of(self, route: Route) -> Tree {
  if route is :blue { @blue } else { @red }
}

spec fn Detours.avoids(self, tree: Tree, marks: Marks, owner: Int, visit: Int) -> Bool {
  @graph.node_at(owner) != open_node
    and not tree.ancestry.has_on_path(@graph.node_at(owner), @node_for(marks, visit))
}

// A tree's path to an object without a node ends as marking's did.
proof fn marked_step_avoids(detours: Detours, tree: Tree, marks: Marks, owner: Int, visit: Int) {
  spec graph = detours.graph
  spec holder = marks.via_at(visit).holder

  require detours.is_of(marks), detours.is_tree(tree), marks.is_owner_at(owner)
  require 0 < visit < marks.visits.size, graph.node_at(visit) == open_node
  require detours.avoids(tree, marks, owner, visit)

  claim detours.avoids(tree, marks, owner, holder)

  if graph.is_contested_at(graph.node_at(holder)) { contest_spreads(graph, marks, visit) }
  uncontested_follows_entrance(detours, tree, marks, owner, holder)
}

// The reference by which a route comes to an object.
spec fn Ownership.step_to(self, route: Route, visit: Int) -> Reference? {
  if route is not :marked
      and @detours is some(detours)
      and detours.graph.node_at(visit) != open_node {
    detours.graph.references.get(
      try detours.tree_of(route).entered_by.get(detours.graph.node_at(visit))
    )
  } else {
    @log.via_at(visit)
  }
}

proof fn step_avoids(ownership: Ownership, route: Route, owner: Slot, visit: Int) {
  require visit > 0, ownership.avoids(route, owner, visit)
  claim ownership.log.slot_at(visit) != owner
  claim ownership.step_to(route, visit) is some(step)
    and ownership.avoids(route, owner, step.holder)

  if route is not :marked
      and ownership.detours is some(detours)
      and detours.graph.node_at(visit) == open_node {
    marked_step_avoids(
      detours,
      detours.tree_of(route),
      ownership.log,
      ownership.log.visit_of(owner),
      visit,
    )
  }
}

pub proof fn marked_path_avoids(ownership: Ownership, marks: Marks, owner: Slot, visit: Int) {
  require ownership.is_of(marks), ownership.avoids(:marked, owner, visit)
  claim not marks.path_to(visit).has(owner)
  decreases visit

  if visit > roots_visit {
    step_avoids(ownership, :marked, owner, visit)
    marked_path_avoids(ownership, marks, owner, marks.via_at(visit).holder)
  }
}

// Its attached owner has survived, and owns it.
spec fn is_cleared(marks: Marks, slot: Slot) -> Bool {
  marks.has_live_owner(slot) and marks.is_owned_as_asserted(slot)
}
