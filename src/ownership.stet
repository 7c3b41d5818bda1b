// Decides whether an object can be reached without passing through its owner, and finds the way.
//
// If no reference crosses into a region, then the only way into each is through its owner, and the
// paths that marking took answer every question. Otherwise the objects that a crossing leads to are
// contested. Those are scanned once more, and are put in a graph with the crossings and the paths
// that marking took to them. Any way around an owner shows in that graph's independent trees.

part proofs/ownership

import ./ancestry { Ancestry }
import ./flags
import ./lookahead
import ./marking { Marks, Reference, VisitId, not_logged, open_region, roots_visit }
import ./private_trees { Source }
import ./reachability
import ./slots { Slot, null }
import ./spanning_trees { Edge, Tree }

// A spanning tree of the live objects. Blue and red are marking's tree, with its references into
// the graph's nodes replaced by those of an independent tree.
pub type Route = marked | blue | red

// The graph's first node stands for the roots and the whole open region.
const open_node: u32 = 0

data Node { visit: VisitId, is_contested: Bool = false, last_crossed_from: u32 = open_region }

type Graph {
  nodes: List<Node> = [Node { visit: roots_visit }],
  edges: List<Edge> = [],
  // The reference that each edge stands for.
  references: List<Reference> = [],
  // It's open_node for an object that has no node.
  node_by_visit: List<u32>,
  // The contested objects, in the order that they're scanned.
  contested: List<VisitId> = [],
}

// The ways that the crossings offer around owners.
type Detours {
  graph: Graph,
  blue: Tree,
  red: Tree,
  // For each region, the node of the last owner on marking's path to it that has a node.
  entrances: List<u32>,
}

pub type Ownership {
  // The tree of regions. It's only built for a question that needs it.
  regions: Ancestry? = none,
  // It's none if there are no crossings.
  detours: Detours? = none,
  // The marks that it was made from.
  pub readonly log: ProofOnly<Marks>,
}
  claim @log.is_complete()
  claim if @detours is some(detours) { detours.is_of(@log) } else { @log.crossings.is_empty() }
  claim if @regions is some(tree) { is_tree_of_regions(tree, @log) }

pub fn Ownership.of(source: Source, edit marks: Marks) -> Ownership {
  proved require marks.is_complete() and marks.is_of(source)
  claim marks.is_complete() and result.has_all_of(marks)

  if marks.crossings.is_empty() { return Ownership { log: proof_only(marks) } }
  marks.index_visits()
  graph = Graph.of(source, marks)
  [blue, red] = spanning_trees.independent_trees(graph.nodes.size, graph.edges)

  var entrances = List.filled(marks.regions.size, open_node)
  for region, owner in marks.regions {
    invariant entrances.size == marks.regions.size and entrances[open_region] == open_node
    invariant every earlier in 0..region { has_entrance(entrances, graph, marks, earlier) }

    node = graph.node_of(owner)
    parent = marks.parent_of(u32(region))
    entrances[region] = if node != open_node { node } else { entrances[parent] }
  }

  Ownership { detours: Detours { graph, blue, red, entrances }, log: proof_only(marks) }
}

pub fn Ownership.rescanned_count(self) -> Size {
  if @detours is some(detours) { detours.graph.contested.size } else { 0 }
}

// A route whose path to the object avoids the owner, or none if every path goes through the owner.
// The owner has to have been watched as one.
pub fn Ownership.route_around(edit self, marks: Marks, owner: VisitId, object: VisitId) -> Route? {
  proved require @is_of(marks) and can_compare(@log, owner, object)
  claim (result is not none) == has_way_around(marks, owner, object)
  claim if result is some(route) { @avoids(route, marks.slot_at(owner), object) }

  proof {
    region = @log.region_at(owner)
    if not @log.passes(region, @log.entered_from(object)) {
      marking.marked_path_goes_around(@log, region, object)
    } else if @detours is some(detours) {
      detours_are_exact(detours, @log, owner, object)
    } else {
      marking.passed_owner_owns(@log, region, object)
    }
  }

  if not @is_on_marked_path(marks, marks.region_of(owner), object) { return :marked }
  if @detours is some(detours) { detours.route_around(marks, owner, object) } else { none }
}

fn Detours.route_around(self, marks: Marks, owner: VisitId, object: VisitId) -> Route? {
  // The path to anything contested is in the graph, so nothing below this owner is contested.
  owner_node = @graph.node_of(owner)
  if owner_node == open_node { return none }

  own_node = @graph.node_of(object)
  node = if own_node != open_node { own_node } else { @entrances[marks.region_of(object)] }
  if not @blue.ancestry.is_on_path(owner_node, to: node) { return :blue }
  if not @red.ancestry.is_on_path(owner_node, to: node) { return :red }
  none
}

// Whether marking went through a region to get to an object, which isn't that region's owner.
fn Ownership.is_on_marked_path(edit self, marks: Marks, region: u32, object: VisitId) -> Bool {
  proved require @is_of(marks) and region < marks.regions.size and 0 < object < @log.visits.size
  claim result == @log.passes(region, @log.entered_from(object))

  last = marks.region_of(marks.via(object).holder)
  proof if last < region { later_region_is_not_passed(@log, region, last) }
  if last <= region { return last == region }
  if @regions is none {
    @regions = Ancestry.of(List.filled_by(marks.regions.size, at => marks.parent_of(u32(at))))
  }

  proof if @regions is some(tree) { tree_agrees_with_marking(tree, @log, region, last) }
  @regions is some(tree) and tree.is_on_path(region, to: last)
}

// The objects whose attached assertions of ownership are false.
pub fn Ownership.broken_subjects(
  edit self,
  edit marks: Marks,
  asserted_owners: [Slot],
) -> List<Slot> {
  proved require marks.is_complete() and asserted_owners == marks.asserted_owners
  proved require @has_all_of(marks) and marks.watches_attached_owners()
  claim marks.is_complete() and every slot in result { slot != null and marks.is_reached(slot) }

  // It has each that has outlived its owner, and each that can be reached around it.
  claim every slot: Slot {
    if marks.heap.reaches(slot) and marks.watches(slot, flags.owned) and not result.has(slot) {
      is_cleared(marks, slot)
    }
  }

  suspects = marks.doubtfully_owned()
  if suspects.is_empty() { return [] }
  marks.index_visits()

  // Each step is a loop of its own, so that its waits for memory overlap.
  owner_slots = suspects.map(visit => asserted_owners[marks.slot_of(visit)])
  owner_visits = owner_slots.map(slot => marks.visit_to(slot))
  var broken = List<Slot>()
  for at, suspect in suspects {
    invariant every earlier in 0..at {
      is_cleared(marks, marks.slot_at(suspects[earlier]))
        or broken.has(marks.slot_at(suspects[earlier]))
    }

    prove owner_visits[at] == marks.visit_of(asserted_owners[marks.slot_at(suspect)])
    if owner_visits[at] == not_logged
        or @route_around(marks, owner_visits[at], suspect) is not none {
      broken.push(marks.slot_of(suspect))
    }
  }

  broken
}

// The reference by which a route comes to an object.
pub inline fn Ownership.via(self, marks: Marks, route: Route, visit: VisitId) -> Reference {
  proved require @is_of(marks) and 0 < visit < marks.visits.size
  claim marks.leads_to(result, marks.slot_at(visit))
  claim @keeps_clear(marks, route, visit, result.holder)

  prove every owner: Slot {
    if @avoids(route, owner, visit) {
      marks.slot_at(visit) != owner
        and @step_to(route, visit) is some(step)
        and @avoids(route, owner, step.holder)
    }
  } by {
    step_avoids(self, route, owner, visit)
  }

  if route is :marked { return marks.via(visit) }
  some(detours) = @detours else panic("only a crossing leads to another route")
  node = detours.graph.node_of(visit)
  if node == open_node { return marks.via(visit) }
  edge = if route is :blue { detours.blue.entered_by[node] } else { detours.red.entered_by[node] }
  detours.graph.references[edge]
}

fn Graph.of(source: Source, marks: Marks) -> Graph {
  proved require marks.is_indexed() and marks.is_of(source)
  claim result.is_complete(marks)

  var graph = Graph { node_by_visit: List.filled(marks.visits.size, open_node) }

  // One crossing stands for all those from its region to its target, since any of their holders
  // can be reached from that region's owner. A holder that's contested is scanned below anyway.
  for at, crossing in marks.crossings {
    invariant graph.is_whole(marks) and graph.has_crossings(marks, at)
    invariant every node in 0..graph.nodes.size {
      graph.crossed_from(node) == open_region
        or graph.is_entered_from(marks, graph.crossed_from(node), node)
    }

    node = graph.include(marks, crossing.target)
    if replace(edit graph.nodes[node].last_crossed_from, crossing.from) != crossing.from {
      graph.contest(marks, crossing.reference, crossing.target)
    }
  }

  var next = 0
  while next < graph.contested.size {
    invariant graph.is_whole(marks) and graph.has_crossings(marks, marks.crossings.size)
    invariant 0 <= next <= graph.contested.size and graph.has_scanned_first(marks, next)

    marks.prefetch(source, ahead => graph.contested.get(next + ahead))
    if graph.contested.get(next + lookahead.contested_targets) is some(soon) {
      for slot in source.cells.peek(marks.slot_of(soon)) { marks.prefetch_visit_to(slot) }
    }

    holder = graph.contested[next]
    spec before = graph
    for index, slot in source.cells.scan(marks.slot_of(holder)) {
      invariant graph.is_whole(marks)
        and graph.continues(before)
        and graph.has_scanned(marks, holder, index)

      target = marks.visit_to(slot)
      if marks.region_of(target) != open_region {
        graph.contest(marks, Reference { holder, index: u32(index) }, target)
      }
    }

    next += 1
  }

  graph
}

fn Graph.node_of(self, visit: VisitId) -> u32 { @node_by_visit[visit] }

// Adds a reference by which the target can be reached from outside its region. That makes the
// target contested, unless it's an owner, which is where its region is meant to be entered.
fn Graph.contest(edit self, marks: Marks, reference: Reference, target: VisitId) {
  proved require @is_whole(marks) and marks.leads_to(reference, marks.slot_at(target))
  proved require marks.region_at(target) != open_region
  claim @is_whole(marks)
    and @continues(old self)
    and @has_contested(marks, reference.holder, target)

  from = @include(marks, reference.holder)
  to = @include(marks, target)
  if reference != marks.via(target) {
    @edges.push(Edge { from, to })
    @references.push(reference)
  }

  if not marks.is_owner(target) and not replace(edit @nodes[to].is_contested, true) {
    @contested.push(target)
  }
}

// Returns an object's node. If it has none, this adds the path that marking took to it.
fn Graph.include(edit self, marks: Marks, target: VisitId) -> u32 {
  proved require @is_whole(marks) and target < marks.visits.size
  claim @is_whole(marks) and @continues(old self) and @stands_for(marks, result, target)

  first_new = @nodes.size
  var visit = target
  while @node_by_visit[visit] == open_node and marks.region_of(visit) != open_region {
    // Each new node's holder has a node too, unless the climb is at that holder now.
    invariant @is_of(marks) and @continues(old self) and visit < marks.visits.size
    invariant visit == target or @includes(marks, target)
    invariant every node in first_new..@nodes.size {
      holder = marks.via_at(@visit_at(node)).holder
      holder == visit or @includes(marks, holder)
    }

    @node_by_visit[visit] = u32(@nodes.size)
    @nodes.push(Node { visit })
    visit = marks.via(visit).holder
  }

  for node in first_new..@nodes.size {
    invariant @is_of(marks) and @continues(old self) and @has_marked_paths(marks, node)

    via = marks.via(@nodes[node].visit)
    @edges.push(Edge { from: @node_by_visit[via.holder], to: u32(node) })
    @references.push(via)
  }

  @node_by_visit[target]
}
