// Stores the paths that one collection reports.
//
// A million failures in one linked list have paths of half a trillion steps in all. So the paths
// share their beginnings: each is a link that adds one step to an earlier one.

part proofs/trails

import ./cells { Place }
import ./headers { Headers }
import ./marking { Marks, Reference, Visit, VisitId, roots_visit }
import ./ownership { Ownership, Route }
import ./slots { Slot, null }
import ./store { Object, Store }

// A path that's stored in a Trails, as the position of its last link.
pub type Trail = Size

// The trail that has no steps, from which all the others start.
pub const start: Trail = roots_visit

// A trail's last step. The index says which root it follows, or which cell of the previous object.
pub data Link { previous: Trail, index: u32, type_number: u32, object: Object }

// It has its own copy of all that it needs, so that a path doesn't change when the heap does.
//
// If there are many paths, it's quicker to keep marking's whole log than to copy links out of it.
// The first trails are then the visits, and the links are numbered after them.
pub type Trails {
  // Which of its heap's collections they're from.
  pub readonly collection: Size,
  first_link: Trail,
  links: List<Link> = [],
  visits: List<Visit> = [],
  headers: Headers = Headers.new(),
  pub readonly types: Map<Text, List<Text>> = Map(),
  pub readonly root_names: List<Text> = [],
  // The heap as it was at the collection, the object and the reference that each trail ends in,
  // and the objects on each.
  pub readonly memory: ProofOnly<Store>,
  ends: ProofOnly<List<Slot>>,
  last_references: ProofOnly<List<Place>>,
  objects: ProofOnly<List<List<Slot>>>,
}
  claim @first_link > start and @ends.size == @last_references.size == @first_link + @links.size
  claim @objects.size == @ends.size and @objects_on(start).is_empty()
  claim every trail, slot in @ends { (slot == null) == (trail == start) }
  claim every at, link in @links { @ends_with(@first_link + at, link) }

pub fn Trails.new(memory: Store, marks: Marks, collection: Size, keeps_log: Bool) -> Trails {
  claim identical(result.memory, memory) and result.are_of(marks)

  first_link = if keeps_log { marks.visits.size } else { start + 1 }
  Trails {
    collection,
    first_link,
    memory: proof_only(memory),
    ends: proof_only(range_list(0, first_link).map(visit => marks.slot_at(visit))),
    last_references: proof_only(
      range_list(0, first_link).map(visit => marks.first_reference(visit))
    ),
    objects: proof_only(range_list(0, first_link).map(visit => marks.path_to(visit))),
  }
}

pub fn Trails.has_whole_log(self) -> Bool { @first_link > start + 1 }

// Takes what the paths will need from the collection, once they've all been added.
pub fn Trails.finish(take self, memory: Store, take marks: Marks) -> Frozen<Trails> {
  proved require identical(@memory, memory)
    and @are_of(marks)
    and marking.is_swept_by(memory, marks)
  claim result.is_finished() and identical(result.memory, memory)
  claim result.ends == @ends and result.last_references == @last_references
  claim result.objects == @objects

  (@types, @root_names) = (memory.types, memory.roots.keys())
  if @has_whole_log() { (@visits, @headers) = (marks.into_visits(), memory.headers) }
  Frozen.of(self)
}

// Adds a step to a trail. The index says which root it follows, or which cell of the last object.
pub fn Trails.extend(edit self, memory: Store, previous: Trail, index: u32, target: Slot) -> Trail {
  spec holder = (old self).end_of(previous)
  proved require identical(@memory, memory) and previous < @ends.size
  proved require target != null and memory.snapshot().target(holder, index) == target
  claim @continues(old self)
    and @end_of(result) == target
    and @last_reference(result) == Place { holder, index }
    and @objects_on(result) == (old self).objects_on(previous) + [target]

  type_number = memory.type_in(target).number
  @links.push(Link { previous, index, type_number, object: memory.object_in(target) })
  @ends = proof_only(@ends + [target])
  @last_references = proof_only(@last_references + [Place { holder, index }])
  @objects = proof_only(@objects + [@objects[previous] + [target]])
  @first_link + @links.size - 1
}

// The trails are numbered from the start, and each comes after the one that it continues.
pub fn Trails.count(self) -> Size { @first_link + @links.size }

// It's finished, and this is one of its trails other than the start.
pub spec fn Trails.has(self, trail: Int) -> Bool { @is_finished() and start < trail < @ends.size }

pub inline fn Trails.last_link(self, trail: Trail) -> Link {
  proved require @has(trail)
  claim @ends_with(trail, result) and @link_at(trail) == result

  if trail >= @first_link { return @links[trail - @first_link] }
  visit = @visits[trail]
  Link {
    previous: visit.via.holder,
    index: visit.via.index,
    type_number: @headers.type_number(visit.slot),
    object: store.object_in(@headers, visit.slot),
  }
}

// The trail that this one continues.
pub inline fn Trails.previous(self, trail: Trail) -> Trail {
  proved require @has(trail)
  claim result == @last_link(trail).previous

  if trail >= @first_link {
    @links[trail - @first_link].previous
  } else {
    @visits[trail].via.holder
  }
}

// The trails that have been stored so far for one route.
pub type KnownTrails { by_visit: List<Trail> = [] }

pub fn KnownTrails.new() -> KnownTrails { KnownTrails {} }

// An object that has no trail yet, and which cell of its holder leads to it.
data Missing { visit: VisitId, index: u32 }

// Stores the path that a route takes to an object.
pub inline fn Trails.add_route(
  edit self,
  memory: Store,
  marks: Marks,
  ownership: Ownership,
  route: Route,
  edit known: KnownTrails,
  target: VisitId,
) -> Trail {
  proved require identical(@memory, memory)
    and marking.is_swept_by(memory, marks)
    and ownership.is_of(marks)
  proved require known.are_in(self, marks, ownership, route) and target < marks.visits.size
  claim @continues(old self)
    and known.are_in(self, marks, ownership, route)
    and @leads_to(result, marks, route, target)
    and @goes_around(result, ownership, route, target)

  known.by_visit.grow_to(marks.visits.size, start)

  var missing = List<Missing>(), visit = target
  while visit != roots_visit and known.by_visit[visit] == start {
    invariant visit < marks.visits.size and is_climb(missing, visit, marks, ownership, route)

    via = ownership.via(marks, route, visit)
    missing.push(Missing { visit, index: via.index })
    visit = via.holder
  }

  var trail = known.by_visit[visit]
  for at, next in reverse missing {
    invariant @leads_to(trail, marks, route, missing.get(at)?.visit else visit)
    invariant @goes_around(trail, ownership, route, missing.get(at)?.visit else visit)
    invariant @continues(old self) and known.are_in(self, marks, ownership, route)

    trail = @extend(memory, trail, next.index, marks.slot_of(next.visit))
    known.by_visit[next.visit] = trail
  }

  trail
}
