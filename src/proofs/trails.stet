part of trails

// It's null for the start, and for a trail that isn't there.
pub spec fn Trails.end_of(self, trail: Int) -> Slot { @ends.get(trail) else null }

pub spec fn Trails.last_reference(self, trail: Int) -> Place? { @last_references.get(trail) }

pub spec fn Trails.objects_on(self, trail: Int) -> [Slot] { @objects.get(trail) else [] }

// The first trails stand for the first visits in this log.
pub spec fn Trails.are_of(self, marks: Marks) -> Bool {
  (@first_link == start + 1 or @first_link == marks.visits.size) and every trail in 1..@first_link {
    @end_of(trail) == marks.slot_at(trail)
      and @last_reference(trail) == marks.first_reference(trail)
      and @objects_on(trail) == marks.path_to(trail)
  }
}

pub spec fn Trails.continues(self, before: Trails) -> Bool {
  before.ends.is_prefix_of(@ends)
    and before.last_references.is_prefix_of(@last_references)
    and before.objects.is_prefix_of(@objects)
}

// The trail leads to an object in the log. On marking's route, it ends as marking's path did.
pub spec fn Trails.leads_to(self, trail: Int, marks: Marks, route: Route, visit: Int) -> Bool {
  0 <= trail < @ends.size
    and @end_of(trail) == marks.slot_at(visit)
    and (route is not :marked
      or visit == roots_visit
      or @last_reference(trail) == marks.first_reference(visit))
}

// The trail passes no owner that the route avoids on its way to the object.
pub spec fn Trails.goes_around(
  self,
  trail: Int,
  ownership: Ownership,
  route: Route,
  visit: Int,
) -> Bool {
  every owner: Slot {
    not (ownership.avoids(route, owner, visit) and @objects_on(trail).has(owner))
  }
}

pub spec fn KnownTrails.are_in(
  self,
  trails: Trails,
  marks: Marks,
  ownership: Ownership,
  route: Route,
) -> Bool {
  every visit, trail in @by_visit {
    trail == start
      or (trails.leads_to(trail, marks, route, visit)
        and trails.goes_around(trail, ownership, route, visit))
  }
}

// Each of these visits is reached by a cell of the next one, and the last by a cell of the top.
spec fn is_climb(
  missing: [Missing],
  top: VisitId,
  marks: Marks,
  ownership: Ownership,
  route: Route,
) -> Bool {
  every at, step in missing {
    reference = Reference { holder: missing.get(at + 1)?.visit else top, index: step.index }
    marks.leads_to(reference, marks.slot_at(step.visit))
      and (route is not :marked or reference == marks.via_at(step.visit))
      and ownership.keeps_clear(marks, route, step.visit, reference.holder)
  }
}

// The link is this trail's last.
spec fn Trails.ends_with(self, trail: Int, link: Link) -> Bool {
  holder = @end_of(link.previous)
  link.previous < trail
    and (link.previous == start) == (holder == null)
    and follows(link, holder, @memory)
    and link.object.slot == @end_of(trail)
    and @objects_on(trail) == @objects_on(link.previous) + [link.object.slot]
    and @last_reference(trail) == Place { holder, index: link.index }
}

// The link follows a real reference from the holder, which is null for the roots.
pub spec fn follows(link: Link, holder: Slot, memory: Store) -> Bool {
  slot = link.object.slot
  memory.holds(link.object)
    and link.type_number == memory.headers.type_at(slot)
    and memory.snapshot().target(holder, link.index) == slot
}

// A trail's last link, whether that's among the links or in the log. The start has none.
pub spec fn Trails.link_at(self, trail: Int) -> Link? {
  if trail >= @first_link { return @links.get(trail - @first_link) }
  visit = try @visits.get(trail)
  if trail == start or not @headers.is_occupied(visit.slot) { return none }
  Link {
    previous: visit.via.holder,
    index: visit.via.index,
    type_number: u32(@headers.type_at(visit.slot)),
    object: store.handle_in(@headers, visit.slot),
  }
}

pub spec fn Trails.links_to(self, trail: Size) -> [Link] {
  decreases trail

  if @link_at(trail) is some(link) and link.previous < trail {
    @links_to(link.previous) + [link]
  } else {
    []
  }
}

// It has all that its paths need, whether they're in the links or in the log.
pub spec fn Trails.is_finished(self) -> Bool {
  identical(@types, @memory.types)
    and @root_names == @memory.roots.keys()
    and every trail in 1..@first_link {
      @visits.get(trail) is some(visit)
        and identical(@headers, @memory.headers)
        and @headers.is_occupied(visit.slot)
        and @ends_with(trail, Link {
          previous: visit.via.holder,
          index: visit.via.index,
          type_number: u32(@headers.type_at(visit.slot)),
          object: store.handle_in(@headers, visit.slot),
        })
    }
}
