part of marking

// The region from which this one's owner was first reached.
pub spec fn Marks.parent_at(self, region: Int) -> Int { @entered_from(@owner_visit(region)) }

// The owner of the region from which an object was first reached.
spec fn Marks.gate_of(self, visit: Int) -> Slot { @owner_at(@entered_from(visit)) }

// Whether marking went through one region to get to another.
pub spec fn Marks.passes(self, region: Int, to: Int) -> Bool {
  decreases to

  to == region or (0 <= @parent_at(to) < to and @passes(region, @parent_at(to)))
}

// If marking didn't go through a region, then its path avoids that region's owner.
pub proof fn marked_path_goes_around(marks: Marks, region: Int, visit: Int) {
  require 0 < region < marks.regions.size, 0 <= visit < marks.visits.size
  require visit != marks.owner_visit(region), not marks.passes(region, marks.entered_from(visit))
  claim marks.heap.reaches_around(marks.slot_at(visit), marks.owner_at(region))
  decreases visit

  reachability.roots_are_around(marks.heap, marks.owner_at(region))
  if visit > roots_visit {
    holder = marks.via_at(visit).holder
    if holder != roots_visit { marked_path_goes_around(marks, region, holder) }
    marked_step_goes_around(marks, marks.owner_visit(region), visit)
  }
}

pub proof fn marked_step_goes_around(marks: Marks, owner: Int, visit: Int) {
  require 0 < owner < marks.visits.size, 0 < visit < marks.visits.size, visit != owner
  require marks.heap.reaches_around(marks.slot_at(marks.via_at(visit).holder), marks.slot_at(owner))
  claim marks.heap.reaches_around(marks.slot_at(visit), marks.slot_at(owner))

  reachability.way_around_leads_on(
    marks.heap,
    marks.slot_at(marks.via_at(visit).holder),
    marks.slot_at(visit),
    marks.slot_at(owner),
  )
}

// A reference to a logged object is to an open one, or back to an owner of its holder, or from the
// region that first reached it.
proof fn reference_stays_in_region(marks: Marks, holder: Slot, index: Int) {
  spec slot = marks.heap.target(holder, index)
  spec region = marks.region_at(marks.visit_of(holder))

  require marks.is_complete(),
    marks.crossings.is_empty(),
    marks.heap.reaches(holder),
    slot != null,
    marks.is_reached(slot)

  claim marks.is_open(slot)
    or not marks.heap.reaches_around(holder, slot)
    or (marks.is_reached(holder)
      and (slot == marks.owner_at(region) or marks.entered_from(marks.visit_of(slot)) == region))

  reachability.roots_are_reached(marks.heap)
  reference_is_accounted_for(marks, holder, index)
  first = marks.first_reference(marks.visit_of(slot))
  prove marks.heap.is_reference(first, slot)
    and marks.heap.is_reference(Place { holder, index }, slot)
  prove marks.heap.is_shared(slot) or first.holder == holder
}

// Without a crossing, a path to an object goes through the owner of the region that it's reached
// from.
proof fn walk_passes_gate(marks: Marks, walk: Walk, at: Int) {
  require marks.is_complete(), marks.crossings.is_empty(), marks.heap.can_follow(walk)
  require 0 < at < walk.slots.size, marks.is_reached(walk.slots[at])
  claim walk.slots[..at].has(marks.gate_of(marks.visit_of(walk.slots[at])))
  decreases at

  slot = walk.slots[at]
  holder = walk.slots[at - 1]
  if walk.slots[..at].find(slot) is some(earlier) {
    walk_passes_gate(marks, walk, earlier)
    return
  }

  reachability.walk_shows_the_way(marks.heap, walk, at - 1, slot)
  if marks.is_reached(holder) {
    if at > 1 { walk_passes_gate(marks, walk, at - 1) }
  }

  prove every index: Int {
    if marks.heap.target(holder, index) == slot {
      walk.slots[..at].has(marks.gate_of(marks.visit_of(slot)))
    }
  } by {
    reference_stays_in_region(marks, holder, index)
  }
}

proof fn gate_is_owner(marks: Marks, visit: Int) {
  require marks.is_complete(), marks.crossings.is_empty(), 0 < visit < marks.visits.size
  claim not marks.heap.reaches_around(marks.slot_at(visit), marks.gate_of(visit))

  prove every walk: Walk {
    if marks.heap.can_follow(walk) and walk.slots.last() == marks.slot_at(visit) {
      walk.slots.has(marks.gate_of(visit))
    }
  } by {
    walk_passes_gate(marks, walk, walk.slots.size - 1)
  }
}

// Without a crossing, there's no way around an owner whose region marking went through.
pub proof fn passed_owner_owns(marks: Marks, region: Int, visit: Int) {
  require marks.is_complete(), marks.crossings.is_empty(), 0 < visit < marks.visits.size
  require marks.passes(region, marks.entered_from(visit))
  claim not marks.heap.reaches_around(marks.slot_at(visit), marks.owner_at(region))
  decreases marks.entered_from(visit)

  gate_is_owner(marks, visit)
  if marks.entered_from(visit) != region {
    passed_owner_owns(marks, region, marks.owner_visit(marks.entered_from(visit)))
    reachability.ownership_nests(
      marks.heap,
      marks.slot_at(visit),
      marks.gate_of(visit),
      marks.owner_at(region),
    )
  }
}

// The assertion of ownership that's attached to the slot is true.
pub spec fn Marks.is_owned_as_asserted(self, slot: Slot) -> Bool {
  @asserted_owners.get(slot) is some(owner) and not @heap.reaches_around(slot, owner)
}

// It's true of an object in a private tree. Without a crossing, it's true of any but a stray.
proof fn unsuspected_are_owned(marks: Marks) {
  require marks.is_complete()
  claim every slot: Slot {
    if marks.heap.reaches(slot)
        and marks.watches(slot, flags.owned)
        and not marks.is_owned_as_asserted(slot) {
      0 < marks.visit_of(slot) < marks.visits.size
        and marks.slot_at(marks.visit_of(slot)) == slot
        and (marks.crossings.size > 0 or marks.strays.has(VisitId(marks.visit_of(slot))))
    }
  } by {
    complete_marks_are_exact(marks)
    if marks.crossings.is_empty() and marks.visit_of(slot) > 0 {
      gate_is_owner(marks, marks.visit_of(slot))
    }
  }
}

// Each attached owner is another object, which is to have a region.
pub spec fn Marks.watches_attached_owners(self) -> Bool {
  every slot: Slot {
    if @watches(slot, flags.owned) {
      @asserted_owners.get(slot) is some(owner) and owner != slot and @watches(owner, flags.owner)
    }
  }
}
