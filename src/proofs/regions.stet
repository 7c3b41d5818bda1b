part of marking

// The region from which this one's owner was first reached.
pub spec fn Marks.parent_at(self, region: Int) -> Int { @entered_from(@owner_visit(region)) }

// The owner of the region from which an object was first reached.
spec fn Marks.gate_of(self, visit: Int) -> Slot { @owner_at(@entered_from(visit)) }

// Whether marking went through one region to get to another.
pub spec fn Marks.passes(self, region: Int, to: Int) -> Bool {
  decreases to

  to == region or (0 <= @parent_at(to) < to and @passes(region, @parent_at(to)))
}

// The objects on marking's path to this one.
pub spec fn Marks.path_to(self, visit: Int) -> List<Slot> {
  decreases visit

  holder = @via_at(visit).holder
  if holder < visit { @path_to(holder) + [@slot_at(visit)] } else { [] }
}

// If marking didn't go through a region, then its path avoids that region's owner.
pub proof fn marked_path_goes_around(marks: Marks, region: Int, visit: Int) {
  require 0 < region < marks.regions.size, 0 <= visit < marks.visits.size
  require visit != marks.owner_visit(region), not marks.passes(region, marks.entered_from(visit))
  claim marks.heap.reaches_around(marks.slot_at(visit), marks.owner_at(region))
  decreases visit

  reachability.roots_are_around(marks.heap, marks.owner_at(region))
  if visit > roots_visit {
    holder = marks.via_at(visit).holder
    if holder != roots_visit { marked_path_goes_around(marks, region, holder) }
    marked_step_goes_around(marks, marks.owner_visit(region), visit)
  }
}

pub proof fn marked_step_goes_around(marks: Marks, owner: Int, visit: Int) {
  require 0 < owner < marks.visits.size, 0 < visit < marks.visits.size, visit != owner
  require marks.heap.reaches_around(marks.slot_at(marks.via_at(visit).holder), marks.slot_at(owner))
  claim marks.heap.reaches_around(marks.slot_at(visit), marks.slot_at(owner))

  reachability.way_around_leads_on(
    marks.heap,
    marks.slot_at(marks.via_at(visit).holder),
    marks.slot_at(visit),
    marks.slot_at(owner),
  )
}

// The holder refers to the target, which is its region's owner or was first reached from its
// region, or else a crossing stands for that reference.
pub spec fn Marks.has_followed(self, holder: Int, target: Int) -> Bool {
  region = @region_at(holder)
  @heap.refers_to(@slot_at(holder), @slot_at(target))
    and (target == @owner_visit(region)
      or @entered_from(target) == region
      or @has_crossing(region, target))
}

// A private tree is never the way in to an object in the log, unless that's open or in the tree.
proof fn way_in_is_followed(marks: Marks, holder: Slot, slot: Slot) {
  spec target = marks.visit_of(slot)

  require marks.is_complete(), marks.heap.is_way_in(holder, slot), marks.is_reached(slot)
  require marks.entered_from(target) != open_region

  claim marks.is_reached(holder) and marks.has_followed(marks.visit_of(holder), target)

  first = marks.first_reference(target)
  prove every index: Int {
    if marks.heap.target(holder, index) == slot {
      marks.is_reached(holder) and marks.has_followed(marks.visit_of(holder), target)
    }
  } by {
    reference_is_accounted_for(marks, holder, index)
    prove marks.heap.is_reference(first, slot)
      and marks.heap.is_reference(Place { holder, index }, slot)
    prove marks.heap.is_shared(slot) or first.holder == holder
  }
}

// If marking followed no reference into a set of visits but to the owner's, it owns all of them.
pub proof fn guarded_visits_are_owned(marks: Marks, owner: Int, is_member: fn(Int) -> Bool) {
  require marks.is_complete(), not is_member(roots_visit)
  require every target in 1..marks.visits.size {
    if is_member(target) and target != owner {
      marks.entered_from(target) != open_region and every holder in 0..marks.visits.size {
        if marks.has_followed(holder, target) { is_member(holder) }
      }
    }
  }

  claim every visit in 0..marks.visits.size {
    if is_member(visit) {
      not marks.heap.reaches_around(marks.slot_at(visit), marks.slot_at(owner))
    }
  }

  prove every holder: Slot {
    every slot: Slot {
      if is_member(marks.visit_of(slot))
          and slot != marks.slot_at(owner)
          and marks.heap.is_way_in(holder, slot) {
        is_member(marks.visit_of(holder))
      }
    }
  } by {
    way_in_is_followed(marks, holder, slot)
  }

  reachability.guarded_set_is_owned(
    marks.heap,
    marks.slot_at(owner),
    slot => is_member(marks.visit_of(slot)),
  )
}

// There's no way around an owner whose region marking went through, unless a crossing leads below
// it.
pub proof fn passed_owner_owns(marks: Marks, region: Int, visit: Int) {
  require marks.is_complete(), 0 < region < marks.regions.size, 0 < visit < marks.visits.size
  require marks.passes(region, marks.region_at(visit))
  require every crossing in marks.crossings {
    not marks.passes(region, marks.region_at(crossing.target))
  }

  claim not marks.heap.reaches_around(marks.slot_at(visit), marks.owner_at(region))

  guarded_visits_are_owned(
    marks,
    marks.owner_visit(region),
    other => marks.passes(region, marks.region_at(other)),
  )
}

proof fn gate_is_owner(marks: Marks, visit: Int) {
  require marks.is_complete(), marks.crossings.is_empty(), 0 < visit < marks.visits.size
  claim not marks.heap.reaches_around(marks.slot_at(visit), marks.gate_of(visit))

  if marks.entered_from(visit) != open_region {
    passed_owner_owns(marks, marks.entered_from(visit), visit)
  }
}

// The assertion of ownership that's attached to the slot is true.
pub spec fn Marks.is_owned_as_asserted(self, slot: Slot) -> Bool {
  @asserted_owners.get(slot) is some(owner) and not @heap.reaches_around(slot, owner)
}

// It's true of an object in a private tree. Without a crossing, it's true of any but a stray.
proof fn unsuspected_are_owned(marks: Marks) {
  require marks.is_complete()
  claim every slot: Slot {
    if marks.heap.reaches(slot)
        and marks.watches(slot, flags.owned)
        and not marks.is_owned_as_asserted(slot) {
      0 < marks.visit_of(slot) < marks.visits.size
        and marks.slot_at(marks.visit_of(slot)) == slot
        and (marks.crossings.size > 0 or marks.strays.has(VisitId(marks.visit_of(slot))))
    }
  } by {
    complete_marks_are_exact(marks)
    if marks.crossings.is_empty() and marks.visit_of(slot) > 0 {
      gate_is_owner(marks, marks.visit_of(slot))
    }
  }
}

// Each attached owner is another object, which is to have a region.
pub spec fn Marks.watches_attached_owners(self) -> Bool {
  every slot: Slot {
    if @watches(slot, flags.owned) {
      @asserted_owners.get(slot) is some(owner) and owner != slot and @watches(owner, flags.owner)
    }
  }
}
