part of marking

// These read the log, and have a value for any position or slot.

pub spec fn Marks.slot_at(self, visit: Int) -> Slot { @visits.get(visit)?.slot else null }

pub spec fn Marks.via_at(self, visit: Int) -> Reference {
  @visits.get(visit)?.via else Reference { holder: roots_visit, index: 0 }
}

pub spec fn Marks.region_at(self, visit: Int) -> Int { @visits.get(visit)?.region else 0 }

pub spec fn Marks.owner_visit(self, region: Int) -> Int { @regions.get(region) else 0 }

pub spec fn Marks.owner_at(self, region: Int) -> Slot { @slot_at(@owner_visit(region)) }

// The region from which an object was first reached.
pub spec fn Marks.entered_from(self, visit: Int) -> Int { @region_at(@via_at(visit).holder) }

pub spec fn Marks.visit_of(self, slot: Slot) -> Int { @visit_ids.get(slot) else 0 }

spec fn Marks.followed_in(self, visit: Int) -> Int { @followed.get(visit) else 0 }

pub spec fn Marks.flags_of(self, slot: Slot) -> u8 { @flags.get(slot) else 0 }

pub spec fn Marks.is_reached(self, slot: Slot) -> Bool { @flags_of(slot) & flags.reached != 0 }

spec fn Marks.is_open(self, slot: Slot) -> Bool { @flags_of(slot) & flags.open != 0 }

spec fn Marks.wants_second(self, slot: Slot) -> Bool {
  @flags_of(slot) & flags.wants_second_reference != 0
}

// Whether marking started with this flag on the slot.
pub spec fn Marks.watches(self, slot: Slot, flag: u8) -> Bool { flags.is_set(@watched, slot, flag) }

pub spec fn Marks.is_owner_at(self, visit: Int) -> Bool { @watches(@slot_at(visit), flags.owner) }

// Whether the reference is really there, and leads to the slot.
pub spec fn Marks.leads_to(self, reference: Reference, slot: Slot) -> Bool {
  reference.holder < @visits.size
    and slot != null
    and @heap.target(@slot_at(reference.holder), reference.index) == slot
}

spec fn Marks.is_scanned(self, visit: Int) -> Bool {
  @followed_in(visit) >= @heap.size_of(@slot_at(visit))
}

// The rest are the parts of the claims on Marks.

spec fn Marks.has_right_flags(self) -> Bool {
  @flags.size == @watched.size == @visit_ids.size
    and @flags.size % 64 == 0
    and flags.describe(@watched, @heap.cells)
    and @flags_of(null) == flags.reached | flags.open
    and every slot: Slot {
      flags.have_same_nature(@flags_of(slot), @watched.get(slot) else 0)
        and (@is_reached(slot) or not @is_open(slot))
        and (@watches(slot, flags.wants_second_reference) or not @wants_second(slot))
    }
}

// The log has each marked object once.
spec fn Marks.logs_each_once(self) -> Bool {
  @visits.size == @followed.size > 0
    and @visits.size <= 1 << 32
    and @slot_at(roots_visit) == null
    and @via_at(roots_visit).holder == roots_visit
    and (every visit in 0..@visits.size { @visit_of(@slot_at(visit)) == visit })
    and every slot: Slot {
      if @is_reached(slot) {
        @visit_of(slot) < @visits.size and @slot_at(@visit_of(slot)) == slot
      } else {
        @visit_of(slot) == roots_visit
      }
    }
}

spec fn Marks.logs_real_references(self) -> Bool {
  every visit in 1..@visits.size {
    via = @via_at(visit)
    @heap.reaches(@slot_at(visit))
      and @leads_to(via, @slot_at(visit))
      and via.holder < visit
      and via.index < @followed_in(via.holder)
  }
}

// An owner starts a region, and any other object is in the one that it was first reached from.
spec fn Marks.has_right_regions(self) -> Bool {
  @regions.size > 0
    and @owner_visit(open_region) == roots_visit
    and @region_at(roots_visit) == open_region
    and (every region in 1..@regions.size {
      visit = @owner_visit(region)
      0 < visit < @visits.size
        and @region_at(visit) == region
        and @watches(@slot_at(visit), flags.owner)
    })
    and every visit in 1..@visits.size {
      region = @region_at(visit)
      region < @regions.size
        and @is_open(@slot_at(visit)) == (@entered_from(visit) == open_region)
        and if @watches(@slot_at(visit), flags.owner) {
          @owner_visit(region) == visit and @entered_from(visit) < region
        } else {
          region == @entered_from(visit)
        }
    }
}

// Each object but an owner has been scanned, or is in the queue.
spec fn Marks.queues_the_rest(self) -> Bool {
  (every visit in @queue { visit < @visits.size })
    and (every visit in 1..@visits.size {
      @watches(@slot_at(visit), flags.owner) or @is_scanned(visit) or @queue.has(VisitId(visit))
    })
    and every slot: Slot {
      if @waiting_owners.holds(slot) { @is_reached_owner(slot) }
    }
}

spec fn Marks.is_reached_owner(self, slot: Slot) -> Bool {
  slot != null and @is_reached(slot) and @watches(slot, flags.owner)
}

spec fn Marks.has_noted_all_followed(self) -> Bool {
  every holder in 0..@visits.size {
    every index in 0..@followed_in(holder) { @has_noted(holder, index) }
  }
}

// Following a reference marks its target. Any but the first counts as a second reference, and as a
// crossing if it may be a way around an owner.
spec fn Marks.has_noted(self, holder: Int, index: Int) -> Bool {
  slot = @heap.target(@slot_at(holder), index)
  visit = @visit_of(slot)
  region = @region_at(holder)
  @is_reached(slot)
    and (not @wants_second(slot)
      or (@via_at(visit).holder == holder and @via_at(visit).index == index))
    and (@has_crossing(region, visit)
      or @is_open(slot)
      or slot == @owner_at(region)
      or @entered_from(visit) == region)
}

pub spec fn Marks.has_crossing(self, from: Int, target: Int) -> Bool {
  any crossing in @crossings { crossing.from == from and crossing.target == target }
}

spec fn Marks.has_real_findings(self) -> Bool {
  (every slot: Slot {
    if @second_references.get(slot) is some(second) {
      @is_reached(slot) and @leads_to(second, slot) and second != @via_at(@visit_of(slot))
    } else {
      @wants_second(slot) == @watches(slot, flags.wants_second_reference)
    }
  })
    and every crossing in @crossings {
      @leads_to(crossing.reference, @slot_at(crossing.target))
        and crossing.from == @region_at(crossing.reference.holder)
        and crossing.from != open_region
        and @entered_from(crossing.target) != open_region
    }
}

spec fn Marks.has_all_strays(self) -> Bool {
  (every visit in @strays {
    0 < visit < @visits.size and @watches(@slot_at(visit), flags.owned)
  })
    and every visit in 1..@visits.size {
      slot = @slot_at(visit)
      if @watches(slot, flags.owned) {
        @strays.has(VisitId(visit)) or @asserted_owners.get(slot) == @owner_at(@entered_from(visit))
      }
    }
}

spec fn Marks.has_right_index(self) -> Bool {
  @indexed_count <= @visits.size
    and (@indexed_count == 0 or @visit_by_slot.size == @flags.size)
    and @visit_by_slot.size <= @flags.size
    and every slot: Slot {
      (@visit_by_slot.get(slot) else 0)
        == if @visit_of(slot) < @indexed_count { @visit_of(slot) } else { 0 }
    }
}

spec fn Marks.has_right_trees(self) -> Bool {
  (every slot: Slot {
    if @private_objects.holds(slot) { @heap.reaches(slot) }
  })
    and (every slot: Slot {
      if @private_owners.holds(slot) {
        @is_reached_owner(slot) and @members.has(Member { slot, owner: slot })
      }
    })
    and every member: Member {
      if @members.has(member) { @is_in_private_tree(member.slot, member.owner) }
    }
}

spec fn Marks.is_in_private_tree(self, slot: Slot, owner: Slot) -> Bool {
  slot != null
    and owner != null
    and @is_reached(owner)
    and not @heap.reaches_around(slot, owner)
    and (every index: Int { @stays_private(owner, @heap.target(slot, index)) })
    and if slot != owner {
      @private_objects.holds(slot)
        and not @heap.is_shared(slot)
        and not @watches(slot, flags.owner)
        and not @watches(slot, flags.needs_visit)
        and (not @watches(slot, flags.owned) or @asserted_owners.get(slot) == owner)
    }
}

// A reference from an owner's tree tells nothing new, or else it stays in the tree.
spec fn Marks.stays_private(self, owner: Slot, target: Slot) -> Bool {
  (not @wants_second(target) and (@is_open(target) or target == owner))
    or (target != owner and @members.has(Member { slot: target, owner }))
}

// These say how far scanning has got.

pub spec fn Marks.is_indexed(self) -> Bool { @indexed_count == @visits.size }

// It's the first of its holder's cells that hasn't been followed.
spec fn Marks.is_next(self, reference: Reference) -> Bool {
  reference.holder < @visits.size and @followed_in(reference.holder) == reference.index
}

// The open region is scanned before any other, so no reference from it is a crossing.
spec fn Marks.may_scan(self, region: Int) -> Bool {
  region != open_region or every visit in 0..@visits.size { @entered_from(visit) == open_region }
}

// The queue has objects of one region, in order. Only those before this position have been started.
spec fn Marks.is_queued_from(self, next: Int, region: Int) -> Bool {
  every at, visit in @queue {
    visit != roots_visit
      and @region_at(visit) == region
      and (every earlier in 0..at { @queue[earlier] < visit })
      and if at < next { @is_scanned(visit) } else { @followed_in(visit) == 0 }
  }
}

// No owner has been touched, unless it was in the queue.
spec fn Marks.has_scanned_queue(self, before: Marks) -> Bool {
  @continues(before) and every region in 0..before.regions.size {
    @is_waiting(region) == before.is_waiting(region)
      and (@progress(region) == before.progress(region) or before.queue.has(before.regions[region]))
  }
}

// The log and the regions have only grown, and the new owners are waiting.
spec fn Marks.continues(self, before: Marks) -> Bool {
  before.visits.is_prefix_of(@visits)
    and before.regions.is_prefix_of(@regions)
    and every region in before.regions.size..@regions.size {
      @is_waiting(region) and @progress(region) == 0
    }
}

spec fn Marks.is_waiting(self, region: Int) -> Bool { @waiting_owners.holds(@owner_at(region)) }

spec fn Marks.progress(self, region: Int) -> Int { @followed_in(@owner_visit(region)) }

// Only this holder's cells have been followed, and what's newly queued is in its region.
spec fn Marks.continues_in(self, before: Marks, holder: Int) -> Bool {
  @continues(before)
    and before.queue.is_prefix_of(@queue)
    and (every visit: Int {
      visit == holder or @followed_in(visit) == before.followed_in(visit)
    })
    and (every region in 0..before.regions.size {
      @is_waiting(region) == before.is_waiting(region)
    })
    and every at in before.queue.size..@queue.size {
      @queue[at] >= before.visits.size
        and @region_at(@queue[at]) == @region_at(holder)
        and not @watches(@slot_at(@queue[at]), flags.owner)
        and every earlier in 0..at { @queue[earlier] < @queue[at] }
    }
}

// These regions have been scanned, and the others that there were are untouched.
spec fn Marks.has_scanned(self, before: Marks, is_chosen: fn(Int) -> Bool) -> Bool {
  @continues(before) and @queue.is_empty() and every region in 0..before.regions.size {
    if is_chosen(region) {
      @is_scanned(@owner_visit(region)) and not @is_waiting(region)
    } else {
      @progress(region) == before.progress(region)
        and @is_waiting(region) == before.is_waiting(region)
    }
  }
}

// The regions before this one have been scanned or are private trees, and the others are waiting.
spec fn Marks.is_done_up_to(self, first: Int) -> Bool {
  @queue.is_empty() and every region in 0..@regions.size {
    is_private = @private_owners.holds(@owner_at(region))
    @is_waiting(region) == (region >= first)
      and if region >= first {
        @progress(region) == 0 and not is_private
      } else if is_private {
        @progress(region) == 0
      } else {
        @is_scanned(@owner_visit(region))
      }
  }
}

pub spec fn Marks.is_complete(self) -> Bool {
  opaque
  @is_done_up_to(@regions.size)
}

// The source has the heap that's being marked, or what's left of it after a sweep.
pub spec fn Marks.is_of(self, source: Source) -> Bool {
  source.asserted_owners == @asserted_owners and every slot: Slot {
    if @heap.reaches(slot) { source.cells.is_same_at(@heap.cells, slot) }
  }
}

// A region is only started for an owner that hadn't been reached.
proof fn new_owner_is_new(marks: Marks, before: Marks, region: Int) {
  require marks.continues(before), marks.watched == before.watched
  require before.regions.size <= region < marks.regions.size
  claim not before.is_reached_owner(marks.owner_at(region))

  visit = before.visit_of(marks.owner_at(region))
  if before.is_reached_owner(marks.owner_at(region)) {
    prove marks.slot_at(visit) == marks.owner_at(region) and visit == marks.owner_visit(region)
    prove before.region_at(visit) == region
  }
}

// Marking has found exactly the reachable objects, and a second reference to each shared one that
// it watched.
pub proof fn complete_marks_are_exact(marks: Marks) {
  require marks.is_complete()
  claim every slot: Slot {
    marks.heap.reaches(slot) == (marks.is_reached(slot) or marks.private_objects.holds(slot))
  }

  claim every slot: Slot {
    if marks.heap.reaches(slot) { marks.is_reached(slot) or marks.is_below_private_owner(slot) }
  }

  reachability.roots_are_reached(marks.heap)
  all_are_scanned(marks)
  prove every holder: Slot {
    every index: Int {
      if marks.is_found(holder) { marks.is_found(marks.heap.target(holder, index)) }
    }
  }

  reachability.closed_set_has_all(marks.heap, slot => marks.is_found(slot))
}

proof fn all_are_scanned(marks: Marks) {
  require marks.is_complete()
  claim every visit in 0..marks.visits.size {
    marks.is_scanned(visit) or marks.private_owners.holds(marks.slot_at(visit))
  }
}

spec fn Marks.is_found(self, slot: Slot) -> Bool {
  @is_reached(slot) or @is_below_private_owner(slot)
}

spec fn Marks.is_below_private_owner(self, slot: Slot) -> Bool {
  any owner: Slot { owner != slot and @members.has(Member { slot, owner }) }
}

// The owner that's attached to the slot is reachable.
pub spec fn Marks.has_live_owner(self, slot: Slot) -> Bool {
  @asserted_owners.get(slot) is some(owner) and @heap.reaches(owner)
}

// An object with an attached owner is in that owner's private tree or region, or else it's a stray.
proof fn owned_objects_are_accounted_for(marks: Marks) {
  require marks.is_complete()
  claim every slot: Slot {
    if marks.heap.reaches(slot)
        and marks.watches(slot, flags.owned)
        and not marks.has_live_owner(slot) {
      0 < marks.visit_of(slot) < marks.visits.size
        and marks.slot_at(marks.visit_of(slot)) == slot
        and marks.strays.has(VisitId(marks.visit_of(slot)))
    }
  }

  complete_marks_are_exact(marks)
}

proof fn no_trees_means_all_logged(marks: Marks) {
  require marks.is_complete(), every slot: Slot { not marks.private_owners.holds(slot) }
  claim every slot: Slot { marks.is_reached(slot) == marks.heap.reaches(slot) }

  complete_marks_are_exact(marks)
  all_are_scanned(marks)
  prove every holder: Slot {
    every index: Int {
      if marks.is_reached(holder) { marks.is_reached(marks.heap.target(holder, index)) }
    }
  }

  reachability.closed_set_has_all(marks.heap, slot => marks.is_reached(slot))
}

// A reference from a reachable holder has been followed, or else it's from a private tree.
proof fn reference_is_accounted_for(marks: Marks, holder: Slot, index: Int) {
  spec slot = marks.heap.target(holder, index)

  require marks.is_complete(), marks.heap.reaches(holder), slot != null

  claim (marks.is_reached(holder) and marks.has_noted(marks.visit_of(holder), index))
    or any owner: Slot {
      marks.is_in_private_tree(holder, owner) and marks.stays_private(owner, slot)
    }

  complete_marks_are_exact(marks)
  all_are_scanned(marks)
  prove 0 <= index < marks.heap.size_of(holder)
}

// A watched object has a second reference in the log exactly if it's shared.
pub proof fn second_reference_means_shared(marks: Marks, slot: Slot) {
  require marks.is_complete(), marks.watches(slot, flags.wants_second_reference), slot != null
  claim marks.second_references.has(slot) == marks.heap.is_shared(slot)

  reachability.roots_are_reached(marks.heap)
  first = marks.place_of(marks.via_at(marks.visit_of(slot)))
  if marks.second_references.get(slot) is some(second) {
    prove marks.heap.is_reference(first, slot)
      and marks.heap.is_reference(marks.place_of(second), slot)
  } else {
    prove every place: Place {
      if marks.heap.is_reference(place, slot) { place == first or not marks.heap.is_shared(slot) }
    } by {
      reference_is_accounted_for(marks, place.holder, place.index)
    }
  }
}

pub spec fn Marks.place_of(self, reference: Reference) -> Place {
  Place { holder: @slot_at(reference.holder), index: reference.index }
}

pub spec fn Marks.first_reference(self, visit: Int) -> Place { @place_of(@via_at(visit)) }

// An object that isn't to be in a private tree is in the log, if it's reachable.
pub proof fn needed_visits_are_made(marks: Marks) {
  require marks.is_complete()
  claim every slot: Slot {
    if marks.heap.reaches(slot)
        and (marks.watches(slot, flags.needs_visit) or marks.watches(slot, flags.owner)) {
      marks.is_reached(slot)
    }
  }

  complete_marks_are_exact(marks)
}

// The marks are of this heap, as it was before the sweep.
pub spec fn is_swept_by(memory: Store, marks: Marks) -> Bool {
  memory.snapshot().roots == marks.heap.roots and every slot: Slot {
    if marks.heap.reaches(slot) {
      memory.cells.is_same_at(marks.heap.cells, slot)
        and (slot == null or memory.headers.is_occupied(slot))
    } else {
      not memory.headers.is_occupied(slot)
    }
  }
}
