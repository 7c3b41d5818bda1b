part of reachability

pub proof fn roots_are_reached(heap: Snapshot) {
  claim heap.reaches(null)

  prove heap.can_follow(Walk { slots: [null] })
}

pub proof fn reference_leads_on(heap: Snapshot, holder: Slot, slot: Slot) {
  require heap.reaches(holder), heap.refers_to(holder, slot)
  claim heap.reaches(slot)

  prove every walk: Walk {
    if heap.can_follow(walk) and walk.slots.last() == holder { heap.reaches(slot) }
  } by {
    prove heap.can_follow(Walk { slots: walk.slots + [slot] })
  }
}

// A set that has the roots, and that no reference leads out of, has all that's reachable.
pub proof fn closed_set_has_all(heap: Snapshot, is_member: fn(Slot) -> Bool) {
  require is_member(null)
  require every holder: Slot {
    every index: Int {
      if is_member(holder) { is_member(heap.target(holder, index)) }
    }
  }

  claim every slot: Slot {
    if heap.reaches(slot) { is_member(slot) }
  }

  prove every walk: Walk {
    if heap.can_follow(walk) {
      every at in 0..walk.slots.size { is_member(walk.slots[at]) }
    }
  }
}

pub proof fn reachable_objects_exist(heap: Snapshot) {
  require heap.is_whole()
  claim every slot: Slot {
    if heap.reaches(slot) { slot == null or heap.cells.has(slot) }
  }
}

pub proof fn way_around_leads_on(heap: Snapshot, holder: Slot, slot: Slot, owner: Slot) {
  require heap.reaches_around(holder, owner), heap.refers_to(holder, slot), slot != owner
  claim heap.reaches_around(slot, owner)

  prove every walk: Walk {
    if heap.can_follow(walk) and walk.slots.last() == holder and not walk.slots.has(owner) {
      heap.reaches_around(slot, owner)
    }
  } by {
    longer = Walk { slots: walk.slots + [slot] }
    prove heap.can_follow(longer) and not longer.slots.has(owner)
  }
}

pub proof fn roots_are_around(heap: Snapshot, owner: Slot) {
  require owner != null
  claim heap.reaches_around(null, owner)

  prove heap.can_follow(Walk { slots: [null] })
}

// The start of a path is a path too.
pub proof fn walk_shows_the_way(heap: Snapshot, walk: Walk, at: Int, owner: Slot) {
  require heap.can_follow(walk), 0 <= at < walk.slots.size
  claim heap.reaches(walk.slots[at])
  claim walk.slots[..=at].has(owner) or heap.reaches_around(walk.slots[at], owner)

  shorter = Walk { slots: walk.slots[..=at] }
  prove heap.can_follow(shorter) and shorter.slots.last() == walk.slots[at]
}

// If the only way into a set is through the owner, it owns all of them. A reference can be left
// out if there's no way to its holder but through its target.
pub proof fn guarded_set_is_owned(heap: Snapshot, owner: Slot, is_member: fn(Slot) -> Bool) {
  require not is_member(null)
  require every holder: Slot {
    every slot: Slot {
      if is_member(slot) and slot != owner and heap.is_way_in(holder, slot) { is_member(holder) }
    }
  }

  claim every slot: Slot {
    if is_member(slot) { not heap.reaches_around(slot, owner) }
  }

  prove every walk: Walk {
    if heap.can_follow(walk) and walk.slots.any(slot => is_member(slot)) { walk.slots.has(owner) }
  } by {
    if walk.slots.find_where(slot => is_member(slot)) is some(at) {
      walk_shows_the_way(heap, walk, at - 1, walk.slots[at])
    }
  }
}

// Some path first comes to the slot from this holder.
pub spec fn Snapshot.is_way_in(self, holder: Slot, slot: Slot) -> Bool {
  @refers_to(holder, slot) and @reaches(holder) and @reaches_around(holder, slot)
}

// An object that only one cell refers to is unshared, and is owned by whatever owns its holder.
pub proof fn only_holder_owns(heap: Snapshot, holder: Slot, slot: Slot, owner: Slot) {
  require heap.refers_to(holder, slot), heap.cells.is_held_once(slot), not heap.roots.has(slot)
  require not heap.reaches_around(holder, owner)
  claim not heap.is_shared(slot) and not heap.reaches_around(slot, owner)

  prove every walk: Walk {
    if heap.can_follow(walk) and walk.slots.last() == slot { walk.slots.has(owner) }
  } by {
    shorter = Walk { slots: walk.slots[..walk.slots.size - 1] }
    prove heap.can_follow(shorter) and shorter.slots.last() == holder
  }
}

pub proof fn reachable_set_is_closed(heap: Snapshot) {
  require heap.roots.size <= Int.max_value()
  claim heap.reaches(null) and every slot in heap.roots { heap.reaches(slot) }
  claim every holder: Slot {
    every index: Int {
      if heap.reaches(holder) { heap.reaches(heap.cells.target(holder, index)) }
    }
  }

  roots_are_reached(heap)
  prove every holder: Slot {
    every index: Int {
      if heap.reaches(holder) { heap.reaches(heap.target(holder, index)) }
    }
  } by {
    if heap.target(holder, index) != null {
      reference_leads_on(heap, holder, heap.target(holder, index))
    }
  }
}
