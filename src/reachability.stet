// The words that the claims about a collection are written in. None of this is built.

part proofs/reachability

import ./cells { Cells, Place }
import ./slots { Slot, null }

// The references of a heap at one moment. The roots count as the cells of the null slot.
pub spec data Snapshot { cells: Cells, roots: List<Slot> }

pub spec fn Snapshot.size_of(self, holder: Slot) -> Int {
  if holder == null { @roots.size } else { @cells.size_of(holder) }
}

pub spec fn Snapshot.target(self, holder: Slot, index: Int) -> Slot {
  if holder == null { @roots.get(index) else null } else { @cells.target(holder, index) }
}

pub spec fn Snapshot.refers_to(self, holder: Slot, slot: Slot) -> Bool {
  slot != null and any index: Int { @target(holder, index) == slot }
}

// Each root and each cell that isn't null refers to an object.
pub spec fn Snapshot.is_whole(self) -> Bool {
  @cells.has_no_dangling() and every slot in @roots { @cells.has(slot) }
}

// The slots that a path goes through. The first is null, for the roots.
pub spec data Walk { slots: List<Slot> }

pub spec fn Snapshot.can_follow(self, walk: Walk) -> Bool {
  walk.slots.size > 0
    and walk.slots[0] == null
    and every at in 1..walk.slots.size { @refers_to(walk.slots[at - 1], walk.slots[at]) }
}

// Whether some path leads from a root to the slot. That's true of null, by a path of no steps.
pub spec fn Snapshot.reaches(self, slot: Slot) -> Bool {
  opaque
  any walk: Walk { @can_follow(walk) and walk.slots.last() == slot }
}

// Whether some path leads there without passing through the owner.
pub spec fn Snapshot.reaches_around(self, slot: Slot, owner: Slot) -> Bool {
  opaque
  any walk: Walk {
    @can_follow(walk) and walk.slots.last() == slot and not walk.slots.has(owner)
  }
}

// Whether two different roots or cells of reachable objects refer to the slot.
pub spec fn Snapshot.is_shared(self, slot: Slot) -> Bool {
  opaque
  any first: Place {
    any second: Place {
      first != second and @is_reference(first, slot) and @is_reference(second, slot)
    }
  }
}

pub spec fn Snapshot.is_reference(self, place: Place, slot: Slot) -> Bool {
  @reaches(place.holder) and @target(place.holder, place.index) == slot
}
