// The bits of the byte that marking keeps for each slot.

import masks
import ./cells { Cells, form_bits, low_counts_mean_one_holder, may_be_shared }
import ./slots { Slot, SlotSet }

// A copy of the object's form, which is 0 if it has no cells.
pub const form = form_bits

// Marking is to remember a second reference to the object, and hasn't met one yet.
pub const wants_second_reference: u8 = 4

// The object is to have a region of its own.
pub const owner: u8 = 8

// An assertion of ownership is attached to the object's slot.
pub const owned: u8 = 16

// It can't be in a private tree, since it may be shared or a listed assertion needs the path to it.
pub const needs_visit: u8 = 32

pub const reached: u8 = 64

// It was first reached from the open region.
pub const open: u8 = 128

// Whether there's nothing to learn from another reference to the object.
pub inline fn is_fully_known(flags: u8) -> Bool {
  claim result == (flags & open != 0 and flags & wants_second_reference == 0)

  flags & (open | wants_second_reference) == open
}

pub spec fn is_set(by_slot: [u8], slot: Slot, flag: u8) -> Bool {
  (by_slot.get(slot) else 0) & flag != 0
}

// Whether a byte has only the flags that attached assertions use.
pub spec fn is_of_assertions(flags: u8) -> Bool {
  flags & ~(wants_second_reference | owner | owned) == 0
}

// Whether two bytes agree on the flags that marking never changes.
pub spec fn have_same_nature(a: u8, b: u8) -> Bool {
  a & form == b & form
    and a & owner == b & owner
    and a & owned == b & owned
    and a & needs_visit == b & needs_visit
}

// Marking can start from these flags.
pub spec fn are_fresh(by_slot: [u8], cells: Cells) -> Bool {
  by_slot.size % 64 == 0
    and describe(by_slot, cells)
    and by_slot.get(slots.null) == reached | open
    and every slot: Slot {
      slot == slots.null or not (is_set(by_slot, slot, reached) or is_set(by_slot, slot, open))
    }
}

// Each object's flags have its form, and say that it needs a visit if two cells refer to it.
pub spec fn describe(by_slot: [u8], cells: Cells) -> Bool {
  every slot: Slot {
    if cells.has(slot) {
      by_slot.get(slot) is some(found)
        and found & form == cells.form_of(slot)
        and (found & needs_visit != 0 or cells.is_held_once(slot))
    }
  }
}

// The flags that marking starts with, given those of the first slots' assertions. They're padded
// to a whole number of a SlotSet's words.
pub simd fn initial(cells: Cells, asserted: [u8]) -> List<u8> {
  proved require asserted.size % 64 == 0
    and every slot: Slot { is_of_assertions(asserted.get(slot) else 0) }
  claim are_fresh(result, cells)
  claim every slot: Slot {
    if slot != slots.null {
      has_assertions_of(result.get(slot) else 0, asserted.get(slot) else 0)
    }
  }

  var by_slot = List<u8>()
  by_slot.reserve_exact(cells.tags.size.round_up(64))
  by_slot.extend(asserted)
  by_slot.grow_to(cells.tags.size.round_up(64), 0)
  spec padded = by_slot
  for slot, edit found in by_slot[..cells.tags.size] {
    invariant every at in 0..by_slot.size {
      by_slot[at] == if at < slot { with_tag(padded[at], cells.tags[at]) } else { padded[at] }
    }

    found = with_tag(found, cells.tags[slot])
  }

  proof low_counts_mean_one_holder(cells)

  // With null marked, an empty cell needs no test of its own.
  by_slot[slots.null] = reached | open
  by_slot
}

inline fn with_tag(flags: u8, tag: u8) -> u8 {
  claim if is_of_assertions(flags) {
    result & form == tag % 4
      and result & reached == 0
      and result & open == 0
      and (result & needs_visit != 0) == may_be_shared(tag)
      and has_assertions_of(result, flags)
  }

  flags | (tag & form) | (if may_be_shared(tag) { needs_visit } else { 0 })
}

pub spec fn has_assertions_of(flags: u8, asserted: u8) -> Bool {
  flags & wants_second_reference == asserted & wants_second_reference
    and flags & owner == asserted & owner
    and flags & owned == asserted & owned
}

// Has marking look out for one more thing.
pub inline fn watch(edit by_slot: [u8], slot: Slot, flag: u8) {
  proved require slot != slots.null
    and flag is flags.wants_second_reference | flags.owner | flags.needs_visit
  claim is_set(by_slot, slot, flag) and watch_more(by_slot, old by_slot)

  by_slot[slot] |= flag
}

// The flags differ only by what `watch` adds.
pub spec fn watch_more(by_slot: [u8], before: [u8]) -> Bool {
  by_slot.size == before.size
    and by_slot.get(slots.null) == before.get(slots.null)
    and every at, found in by_slot {
      was = before[at]
      found & form == was & form
        and found & owned == was & owned
        and found & reached == was & reached
        and found & open == was & open
        and (was & owner == 0 or found & owner != 0)
        and (was & needs_visit == 0 or found & needs_visit != 0)
        and (was & wants_second_reference == 0 or found & wants_second_reference != 0)
    }
}

// The slots that have any of the wanted flags.
pub simd fn slots_with(flags: [u8], wanted: u8) -> SlotSet {
  claim every slot: Slot {
    result.holds(slot) == (slot / 64 < flags.size / 64 and flags[slot] & wanted != 0)
  }

  var words = List.filled(flags.size / 64, u64(0))
  for at, edit word in words {
    block = flags.chunk(at, 64)
    word = masks.bitmask_x64(k => block[k] & wanted != 0)
  }

  SlotSet { words }
}
