// The bits of the byte that marking keeps for each slot.

import masks
import ./slots { SlotSet }

// Marking is to remember a second reference to the object, and hasn't met one yet.
pub const wants_second_reference: u8 = 1

// The object is to have a region of its own.
pub const owner: u8 = 2

// An assertion of ownership is attached to the object's slot.
pub const owned: u8 = 4

// A listed assertion says that it's dead or owned, and judging that takes the path to it.
pub const listed: u8 = 8

pub const reached: u8 = 16

// It was first reached from the open region.
pub const open: u8 = 32

// Whether there's nothing to learn from another reference to the object.
pub inline fn is_settled(flags: u8) -> Bool { flags & (open | wants_second_reference) == open }

// There are flags for a whole number of a SlotSet's words.
pub fn blank(slot_count: Size) -> List<u8> { List.filled(slot_count.round_up(64), u8(0)) }

// The slots that have any of the wanted flags.
pub simd fn slots_with(flags: [u8], wanted: u8) -> SlotSet {
  var words = List.filled(flags.size / 64, u64(0))
  for at, edit word in words {
    block = flags.chunk(at, 64)
    word = masks.bitmask_x64(k => block[k] & wanted != 0)
  }

  SlotSet { words }
}
