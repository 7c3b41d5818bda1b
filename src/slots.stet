// Slots, and sets of them.

// An object's position in each of the tables that describe it. It never changes.
pub type Slot = u32

// No object has this slot, so a cell that holds it refers to nothing.
pub const null: Slot = 0

// Slots and cells are numbered in 32 bits. This is the most of each.
pub const capacity = 0xffff_fffe

// Slot n is bit n % 64 of word n / 64. A million slots fit in a core's own cache.
pub data SlotSet { words: List<u64> }

pub fn SlotSet.new(slot_count: Size) -> SlotSet {
  SlotSet { words: List.filled(slot_count.ceil_div(64), u64(0)) }
}

pub inline fn SlotSet.has(self, slot: Slot) -> Bool { (@words[slot / 64] >> (slot % 64)) & 1 == 1 }

pub inline fn SlotSet.add(edit self, slot: Slot) { @words[slot / 64] |= u64(1) << (slot % 64) }
