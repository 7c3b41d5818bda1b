// Slots, and sets of them.

import masks

// An object's position in each of the tables that describe it. It never changes.
pub type Slot = u32

// No object has this slot, so a cell that holds it refers to nothing.
pub const null: Slot = 0

// Slots and spilled cells are numbered in 32 bits. This is the most of each.
pub const capacity = 0xffff_fffe

// How many objects one core looks through at a time.
pub const batch_size = 16_384

// Slot n is bit n % 64 of word n / 64. A million slots fit in a core's own cache.
pub data SlotSet { words: List<u64> }

pub fn SlotSet.new(slot_count: Size) -> SlotSet {
  SlotSet { words: List.filled(slot_count.ceil_div(64), u64(0)) }
}

pub fn SlotSet.is_empty(self) -> Bool { @words.all(word => word == 0) }

pub inline fn SlotSet.has(self, slot: Slot) -> Bool { (@words[slot / 64] >> (slot % 64)) & 1 == 1 }

pub inline fn SlotSet.add(edit self, slot: Slot) { @words[slot / 64] |= u64(1) << (slot % 64) }

pub inline fn SlotSet.remove(edit self, slot: Slot) {
  @words[slot / 64] &= ~(u64(1) << (slot % 64))
}

pub fn SlotSet.add_all(edit self, other: SlotSet) {
  @words.grow_to(other.words.size, 0)
  for at, word in other.words { @words[at] |= word }
}

// The other set has to have room for every slot that this one does.
pub fn SlotSet.remove_all(edit self, other: SlotSet) {
  for at, edit word in @words { word &= ~other.words[at] }
}

// In rising order.
pub fn SlotSet.list(self) -> List<Slot> {
  var members = List<Slot>()
  for at, word in @words { each_in_word(at, word, slot => members.push(slot)) }
  members
}

pub inline fn each_in_word(at: Int, word: u64, visit: fn(Slot)) {
  var left = word
  while left != 0 {
    visit(Slot(at * 64 + masks.first_set_bit(left)))
    left = masks.clear_first_set_bit(left)
  }
}
