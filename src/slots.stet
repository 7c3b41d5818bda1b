// Slots, and sets of them.

import masks

// An object's position in each of the tables that describe it. It never changes.
pub type Slot = u32

// No object has this slot, so a cell that holds it refers to nothing.
pub const null: Slot = 0

// Slots and spilled cells are numbered in 32 bits. This is the most of each.
pub const capacity = 0xffff_fffe

// How many objects one core looks through at a time.
pub const objects_per_batch = 16_384

// Slot n is bit n % 64 of word n / 64. A million slots fit in a core's own cache.
pub data SlotSet { words: List<u64> }

// The same as `has`, and false for a slot that the set has no room for.
pub spec fn SlotSet.holds(self, slot: Slot) -> Bool {
  opaque
  slot / 64 < @words.size and has_bit(@words[slot / 64], slot % 64)
}

pub fn SlotSet.new(slot_count: Size) -> SlotSet {
  claim every slot: Slot { not result.holds(slot) }

  SlotSet { words: List.filled(slot_count.ceil_div(64), u64(0)) }
}

pub fn SlotSet.is_empty(self) -> Bool {
  claim if result {
    every slot: Slot { not @holds(slot) }
  }

  @words.all(word => word == 0)
}

pub inline fn SlotSet.has(self, slot: Slot) -> Bool {
  claim result == @holds(slot)

  (@words[slot / 64] >> (slot % 64)) & 1 == 1
}

pub inline fn SlotSet.add(edit self, slot: Slot) {
  claim every other: Slot { @holds(other) == (other == slot or (old self).holds(other)) }

  @words[slot / 64] |= u64(1) << (slot % 64)
}

pub inline fn SlotSet.remove(edit self, slot: Slot) {
  claim every other: Slot { @holds(other) == (other != slot and (old self).holds(other)) }

  @words[slot / 64] &= ~(u64(1) << (slot % 64))
}

pub fn SlotSet.add_all(edit self, other: SlotSet) {
  claim every slot: Slot {
    @holds(slot) == ((old self).holds(slot) or other.holds(slot))
  }

  @words.grow_to(other.words.size, 0)
  for at, word in other.words { @words[at] |= word }
}

// The other set has to have room for every slot that this one does.
pub fn SlotSet.remove_all(edit self, other: SlotSet) {
  claim every slot: Slot {
    @holds(slot) == ((old self).holds(slot) and not other.holds(slot))
  }

  for at, edit word in @words { word &= ~other.words[at] }
}

// In rising order.
pub fn SlotSet.list(self) -> List<Slot> {
  claim every slot: Slot { result.has(slot) == @holds(slot) }

  var members = List<Slot>()
  for at in 0..@words.size {
    @list_word(at, edit members, _ => {})
  }

  members
}

// Adds the members that are in one word to a list, and calls `prefetch` on each.
pub inline fn SlotSet.list_word(self, at: Int, edit members: List<Slot>, prefetch: fn(Slot)) {
  claim every slot: Slot {
    members.has(slot) == ((old members).has(slot) or (slot / 64 == at and @holds(slot)))
  }

  var left = @words[at]
  while left != 0 {
    invariant every k in 0..64 {
      if has_bit(left, k) { has_bit(@words[at], k) }
    }

    invariant every slot: Slot {
      members.has(slot)
        == ((old members).has(slot)
          or (slot / 64 == at and @holds(slot) and not has_bit(left, slot % 64)))
    }

    member = Slot(at * 64 + masks.first_set_bit(left))
    prefetch(member)
    members.push(member)
    left = masks.clear_first_set_bit(left)
  }
}
