// Each slot's type, and its generation, which counts the objects that have been freed from it.
//
// Every use of a handle reads a header, so one takes just two bytes while its numbers fit in them.

import ./slots { Slot }

// A slot that reaches this generation is never used again, since starting over at 0 would revive
// its old handles.
const last_generation: u32 = 0xffff_ffff

// A kind is one more than the number of the object's type, or this if the slot holds no object.
const vacant = 0

// A short header with this kind says that the slot's header is in the list of long ones.
const see_long = 0xff

data Short { generation: u8 = 0, kind: u8 = vacant }
data Header { generation: u32 = 0, kind: u32 = vacant }

// The long list stops at the last slot that has needed it.
pub type Headers { short: List<Short> = [Short {}], long: List<Header> = [] }
  claim every slot, short in @short { short.kind != see_long or slot < @long.size }

// What a header says, whichever form it has. A slot that hasn't been added yet is vacant.
spec fn Headers.at(self, slot: Slot) -> Header {
  short = @short.get(slot) else return Header {}
  if short.kind == see_long { return @long.get(slot) else Header {} }
  Header { generation: short.generation, kind: short.kind }
}

pub spec fn Headers.generation_at(self, slot: Slot) -> u32 { @at(slot).generation }

// It's -1 if the slot is vacant.
pub spec fn Headers.type_at(self, slot: Slot) -> Int { Int(@at(slot).kind) - 1 }

pub spec fn Headers.is_occupied(self, slot: Slot) -> Bool { @type_at(slot) >= 0 }

// It's vacant, and hasn't had 2^32 - 1 objects.
pub spec fn Headers.is_usable(self, slot: Slot) -> Bool {
  not @is_occupied(slot) and @generation_at(slot) < (1 << 32) - 1
}

pub spec fn Headers.is_same_at(self, other: Headers, slot: Slot) -> Bool {
  @at(slot) == other.at(slot)
}

// No header but this slot's has changed.
pub spec fn Headers.differs_only_at(self, before: Headers, slot: Slot) -> Bool {
  @short.size == before.short.size
    and every other: Slot { other == slot or @is_same_at(before, other) }
}

pub fn Headers.new() -> Headers { Headers {} }

pub fn Headers.slot_count(self) -> Size { @short.size }

pub inline fn Headers.add_slot(edit self) {
  claim @slot_count() == (old self).slot_count() + 1
  claim every slot: Slot { @is_same_at(old self, slot) }

  @short.push(Short {})
}

inline fn Headers.get(self, slot: Slot) -> Header {
  claim result == @at(slot)

  short = @short[slot]
  if short.kind == see_long { return @long[slot] }
  Header { generation: short.generation, kind: short.kind }
}

inline fn Headers.put(edit self, slot: Slot, header: Header) {
  claim @at(slot) == header and @differs_only_at(old self, slot)

  if header.generation <= 0xff and header.kind < see_long {
    @short[slot] = Short { generation: u8(header.generation), kind: u8(header.kind) }
  } else {
    @put_long(slot, header)
  }
}

fn Headers.put_long(edit self, slot: Slot, header: Header) {
  claim @at(slot) == header and @differs_only_at(old self, slot)

  @short[slot].kind = see_long
  @long.grow_to(Int(slot) + 1, Header {})
  @long[slot] = header
}

// The slot may be any number, since a handle may come from another heap.
pub inline fn Headers.has(self, slot: Slot, generation: u32) -> Bool {
  claim result == (@is_occupied(slot) and @generation_at(slot) == generation)

  if slot >= @short.size { return false }
  short = @short[slot]
  if vacant < short.kind < see_long { return short.generation == generation }

  header = @get(slot)
  header.generation == generation and header.kind != vacant
}

pub inline fn Headers.generation(self, slot: Slot) -> u32 {
  claim result == @generation_at(slot)

  @get(slot).generation
}

pub inline fn Headers.type_number(self, slot: Slot) -> u32 {
  claim result == @type_at(slot)

  @get(slot).kind - 1
}

// Returns the slot's generation.
pub inline fn Headers.occupy(edit self, slot: Slot, type_number: u32) -> u32 {
  claim @type_at(slot) == type_number and @differs_only_at(old self, slot)
  claim result == @generation_at(slot) == (old self).generation_at(slot)

  generation = @generation(slot)
  @put(slot, Header { generation, kind: type_number + 1 })
  generation
}

// Returns whether the slot can be used again.
pub inline fn Headers.vacate(edit self, slot: Slot) -> Bool {
  claim not @is_occupied(slot) and @differs_only_at(old self, slot)
  claim @generation_at(slot) == (old self).generation_at(slot) + 1 and result == @is_usable(slot)

  generation = @generation(slot) + 1
  @put(slot, Header { generation })
  generation < last_generation
}

pub inline fn Headers.prefetch(self, slot: Slot) { @short.prefetch(slot) }
