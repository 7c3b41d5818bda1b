// Each slot's type, and its generation, which counts the objects that have been freed from it.
//
// Every use of a handle reads a header, so one takes just two bytes while its numbers fit in them.

import ./slots { Slot }

// A slot that reaches this generation is never used again, since starting over at 0 would revive
// its old handles.
const last_generation: u32 = 0xffff_ffff

// A kind is one more than the number of the object's type, or this if the slot holds no object.
const vacant = 0

// A short header with this kind says that the slot's header is in the list of long ones.
const see_long = 0xff

data Short { generation: u8 = 0, kind: u8 = vacant }
data Header { generation: u32 = 0, kind: u32 = vacant }

// The long list stops at the last slot that has needed it.
pub type Headers { short: List<Short> = [Short {}], long: List<Header> = [] }

pub fn Headers.new() -> Headers { Headers {} }

pub fn Headers.slot_count(self) -> Size { @short.size }

pub inline fn Headers.add_slot(edit self) { @short.push(Short {}) }

inline fn Headers.get(self, slot: Slot) -> Header {
  short = @short[slot]
  if short.kind == see_long { return @long[slot] }
  Header { generation: short.generation, kind: short.kind }
}

inline fn Headers.put(edit self, slot: Slot, header: Header) {
  if header.generation <= 0xff and header.kind < see_long {
    @short[slot] = Short { generation: u8(header.generation), kind: u8(header.kind) }
  } else {
    @put_long(slot, header)
  }
}

fn Headers.put_long(edit self, slot: Slot, header: Header) {
  @short[slot].kind = see_long
  @long.grow_to(Int(slot) + 1, Header {})
  @long[slot] = header
}

// The slot may be any number, since a handle may come from another heap.
pub inline fn Headers.has(self, slot: Slot, generation: u32) -> Bool {
  if slot >= @short.size { return false }
  short = @short[slot]
  if vacant < short.kind < see_long { return short.generation == generation }

  header = @get(slot)
  header.generation == generation and header.kind != vacant
}

pub inline fn Headers.generation(self, slot: Slot) -> u32 { @get(slot).generation }

pub inline fn Headers.type_number(self, slot: Slot) -> u32 { @get(slot).kind - 1 }

// Returns the slot's generation.
pub inline fn Headers.occupy(edit self, slot: Slot, type_number: u32) -> u32 {
  generation = @generation(slot)
  @put(slot, Header { generation, kind: type_number + 1 })
  generation
}

// Returns whether the slot can be used again.
pub inline fn Headers.vacate(edit self, slot: Slot) -> Bool {
  generation = @generation(slot) + 1
  @put(slot, Header { generation })
  generation < last_generation
}

pub inline fn Headers.prefetch(self, slot: Slot) { @short.prefetch(slot) }
