// The heap's memory: its types, objects and roots. It knows nothing of assertions.

import parallel
import ./cells { Cells }
import ./headers { Headers }
import ./slots { Slot, SlotSet, batch_size, capacity, null }

// Refers to an object, and doesn't keep it alive. Use it only with the heap that it came from.
pub type Object { pub readonly slot: Slot, generation: u32 }

pub type Type { pub readonly number: u32 }

// A named field of one type.
pub type Field { type_number: u32, index: u32 }

Object is Equal
Type is Equal
Field is Equal

// Why a call was refused. A refused call changes nothing.
pub type Misuse =
  | freed_object
  | unknown_type
  | duplicate_name(Text)
  | no_such_field(Text)
  | field_of_another_type
  | no_such_item(Int)
  | owns_itself
  | heap_full

Misuse is Shown {
  fn text(self) -> Text {
    match self {
      :freed_object => "the object has been freed, or is from another heap"
      :unknown_type => "the type is from another heap"
      :duplicate_name(name) => "the name {name} is used twice"
      :no_such_field(name) => "the type has no field named {name}"
      :field_of_another_type => "the field belongs to a type other than the object's"
      :no_such_item(index) => "the object has no item {index}"
      :owns_itself => "an object can't be its own owner"
      :heap_full => "a heap holds at most {capacity} objects, and as many references"
    }
  }
}

data Counts { fields: Size, instances: Size = 0 }

pub type Store {
  // Each type's name and the names of its fields. A type's number is its position here.
  pub readonly types: Map<Text, List<Text>> = Map(),
  pub readonly roots: Map<Text, Slot> = Map(),
  // The slots that hold objects, oldest first.
  pub readonly occupied: List<Slot> = [],
  pub readonly cells: Cells = Cells.new(),
  counts_by_type: List<Counts> = [],
  pub readonly headers: Headers = Headers.new(),
  free_slots: List<Slot> = [],
}

pub fn Store.new() -> Store { Store {} }

pub fn Store.define_type(edit self, name: Str, field_names: [Str]) -> Type fails Misuse {
  if @types.has(name) { fail :duplicate_name(name) }
  if @types.size >= capacity { fail :heap_full }

  var names = Set<Text>()
  for field_name in field_names {
    if names.has(field_name) { fail :duplicate_name(field_name) }
    names.add(field_name)
  }

  number = u32(@types.size)
  @types[name] = names.keys()
  @counts_by_type.push(Counts { fields: field_names.size })
  Type { number }
}

pub fn Store.field(self, of: Type, name: Str) -> Field fails Misuse {
  @check_type(of)
  index = @types.value_at(of.number).find(name) else fail :no_such_field(name)
  Field { type_number: of.number, index: u32(index) }
}

pub inline fn Store.check_type(self, of: Type) fails Misuse {
  if of.number >= @counts_by_type.size { fail :unknown_type }
}

pub inline fn Store.allocate(edit self, of: Type, item_count: Size) -> Object fails Misuse {
  @check_type(of)
  cell_count = @field_count(of.number) + item_count
  if not @cells.has_room(cell_count) { fail :heap_full }

  slot = @free_slots.pop() else { @add_slot() }
  @counts_by_type[of.number].instances += 1
  @cells.allocate(slot, cell_count)
  @occupied.push(slot)
  Object { slot, generation: @headers.occupy(slot, of.number) }
}

fn Store.add_slot(edit self) -> Slot fails Misuse {
  if @headers.slot_count() > capacity { fail :heap_full }
  @headers.add_slot()
  @cells.add_slot()
  Slot(@headers.slot_count() - 1)
}

// A slot that's due to be used again a few allocations from now.
pub inline fn Store.upcoming_slot(self) -> Slot? { @free_slots.get(@free_slots.size - 16) }

pub inline fn Store.prefetch(self, slot: Slot) {
  @headers.prefetch(slot)
  @cells.prefetch_tag(slot)
  @cells.prefetch_pair(slot)
}

fn Store.field_count(self, type_number: u32) -> Size { @counts_by_type[type_number].fields }

pub inline fn Store.has(self, object: Object) -> Bool {
  @headers.has(object.slot, object.generation)
}

pub inline fn Store.check_object(self, object: Object) fails Misuse {
  if not @has(object) { fail :freed_object }
}

pub inline fn Store.slot_of(self, object: Object) -> Slot fails Misuse {
  @check_object(object)
  object.slot
}

pub inline fn Store.object_in(self, slot: Slot) -> Object { object_in(@headers, slot) }

pub inline fn object_in(headers: Headers, slot: Slot) -> Object {
  Object { slot, generation: headers.generation(slot) }
}

// The object that's in a slot, or that was the last to be freed from it.
pub fn Store.last_object_in(self, slot: Slot) -> Object {
  object = @object_in(slot)
  if @has(object) { object } else { Object { slot, generation: object.generation - 1 } }
}

pub inline fn Store.type_in(self, slot: Slot) -> Type {
  Type { number: @headers.type_number(slot) }
}

pub fn Store.type_name(self, of: Type) -> Str { @types.key_at(of.number) }

pub fn Store.instance_count(self, of: Type) -> Size { @counts_by_type[of.number].instances }

// A live object's name in a message, such as Node#7.
pub fn Store.describe(self, object: Object) -> Text {
  "{@type_name(@type_in(object.slot))}#{object.slot}"
}

pub inline fn Store.item_count(self, object: Object) -> Size fails Misuse {
  slot = @slot_of(object)
  @cells.of(slot).size - @field_count(@headers.type_number(slot))
}

// Which of the object's cells is this field.
pub inline fn Store.field_cell(self, object: Object, field: Field) -> Size fails Misuse {
  type_number = @headers.type_number(@slot_of(object))

  // A field from another heap may have the right type number, and still be out of range.
  if type_number != field.type_number or field.index >= @field_count(type_number) {
    fail :field_of_another_type
  }

  field.index
}

// Which of the object's cells is this item.
pub inline fn Store.item_cell(self, object: Object, index: Int) -> Size fails Misuse {
  if not 0 <= index < @item_count(object) { fail :no_such_item(index) }
  @field_count(@headers.type_number(object.slot)) + index
}

pub inline fn Store.read_cell(self, holder: Slot, cell: Size) -> Object? {
  slot = @cells.of(holder)[cell]
  if slot == null { none } else { @object_in(slot) }
}

pub inline fn Store.write_cell(edit self, holder: Slot, cell: Size, target: Object?) fails Misuse {
  slot = if target is some(object) { @slot_of(object) } else { null }
  @cells.write(holder, cell, slot)
}

pub fn Store.root(self, name: Str) -> Object? { @object_in(try @roots.get(name)) }

pub fn Store.set_root(edit self, name: Str, target: Object?) fails Misuse {
  if target is some(object) { @roots[name] = @slot_of(object) } else { @roots.swap_remove(name) }
}

// The size of a table that has an entry for every slot.
pub fn Store.slot_count(self) -> Size { @headers.slot_count() }

// Frees the objects that aren't live.
pub fn Store.sweep(edit self, live: SlotSet) {
  bounds = List.filled_by(@occupied.size.ceil_div(batch_size) + 1, at => {
    min(at * batch_size, @occupied.size)
  })

  freed = parallel.map_parts(edit @occupied, bounds, (_, edit batch) => take_dead(edit batch, live))
  var kept = 0
  for at, batch in freed {
    survivors = bounds[at + 1] - bounds[at] - batch.size
    if kept < bounds[at] { @occupied.copy_items(bounds[at], kept, survivors) }
    kept += survivors
  }

  @occupied.truncate(kept)
  @free(freed.flatten())
}

// Moves the live objects to the front, and returns the others.
fn take_dead(edit objects: [Slot], live: SlotSet) -> List<Slot> {
  var dead = List<Slot>(), kept = 0
  for at in 0..objects.size {
    slot = objects[at]
    if live.has(slot) {
      objects[kept] = slot
      kept += 1
    } else {
      dead.push(slot)
    }
  }

  dead
}

fn Store.free(edit self, freed: [Slot]) {
  for at, slot in freed {
    if freed.get(at + 48) is some(later) { @prefetch(later) }
    @counts_by_type[@headers.type_number(slot)].instances -= 1
    @cells.free(slot)
    if @headers.vacate(slot) { @free_slots.push(slot) }
  }

  @cells.tidy()
}
