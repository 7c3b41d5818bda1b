// The heap's memory: its types, objects and roots. It knows nothing of assertions.
//
// Each object has a slot in a table of headers, which never moves. Its references are a run of
// cells in one flat list, with its named fields first and its numbered items after them.

import json

// An object's position in the table of headers.
pub type Slot = u32

// No object has this slot, so a cell that holds it refers to nothing.
pub const null: Slot = 0

// Slots and cells are numbered in 32 bits. This is the most of each.
const capacity = 0xffff_fffe

// The type of a slot that holds no object.
const vacant: u32 = 0xffff_ffff

// A slot that reaches this generation is never used again, since starting over at 0 would revive
// its old handles.
const last_generation: u32 = 0xffff_ffff

// Refers to an object, and doesn't keep it alive. Use it only with the heap that it came from.
pub type Object { pub readonly slot: Slot, generation: u32 }

pub type Type { pub readonly number: u32 }

// A named field of one type.
pub type Field { type_number: u32, index: u32 }

Object is Equal
Type is Equal
Field is Equal

// Why a call was refused. A refused call changes nothing.
pub type Misuse =
  | freed_object
  | unknown_type
  | duplicate_name(Text)
  | no_such_field(Text)
  | field_of_another_type
  | no_such_item(Int)
  | owns_itself
  | heap_full

Misuse is Shown {
  fn text(self) -> Text {
    match self {
      :freed_object => "the object has been freed, or is from another heap"
      :unknown_type => "the type is from another heap"
      :duplicate_name(name) => "the name {spelled(name)} is used twice"
      :no_such_field(name) => "the type has no field named {spelled(name)}"
      :field_of_another_type => "the field belongs to a type other than the object's"
      :no_such_item(index) => "the object has no item {index}"
      :owns_itself => "an object can't be its own owner"
      :heap_full => "a heap holds at most {capacity} objects, and as many references"
    }
  }
}

// A name as a message or a refusal has it.
pub fn spelled(name: Str) -> Text {
  is_plain = not name.is_empty()
    and not name.starts_with(" ")
    and not name.ends_with(" ")
    and name.bytes.all(byte => byte is ' '..='~' and byte != '"')
  if is_plain { name } else { quote(name) }
}

pub fn quote(name: Str) -> Text {
  var text = ""
  for c in json.quote(name).chars {
    if Int(c) is 0x85 | 0x2028 | 0x2029 {
      text.add("\\u{Int(c).hex(4)}")
    } else {
      text.push_char(c)
    }
  }

  text
}

// The generation counts the objects that have been freed from this slot.
data Header { generation: u32, type_number: u32, first_cell: u32, cell_count: u32 }

const empty_header = Header { generation: 0, type_number: vacant, first_cell: 0, cell_count: 0 }

pub type Store {
  // Each type's name and the names of its fields. A type's number is its position here.
  pub readonly types: Map<Text, List<Text>> = Map(),
  pub readonly roots: Map<Text, Slot> = Map(),
  // The slots that hold objects, oldest first, which is also the order of their cells.
  pub readonly occupied: List<Slot> = [],
  // How many objects each type has, by its number.
  instance_counts: List<Size> = [],
  headers: List<Header> = [empty_header],
  cells: List<Slot> = [],
  free_slots: List<Slot> = [],
}

pub fn Store.new() -> Store { Store {} }

pub fn Store.define_type(edit self, name: Str, field_names: [Str]) -> Type fails Misuse {
  if @types.has(name) { fail :duplicate_name(name) }
  if @types.size >= capacity { fail :heap_full }

  var names = Set<Text>()
  for field_name in field_names {
    if names.has(field_name) { fail :duplicate_name(field_name) }
    names.add(field_name)
  }

  number = u32(@types.size)
  @types[name] = names.keys()
  @instance_counts.push(0)
  Type { number }
}

pub fn Store.field(self, of: Type, name: Str) -> Field fails Misuse {
  @check_type(of)
  index = @types.value_at(of.number).find(name) else fail :no_such_field(name)
  Field { type_number: of.number, index: u32(index) }
}

pub fn Store.check_type(self, of: Type) fails Misuse {
  if of.number >= @types.size { fail :unknown_type }
}

pub fn Store.allocate(edit self, of: Type, item_count: Size) -> Object fails Misuse {
  @check_type(of)
  cell_count = @field_count(of.number) + item_count
  if cell_count > capacity - @cells.size { fail :heap_full }

  slot = @free_slots.pop() else { @add_slot() }
  edit header = @headers[slot]
  header.type_number = of.number
  header.first_cell = u32(@cells.size)
  header.cell_count = u32(cell_count)
  @cells.grow_by(cell_count, null)
  @occupied.push(slot)
  @instance_counts[of.number] += 1
  Object { slot, generation: header.generation }
}

fn Store.add_slot(edit self) -> Slot fails Misuse {
  if @headers.size > capacity { fail :heap_full }
  @headers.push(empty_header)
  Slot(@headers.size - 1)
}

fn Store.field_count(self, type_number: u32) -> Size { @types.value_at(type_number).size }

pub fn Store.has(self, object: Object) -> Bool {
  header = @headers.get(object.slot) else return false
  header.generation == object.generation and header.type_number != vacant
}

pub fn Store.check_object(self, object: Object) fails Misuse {
  if not @has(object) { fail :freed_object }
}

pub fn Store.slot_of(self, object: Object) -> Slot fails Misuse {
  @check_object(object)
  object.slot
}

pub fn Store.object_in(self, slot: Slot) -> Object {
  Object { slot, generation: @headers[slot].generation }
}

pub fn Store.type_in(self, slot: Slot) -> Type { Type { number: @headers[slot].type_number } }

pub fn Store.type_name(self, of: Type) -> Str { @types.key_at(of.number) }

pub fn Store.instance_count(self, of: Type) -> Size { @instance_counts[of.number] }

// A live object's name in a message, such as Node#7.
pub fn Store.describe(self, object: Object) -> Text {
  "{spelled(@type_name(@type_in(object.slot)))}#{object.slot}"
}

pub fn Store.item_count(self, object: Object) -> Size fails Misuse {
  header = @headers[@slot_of(object)]
  header.cell_count - @field_count(header.type_number)
}

pub fn Store.field_cell(self, object: Object, field: Field) -> Size fails Misuse {
  header = @headers[@slot_of(object)]

  // A field from another heap may have the right type number, and still be out of range.
  if header.type_number != field.type_number or field.index >= @field_count(header.type_number) {
    fail :field_of_another_type
  }

  Int(header.first_cell) + field.index
}

pub fn Store.item_cell(self, object: Object, index: Int) -> Size fails Misuse {
  if not 0 <= index < @item_count(object) { fail :no_such_item(index) }
  header = @headers[object.slot]
  header.first_cell + @field_count(header.type_number) + index
}

pub fn Store.read_cell(self, cell: Size) -> Object? {
  slot = @cells[cell]
  if slot == null { none } else { @object_in(slot) }
}

pub fn Store.write_cell(edit self, cell: Size, target: Object?) fails Misuse {
  @cells[cell] = if target is some(object) { @slot_of(object) } else { null }
}

pub fn Store.root(self, name: Str) -> Object? { @object_in(try @roots.get(name)) }

pub fn Store.set_root(edit self, name: Str, target: Object?) fails Misuse {
  if target is some(object) { @roots[name] = @slot_of(object) } else { @roots.swap_remove(name) }
}

// The size of a table that has an entry for every slot.
pub fn Store.slot_count(self) -> Size { @headers.size }

// What each of an object's fields and items refers to.
pub fn Store.cells_in(self, slot: Slot) -> [Slot] {
  header = @headers[slot]
  @cells[header.first_cell..Int(header.first_cell) + header.cell_count]
}

// Frees the objects that aren't to be kept, and slides the others' cells down over the gaps. Only
// a header knows where its object's cells are, so no reference has to be rewritten.
pub fn Store.sweep(edit self, should_keep: fn(Slot) -> Bool) {
  var kept = 0, cells_kept: u32 = 0
  for at in 0..@occupied.size {
    slot = @occupied[at]
    edit header = @headers[slot]
    if should_keep(slot) {
      if header.first_cell != cells_kept {
        @cells.copy_items(header.first_cell, cells_kept, header.cell_count)
        header.first_cell = cells_kept
      }

      cells_kept += header.cell_count
      @occupied[kept] = slot
      kept += 1
    } else {
      @instance_counts[header.type_number] -= 1
      header = Header { ..empty_header, generation: header.generation + 1 }
      if header.generation < last_generation { @free_slots.push(slot) }
    }
  }

  @occupied.truncate(kept)
  @cells.truncate(cells_kept)
}
