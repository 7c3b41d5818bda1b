// The heap's memory: its types, objects and roots. It knows nothing of assertions.

part proofs/store

import parallel
import ./cells { Cells }
import ./headers { Headers }
import ./lookahead
import ./misuse { Misuse }
import ./reachability { Snapshot }
import ./slots { Slot, SlotSet, objects_per_batch, capacity, null }

// Refers to an object, and doesn't keep it alive. Use it only with the heap that it came from.
pub type Object { pub readonly slot: Slot, generation: u32 }

pub type Type { pub readonly number: u32 }

// A named field of one type.
pub type Field { type_number: u32, index: u32 }

Object is Equal
Type is Equal
Field is Equal

// Which of its object's cells a field is.
pub spec fn cell_of(field: Field) -> Int { field.index }

pub spec fn type_number_of(field: Field) -> Int { field.type_number }

data Counts { fields: Size, instances: Size = 0 }

pub type Store {
  // Each type's name and the names of its fields. A type's number is its position here.
  pub readonly types: Map<Text, List<Text>> = Map(),
  pub readonly roots: Map<Text, Slot> = Map(),
  // The slots that hold objects, oldest first.
  pub readonly occupied: List<Slot> = [],
  pub readonly cells: Cells = Cells.new(),
  counts_by_type: List<Counts> = [],
  pub readonly headers: Headers = Headers.new(),
  free_slots: List<Slot> = [],
}
  claim @cells.tags.size == @headers.slot_count() > 0 and @cells.counts_its_runs()
  claim @counts_by_type.size == @types.size
  claim every number, entry in @types.entry_list() {
    entry.value.size == @counts_by_type[number].fields and are_distinct(entry.value)
  }
  claim every slot: Slot { @cells.has(slot) == @headers.is_occupied(slot) }
  claim every slot: Slot { @occupied.count_of(slot) == Int(@headers.is_occupied(slot)) }
  claim are_vacant(@free_slots, @headers) and has_all_usable(@free_slots, @headers)
  // No cell or root refers to a freed object.
  claim @cells.has_no_dangling()
  claim every _, slot in @roots { @headers.is_occupied(slot) }
  // Each object has a cell for each of its type's fields.
  claim every slot: Slot {
    if @headers.is_occupied(slot) {
      @counts_by_type.get(@headers.type_at(slot)) is some(counts)
        and counts.fields <= @cells.size_of(slot)
    }
  }
  claim every number, counts in @counts_by_type {
    counts.instances == instances_in(@occupied, @headers, number)
  }

pub spec fn instances_in(objects: [Slot], headers: Headers, type_number: Int) -> Int {
  objects.count(slot => headers.type_at(slot) == type_number)
}

pub spec fn are_distinct(names: [Text]) -> Bool {
  every later in 0..names.size {
    every earlier in 0..later { names[earlier] != names[later] }
  }
}

// The name of the type of the object in a slot, and the names of its fields.
pub spec fn Store.type_entry(self, slot: Slot) -> MapEntry<Text, List<Text>>? {
  @types.entry_list().get(@headers.type_at(slot))
}

pub spec fn Store.field_names(self, slot: Slot) -> [Text] { @type_entry(slot)?.value else [] }

pub spec fn of_type(objects: [Slot], headers: Headers, type_number: Int) -> [Slot] {
  objects.filter(slot => headers.type_at(slot) == type_number)
}

// Each of these slots can take an object, and none is there twice.
spec fn are_vacant(free_slots: [Slot], headers: Headers) -> Bool {
  every slot: Slot {
    free_slots.count_of(slot)
      <= Int(null < slot < headers.slot_count() and not headers.is_occupied(slot))
  }
}

// No slot that could take another object has been lost.
spec fn has_all_usable(free_slots: [Slot], headers: Headers) -> Bool {
  every slot: Slot {
    if null < slot < headers.slot_count() and headers.is_usable(slot) { free_slots.has(slot) }
  }
}

pub spec fn Store.snapshot(self) -> Snapshot {
  Snapshot { cells: @cells, roots: @roots.entry_list().map(entry => entry.value) }
}

// The same as `has`.
pub spec fn Store.holds(self, object: Object) -> Bool {
  @headers.is_occupied(object.slot) and @headers.generation_at(object.slot) == object.generation
}

// Whether the object was here once. Its slot's generation has moved past its own.
pub spec fn Store.has_freed(self, object: Object) -> Bool {
  object.generation < @headers.generation_at(object.slot)
}

// It's here, or no other object has had its slot since.
pub spec fn Store.is_last_in_slot(self, object: Object) -> Bool {
  @headers.generation_at(object.slot)
    == object.generation + Int(not @headers.is_occupied(object.slot))
}

// The handle that one of an object's cells holds.
pub spec fn Store.cell(self, holder: Slot, index: Int) -> Object? {
  slot = @cells.target(holder, index)
  if slot == null { none } else { handle_in(@headers, slot) }
}

pub spec fn handle_in(headers: Headers, slot: Slot) -> Object {
  Object { slot, generation: headers.generation_at(slot) }
}

// Whether a slot has the same object, with the same type and cells, or is vacant in both.
pub spec fn Store.is_same_at(self, other: Store, slot: Slot) -> Bool {
  @headers.is_same_at(other.headers, slot) and @cells.is_same_at(other.cells, slot)
}

// The unreachable objects have been freed, and all else is as it was.
pub spec fn Store.is_swept_from(self, before: Store) -> Bool {
  heap = before.snapshot()
  identical(@roots, before.roots)
    and identical(@types, before.types)
    and @occupied == before.occupied.filter(slot => heap.reaches(slot))
    and every slot: Slot {
      if before.headers.is_occupied(slot) and not heap.reaches(slot) {
        is_vacated(@headers, before.headers, slot)
      } else {
        @is_same_at(before, slot)
      }
    }
}

pub fn Store.new() -> Store { Store {} }

pub fn Store.define_type(edit self, name: Str, field_names: [Str]) -> Type fails Misuse {
  if @types.has(name) { fail :duplicate_name(name) }
  if @types.size >= capacity { fail :heap_full }

  var names = Set<Text>()
  for at, field_name in field_names {
    invariant names.keys() == field_names[..at] and are_distinct(field_names[..at])

    if names.has(field_name) { fail :duplicate_name(field_name) }
    names.add(field_name)
  }

  number = u32(@types.size)
  @types[name] = names.keys()
  @counts_by_type.push(Counts { fields: field_names.size })
  Type { number }
}

pub fn Store.field(self, of: Type, name: Str) -> Field fails Misuse {
  @check_type(of)
  index = @types.value_at(of.number).find(name) else fail :no_such_field(name)
  Field { type_number: of.number, index: u32(index) }
}

pub inline fn Store.check_type(self, of: Type) fails Misuse {
  if of.number >= @counts_by_type.size { fail :unknown_type }
}

pub inline fn Store.allocate(edit self, of: Type, item_count: Size) -> Object fails Misuse {
  claim if @types.entry_list().get(of.number) is some(entry) {
    succeeds or @cells.total_size() + entry.value.size + item_count > capacity or every slot: Slot {
      slot == null or slot > capacity or not @headers.is_usable(slot)
    }
  } else {
    fails
  }

  claim if succeeds {
    @holds(result)
      and @headers.type_at(result.slot) == of.number
      and @cells.size_of(result.slot) == @field_names(result.slot).size + item_count
      and not (old @headers).is_occupied(result.slot)
      and result.generation == (old @headers).generation_at(result.slot)
      and (every index: Int { @cells.target(result.slot, index) == null })
      and every slot: Slot { slot == result.slot or @is_same_at(old self, slot) }
  } else {
    identical(self, old self)
  }

  @check_type(of)
  cell_count = @field_count(of.number) + item_count
  if not @cells.has_room(cell_count) { fail :heap_full }

  slot = @free_slots.pop() else { add_slot(edit @headers, edit @cells) }
  @counts_by_type[of.number].instances += 1
  @cells.allocate(slot, cell_count)
  @occupied.push(slot)
  object = Object { slot, generation: @headers.occupy(slot, of.number) }
  prove every number in 0..@counts_by_type.size {
    instances_in(old @occupied, @headers, number)
      == instances_in(old @occupied, old @headers, number)
  }

  object
}

// It takes the store's parts, since the store isn't in order until the new slot has its object.
fn add_slot(edit headers: Headers, edit cells: Cells) -> Slot fails Misuse {
  proved require cells.tags.size == headers.slot_count()

  if headers.slot_count() > capacity { fail :heap_full }
  headers.add_slot()
  cells.add_slot()
  Slot(headers.slot_count() - 1)
}

// A slot that's due to be used again a few allocations from now.
pub inline fn Store.upcoming_slot(self) -> Slot? {
  @free_slots.get(@free_slots.size - lookahead.free_slots)
}

pub inline fn Store.prefetch(self, slot: Slot) { prefetch_slot(@headers, @cells, slot) }

inline fn prefetch_slot(headers: Headers, cells: Cells, slot: Slot) {
  headers.prefetch(slot)
  cells.prefetch_tag(slot)
  cells.prefetch_pair(slot)
}

fn Store.field_count(self, type_number: u32) -> Size { @counts_by_type[type_number].fields }

pub inline fn Store.has(self, object: Object) -> Bool {
  claim result == @holds(object)

  @headers.has(object.slot, object.generation)
}

pub inline fn Store.check_object(self, object: Object) fails Misuse {
  if not @has(object) { fail :freed_object }
}

pub inline fn Store.slot_of(self, object: Object) -> Slot fails Misuse {
  @check_object(object)
  object.slot
}

pub inline fn Store.object_in(self, slot: Slot) -> Object { object_in(@headers, slot) }

pub inline fn object_in(headers: Headers, slot: Slot) -> Object {
  Object { slot, generation: headers.generation(slot) }
}

// The object that's in a slot, or that was the last to be freed from it.
pub fn Store.last_object_in(self, slot: Slot) -> Object {
  claim every object: Object {
    if object.slot == slot and @is_last_in_slot(object) { result == object }
  }

  object = @object_in(slot)
  if @has(object) { object } else { Object { slot, generation: object.generation - 1 } }
}

pub inline fn Store.type_in(self, slot: Slot) -> Type {
  Type { number: @headers.type_number(slot) }
}

pub fn Store.instance_count(self, of: Type) -> Size {
  claim result == instances_in(@occupied, @headers, of.number)

  @counts_by_type[of.number].instances
}

pub inline fn Store.item_count(self, object: Object) -> Size fails Misuse {
  slot = @slot_of(object)
  @cells.of(slot).size - @field_count(@headers.type_number(slot))
}

// Which of the object's cells is this field.
pub inline fn Store.field_cell(self, object: Object, field: Field) -> Size fails Misuse {
  type_number = @headers.type_number(@slot_of(object))

  // A field from another heap may have the right type number, and still be out of range.
  if type_number != field.type_number or field.index >= @field_count(type_number) {
    fail :field_of_another_type
  }

  field.index
}

// Which of the object's cells is this item.
pub inline fn Store.item_cell(self, object: Object, index: Int) -> Size fails Misuse {
  if not 0 <= index < @item_count(object) { fail :no_such_item(index) }
  @field_count(@headers.type_number(object.slot)) + index
}

pub inline fn Store.read_cell(self, holder: Slot, cell: Size) -> Object? {
  claim result == @cell(holder, cell)
  claim if result is some(object) { @holds(object) }

  slot = @cells.of(holder)[cell]
  if slot == null { none } else { @object_in(slot) }
}

pub inline fn Store.write_cell(edit self, holder: Slot, cell: Size, target: Object?) fails Misuse {
  proved require cell < @cells.size_of(holder)
  claim every other: Int {
    other == cell or @cells.target(holder, other) == (old @cells).target(holder, other)
  }

  claim if succeeds {
    @cell(holder, cell) == target
      and @cells.differs_only_at(old @cells, holder)
      and @cells.size_of(holder) == (old @cells).size_of(holder)
  } else {
    identical(self, old self)
  }

  slot = if target is some(object) { @slot_of(object) } else { null }
  @cells.write(holder, cell, slot)
}

pub fn Store.root(self, name: Str) -> Object? { @object_in(try @roots.get(name)) }

pub fn Store.set_root(edit self, name: Str, target: Object?) fails Misuse {
  if target is some(object) { @roots[name] = @slot_of(object) } else { @roots.swap_remove(name) }
}

// The size of a table that has an entry for every slot.
pub fn Store.slot_count(self) -> Size { @headers.slot_count() }

// Frees the objects that aren't live.
pub fn Store.sweep(edit self, live: SlotSet) {
  proved require every slot: Slot { live.holds(slot) == @snapshot().reaches(slot) }
  claim @is_swept_from(old self)

  proof reachability.reachable_set_is_closed(@snapshot())
  @keep_only(live)
}

inline fn Store.keep_only(edit self, live: SlotSet) {
  proved require every _, slot in @roots { live.holds(slot) }
  proved require every holder: Slot {
    every index: Int {
      target = @cells.target(holder, index)
      if live.holds(holder) and target != null { live.holds(target) }
    }
  }

  claim @occupied == (old @occupied).filter(slot => live.holds(slot))
  claim @cells.tags.size == old @cells.tags.size
  claim every slot: Slot {
    if (old @headers).is_occupied(slot) and not live.holds(slot) {
      is_vacated(@headers, old @headers, slot)
    } else {
      @is_same_at(old self, slot)
    }
  }

  freed = remove_dead(edit @occupied, live)
  prove every slot: Slot {
    freed.count_of(slot) == Int(@headers.is_occupied(slot) and not live.holds(slot))
  }

  prove every slot: Slot {
    freed.has(slot) == (@headers.is_occupied(slot) and not live.holds(slot))
  }

  free(freed, edit @headers, edit @cells, edit @counts_by_type, edit @free_slots)
  proof counts_after_sweep(old @occupied, live, old @headers, @headers)
}

// It takes the store's parts, since the store as a whole isn't in order until it's done.
inline fn free(
  freed: [Slot],
  edit headers: Headers,
  edit cells: Cells,
  edit counts_by_type: List<Counts>,
  edit free_slots: List<Slot>,
) {
  proved require are_vacant(free_slots, headers) and not headers.is_occupied(null)
  proved require every slot: Slot { freed.count_of(slot) <= Int(headers.is_occupied(slot)) }
  proved require has_all_usable(free_slots, headers) and cells.counts_its_runs()
  claim are_vacant(free_slots, headers) and has_all_usable(free_slots, headers)
  claim are_freed(freed, headers, old headers, cells, old cells) and cells.counts_its_runs()
  claim are_discounted(freed, old headers, counts_by_type, old counts_by_type)

  for at, slot in freed {
    invariant are_freed(freed[..at], headers, old headers, cells, old cells)
    invariant are_discounted(freed[..at], old headers, counts_by_type, old counts_by_type)

    if freed.get(at + lookahead.freed_objects) is some(later) {
      prefetch_slot(headers, cells, later)
    }

    counts_by_type[headers.type_number(slot)].instances -= 1
    cells.free(slot)
    if headers.vacate(slot) { free_slots.push(slot) }
  }

  cells.tidy()
}

pub spec fn is_vacated(headers: Headers, before: Headers, slot: Slot) -> Bool {
  not headers.is_occupied(slot) and headers.generation_at(slot) == before.generation_at(slot) + 1
}

// Takes the objects that aren't live out of a list, on all cores, and returns them.
fn remove_dead(edit objects: List<Slot>, live: SlotSet) -> List<Slot> {
  claim objects == survivors(old objects, live) and result == dead(old objects, live)

  bounds = List.filled_by(objects.size.ceil_div(objects_per_batch) + 1, at => {
    min(at * objects_per_batch, objects.size)
  })

  spec all = objects
  freed = parallel.map_parts(edit objects, bounds, (_, edit batch) => take_dead(edit batch, live))
  prove every at, batch in freed { batch == dead(all[bounds[at]..bounds[at + 1]], live) }
  prove every at, batch in freed {
    objects[bounds[at]..bounds[at + 1] - batch.size]
      == survivors(all[bounds[at]..bounds[at + 1]], live)
  }

  spec parted = objects
  var kept = 0
  for at, batch in freed {
    invariant objects.size == all.size and 0 <= kept <= bounds[at]
    invariant objects[..kept] == survivors(all[..bounds[at]], live)
    invariant objects[bounds[at]..] == parted[bounds[at]..]
    invariant freed[..at].flat_map(part => part) == dead(all[..bounds[at]], live)

    count = bounds[at + 1] - bounds[at] - batch.size
    if kept < bounds[at] { objects.copy_items(bounds[at], kept, count) }
    kept += count
  }

  objects.truncate(kept)
  freed.flatten()
}

spec fn survivors(objects: [Slot], live: SlotSet) -> [Slot] {
  objects.filter(slot => live.holds(slot))
}

spec fn dead(objects: [Slot], live: SlotSet) -> [Slot] {
  objects.filter(slot => not live.holds(slot))
}

// Moves the live objects to the front, and returns the others.
fn take_dead(edit objects: [Slot], live: SlotSet) -> List<Slot> {
  claim result == dead(old objects, live) and result.size <= objects.size
  claim objects[..objects.size - result.size] == survivors(old objects, live)

  var taken = List<Slot>(), kept = 0
  for at in 0..objects.size {
    invariant kept >= 0 and kept + taken.size == at and objects[at..] == (old objects)[at..]

    // The survivors so far are at the front, in their order.
    invariant objects[..kept] == survivors((old objects)[..at], live)

    slot = objects[at]
    if live.has(slot) {
      objects[kept] = slot
      kept += 1
    } else {
      taken.push(slot)
    }
  }

  taken
}
