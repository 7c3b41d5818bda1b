// The assertions that have been made about a heap, and haven't been withdrawn or settled.
//
// One assertion of sharing or ownership can be attached to its object's slot, where it takes nine
// bytes and is checked as the object is marked. The others are listed, and are judged one by one
// after marking. An attached assertion is moved to the list once it's found to be false.

import ./flags
import ./slots { Slot, SlotSet, null }
import ./store { Object, Store, Type }

// In `owned`, the object comes first and its owner second.
pub type Assertion = dead(Object) | unshared(Object) | owned(Object, Object) | at_most(Type, Size)

// The slot of the object that an assertion is about. Once that's freed, the assertion is settled.
pub fn Assertion.subject(self) -> Slot? {
  match self {
    :dead(object) | :unshared(object) | :owned(object, _) => object.slot
    :at_most(_, _) => none
  }
}

// The number counts the assertions that were made earlier. The slot is where it may be attached.
pub type AssertionId { number: Size, slot: Slot }

AssertionId is Equal

pub data Entry { number: Size, assertion: Assertion, is_withdrawn: Bool = false }

pub fn Entry.id(self) -> AssertionId {
  AssertionId { number: @number, slot: @assertion.subject() else null }
}

const attached = flags.wants_second_reference | flags.owned

// No assertion's subject has been freed, so its slot can be used without a look at its generation.
// Nor has an attached assertion's owner.
pub type Assertions {
  // Their numbers are rising.
  pub readonly listed: List<Entry> = [],
  // These three are by slot, and stop short of slots that they've had no use for. The flags say
  // which kind of assertion is attached, and whether the object is the owner in an attached one.
  flags: List<u8> = [],
  pub readonly owners: List<Slot> = [],
  // An attached assertion's number is first_number and its offset.
  offsets: List<u32> = [],
  first_number: Size = 0,
  made_count: Size = 0,
  // Owners whose flag was cleared when one assertion ended, though others may still name them.
  doubted_owners: List<Slot> = [],
}

pub fn Assertions.new() -> Assertions { Assertions {} }

inline fn Assertions.new_id(edit self, slot: Slot) -> AssertionId {
  @made_count += 1
  AssertionId { number: @made_count - 1, slot }
}

// An id for an assertion that's settled already.
pub fn Assertions.skip(edit self) -> AssertionId { @new_id(null) }

pub fn Assertions.add_listed(edit self, assertion: Assertion) -> AssertionId {
  @listed.push(Entry { number: @made_count, assertion })
  @new_id(assertion.subject() else null)
}

pub inline fn Assertions.add_unshared(edit self, object: Object) -> AssertionId {
  if not @try_attach(object.slot, flags.wants_second_reference) {
    return @add_listed(:unshared(object))
  }

  @new_id(object.slot)
}

pub inline fn Assertions.add_owned(edit self, object: Object, owner: Object) -> AssertionId {
  if not @try_attach(object.slot, flags.owned) { return @add_listed(:owned(object, owner)) }
  if owner.slot >= @flags.size { @make_room(owner.slot) }
  @owners[object.slot] = owner.slot
  @flags[owner.slot] |= flags.owner
  @new_id(object.slot)
}

inline fn Assertions.try_attach(edit self, slot: Slot, kind: u8) -> Bool {
  if slot >= @flags.size { @make_room(slot) }
  offset = u32.of(@made_count - @first_number) else return false
  if @flags[slot] & attached != 0 { return false }
  @flags[slot] |= kind
  @offsets[slot] = offset
  true
}

pub inline fn Assertions.prefetch(self, slot: Slot) {
  @flags.prefetch(slot)
  @owners.prefetch(slot)
  @offsets.prefetch(slot)
}

fn Assertions.make_room(edit self, slot: Slot) {
  size = (Int(slot) + 1).round_up(64)
  @flags.grow_to(size, 0)
  @owners.grow_to(size, null)
  @offsets.grow_to(size, 0)
}

fn Assertions.attached_number(self, slot: Slot) -> Size? {
  if try @flags.get(slot) & attached == 0 { return none }
  @first_number + @offsets[slot]
}

// A listed entry is only flagged, since removing it would move all the later ones.
pub fn Assertions.withdraw(edit self, id: AssertionId) {
  if @attached_number(id.slot) == id.number { return @detach(id.slot) }
  at = @listed.partition_point(entry => entry.number < id.number)
  if edit @listed.get(at) is some(entry) and entry.id() == id { entry.is_withdrawn = true }
}

inline fn Assertions.detach(edit self, slot: Slot) {
  if @flags[slot] & flags.owned != 0 { @doubt(@owners[slot]) }
  @flags[slot] &= ~attached
}

inline fn Assertions.doubt(edit self, owner: Slot) {
  if @flags[owner] & flags.owner == 0 { return }
  @flags[owner] &= ~flags.owner
  @doubted_owners.push(owner)
}

// Moves the assertions that are attached to these slots, if any, to the list.
pub fn Assertions.move_to_list(edit self, memory: Store, subjects: [Slot]) {
  count_before = @listed.size
  for slot in subjects {
    number = @attached_number(slot) else continue
    object = memory.object_in(slot)
    assertion: Assertion = if @flags[slot] & flags.owned != 0 {
      :owned(object, memory.last_object_in(@owners[slot]))
    } else {
      :unshared(object)
    }

    @listed.push(Entry { number, assertion })
    @detach(slot)
  }

  if @listed.size > count_before { @listed.sort_by_int(entry => entry.number) }
}

// Gets ready for a collection, and returns the flags that tell marking what to look out for.
pub fn Assertions.prepare(edit self, memory: Store) -> List<u8> {
  // Once the offsets have run out, they can start again if nothing is attached.
  if u32.of(@made_count - @first_number) is none {
    @move_to_list(memory, memory.occupied)
    @first_number = @made_count
  }

  @settle_doubts()
  var by_slot = flags.initial(memory.cells, @flags)
  for entry in @listed {
    if entry.is_withdrawn { continue }
    match entry.assertion {
      :unshared(object) => by_slot[object.slot] |= flags.wants_second_reference
      :dead(object) => by_slot[object.slot] |= flags.needs_visit
      :owned(object, owner) => {
        by_slot[object.slot] |= flags.needs_visit

        // A freed owner's slot may belong to another object by now.
        if memory.has(owner) { by_slot[owner.slot] |= flags.owner }
      }
      :at_most(_, _) => {}
    }
  }

  by_slot
}

// A container that's in use has usually been named in a new assertion since it was doubted.
fn Assertions.settle_doubts(edit self) {
  if @doubted_owners.any(owner => @flags[owner] & flags.owner == 0) {
    for slot, owner in @owners {
      if @flags[slot] & flags.owned != 0 { @flags[owner] |= flags.owner }
    }
  }

  @doubted_owners.clear()
}

// Forgets the assertions that were withdrawn, and those about an object that doesn't survive.
pub fn Assertions.prune(edit self, live: SlotSet) {
  @listed.retain(entry => {
    not entry.is_withdrawn and (entry.assertion.subject() is not some(slot) or live.has(slot))
  })

  if @flags.is_empty() { return }
  var dead = flags.slots_with(@flags, attached | flags.owner)
  dead.remove_all(live)
  dead_slots = dead.list()
  for at, slot in dead_slots {
    if dead_slots.get(at + 64) is some(later) { @owners.prefetch(later) }
    if @flags[slot] & flags.owned != 0 and live.has(@owners[slot]) { @doubt(@owners[slot]) }
    @flags[slot] = 0
  }
}
