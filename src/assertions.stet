// The assertions that have been made about a heap, and haven't been withdrawn or settled.
//
// One assertion of sharing or ownership can be attached to its object's slot, where it takes nine
// bytes and is checked as the object is marked. The others are listed, and are judged one by one
// after marking. An attached assertion is moved to the list once it's found to be false.

part proofs/assertions

import ./flags
import ./lookahead
import ./slots { Slot, SlotSet, null }
import ./store { Object, Store, Type }

// In `owned`, the object comes first and its owner second.
pub type Assertion = dead(Object) | unshared(Object) | owned(Object, Object) | at_most(Type, Size)

// The slot of the object that an assertion is about. Once that's freed, the assertion is settled.
pub fn Assertion.subject(self) -> Slot? {
  match self {
    :dead(object) | :unshared(object) | :owned(object, _) => object.slot
    :at_most(_, _) => none
  }
}

pub spec fn Assertion.object(self) -> Object? {
  match self {
    :dead(object) | :unshared(object) | :owned(object, _) => object
    :at_most(_, _) => none
  }
}

// The number counts the assertions that were made earlier. The slot is where it may be attached.
pub type AssertionId { number: Size, slot: Slot }

AssertionId is Equal

pub spec fn AssertionId.is_before(self, other: AssertionId) -> Bool { @number < other.number }

pub spec fn number_of(id: AssertionId) -> Size { id.number }

pub data Entry { number: Size, assertion: Assertion, is_withdrawn: Bool = false }

pub fn Entry.id(self) -> AssertionId {
  AssertionId { number: @number, slot: @assertion.subject() else null }
}

const attached = flags.wants_second_reference | flags.owned

// No assertion's subject has been freed, so its slot can be used without a look at its generation.
// Nor has an attached assertion's owner.
pub type Assertions {
  // Their numbers are rising.
  pub readonly listed: List<Entry> = [],
  // These three are by slot, and stop short of slots that they've had no use for. The flags say
  // which kind of assertion is attached, and whether the object is the owner in an attached one.
  flags: List<u8> = [],
  pub readonly owner_by_slot: List<Slot> = [],
  // An attached assertion's number is first_number and its offset.
  offsets: List<u32> = [],
  first_number: Size = 0,
  made_count: Size = 0,
  // Owners whose flag was cleared when one assertion ended, though others may still name them.
  doubted_owners: List<Slot> = [],
  // Each assertion that hasn't been withdrawn or settled, by its number.
  pub readonly standing: ProofOnly<SpecMap<Int, Assertion>> = proof_only(SpecMap<Int, Assertion>()),
}
  claim @has_right_tables()
  // Each standing assertion is either listed or attached, and nothing else is.
  claim @lists_what_stands()
  claim @attaches_what_stands()
  claim @loses_none()
  claim every pub method {
    if (old self).is_in_order() { @is_in_order() }
  }

pub spec fn Assertions.get(self, id: AssertionId) -> Assertion? {
  assertion = try @standing.get(id.number)
  if subject_of(assertion) == id.slot { assertion } else { none }
}

pub spec fn Assertions.has_given(self, id: AssertionId) -> Bool { id.number < @made_count }

// The assertion has been made, under the next number, and the others stand as they did.
pub spec fn Assertions.has_added(
  self,
  before: Assertions,
  id: AssertionId,
  assertion: Assertion,
) -> Bool {
  id.number == before.made_count
    and id.slot == subject_of(assertion)
    and identical(@standing, before.standing.with_entry(id.number, assertion))
    and @knows_owners_of(before)
    and every slot: Slot {
      @adds_none_at(before, slot)
        or (@number_at(slot) == id.number
          and (not @has_owned_at(slot) or @knows_owner(@owner_at(slot))))
    }
}

pub fn Assertions.new() -> Assertions {
  claim result.is_in_order() and result.standing.is_empty()

  Assertions {}
}

inline fn Assertions.new_id(edit self, slot: Slot) -> AssertionId {
  @made_count += 1
  AssertionId { number: @made_count - 1, slot }
}

// An id for an assertion that's settled already.
pub fn Assertions.skip(edit self) -> AssertionId { @new_id(null) }

pub fn Assertions.add_listed(edit self, assertion: Assertion) -> AssertionId {
  proved require not is_self_owned(assertion)
  claim @has_added(old self, result, assertion)

  id = @new_id(assertion.subject() else null)
  @listed.push(Entry { number: id.number, assertion })
  @standing = proof_only(@standing.with_entry(id.number, assertion))
  id
}

pub inline fn Assertions.add_unshared(edit self, object: Object) -> AssertionId {
  proved require object.slot != null
  claim @has_added(old self, result, :unshared(object))

  offset = @offset_to_attach(object.slot) else return @add_listed(:unshared(object))
  id = @new_id(object.slot)
  @flags[object.slot] = with_attached(@flags[object.slot], flags.wants_second_reference)
  @offsets[object.slot] = offset
  @standing = proof_only(@standing.with_entry(id.number, :unshared(object)))
  id
}

pub inline fn Assertions.add_owned(edit self, object: Object, owner: Object) -> AssertionId {
  proved require object.slot != null and object.slot != owner.slot
  claim @has_added(old self, result, :owned(object, owner))

  offset = @offset_to_attach(object.slot) else return @add_listed(:owned(object, owner))
  if owner.slot >= @flags.size { @make_room(owner.slot) }
  @flag_owner(owner.slot)
  id = @new_id(object.slot)
  @flags[object.slot] = with_attached(@flags[object.slot], flags.owned)
  @offsets[object.slot] = offset
  @owner_by_slot[object.slot] = owner.slot
  @standing = proof_only(@standing.with_entry(id.number, :owned(object, owner)))
  id
}

// The kind is the flag of the assertion that's to be attached, or 0 for none.
inline fn with_attached(found: u8, kind: u8) -> u8 {
  proved require kind is 0 | flags.wants_second_reference | flags.owned
  claim flags.is_of_assertions(result) == flags.is_of_assertions(found)
  claim result & flags.owner == found & flags.owner
  claim (result & flags.owned != 0) == (kind == flags.owned)
  claim (result & flags.wants_second_reference != 0) == (kind == flags.wants_second_reference)

  (found & ~attached) | kind
}

// It's none if the next assertion can't be attached to this slot.
inline fn Assertions.offset_to_attach(edit self, slot: Slot) -> u32? {
  claim @has_only_flagged_more(old self)
  claim if result is some(offset) {
    not @is_attached(slot) and @first_number + offset == @made_count
  }

  if slot >= @flags.size { @make_room(slot) }
  offset = try u32.of(@made_count - @first_number)
  if @flags[slot] & attached != 0 { none } else { offset }
}

inline fn Assertions.flag_owner(edit self, owner: Slot) {
  claim @has_only_flagged_more(old self) and @is_flagged_owner(owner)

  @flags[owner] |= flags.owner
}

pub inline fn Assertions.prefetch(self, slot: Slot) {
  @flags.prefetch(slot)
  @owner_by_slot.prefetch(slot)
  @offsets.prefetch(slot)
}

fn Assertions.make_room(edit self, slot: Slot) {
  claim @has_only_flagged_more(old self)

  size = (Int(slot) + 1).round_up(64)
  @flags.grow_to(size, 0)
  @owner_by_slot.grow_to(size, null)
  @offsets.grow_to(size, 0)
}

fn Assertions.attached_number(self, slot: Slot) -> Size? {
  claim if result is some(number) {
    @is_attached(slot) and number == @number_at(slot)
  } else {
    not @is_attached(slot)
  }

  if try @flags.get(slot) & attached == 0 { return none }
  @first_number + @offsets[slot]
}

// A listed entry is only flagged, since removing it would move all the later ones.
pub fn Assertions.withdraw(edit self, id: AssertionId) {
  proved require @is_in_order()
  claim every number: Int {
    @standing.get(number)
      == if number == id.number and (old self).get(id) is not none {
        none
      } else {
        (old @standing).get(number)
      }
  }

  claim @knows_owners_of(old self) and every slot: Slot { @adds_none_at(old self, slot) }

  if @attached_number(id.slot) == id.number { return @detach(id.slot) }
  at = @listed.partition_point(entry => entry.number < id.number)
  if edit @listed.get(at) is some(entry) and entry.id() == id {
    entry.is_withdrawn = true
    @standing = proof_only(@standing.without(id.number))
  }
}

inline fn Assertions.detach(edit self, slot: Slot) {
  proved require @is_attached(slot)
  claim identical(@standing, (old @standing).without((old self).number_at(slot)))
  claim not @is_attached(slot)
    and every other: Slot { other == slot or @has_same_at(old self, other) }
  claim @knows_owners_of(old self)

  if @flags[slot] & flags.owned != 0 { @doubt(@owner_by_slot[slot]) }
  @standing = proof_only(@standing.without(@number_at(slot)))
  @flags[slot] = with_attached(@flags[slot], 0)
}

inline fn Assertions.doubt(edit self, owner: Slot) {
  claim @knows_owners_of(old self) and every slot: Slot { @has_same_at(old self, slot) }

  if @flags[owner] & flags.owner == 0 { return }
  @flags[owner] &= ~flags.owner
  @doubted_owners.push(owner)
}

// Moves the assertions that are attached to these slots, if any, to the list.
pub fn Assertions.move_to_list(edit self, memory: Store, subjects: [Slot]) {
  proved require @are_about(memory)
  proved require @can_name_owners_in(memory)
  claim @has_moved(old self, subjects)

  count_before = @listed.size
  for at, slot in subjects {
    invariant @has_moved(old self, subjects[..at]) and (old @listed).is_prefix_of(@listed)

    @move_one(memory, slot)
  }

  if @listed.size > count_before { @sort() }
}

inline fn Assertions.move_one(edit self, memory: Store, slot: Slot) {
  proved require @are_about(memory)
  proved require if @attached_owner(slot) is some(owner) { memory.is_last_in_slot(owner) }
  claim @has_moved(old self, [slot]) and (old @listed).is_prefix_of(@listed)

  number = @attached_number(slot) else return
  object = memory.object_in(slot)
  assertion: Assertion = if @flags[slot] & flags.owned != 0 {
    :owned(object, memory.last_object_in(@owner_by_slot[slot]))
  } else {
    :unshared(object)
  }

  prove @standing.get(number) == assertion
  @detach(slot)
  @listed.push(Entry { number, assertion })
  @standing = proof_only(@standing.with_entry(number, assertion))
}

fn Assertions.sort(edit self) {
  claim @is_in_order() and every entry in @listed { (old @listed).has(entry) }

  @listed.sort_by_int(entry => entry.number)
}

// Gets ready for a collection, and returns the flags that tell marking what to look out for.
pub fn Assertions.prepare(edit self, memory: Store) -> List<u8> {
  proved require @are_about(memory) and @have_owners_in(memory)
  claim @stands_as(old self) and @have_owners_in(memory)
  claim flags.are_fresh(result, memory.cells) and @are_watched_by(result, memory)

  // Once the offsets have run out, they can start again if nothing is attached.
  if u32.of(@made_count - @first_number) is none {
    @move_to_list(memory, memory.occupied)
    prove every slot: Slot { not @is_attached(slot) }
    @first_number = @made_count
  }

  @reflag_doubted_owners()
  @flags_to_watch(memory)
}

inline fn Assertions.flags_to_watch(self, memory: Store) -> List<u8> {
  proved require @are_about(memory)
  proved require every slot: Slot {
    if @has_owned_at(slot) {
      @is_flagged_owner(@owner_at(slot)) and @owner_at(slot) != null
    }
  }

  claim flags.are_fresh(result, memory.cells) and @are_watched_by(result, memory)

  var by_slot = flags.initial(memory.cells, @flags)
  spec first = by_slot
  prove @attached_are_watched_by(first)
  for at, entry in @listed {
    invariant flags.watch_more(by_slot, first)
    invariant every earlier in 0..at { @listed[earlier].is_watched_by(by_slot, memory) }

    if entry.is_withdrawn { continue }
    match entry.assertion {
      :unshared(object) => flags.watch(edit by_slot, object.slot, flags.wants_second_reference)
      :dead(object) => flags.watch(edit by_slot, object.slot, flags.needs_visit)
      :owned(object, owner) => {
        flags.watch(edit by_slot, object.slot, flags.needs_visit)

        // A freed owner's slot may belong to another object by now.
        if memory.has(owner) { flags.watch(edit by_slot, owner.slot, flags.owner) }
      }
      :at_most(_, _) => {}
    }
  }

  by_slot
}

// Flags each owner that an attached assertion still names. That pass is seldom needed, since a
// container that's in use has usually been named in a new assertion since it was doubted.
fn Assertions.reflag_doubted_owners(edit self) {
  proved require every slot: Slot {
    if @has_owned_at(slot) { @knows_owner(@owner_at(slot)) }
  }

  claim every slot: Slot { @has_same_at(old self, slot) }
  claim every slot: Slot {
    if @has_owned_at(slot) { @is_flagged_owner(@owner_at(slot)) }
  }

  if @doubted_owners.any(owner => @flags[owner] & flags.owner == 0) {
    for at in 0..@owner_by_slot.size {
      invariant @has_only_flagged_more(old self)
      invariant every slot: Slot {
        if slot < at and @has_owned_at(slot) { @is_flagged_owner(@owner_at(slot)) }
      }

      if @flags[at] & flags.owned != 0 { @flag_owner(@owner_by_slot[at]) }
    }
  }

  @doubted_owners.clear()
}

// Forgets the assertions that were withdrawn, and those about an object that doesn't survive.
pub fn Assertions.prune(edit self, live: SlotSet) {
  proved require live.holds(null)
  claim @is_pruned_from(old self, live)

  @prune_listed(live)
  spec listing = self
  if @flags.is_empty() { return }
  var dead = flags.slots_with(@flags, attached | flags.owner)
  dead.remove_all(live)
  dead_slots = dead.list()
  for at, slot in dead_slots {
    invariant every other: Slot {
      if dead_slots[..at].has(other) {
        not @is_attached(other)
      } else {
        @keeps_all_at(listing, other)
      }
    }

    invariant every number: Int {
      @standing.get(number) == listing.standing.get(number)
        or (not @standing.has(number) and if_live(listing.standing.get(number), live) is none)
    }

    if dead_slots.get(at + lookahead.pruned_objects) is some(later) {
      @owner_by_slot.prefetch(later)
    }

    if @flags[slot] & flags.owned != 0 and live.has(@owner_by_slot[slot]) {
      @doubt(@owner_by_slot[slot])
    }

    @forget(slot)
  }
}

inline fn Assertions.prune_listed(edit self, live: SlotSet) {
  proved require live.holds(null)
  claim @listed == (old @listed).filter(
    entry => not entry.is_withdrawn and live.holds(subject_of(entry.assertion))
  )
  claim every number: Int {
    was = (old @standing).get(number)
    @standing.get(number) == if (old self).is_listed(number) { if_live(was, live) } else { was }
  }

  claim if (old self).is_in_order() { @is_in_order() }

  @listed.retain(entry => {
    not entry.is_withdrawn and (entry.assertion.subject() is not some(slot) or live.has(slot))
  })

  @standing = proof_only(
    @standing.filter(
      (number, assertion) => not (old self).is_listed(number) or live.holds(subject_of(assertion))
    )
  )
}

// Clears the slot of an object that's being freed.
inline fn Assertions.forget(edit self, slot: Slot) {
  claim @flags_of(slot) == 0
    and every other: Slot { other == slot or @keeps_all_at(old self, other) }
  claim identical(
    @standing,
    if (old self).is_attached(slot) {
      (old @standing).without((old self).number_at(slot))
    } else {
      old @standing
    },
  )

  @standing =
    proof_only(if @is_attached(slot) { @standing.without(@number_at(slot)) } else { @standing })
  @flags[slot] = 0
}
