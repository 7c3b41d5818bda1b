part of assertions

pub spec fn Assertions.flags_of(self, slot: Slot) -> u8 { @flags.get(slot) else 0 }

pub spec fn Assertions.has_owned_at(self, slot: Slot) -> Bool { @flags_of(slot) & flags.owned != 0 }

pub spec fn Assertions.has_unshared_at(self, slot: Slot) -> Bool {
  @flags_of(slot) & flags.wants_second_reference != 0
}

pub spec fn Assertions.is_attached(self, slot: Slot) -> Bool {
  @has_owned_at(slot) or @has_unshared_at(slot)
}

spec fn Assertions.is_flagged_owner(self, slot: Slot) -> Bool { @flags_of(slot) & flags.owner != 0 }

// It only counts if an assertion is attached.
pub spec fn Assertions.number_at(self, slot: Slot) -> Int {
  @first_number + (@offsets.get(slot) else 0)
}

pub spec fn Assertions.owner_at(self, slot: Slot) -> Slot { @owner_by_slot.get(slot) else null }

pub spec fn subject_of(assertion: Assertion) -> Slot { assertion.subject() else null }

pub spec fn Assertions.is_listed(self, number: Int) -> Bool {
  any entry in @listed { entry.number == number }
}

pub spec fn is_self_owned(assertion: Assertion) -> Bool {
  assertion is :owned(object, owner) and object.slot == owner.slot
}

// The next collection will give it a region.
spec fn Assertions.knows_owner(self, slot: Slot) -> Bool {
  @is_flagged_owner(slot) or @doubted_owners.has(slot)
}

// These are the parts of the claims on Assertions.

spec fn Assertions.has_right_tables(self) -> Bool {
  @flags.size == @owner_by_slot.size == @offsets.size
    and @flags.size % 64 == 0
    and @first_number <= @made_count
    and not @is_attached(null)
    and every slot: Slot {
      flags.is_of_assertions(@flags_of(slot))
        and not (@has_owned_at(slot) and @has_unshared_at(slot))
    }
}

spec fn Assertions.lists_what_stands(self) -> Bool {
  every at, entry in @listed {
    entry.number < @made_count
      and (if entry.is_withdrawn {
        not @standing.has(entry.number)
      } else {
        @standing.get(entry.number) == entry.assertion
      })
      and (every earlier in 0..at { @listed[earlier].number != entry.number })
      and every slot: Slot { not @is_attached(slot) or @number_at(slot) != entry.number }
  }
}

spec fn Assertions.attaches_what_stands(self) -> Bool {
  every slot: Slot {
    if @is_attached(slot) {
      match @standing.get(@number_at(slot)) {
        some(:unshared(object)) => object.slot == slot and @has_unshared_at(slot)
        some(:owned(object, owner)) =>
          object.slot == slot and @has_owned_at(slot) and owner.slot == @owner_at(slot)
        else => false
      }
    }
  }
}

spec fn Assertions.loses_none(self) -> Bool {
  every number: Int {
    if @standing.get(number) is some(assertion) {
      slot = subject_of(assertion)
      0 <= number < @made_count
        and not is_self_owned(assertion)
        and (@is_listed(number) or (@is_attached(slot) and @number_at(slot) == number))
    }
  }
}

pub spec fn Assertions.is_in_order(self) -> Bool {
  every later in 0..@listed.size {
    every earlier in 0..later { @listed[earlier].number < @listed[later].number }
  }
}

// These say what a change leaves alone.

// What's attached to the slot, if anything, was there before.
pub spec fn Assertions.adds_none_at(self, before: Assertions, slot: Slot) -> Bool {
  not @is_attached(slot) or @has_same_at(before, slot)
}

spec fn Assertions.has_same_at(self, before: Assertions, slot: Slot) -> Bool {
  @has_owned_at(slot) == before.has_owned_at(slot)
    and @has_unshared_at(slot) == before.has_unshared_at(slot)
    and @number_at(slot) == before.number_at(slot)
    and @owner_at(slot) == before.owner_at(slot)
}

spec fn Assertions.knows_owners_of(self, before: Assertions) -> Bool {
  every slot: Slot {
    if before.knows_owner(slot) { @knows_owner(slot) }
  }
}

spec fn Assertions.keeps_all_at(self, before: Assertions, slot: Slot) -> Bool {
  @has_same_at(before, slot) and (@knows_owner(slot) or not before.knows_owner(slot))
}

spec fn Assertions.has_only_flagged_more(self, before: Assertions) -> Bool {
  every slot: Slot {
    @has_same_at(before, slot) and (@is_flagged_owner(slot) or not before.is_flagged_owner(slot))
  }
}

// Whatever was attached to these slots is now listed, and that's all.
pub spec fn Assertions.has_moved(self, before: Assertions, subjects: [Slot]) -> Bool {
  @stands_as(before)
    and @knows_owners_of(before)
    and (every slot: Slot {
      if subjects.has(slot) { not @is_attached(slot) } else { @has_same_at(before, slot) }
    })
    and every entry in @listed {
      slot = subject_of(entry.assertion)
      before.listed.has(entry)
        or (not entry.is_withdrawn
          and subjects.has(slot)
          and before.is_attached(slot)
          and before.number_at(slot) == entry.number)
    }
}

// Only the assertions about live objects are left, each where it was.
pub spec fn Assertions.is_pruned_from(self, before: Assertions, live: SlotSet) -> Bool {
  (every number: Int {
    @standing.get(number) == if_live(before.standing.get(number), live)
  })
    and (every entry in @listed { not entry.is_withdrawn and before.listed.has(entry) })
    and every slot: Slot {
      if live.holds(slot) { @keeps_all_at(before, slot) } else { not @is_attached(slot) }
    }
}

pub spec fn if_live(assertion: Assertion?, live: SlotSet) -> Assertion? {
  if assertion is some(made) and live.holds(subject_of(made)) { made } else { none }
}

pub spec fn Assertions.stands_as(self, before: Assertions) -> Bool {
  every number: Int { @standing.get(number) == before.standing.get(number) }
}

// These relate the assertions to the heap.

// No subject has been freed.
pub spec fn Assertions.are_about(self, memory: Store) -> Bool {
  every number: Int {
    if @standing.get(number) is some(assertion) and assertion.object() is some(object) {
      memory.holds(object)
    }
  }
}

// The owner in the ownership assertion that's attached to a slot.
pub spec fn Assertions.attached_owner(self, slot: Slot) -> Object? {
  if @has_owned_at(slot) and @standing.get(@number_at(slot)) is some(:owned(_, owner)) {
    owner
  } else {
    none
  }
}

// No attached assertion's owner has been freed, or has lost its flag for good.
pub spec fn Assertions.have_owners_in(self, memory: Store) -> Bool {
  every slot: Slot {
    if @attached_owner(slot) is some(owner) { memory.holds(owner) and @knows_owner(owner.slot) }
  }
}

// An attached owner may have been freed, but its slot hasn't been used again.
pub spec fn Assertions.can_name_owners_in(self, memory: Store) -> Bool {
  every slot: Slot {
    if @attached_owner(slot) is some(owner) { memory.is_last_in_slot(owner) }
  }
}

// The flags tell marking all that it has to look out for.
pub spec fn Assertions.are_watched_by(self, by_slot: [u8], memory: Store) -> Bool {
  @attached_are_watched_by(by_slot)
    and every entry in @listed { entry.is_watched_by(by_slot, memory) }
}

spec fn Assertions.attached_are_watched_by(self, by_slot: [u8]) -> Bool {
  every slot: Slot {
    flags.is_set(by_slot, slot, flags.owned) == @has_owned_at(slot)
      and (not @has_owned_at(slot) or flags.is_set(by_slot, @owner_at(slot), flags.owner))
      and (not @has_unshared_at(slot) or flags.is_set(by_slot, slot, flags.wants_second_reference))
  }
}

pub spec fn Entry.is_watched_by(self, by_slot: [u8], memory: Store) -> Bool {
  @is_withdrawn or match @assertion {
    :unshared(object) => flags.is_set(by_slot, object.slot, flags.wants_second_reference)
    :dead(object) => flags.is_set(by_slot, object.slot, flags.needs_visit)
    :owned(object, owner) => flags.is_set(by_slot, object.slot, flags.needs_visit)
      and (not memory.holds(owner) or flags.is_set(by_slot, owner.slot, flags.owner))
    :at_most(_, _) => true
  }
}
