// The assertions that have been made about a heap, and haven't been withdrawn or settled.

import ./slots { Slot }
import ./store { Object, Type }

// In `owned`, the object comes first and its owner second.
pub type Assertion = dead(Object) | unshared(Object) | owned(Object, Object) | at_most(Type, Size)

// The slot of the object that an assertion is about. Once that's freed, the assertion is settled.
pub fn Assertion.subject(self) -> Slot? {
  match self {
    :dead(object) | :unshared(object) | :owned(object, _) => object.slot
    :at_most(_, _) => none
  }
}

pub type AssertionId { number: Size }

AssertionId is Equal

pub data Entry { id: AssertionId, assertion: Assertion, is_withdrawn: Bool = false }

// The entries are in the order that they were made, so their ids are rising. No entry's subject has
// been freed, so its slot can be used without a look at its generation.
pub type Assertions { pub readonly entries: List<Entry> = [], made_count: Size = 0 }

pub fn Assertions.new() -> Assertions { Assertions {} }

pub fn Assertions.add(edit self, assertion: Assertion) -> AssertionId {
  id = @new_id()
  @entries.push(Entry { id, assertion })
  id
}

pub fn Assertions.new_id(edit self) -> AssertionId {
  @made_count += 1
  AssertionId { number: @made_count - 1 }
}

// Only flags the entry, since removing it would move all the later ones.
pub fn Assertions.withdraw(edit self, id: AssertionId) {
  at = @entries.partition_point(entry => entry.id.number < id.number)
  if edit @entries.get(at) is some(entry) and entry.id == id { entry.is_withdrawn = true }
}

// Forgets the assertions that were withdrawn, and those about an object that doesn't survive.
pub fn Assertions.prune(edit self, survives: fn(Slot) -> Bool) {
  @entries.retain(entry => {
    not entry.is_withdrawn and (entry.assertion.subject() is not some(slot) or survives(slot))
  })
}
