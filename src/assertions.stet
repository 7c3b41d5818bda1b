// The assertions that have been made about a heap, and haven't been withdrawn or settled.

import ./store { Object, Store, Type }

// In `owned`, the object comes first and its owner second.
pub type Assertion = dead(Object) | unshared(Object) | owned(Object, Object) | at_most(Type, Size)

pub type AssertionId { number: Size }

AssertionId is Equal

pub data Entry { id: AssertionId, assertion: Assertion, is_withdrawn: Bool = false }

// The entries are in the order that they were made, so their ids are rising.
pub type Assertions { pub readonly entries: List<Entry> = [], made_count: Size = 0 }

pub fn Assertions.new() -> Assertions { Assertions {} }

pub fn Assertions.add(edit self, assertion: Assertion) -> AssertionId {
  id = AssertionId { number: @made_count }
  @made_count += 1
  @entries.push(Entry { id, assertion })
  id
}

// Only flags the entry, since removing it would move all the later ones.
pub fn Assertions.withdraw(edit self, id: AssertionId) {
  at = @entries.partition_point(entry => entry.id.number < id.number)
  if edit @entries.get(at) is some(entry) and entry.id == id { entry.is_withdrawn = true }
}

// Forgets the assertions that were withdrawn, and those that can never fail again.
pub fn Assertions.prune(edit self, memory: Store) {
  @entries.retain(entry => not entry.is_withdrawn and can_fail(entry.assertion, memory))
}

fn can_fail(assertion: Assertion, memory: Store) -> Bool {
  match assertion {
    :dead(object) | :unshared(object) | :owned(object, _) => memory.has(object)
    :at_most(_, _) => true
  }
}
