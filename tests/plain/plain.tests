// A plain version of the package, with the same method and none of its tuning or claims. The two
// have to give the same answers, down to each object's number and the choice of each path. So to
// change an answer, change both.

import ./assertions { Assertions }
import ./checking
import ./marking { Marks }
import ./ownership { Ownership }
import ./paths
import ./report
import ./store { Store }

pub type Object = store.Object
pub type Type = store.Type
pub type Field = store.Field
pub type Misuse = store.Misuse
pub type Assertion = assertions.Assertion
pub type AssertionId = assertions.AssertionId
pub type Report = report.Report
pub type Failure = report.Failure
pub type Path = paths.Path
pub type Step = paths.Step
pub type Label = paths.Label

pub type ObjectHeap { memory: Store, asserted: Assertions }

pub fn ObjectHeap.new() -> ObjectHeap {
  ObjectHeap { memory: Store.new(), asserted: Assertions.new() }
}

// Declares a type of object, with a name for each field. Every field holds a reference or none.
pub fn ObjectHeap.define_type(edit self, name: Str, field_names: [Str]) -> Type fails Misuse {
  @memory.define_type(name, field_names)
}

// Looks a field up by its name, for use with get and set.
pub fn ObjectHeap.field(self, of: Type, name: Str) -> Field fails Misuse { @memory.field(of, name) }

// Makes an object whose references are all none. Besides its type's fields, it can have numbered
// items, as an array does. This never starts a collection.
pub fn ObjectHeap.allocate(edit self, of: Type, items: Size = 0) -> Object fails Misuse {
  @memory.allocate(of, items)
}

// Whether the object hasn't been freed yet. Garbage is still there until the next collection.
pub fn ObjectHeap.has(self, object: Object) -> Bool { @memory.has(object) }

pub fn ObjectHeap.object_count(self) -> Size { @memory.occupied.size }

pub fn ObjectHeap.type_of(self, object: Object) -> Type fails Misuse {
  @memory.type_in(@memory.slot_of(object))
}

pub fn ObjectHeap.get(self, object: Object, field: Field) -> Object? fails Misuse {
  @memory.read_cell(@memory.field_cell(object, field))
}

pub fn ObjectHeap.set(edit self, object: Object, field: Field, target: Object?) fails Misuse {
  @memory.write_cell(@memory.field_cell(object, field), target)
}

pub fn ObjectHeap.item_count(self, object: Object) -> Size fails Misuse {
  @memory.item_count(object)
}

pub fn ObjectHeap.item(self, object: Object, index: Int) -> Object? fails Misuse {
  @memory.read_cell(@memory.item_cell(object, index))
}

pub fn ObjectHeap.set_item(edit self, object: Object, index: Int, target: Object?) fails Misuse {
  @memory.write_cell(@memory.item_cell(object, index), target)
}

pub fn ObjectHeap.root(self, name: Str) -> Object? { @memory.root(name) }

// Points a named root at an object, as a global or a local variable would. none removes the root.
pub fn ObjectHeap.set_root(edit self, name: Str, target: Object?) fails Misuse {
  @memory.set_root(name, target)
}

// Asserts that the object can't be reached from any root. Like every assertion, it's checked at
// each collection until it's withdrawn or its object is freed, and it keeps nothing alive.
pub fn ObjectHeap.assert_dead(edit self, object: Object) -> ignorable AssertionId {
  // If it has been freed, that's settled already.
  if @has(object) { @asserted.add(:dead(object)) } else { @asserted.new_id() }
}

// Asserts that there's at most one reference to the object, from the roots and the objects that
// survive. A failure has two paths, which end in different references.
pub fn ObjectHeap.assert_unshared(edit self, object: Object) -> ignorable AssertionId fails Misuse {
  @memory.check_object(object)
  @asserted.add(:unshared(object))
}

// Asserts that every path from a root to the object passes through the owner. A failure has one
// that doesn't. An owner can itself be owned, and an object can have several owners.
pub fn ObjectHeap.assert_owned(edit self, object: Object, owner: Object) -> ignorable AssertionId
    fails Misuse {
  @memory.check_object(object)
  @memory.check_object(owner)
  if object == owner { fail :owns_itself }
  @asserted.add(:owned(object, owner))
}

// Asserts that no more than this many objects of the type survive a collection. A failure has a
// path to each of them, oldest first.
pub fn ObjectHeap.assert_at_most(edit self, limit: Size, of: Type) -> ignorable AssertionId
    fails Misuse {
  @memory.check_type(of)
  @asserted.add(:at_most(of, limit))
}

// Stops checking an assertion. If it's already gone, this does nothing.
pub fn ObjectHeap.withdraw(edit self, id: AssertionId) { @asserted.withdraw(id) }

// Frees every object that can't be reached from a root, and checks every assertion.
pub fn ObjectHeap.collect(edit self) -> Report {
  count_before = @object_count()
  var marks = Marks.new(@memory)
  checking.prepare(edit marks, @memory, @asserted.entries)
  marks.mark(@memory)
  @memory.sweep(slot => marks.is_reached(slot))
  @asserted.prune(slot => marks.is_reached(slot))

  owners = Ownership.of(@memory, marks)
  Report {
    failures: checking.find_failures(@memory, marks, owners, @asserted.entries),
    live_count: @object_count(),
    freed_count: count_before - @object_count(),
    rescanned_count: owners.rescanned_count(),
  }
}
