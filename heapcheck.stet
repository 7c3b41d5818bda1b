// A garbage collector for a simulated heap, which checks assertions about that heap as it marks.

pub module

part src/collector, src/proofs/heapcheck

import parallel
import ./src/assertions { Assertions }
import ./src/cells { Cells }
import ./src/checking
import ./src/flags
import ./src/labels
import ./src/marking { Marks }
import ./src/messages { QuotedNames }
import ./src/misuse
import ./src/ownership { Ownership }
import ./src/paths
import ./src/private_trees { Source }
import ./src/reachability { Snapshot }
import ./src/report
import ./src/scans { Scans, Uncounted }
import ./src/slots { Slot, SlotSet }
import ./src/store { Store }
import ./src/summary

pub type Object = store.Object
pub type Type = store.Type
pub type Field = store.Field
pub type Misuse = misuse.Misuse
pub type Assertion = assertions.Assertion
pub type AssertionId = assertions.AssertionId
pub type Report = report.Report
pub type Failure = report.Failure
pub type AssertionsFailed = report.AssertionsFailed
pub type Way = report.Way
pub type Summary = summary.Summary
pub type Group = summary.Group
pub type Path = paths.Path
pub type Step = paths.Step
pub type Label = labels.Label

// A copy is another heap. Only the handles, ids and reports from before the copy are good in both.
pub type ObjectHeap {
  memory: Store,
  asserted: Assertions,
  quoted_names: QuotedNames = QuotedNames.new(),
  collection_count: Size = 0,
}
  claim @asserted.is_in_order()
  // No assertion passes to the next object in its subject's slot, or in an attached owner's.
  claim @asserted.are_about(@memory) and @asserted.have_owners_in(@memory)
  // A freed object never comes back, whatever takes its place.
  claim every pub method {
    every object: Object {
      if (old self).has_freed(object) { @has_freed(object) and not @has(object) }
    }
  }
  // An id that was given out stays so, and `has_added` says that each new one hadn't been.
  claim every pub method {
    every id: AssertionId {
      if (old self).has_given(id) { @has_given(id) }
    }
  }
  // The calls that change objects leave the assertions alone.
  claim every pub method except [
    assert_dead,
    assert_unshared,
    assert_owned,
    assert_at_most,
    withdraw,
    collect,
  ] { identical(@asserted, old @asserted) }
  // Only a collection frees an object.
  claim every pub method except [collect] {
    every object: Object {
      if (old self).has(object) { @has(object) }
    }
  }
  // Only a write changes what an object holds.
  claim every pub method except [set, set_item] {
    every object: Object {
      if (old self).has(object) and @has(object) { @reads_the_same_as(old self, object) }
    }
  }
  claim every pub method except [set_root] { identical(@memory.roots, old @memory.roots) }
  claim every pub method except [define_type] { identical(@memory.types, old @memory.types) }

pub fn ObjectHeap.new() -> ObjectHeap {
  ObjectHeap { memory: Store.new(), asserted: Assertions.new() }
}

// Declares a type of object, with a name for each field. Every field holds a reference or none.
pub fn ObjectHeap.define_type(edit self, name: Str, field_names: [Str]) -> Type fails Misuse {
  spec is_new = not (old self).memory.types.has(name) and store.are_distinct(field_names)

  // It's only refused for a name that's used twice, or if there's no number left for a type.
  claim succeeds == (is_new and (old self).memory.types.size < stated_limit)
  claim if succeeds {
    @has_type(result)
      and not (old self).has_type(result)
      and @memory.types.key_at(result.number) == name
      and @fields_of(result) == field_names
      and (old self).memory.types.entry_list().is_prefix_of(@memory.types.entry_list())
  } else {
    identical(self, old self)
  }

  defined = @memory.define_type(name, field_names)
  @quoted_names.note(defined, name)
  defined
}

// Looks a field up by its name, for use with get and set.
pub fn ObjectHeap.field(self, of: Type, name: Str) -> Field fails Misuse {
  claim succeeds == (@has_type(of) and @fields_of(of).has(name))
  claim if succeeds {
    store.type_number_of(result) == of.number and @fields_of(of).get(store.cell_of(result)) == name
  }

  @memory.field(of, name)
}

// Makes an object whose references are all none. Besides its type's fields, it can have numbered
// items, as an array does. This never starts a collection.
pub inline fn ObjectHeap.allocate(edit self, of: Type, items: Size = 0) -> Object fails Misuse {
  // It's only refused for an unknown type, or if the heap is at its limit.
  claim if not @has_type(of) { fails } else { succeeds or (old self).is_too_full_for(of, items) }

  // The handle isn't that of any object that's here, or that ever was.
  claim if succeeds {
    @has(result) and not (old self).has(result) and not (old self).has_freed(result)
  }

  claim if succeeds {
    @type_of(result) == of
      and @items_in(result) == items
      and every cell: Int { @memory.cell(result.slot, cell) is none }
  } else {
    identical(self, old self)
  }

  // Freed slots are scattered, so each would otherwise wait for memory when it's first written.
  if @memory.upcoming_slot() is some(slot) {
    @memory.prefetch(slot)
    @asserted.prefetch(slot)
  }

  @memory.allocate(of, items)
}

// Whether the object hasn't been freed yet. Garbage is still there until the next collection.
pub fn ObjectHeap.has(self, object: Object) -> Bool { @memory.has(object) }

pub fn ObjectHeap.object_count(self) -> Size { @memory.occupied.size }

pub fn ObjectHeap.type_of(self, object: Object) -> Type fails Misuse {
  @memory.type_in(@memory.slot_of(object))
}

pub inline fn ObjectHeap.get(self, object: Object, field: Field) -> Object? fails Misuse {
  claim succeeds == @has_field(object, field)
  claim if succeeds and result is some(target) { @has(target) }

  @memory.read_cell(object.slot, @memory.field_cell(object, field))
}

pub inline fn ObjectHeap.set(edit self, object: Object, field: Field, target: Object?)
    fails Misuse {
  claim succeeds == ((old self).has_field(object, field) and @is_storable(target))
  claim succeeds or identical(self, old self)
  claim if succeeds {
    @get(object, field) == target and @has_written_only(old self, object, store.cell_of(field))
  }

  @memory.write_cell(object.slot, @memory.field_cell(object, field), target)
}

pub fn ObjectHeap.item_count(self, object: Object) -> Size fails Misuse {
  claim if @has(object) { succeeds and result == @items_in(object) } else { fails }

  @memory.item_count(object)
}

pub inline fn ObjectHeap.item(self, object: Object, index: Int) -> Object? fails Misuse {
  claim succeeds == @has_item(object, index)
  claim if succeeds and result is some(target) { @has(target) }

  @memory.read_cell(object.slot, @memory.item_cell(object, index))
}

pub inline fn ObjectHeap.set_item(edit self, object: Object, index: Int, target: Object?)
    fails Misuse {
  claim succeeds == ((old self).has_item(object, index) and @is_storable(target))
  claim succeeds or identical(self, old self)
  claim if succeeds {
    @item(object, index) == target
      and @has_written_only(old self, object, @memory.field_names(object.slot).size + index)
  }

  @memory.write_cell(object.slot, @memory.item_cell(object, index), target)
}

pub fn ObjectHeap.root(self, name: Str) -> Object? {
  claim if result is some(target) { @has(target) }

  @memory.root(name)
}

// Points a named root at an object, as a global or a local variable would. none removes the root.
pub fn ObjectHeap.set_root(edit self, name: Str, target: Object?) fails Misuse {
  claim succeeds == @is_storable(target)
  claim every other: Text { other == name or @root(other) == (old self).root(other) }
  claim if succeeds { @root(name) == target } else { identical(self, old self) }

  @memory.set_root(name, target)
}

// Asserts that the object can't be reached from any root. Like every assertion, it's checked at
// each collection until it's withdrawn or its object is freed, and it keeps nothing alive.
pub inline fn ObjectHeap.assert_dead(edit self, object: Object) -> ignorable AssertionId {
  claim identical(@memory, old @memory)
  claim @has_added(old self, result, if @has(object) { :dead(object) } else { none })

  // If it has been freed, that's settled already.
  if @has(object) { @asserted.add_listed(:dead(object)) } else { @asserted.skip() }
}

// Asserts that there's at most one reference to the object, from the roots and the objects that
// survive. A failure has two paths, which end in different references.
pub inline fn ObjectHeap.assert_unshared(edit self, object: Object) -> ignorable AssertionId
    fails Misuse {
  claim identical(@memory, old @memory)
  claim succeeds == @has(object)
  claim if succeeds {
    @has_added(old self, result, :unshared(object))
  } else {
    identical(self, old self)
  }

  @memory.check_object(object)
  @asserted.add_unshared(object)
}

// Asserts that every path from a root to the object passes through the owner. A failure has one
// that doesn't. An owner can itself be owned, and an object can have several owners.
pub inline fn ObjectHeap.assert_owned(
  edit self,
  object: Object,
  owner: Object,
) -> ignorable AssertionId fails Misuse {
  claim identical(@memory, old @memory)
  claim succeeds == (@has(object) and @has(owner) and object != owner)
  claim if succeeds {
    @has_added(old self, result, :owned(object, owner))
  } else {
    identical(self, old self)
  }

  @memory.check_object(object)
  @memory.check_object(owner)
  if object == owner { fail :owns_itself }
  @asserted.add_owned(object, owner)
}

// Asserts that no more than this many objects of the type survive a collection. A failure has a
// path to each of them, oldest first.
pub fn ObjectHeap.assert_at_most(edit self, limit: Size, of: Type) -> ignorable AssertionId
    fails Misuse {
  claim identical(@memory, old @memory)
  claim succeeds == @has_type(of)
  claim if succeeds {
    @has_added(old self, result, :at_most(of, limit))
  } else {
    identical(self, old self)
  }

  @memory.check_type(of)
  @asserted.add_listed(:at_most(of, limit))
}

// Stops checking an assertion. If it's already gone, this does nothing. The id has to be this
// heap's, since another heap's may be taken for one of its own.
pub fn ObjectHeap.withdraw(edit self, id: AssertionId) {
  claim identical(@memory, old @memory)
  claim every other: AssertionId {
    @assertion(other) == if other == id { none } else { (old self).assertion(other) }
  }

  @asserted.withdraw(id)
}

// Frees every object that can't be reached from a root, and checks every assertion.
pub fn ObjectHeap.collect(edit self) -> Report {
  // Tests count the calls of `scan` and `each_of`, so there's to be no other way to scan an object.
  claim never uses Cells.of except [Cells.scan, Cells.peek]

  // It keeps exactly the objects that a root leads to, and frees the others for good.
  claim every object: Object { @has(object) == (old self).can_reach(object) }
  claim every object: Object {
    if (old self).has(object) { @has(object) or @has_freed(object) }
  }

  // It leaves the survivors and the roots as they were.
  claim every object: Object {
    if @has(object) { @reads_the_same_as(old self, object) }
  }

  claim every name: Text { @root(name) == (old self).root(name) }
  claim result.live_count == @object_count() == (old self).object_count() - result.freed_count

  // Each failure is of a standing assertion, and they come in the order that those were made.
  claim every at, failure in result.failures {
    (old self).assertion(failure.id) == failure.assertion
      and every earlier in 0..at { result.failures[earlier].id.is_before(failure.id) }
  }

  // An assertion fails exactly when it's false.
  claim every id: AssertionId {
    if (old self).assertion(id) is some(made) {
      result.failures.any(failure => failure.id == id) == (old self).is_false(made)
    }
  }

  // All the claims on `Report.summary` apply to it.
  claim report.are_found_together(result.failures)

  // Each says which way it failed.
  claim every failure in result.failures {
    failure.way == report.way_of(failure.assertion, @memory)
  }

  // Each path is real, and ends at its failure's object.
  claim every failure in result.failures {
    report.is_shown_in(failure, @memory)
      and every path in failure.paths { paths.can_follow(path.steps(), @memory) }
  }

  // The path of an ownership failure never passes through the owner.
  claim every failure in result.failures {
    if failure.assertion is :owned(_, owner) {
      every path in failure.paths {
        every step in path.steps() { step.object != owner }
      }
    }
  }

  // It stands until its object is freed.
  claim every id: AssertionId {
    @assertion(id)
      == if (old self).assertion(id)?.object() is some(object) and not @has(object) {
        none
      } else {
        (old self).assertion(id)
      }
  }

  proof reachability.reachable_set_is_closed(@memory.snapshot())

  // The work is in src/collector.stet. Only tests count its scans.
  with Scans = Uncounted {} { @mark_sweep_and_check() }
}

pub spec fn ObjectHeap.has_type(self, of: Type) -> Bool { of.number < @memory.types.size }

pub spec fn ObjectHeap.fields_of(self, of: Type) -> [Text] {
  @memory.types.entry_list().get(of.number)?.value else []
}

// How many objects, references and types a heap is promised to hold. The code has its own constant.
const stated_limit = (1 << 32) - 2

// Either there would be too many fields and items, counting those of garbage, or each slot has an
// object or has been used for too many.
pub spec fn ObjectHeap.is_too_full_for(self, of: Type, items: Int) -> Bool {
  @memory.cells.total_size() + @fields_of(of).size + items > stated_limit
    or every slot in 1..=stated_limit { not @memory.headers.is_usable(Slot(slot)) }
}

// The object hasn't been freed, and this is a field of its type.
pub spec fn ObjectHeap.has_field(self, object: Object, field: Field) -> Bool {
  @has(object)
    and store.type_number_of(field) == @memory.headers.type_at(object.slot)
    and store.cell_of(field) < @memory.field_names(object.slot).size
}

pub spec fn ObjectHeap.has_item(self, object: Object, index: Int) -> Bool {
  @has(object) and 0 <= index < @items_in(object)
}

// An object's items are the cells that follow its fields.
pub spec fn ObjectHeap.items_in(self, object: Object) -> Int {
  @memory.cells.size_of(object.slot) - @memory.field_names(object.slot).size
}

// A reference can be set to none, or to an object that hasn't been freed.
pub spec fn ObjectHeap.is_storable(self, target: Object?) -> Bool {
  if target is some(object) { @has(object) } else { true }
}

// Whether the object was here once, and a collection has freed it.
pub spec fn ObjectHeap.has_freed(self, object: Object) -> Bool { @memory.has_freed(object) }

// Whether some chain of fields and items leads to the object from a root.
pub spec fn ObjectHeap.can_reach(self, object: Object) -> Bool {
  @memory.holds(object) and @memory.snapshot().reaches(object.slot)
}

// An object has the same type in both heaps, and as many cells, which hold the same handles.
pub spec fn ObjectHeap.reads_the_same_as(self, other: ObjectHeap, object: Object) -> Bool {
  slot = object.slot
  @memory.headers.type_at(slot) == other.memory.headers.type_at(slot)
    and @memory.cells.size_of(slot) == other.memory.cells.size_of(slot)
    and every cell: Int { @memory.cell(slot, cell) == other.memory.cell(slot, cell) }
}

// No root or header has changed, and no other cell of this object or of any other.
pub spec fn ObjectHeap.has_written_only(
  self,
  before: ObjectHeap,
  object: Object,
  cell: Int,
) -> Bool {
  identical(@memory.roots, before.memory.roots)
    and identical(@memory.headers, before.memory.headers)
    and (every other: Object {
      other.slot == object.slot or @reads_the_same_as(before, other)
    })
    and every other: Int {
      other == cell or @memory.cell(object.slot, other) == before.memory.cell(object.slot, other)
    }
}

// The claims on `collect` look labels up in the heap's memory. The public calls find the same, and
// don't refuse a field or an item that the object has.
pub proof fn reads_follow_labels(heap: ObjectHeap, object: Object, name: Text, index: Size) {
  spec memory = heap.memory
  claim heap.root(name) == paths.look_up(:root(name), memory, slots.null)
  claim if heap.has(object) and memory.field_names(object.slot).has(name) {
    heap.get(object, heap.field(heap.type_of(object), name))
      == paths.look_up(:field(name), memory, object.slot)
  }

  claim if heap.has(object)
      and memory.field_names(object.slot).size + index < memory.cells.size_of(object.slot) {
    heap.item(object, index) == paths.look_up(:item(index), memory, object.slot)
  }
}

// The assertion that has this id, unless it has been withdrawn or its object has been freed.
pub spec fn ObjectHeap.assertion(self, id: AssertionId) -> Assertion? { @asserted.get(id) }

// It's true of each id that the heap has given out, even if that assertion no longer stands.
pub spec fn ObjectHeap.has_given(self, id: AssertionId) -> Bool { @asserted.has_given(id) }

// The id has never been given out before, and stands for this assertion. The others stand as they
// did.
pub spec fn ObjectHeap.has_added(
  self,
  before: ObjectHeap,
  id: AssertionId,
  added: Assertion?,
) -> Bool {
  not before.has_given(id)
    and @has_given(id)
    and before.assertion(id) is none
    and every other: AssertionId {
      @assertion(other) == if other == id { added } else { before.assertion(other) }
    }
}

// What each kind of assertion means. Only what a root leads to counts.
pub spec fn ObjectHeap.is_false(self, assertion: Assertion) -> Bool {
  heap = @memory.snapshot()
  match assertion {
    :dead(object) => @can_reach(object)
    :unshared(object) => @can_reach(object) and heap.is_shared(object.slot)
    :owned(object, owner) =>
      @can_reach(object) and (not @can_reach(owner) or heap.reaches_around(object.slot, owner.slot))
    :at_most(of, limit) => store.instances_in(
      @memory.occupied.filter(slot => heap.reaches(slot)),
      @memory.headers,
      of.number,
    ) > limit
  }
}
