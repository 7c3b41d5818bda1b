// Shorthand for the examples.

import heapcheck { AssertionId, Failure, Object, ObjectHeap }

// Defines a type, and makes this many objects of it.
pub fn make(
  edit heap: ObjectHeap,
  count: Size,
  name: Str,
  fields: [Str] = [],
  items: Size = 0,
) -> List<Object> {
  of = heap.define_type(name, fields)
  List.filled_by(count, _ => heap.allocate(of, items))
}

pub fn link(edit heap: ObjectHeap, holder: Object, field: Str, target: Object) {
  heap.set(holder, heap.field(heap.type_of(holder), field), target)
}

pub fn ids_of(failures: [Failure]) -> List<AssertionId> { failures.map(failure => failure.id) }
