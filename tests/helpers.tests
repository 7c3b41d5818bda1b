// Shorthand for tests that build a heap.

import heapcheck { AssertionId, Failure, Label, Object, ObjectHeap, Report }
import random { Rng }

pub fn pick<T: Copy>(edit rng: Rng, choices: [T]) -> T { choices[rng.below(choices.size)] }

// Defines a type, and makes this many objects of it.
pub fn make(
  edit heap: ObjectHeap,
  count: Size,
  name: Str,
  fields: [Str] = [],
  items: Size = 0,
) -> List<Object> {
  of = heap.define_type(name, fields)
  List.filled_by(count, _ => heap.allocate(of, items))
}

// The same, for a test that gives each object a name.
pub fn make_each<n>(edit heap: ObjectHeap, name: Str, fields: [Str] = []) -> [Object; n] {
  made = make(edit heap, n, name, fields)
  var objects = [made[0]; n]
  for at, object in made { objects[at] = object }
  objects
}

pub fn link(edit heap: ObjectHeap, holder: Object, field: Str, target: Object?) {
  heap.set(holder, heap.field(heap.type_of(holder), field), target)
}

pub fn ids_of(failures: [Failure]) -> List<AssertionId> { failures.map(failure => failure.id) }

// Has each label lead to the object at its position. The first is a root, and each of the others is
// a field or an item of the object before.
pub fn link_chain(edit heap: ObjectHeap, labels: [Label], objects: [Object]) {
  for at, label in labels {
    match label {
      :root(name) => heap.set_root(name, objects[at])
      :field(name) => link(edit heap, objects[at - 1], name, objects[at])
      :item(index) => heap.set_item(objects[at - 1], index, objects[at])
    }
  }
}

// Each of these objects leads to the one after it by its field `next`.
pub fn link_list(edit heap: ObjectHeap, objects: [Object]) {
  for at in 1..objects.size { link(edit heap, objects[at - 1], "next", objects[at]) }
}

// The labels of a path from the root r. Each letter is a field, and each digit is an item.
pub fn labels_from(cells: Str) -> List<Label> {
  var labels: List<Label> = [:root("r")]
  for cell in cells.chars {
    labels.push(if cell.to_digit(10) is some(index) { :item(index) } else { :field("{cell}") })
  }

  labels
}

// These labels lead through a chain of nodes, whose last should be dead.
pub fn report_on_chain(
  labels: [Label],
  fields: [Str] = ["a", "b", "c"],
  items: Size = 0,
) -> Report {
  var heap = ObjectHeap.new()
  nodes = make(edit heap, labels.size, "Node", fields, items)
  link_chain(edit heap, labels, nodes)
  heap.assert_dead(nodes[nodes.size - 1])
  heap.collect()
}
