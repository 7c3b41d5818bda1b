// Repeats the calls of a Twins on the plain version in tests/plain. That checks what the model
// leaves open, such as each object's number and the choice of each path.

import heapcheck { AssertionId, Object, Report }
import ./model { Kind, Model, Statement, field_names }
import ./plain/plain

pub type PlainTwin {
  heap: plain.ObjectHeap,
  types: List<plain.Type>,
  // The plain object for each of the model's numbers, and the plain id for each real one.
  objects: List<plain.Object> = [],
  ids: List<(AssertionId, plain.AssertionId)> = [],
}

pub fn PlainTwin.new() -> PlainTwin {
  var heap = plain.ObjectHeap.new()
  names: List<Str> = field_names.map(name => name[..])
  types = Kind.all.map(kind => heap.define_type(kind.name, names[..kind.fields]))
  PlainTwin { heap, types }
}

pub fn PlainTwin.allocate(edit self, kind: Kind, items: Size, real: Object) {
  object = @heap.allocate(@types[Int(kind)], items)
  expect object.slot == real.slot
  @objects.push(object)
}

pub fn PlainTwin.set(edit self, kind: Kind, holder: Int, cell: Int, target: Int?) {
  if cell < kind.fields {
    @heap.set(@objects[holder], @field(kind, cell), @object(target))
  } else {
    @heap.set_item(@objects[holder], cell - kind.fields, @object(target))
  }
}

pub fn PlainTwin.set_root(edit self, name: Str, target: Int?) {
  @heap.set_root(name, @object(target))
}

pub fn PlainTwin.assert(edit self, statement: Statement, real: AssertionId) {
  id = match statement {
    :dead(n) => @heap.assert_dead(@objects[n])
    :unshared(n) => @heap.assert_unshared(@objects[n])
    :owned(n, owner) => @heap.assert_owned(@objects[n], @objects[owner])
    :at_most(kind, limit) => @heap.assert_at_most(limit, @types[Int(kind)])
  }

  @ids.push((real, id))
}

pub fn PlainTwin.withdraw(edit self, real: AssertionId) {
  ids = @ids.first_where(pair => pair.0 == real) else panic("each assertion is made on both heaps")
  @heap.withdraw(ids.1)
}

// The real heap has just given this report, and has been found to hold what the model does.
pub fn PlainTwin.collect(edit self, real: Report, model: Model) {
  expected = @heap.collect()
  expect "{real}" == "{expected}" and real.rescanned_count == expected.rescanned_count
  expect real.failures.size == expected.failures.size
  for at, failure in real.failures {
    other = expected.failures[at]
    expect @ids.has((failure.id, other.id)) and failure.message == other.message
    expect failure.paths.map(
      path => path.steps().map(s => "{s.label} {s.type_name} {s.object.slot}")
    ) == other.paths.map(path => path.steps().map(s => "{s.label} {s.type_name} {s.object.slot}"))
  }

  for n, node in model.nodes {
    expect @heap.has(@objects[n]) == not node.is_freed
    if node.is_freed { continue }
    expect @heap.item_count(@objects[n]) == node.cells.size - node.kind.fields
    for cell, target in node.cells { expect @get(node.kind, n, cell) == @object(target) }
  }
}

fn PlainTwin.get(self, kind: Kind, holder: Int, cell: Int) -> plain.Object? {
  if cell < kind.fields {
    @heap.get(@objects[holder], @field(kind, cell))
  } else {
    @heap.item(@objects[holder], cell - kind.fields)
  }
}

fn PlainTwin.field(self, kind: Kind, index: Int) -> plain.Field {
  @heap.field(@types[Int(kind)], field_names[index])
}

fn PlainTwin.object(self, number: Int?) -> plain.Object? { @objects[try number] }
