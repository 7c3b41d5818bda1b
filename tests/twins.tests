// Makes each call on both the real heap and the model, and compares them at every collection.

import heapcheck { Field, Object, ObjectHeap, Type }
import ./model { Kind, Model, Node, field_names }

pub type Twins {
  pub readonly model: Model = Model {},
  heap: ObjectHeap,
  types: List<Type>,
  // The real object for each of the model's numbers.
  objects: List<Object> = [],
}

pub fn Twins.new() -> Twins {
  var heap = ObjectHeap.new(), types = List<Type>()
  names: List<Str> = field_names.map(name => name[..])
  for kind in Kind.all {
    types.push(heap.define_type(kind.name, names[..kind.fields]))
  }

  Twins { heap, types }
}

pub fn Twins.allocate(edit self, kind: Kind, items: Size) {
  @objects.push(@heap.allocate(@types[Int(kind)], items))
  @model.nodes.push(Node { kind, cells: List<Int?>.filled(kind.fields + items, none) })
}

pub fn Twins.set(edit self, holder: Int, cell: Int, target: Int?) {
  @model.nodes[holder].cells[cell] = target
  kind = @model.nodes[holder].kind
  if cell < kind.fields {
    @heap.set(@objects[holder], @field(kind, cell), @object(target))
  } else {
    @heap.set_item(@objects[holder], cell - kind.fields, @object(target))
  }
}

pub fn Twins.set_root(edit self, name: Str, target: Int?) {
  if target is some(n) { @model.roots[name] = n } else { @model.roots.swap_remove(name) }
  @heap.set_root(name, @object(target))
}

pub fn Twins.collect(edit self) {
  count_before = @model.unfreed().size
  @model.collect()
  report = @heap.collect()
  expect report.live_count == @model.unfreed().size
  expect report.freed_count == count_before - report.live_count
  @expect_same_objects()
}

fn Twins.expect_same_objects(self) {
  for name, n in @model.roots { expect @heap.root(name) == @objects[n] }
  for n, node in @model.nodes {
    expect @heap.has(@objects[n]) == not node.is_freed
    if node.is_freed { continue }
    expect @heap.type_of(@objects[n]) == @types[Int(node.kind)]
    expect @heap.item_count(@objects[n]) == node.cells.size - node.kind.fields
    for cell, target in node.cells { expect @get(n, cell) == @object(target) }
  }
}

fn Twins.get(self, holder: Int, cell: Int) -> Object? {
  kind = @model.nodes[holder].kind
  if cell < kind.fields {
    @heap.get(@objects[holder], @field(kind, cell))
  } else {
    @heap.item(@objects[holder], cell - kind.fields)
  }
}

fn Twins.field(self, kind: Kind, index: Int) -> Field {
  @heap.field(@types[Int(kind)], field_names[index])
}

fn Twins.object(self, number: Int?) -> Object? { @objects[try number] }
