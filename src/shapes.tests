import heapcheck { ObjectHeap }

// A path is written as its root and its steps, each with the type that it leads to, as in
// "r:A x:B 1:A". Each type has the fields x and y, and each object has two items.
fn are_alike(first: Str, second: Str) -> Bool {
  var heap = ObjectHeap.new()
  types = Map.of(["A", "B", "C"], name => (name, heap.define_type(name, ["x", "y"])))
  for path in [first, second] {
    var last: heapcheck.Object? = none
    for step in path.words() {
      (label, some(type_name)) = step.cut(':') else panic("a step has a type")
      object = heap.allocate(types[type_name], items: 2)
      match (last, label.to_int()) {
        (none, _) => heap.set_root(label, object)
        (some(holder), some(index)) => heap.set_item(holder, index, object)
        (some(holder), none) => heap.set(holder, heap.field(heap.type_of(holder), label), object)
      }

      last = object
    }

    heap.assert_dead(last else panic("a path has a step"))
  }

  [a, b] = heap.collect().failures.map(failure => failure.paths[0]) else panic("both are reachable")
  shapes = shapes_of(a.trails)
  shapes[a.trail] == shapes[b.trail]
}

expect without_numbers("pool17") == "pool0"
expect without_numbers("10é007.9x") == "0é0.0x"
expect without_numbers("/:٣") == "/:٣"

test "roots match whatever their numbers are" {
  expect are_alike("pool0:A", "pool17:B")
  expect not are_alike("pool0:A", each("pool:A", "Pool1:A", "pool0_0:A", "0pool:A"))
}

test "the last steps have to be of one kind" {
  expect are_alike("r1:A 0:B", "r2:A 1:C")
  expect not are_alike("r1:A y:A", each("r2:A", "r2:A x:A", "r2:A 0:A", "r2:B y:A"))
}

test "the steps in between ignore order, repeats and steps within a type" {
  expect are_alike("r1:A x:C", "r2:A y:A 0:A x:C")
  expect are_alike("r1:A x:B x:A 0:C", "r2:A x:B x:A x:B x:A 0:C")
  expect are_alike("r1:A x:B x:A y:C x:A 0:B", "r2:A y:C x:A x:B x:A 0:B")
  expect not are_alike("r1:A x:B x:C", "r2:A y:B x:C")
  expect not are_alike("r1:A x:B", "r2:A x:B x:A x:B")
}

test "a step in between counts though the last step is of its kind" {
  expect not are_alike("r1:A x:B x:C", "r2:A x:B x:A x:B x:C")
}
