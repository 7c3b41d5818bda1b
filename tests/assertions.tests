// Examples of each kind of assertion.

import heapcheck { Failure, Label, ObjectHeap }
import ./helpers { ids_of, link, link_chain, make, make_each }

fn labels(failure: Failure) -> List<List<Label>> {
  failure.paths.map(path => path.steps().map(step => step.label))
}

test "an object that should be dead is reported at each collection, until it's let go" {
  var heap = ObjectHeap.new()
  [leak, holder] = make_each<2>(edit heap, "Pair", ["left", "right"])
  link_chain(edit heap, [:root("main"), :field("right")], [holder, leak])
  id = heap.assert_dead(leak)
  for _ in 0..2 {
    [failure] = heap.collect().failures else panic("expected one failure")
    expect failure.id == id and labels(failure) == [[:root("main"), :field("right")]]
  }

  link(edit heap, holder, "right", none)
  heap.collect().require_no_failures()
  expect not heap.has(leak)
}

test "an assertion doesn't pass to the object that takes the slot" {
  var heap = ObjectHeap.new()
  pair = heap.define_type("Pair", ["left", "right"])
  gone = heap.allocate(pair)
  heap.assert_dead(gone)
  _ = heap.collect()
  successor = heap.allocate(pair)
  heap.set_root("main", successor)
  expect successor.slot == gone.slot

  heap.assert_dead(gone)
  heap.collect().require_no_failures()
}

test "withdrawing an assertion, even twice, leaves the others alone" {
  var heap = ObjectHeap.new()
  object = make(edit heap, 1, "Pair", ["left", "right"])[0]
  heap.set_root("main", object)
  first = heap.assert_dead(object)
  second = heap.assert_dead(object)
  for _ in 0..2 {
    heap.withdraw(first)
    expect ids_of(heap.collect().failures) == [second]
  }
}

test "a report doesn't change when the heap does" {
  var heap = ObjectHeap.new()
  [leak, holder] = make_each<2>(edit heap, "Pair", ["left", "right"])
  link_chain(edit heap, [:root("main"), :field("left")], [holder, leak])
  heap.assert_dead(leak)
  report = heap.collect()

  heap.set_root("main", none)
  heap.set_root("other", heap.allocate(heap.type_of(leak)))
  expect heap.collect().freed_count == 2
  expect labels(report.failures[0]) == [[:root("main"), :field("left")]]
}

test "two fields of one holder are two references" {
  var heap = ObjectHeap.new()
  [twice, holder] = make_each<2>(edit heap, "Pair", ["left", "right"])
  heap.set_root("main", holder)
  for field in ["left", "right"] { link(edit heap, holder, field, twice) }
  heap.assert_unshared(twice)
  expect heap.collect().failures.map(labels)
    == [[[:root("main"), :field("left")], [:root("main"), :field("right")]]]
}

test "a root is a reference, and so is an object's own field" {
  var heap = ObjectHeap.new()
  [rooted, looped] = make_each<2>(edit heap, "Pair", ["left", "right"])
  for root in ["one", "two"] { heap.set_root(root, rooted) }
  link_chain(edit heap, [:root("ring"), :field("left")], [looped, looped])
  heap.assert_unshared(rooted)
  heap.assert_unshared(looped)
  expect heap.collect().failures.map(labels)
    == [[[:root("one")], [:root("two")]], [[:root("ring")], [:root("ring"), :field("left")]]]
}

test "a reference from garbage isn't sharing" {
  var heap = ObjectHeap.new()
  [object, garbage] = make_each<2>(edit heap, "Pair", ["left", "right"])
  heap.set_root("main", object)
  link(edit heap, garbage, "left", object)
  heap.assert_unshared(object)
  heap.collect().require_no_failures()
  expect heap.assert_unshared(garbage) fails :freed_object
}

test "a limit counts only survivors, and stands for later collections" {
  var heap = ObjectHeap.new()
  pair = heap.define_type("Pair", ["left", "right"])
  heap.assert_at_most(10, of: pair)
  for n in 0..10 { heap.set_root("pair{n}", heap.allocate(pair)) }
  _ = heap.allocate(pair)
  heap.collect().require_no_failures()

  eleventh = heap.allocate(pair)
  heap.set_root("extra", eleventh)
  [failure] = heap.collect().failures else panic("expected one failure")
  expect failure.message == "Pair should have at most 10 instances, but has 11"
  expect failure.paths.size == 11 and failure.paths[10].object() == eleventh
}

test "an object in its container can be shared there, and can point back at it" {
  var heap = ObjectHeap.new()
  [entry, index, container] = make_each<3>(edit heap, "Pair", ["left", "right"])
  link_chain(edit heap, [:root("main"), :field("right"), :field("left")], [container, index, entry])
  link(edit heap, container, "left", entry)
  link(edit heap, entry, "left", container)
  heap.assert_owned(entry, owner: container)
  report = heap.collect()
  report.require_no_failures()
  expect report.rescanned_count == 0
}

test "a leak through another owner is found, whichever of them is marked first" {
  var heap = ObjectHeap.new()
  [inner, entry, trinket, container, thief] = make_each<5>(edit heap, "Pair", ["left", "right"])
  link(edit heap, entry, "left", inner)
  link(edit heap, container, "left", entry)
  link(edit heap, thief, "left", trinket)
  link(edit heap, thief, "right", entry)
  for name, object in each(
    Map.of_pairs([("container", container), ("thief", thief)]),
    Map.of_pairs([("thief", thief), ("container", container)]),
  ) {
    heap.set_root(name, object)
  }

  heap.assert_owned(trinket, owner: thief)
  heap.assert_owned(inner, owner: container)
  expect heap.collect().failures.map(labels)
    == [[[:root("thief"), :field("right"), :field("left")]]]
}

test "an owner still owns what two of its own parts share" {
  var heap = ObjectHeap.new()
  [common, first, second, whole] = make_each<4>(edit heap, "Pair", ["left", "right"])
  link_chain(edit heap, [:root("main"), :field("left"), :field("left")], [whole, first, common])
  link_chain(edit heap, [:root("main"), :field("right"), :field("left")], [whole, second, common])
  ids = [whole, first, second].map(owner => heap.assert_owned(common, owner))
  expect ids_of(heap.collect().failures) == ids[1..]
}

test "an owner isn't kept alive, and its successor in the slot owns nothing" {
  var heap = ObjectHeap.new()
  [entry, container] = make_each<2>(edit heap, "Pair", ["left", "right"])
  heap.set_root("main", entry)
  link(edit heap, container, "left", entry)
  heap.assert_owned(entry, owner: container)
  expect heap.collect().failures.map(labels) == [[[:root("main")]]]
  expect not heap.has(container)

  successor = heap.allocate(heap.type_of(entry))
  expect successor.slot == container.slot
  link_chain(edit heap, [:root("main"), :field("left")], [successor, entry])
  expect heap.collect().failures.map(labels) == [[[:root("main"), :field("left")]]]
}

test "ownership needs two different objects, neither of them freed" {
  var heap = ObjectHeap.new()
  [live, gone] = make_each<2>(edit heap, "Pair", ["left", "right"])
  heap.set_root("main", live)
  _ = heap.collect()
  expect heap.assert_owned(live, owner: live) fails :owns_itself
  expect heap.assert_owned(live, owner: gone) fails :freed_object
  expect heap.assert_owned(gone, owner: live) fails :freed_object
}

test "the paths of a broken limit don't change when the heap does" {
  var heap = ObjectHeap.new()
  [inner, outer] = make_each<2>(edit heap, "Pair", ["left", "right"])
  link_chain(edit heap, [:root("main"), :field("right")], [outer, inner])
  heap.assert_owned(inner, owner: outer)
  heap.assert_at_most(1, of: heap.type_of(inner))
  report = heap.collect()

  heap.set_root("main", none)
  expect heap.collect().freed_count == 2
  expect labels(report.failures[0]) == [[:root("main"), :field("right")], [:root("main")]]
  expect report.failures[0].paths.map(path => path.object()) == [inner, outer]
}
