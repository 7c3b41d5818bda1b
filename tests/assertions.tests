import heapcheck { Failure, Field, Label, Object, ObjectHeap, Type }

// A heap whose objects all have a left and a right.
data Pairs { heap: ObjectHeap, pair: Type, left: Field, right: Field }

fn Pairs.new() -> Pairs {
  var heap = ObjectHeap.new()
  pair = heap.define_type("Pair", ["left", "right"])
  Pairs { pair, left: heap.field(pair, "left"), right: heap.field(pair, "right"), heap }
}

fn Pairs.add(edit self, left: Object? = none, right: Object? = none, root: Str? = none) -> Object {
  object = @heap.allocate(@pair)
  @heap.set(object, @left, left)
  @heap.set(object, @right, right)
  if root is some(name) { @heap.set_root(name, object) }
  object
}

fn labels(failure: Failure) -> List<List<Label>> {
  failure.paths.map(path => path.steps().map(step => step.label))
}

test "an object that should be dead is reported at each collection, until it's let go" {
  var pairs = Pairs.new()
  leak = pairs.add()
  holder = pairs.add(right: leak, root: "main")
  id = pairs.heap.assert_dead(leak)
  for _ in 0..2 {
    [failure] = pairs.heap.collect().failures else panic("expected one failure")
    expect failure.id == id and labels(failure) == [[:root("main"), :field("right")]]
  }

  pairs.heap.set(holder, pairs.right, none)
  pairs.heap.collect().require_no_failures()
  expect not pairs.heap.has(leak)
}

test "an assertion doesn't pass to the object that takes the slot" {
  var pairs = Pairs.new()
  gone = pairs.add()
  pairs.heap.assert_dead(gone)
  _ = pairs.heap.collect()
  expect pairs.add(root: "main").slot == gone.slot

  pairs.heap.assert_dead(gone)
  pairs.heap.collect().require_no_failures()
}

test "withdrawing an assertion, even twice, leaves the others alone" {
  var pairs = Pairs.new()
  object = pairs.add(root: "main")
  first = pairs.heap.assert_dead(object)
  second = pairs.heap.assert_dead(object)
  for _ in 0..2 {
    pairs.heap.withdraw(first)
    expect pairs.heap.collect().failures.map(failure => failure.id) == [second]
  }
}

test "a report doesn't change when the heap does" {
  var pairs = Pairs.new()
  leak = pairs.add()
  _ = pairs.add(left: leak, root: "main")
  pairs.heap.assert_dead(leak)
  report = pairs.heap.collect()

  pairs.heap.set_root("main", none)
  _ = pairs.add(root: "other")
  expect pairs.heap.collect().freed_count == 2
  expect labels(report.failures[0]) == [[:root("main"), :field("left")]]
}

test "two fields of one holder are two references" {
  var pairs = Pairs.new()
  twice = pairs.add()
  _ = pairs.add(left: twice, right: twice, root: "main")
  pairs.heap.assert_unshared(twice)
  expect pairs.heap.collect().failures.map(labels)
    == [[[:root("main"), :field("left")], [:root("main"), :field("right")]]]
}

test "a root is a reference, and so is an object's own field" {
  var pairs = Pairs.new()
  rooted = pairs.add(root: "one")
  pairs.heap.set_root("two", rooted)
  looped = pairs.add(root: "ring")
  pairs.heap.set(looped, pairs.left, looped)
  pairs.heap.assert_unshared(rooted)
  pairs.heap.assert_unshared(looped)
  expect pairs.heap.collect().failures.map(labels)
    == [[[:root("one")], [:root("two")]], [[:root("ring")], [:root("ring"), :field("left")]]]
}

test "a reference from garbage isn't sharing" {
  var pairs = Pairs.new()
  object = pairs.add(root: "main")
  garbage = pairs.add(left: object)
  pairs.heap.assert_unshared(object)
  pairs.heap.collect().require_no_failures()
  expect pairs.heap.assert_unshared(garbage) fails :freed_object
}

test "a limit counts only survivors, and stands for later collections" {
  var pairs = Pairs.new()
  pairs.heap.assert_at_most(10, of: pairs.pair)
  for n in 0..10 { _ = pairs.add(root: "pair{n}") }
  _ = pairs.add()
  pairs.heap.collect().require_no_failures()

  eleventh = pairs.add(root: "extra")
  [failure] = pairs.heap.collect().failures else panic("expected one failure")
  expect failure.message == "Pair should have at most 10 instances, but has 11"
  expect failure.paths.size == 11 and failure.paths[10].object() == eleventh
}

test "an object in its container can be shared there, and can point back at it" {
  var pairs = Pairs.new()
  entry = pairs.add()
  container = pairs.add(left: entry, right: pairs.add(left: entry), root: "main")
  pairs.heap.set(entry, pairs.left, container)
  pairs.heap.assert_owned(entry, owner: container)
  report = pairs.heap.collect()
  report.require_no_failures()
  expect report.rescanned_count == 0
}

test "a leak through another owner is found, whichever of them is marked first" {
  var pairs = Pairs.new()
  inner = pairs.add()
  entry = pairs.add(left: inner)
  trinket = pairs.add()
  container = pairs.add(left: entry)
  thief = pairs.add(left: trinket, right: entry)
  for name, object in each(
    Map.of_pairs([("container", container), ("thief", thief)]),
    Map.of_pairs([("thief", thief), ("container", container)]),
  ) {
    pairs.heap.set_root(name, object)
  }

  pairs.heap.assert_owned(trinket, owner: thief)
  pairs.heap.assert_owned(inner, owner: container)
  expect pairs.heap.collect().failures.map(labels)
    == [[[:root("thief"), :field("right"), :field("left")]]]
}

test "an owner still owns what two of its own parts share" {
  var pairs = Pairs.new()
  common = pairs.add()
  first = pairs.add(left: common)
  second = pairs.add(left: common)
  whole = pairs.add(left: first, right: second, root: "main")
  ids = [whole, first, second].map(owner => pairs.heap.assert_owned(common, owner))
  expect pairs.heap.collect().failures.map(failure => failure.id) == ids[1..]
}

test "an owner isn't kept alive, and its successor in the slot owns nothing" {
  var pairs = Pairs.new()
  entry = pairs.add(root: "main")
  container = pairs.add(left: entry)
  pairs.heap.assert_owned(entry, owner: container)
  expect pairs.heap.collect().failures.map(labels) == [[[:root("main")]]]
  expect not pairs.heap.has(container)

  expect pairs.add(left: entry, root: "main").slot == container.slot
  expect pairs.heap.collect().failures.map(labels) == [[[:root("main"), :field("left")]]]
}

test "ownership needs two different objects, neither of them freed" {
  var pairs = Pairs.new()
  live = pairs.add(root: "main")
  gone = pairs.add()
  _ = pairs.heap.collect()
  expect pairs.heap.assert_owned(live, owner: live) fails :owns_itself
  expect pairs.heap.assert_owned(live, owner: gone) fails :freed_object
  expect pairs.heap.assert_owned(gone, owner: live) fails :freed_object
}

test "a long run of one field is written with a count" {
  var pairs = Pairs.new()
  leak = pairs.add()
  var head = pairs.add(right: leak)
  (length, expected) = each((3, "list.left.left.left.right"), (4, "list(.left x4).right"))
  for _ in 0..length { head = pairs.add(left: head, root: "list") }
  pairs.heap.assert_dead(leak)
  expect "{pairs.heap.collect().failures[0].paths[0]}" == expected
}

test "text counts the failures and the paths that it leaves out" {
  var pairs = Pairs.new()
  pairs.heap.assert_at_most(0, of: pairs.pair)
  for n in 0..23 { pairs.heap.assert_dead(pairs.add(root: "pair{n}")) }
  text = "{pairs.heap.collect()}"
  expect text.starts_with("23 live, 0 freed, 24 assertions failed\n")
  expect text.contains("\n  pair19\n  and 3 more\nPair#1 should be dead")
  expect text.ends_with("\n  pair18\nand 4 more")
}

test "a run of one name is counted across types, and a cell's position alone doesn't make one" {
  var pairs = Pairs.new()
  flipped = pairs.heap.define_type("Flipped", ["right", "left"])
  (name, expected) = each(("left", "list(.left x5)"), ("right", "list.left.left.right.left.left"))
  leak = pairs.add()
  middle = pairs.heap.allocate(flipped)
  pairs.heap.set(middle, pairs.heap.field(flipped, name), pairs.add(left: pairs.add(left: leak)))
  _ = pairs.add(left: pairs.add(left: middle), root: "list")
  pairs.heap.assert_dead(leak)
  expect "{pairs.heap.collect().failures[0].paths[0]}" == expected
}

test "the paths of a broken limit don't change when the heap does" {
  var pairs = Pairs.new()
  inner = pairs.add()
  outer = pairs.add(right: inner, root: "main")
  pairs.heap.assert_owned(inner, owner: outer)
  pairs.heap.assert_at_most(1, of: pairs.pair)
  report = pairs.heap.collect()

  pairs.heap.set_root("main", none)
  expect pairs.heap.collect().freed_count == 2
  expect labels(report.failures[0]) == [[:root("main"), :field("right")], [:root("main")]]
  expect report.failures[0].paths.map(path => path.object()) == [inner, outer]
}

test "a sharing failure's text has two different paths, even if a root is named like an item" {
  var pairs = Pairs.new()
  entry = pairs.add(root: "stack[0]")
  stack = pairs.heap.allocate(pairs.pair, items: 1)
  pairs.heap.set_root("stack", stack)
  pairs.heap.set_item(stack, 0, entry)
  pairs.heap.assert_unshared(entry)
  expect pairs.heap.collect().failures[0].paths.map(path => "{path}") == [`"stack[0]"`, "stack[0]"]
}
