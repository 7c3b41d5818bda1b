// Collects large heaps of several shapes, checks what's reported, and prints how long each
// collection takes with its assertions and without. An argument sets the number of objects.
import heapcheck { AssertionId, Field, Misuse, Object, ObjectHeap, Report, Type }
import random
import ./shared/helpers { million, verify }

data Scene {
  heap: ObjectHeap,
  array: Type,
  left: Field,
  right: Field,
  // In a random order, so that following references jumps about in memory.
  nodes: List<Object>,
  ids: List<AssertionId> = [],
}

fn Scene.new(size: Size) -> Scene {
  var heap = ObjectHeap.new(), nodes = List<Object>(), rng = random.new(1)
  node = heap.define_type("Node", ["left", "right"])
  array = heap.define_type("Array", [])
  for _ in 0..size { nodes.push(heap.allocate(node)) }
  rng.shuffle(edit nodes)
  Scene { array, left: heap.field(node, "left"), right: heap.field(node, "right"), heap, nodes }
}

fn Scene.add_array(edit self, items: [Object]) -> Object {
  array = @heap.allocate(@array, items.size)
  for index, item in items { @heap.set_item(array, index, item) }
  array
}

fn Scene.own(edit self, object: Object, owner: Object) {
  @ids.push(@heap.assert_owned(object, owner))
}

// Links the nodes as a binary tree, whose top is the first of them.
fn Scene.link_as_tree(edit self) {
  for at in 1..@nodes.size {
    @heap.set(@nodes[(at - 1) / 2], if at % 2 == 1 { @left } else { @right }, @nodes[at])
  }
}

fn unshared_tree(edit scene: Scene) {
  scene.link_as_tree()
  scene.heap.set_root("tree", scene.nodes[0])
  for node in scene.nodes { scene.ids.push(scene.heap.assert_unshared(node)) }
}

fn nested_owners(edit scene: Scene) {
  scene.link_as_tree()
  scene.heap.set_root("tree", scene.nodes[0])
  for at in 1..scene.nodes.size { scene.own(scene.nodes[at], scene.nodes[(at - 1) / 2]) }
}

// Each container owns a thousand nodes, which point back at it and at one object that all share.
fn containers(edit scene: Scene) {
  common = scene.add_array([])
  nodes = copy scene.nodes
  for at in 0..nodes.size by 1000 {
    items = nodes[at..].first_items(1000)
    container = scene.add_array(items)
    scene.heap.set_root("container{at}", container)
    for item in items {
      scene.heap.set(item, scene.left, container)
      scene.heap.set(item, scene.right, common)
      scene.own(item, container)
    }
  }
}

// The most that can be contested: two owners share nearly the whole heap.
fn shared_by_owners(edit scene: Scene) {
  scene.link_as_tree()
  for name in ["first", "second"] {
    private = scene.add_array([])
    owner = scene.add_array([private, scene.nodes[0]])
    scene.heap.set_root(name, owner)
    scene.own(private, owner)
  }
}

// Each node should own the next, but the list can also be walked from its tail. A search for each
// failure, or a path of its own for each, would take quadratic time.
fn leaky_list(edit scene: Scene) {
  for at in 1..scene.nodes.size {
    scene.heap.set(scene.nodes[at - 1], scene.right, scene.nodes[at])
    scene.heap.set(scene.nodes[at], scene.left, scene.nodes[at - 1])
    scene.own(scene.nodes[at], scene.nodes[at - 1])
  }

  scene.heap.set_root("head", scene.nodes[0])
  scene.heap.set_root("tail", scene.nodes[scene.nodes.size - 1])
}

// Returns the quickest of three collections.
fn Scene.time_collection(edit self) -> (Report, Duration) {
  var best = 1h
  for _ in 0..2 {
    start = Clock.monotonic()
    _ = @heap.collect()
    best = min(best, Clock.monotonic() - start)
  }

  start = Clock.monotonic()
  report = @heap.collect()
  (report, min(best, Clock.monotonic() - start))
}

fn measure(name: Str, size: Size, build: fn(edit Scene) fails Misuse) -> Report {
  var scene = Scene.new(size)
  build(edit scene)
  (checked, checked_time) = scene.time_collection()
  for id in scene.ids { scene.heap.withdraw(id) }
  (plain, plain_time) = scene.time_collection()
  verify(checked.live_count >= size and plain.live_count == checked.live_count, name)
  Console.print("{name}: {checked_time.ms()} ms with assertions, {plain_time.ms()} ms without")
  checked
}

fn measure_passing(name: Str, size: Size, rescanned: Size, build: fn(edit Scene) fails Misuse) {
  report = measure(name, size, build)
  verify(report.failures.is_empty() and report.rescanned_count == rescanned, name)
}

data BadSize {}

fn main() {
  size = if Env.args() is [arg] { Size.of(arg.to_int() else fail BadSize {}) } else { million }
  count = size else fail BadSize {}
  measure_passing("unshared tree", count, rescanned: 0, unshared_tree)
  measure_passing("nested owners", count, rescanned: 0, nested_owners)
  measure_passing("containers", count, rescanned: 1, containers)
  measure_passing("shared by owners", count, rescanned: count, shared_by_owners)

  report = measure("leaky list", count, leaky_list)
  verify(report.failures.size == count - 1, "leaky list")
  verify("{report.failures[0].paths[0]}" == "tail(.left x{count - 2})", "leaky list")
}
