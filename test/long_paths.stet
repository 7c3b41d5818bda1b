// Prints reports whose paths have millions of steps, checks each text, and says how long it took.
import heapcheck { Object, ObjectHeap, Type }
import ./shared/helpers { million, timed, verify }

data TooLong { scene: Text, size: Size }

fn measure<T: Shown>(scene: Str, value: T, under: Size) -> Text {
  text = timed(scene, () => "{value}")
  if text.size >= under { fail TooLong { scene, size: text.size } }
  text
}

// Pushes a million nodes on the front of a list, with a box between each two, and returns their
// type.
fn make_boxed_list(edit heap: ObjectHeap) -> Type {
  node_type = heap.define_type("Node", ["next"])
  box_type = heap.define_type("Box", ["value"])
  next = heap.field(node_type, "next")
  value = heap.field(box_type, "value")
  var front: Object? = none
  for _ in 0..million {
    node = heap.allocate(node_type)
    if front is some(older) {
      box = heap.allocate(box_type)
      heap.set(box, value, older)
      heap.set(node, next, box)
    }

    front = node
  }

  heap.set_root("list", front)
  node_type
}

fn limits_on_a_boxed_list() {
  var heap = ObjectHeap.new()
  node_type = make_boxed_list(edit heap)
  heap.assert_at_most(10, of: node_type)
  report = heap.collect()
  pairs = ".next.value".repeat(9)
  beginning = """
    1999999 live, 0 freed, 1 assertion failed
    Node should have at most 10 instances, but has 1000000:
      list{pairs}.next(1999959 more steps){pairs}.next.value

    """

  verify(measure("one limit", report, under: 10_000).starts_with(beginning), "one limit")
  _ = measure("its summary", report.summary(), under: 1000)

  path = report.failures[0].paths[0]
  verify(path.steps().size == 1_999_999, "a path's steps")
  verify("{path}" == "list" + ".next.value".repeat(million - 1), "a path by itself")

  for _ in 1..20 { heap.assert_at_most(10, of: node_type) }
  _ = measure("twenty limits", heap.collect(), under: 200_000)
}

// A summary shows as many paths as it can, and each has a run of a million steps through two types.
fn shapes_after_a_run() {
  var heap = ObjectHeap.new()
  types = ["A", "B"].map(name => heap.define_type(name, ["next"]))
  names = List.filled_by(400, number => "f{number}")
  hub_type = heap.define_type("Hub", names.map(name => name[..]))
  hub = heap.allocate(hub_type)
  var front = hub
  for at in 0..million {
    node = heap.allocate(types[at % 2])
    heap.set(node, heap.field(types[at % 2], "next"), front)
    front = node
  }

  heap.set_root("list", front)
  for number in 0..20 {
    leaked = heap.define_type("T{number}", [])
    heap.assert_at_most(0, of: leaked)
    for name in names[20 * number..][..20] {
      heap.set(hub, heap.field(hub_type, name), heap.allocate(leaked))
    }
  }

  text = measure("400 shapes", heap.collect().summary(), under: 20_000)
  verify(text.count("1x list(.next x1000000).f") == 400, "400 shapes")
}

fn main() {
  limits_on_a_boxed_list()
  shapes_after_a_run()
}
