// Summarizes very large reports, checks each summary, and prints how long it took.
import heapcheck { ObjectHeap, Summary }
import ./shared/helpers { make_list, million, timed, verify, verify_lines }

// The lines are those that should follow the summary's first.
fn measure(scene: Str, edit heap: ObjectHeap, group_count: Size, lines: [Str]) -> Summary {
  report = heap.collect()
  (summary, text) = timed(scene, () => {
    grouped = report.summary()
    written = "{grouped}"
    (grouped, written)
  })

  shown = text.lines()[1..]
  verify_lines(if group_count == 1 { shown } else { shown.first_items(lines.size) }, lines, scene)
  verify(summary.groups.size == group_count, scene)
  total = summary.groups.sum(group => group.failures.size + group.behind.size)
  verify(total == report.failures.size, scene)
  summary
}

fn items_in_a_list() {
  var heap = ObjectHeap.new()
  node_type = heap.define_type("Node", ["next", "value"])
  item_type = heap.define_type("Item", [])
  value = heap.field(node_type, "value")
  nodes = make_list(edit heap, List.filled(million, node_type))
  for node in nodes {
    item = heap.allocate(item_type)
    heap.set(node, value, item)
    heap.assert_dead(item)
  }

  _ = measure("items in a list", edit heap, group_count: 1, [
    "1000000x Item#1000001 should be dead, but is still reachable:",
    "  list.value",
  ])

  for node in nodes { heap.assert_dead(node) }
  _ = measure("items and their nodes", edit heap, group_count: 1, [
    "1x Node#1 should be dead, but is still reachable:",
    "  list",
    "  and 1999999 more reached through these",
  ])
}

fn many_limits() {
  var heap = ObjectHeap.new()
  node_type = heap.define_type("Node", ["next"])
  _ = make_list(edit heap, List.filled(million, node_type))
  for limit in 0..1000 { heap.assert_at_most(limit, of: node_type) }
  summary = measure("a thousand limits", edit heap, group_count: 1, [
    "1000x Node should have at most 0 instances, but has 1000000:",
    "  999999x list.next",
    "  1x list",
  ])

  verify(summary.groups[0].shapes.map(alike => alike.size) == [million - 1, 1], "a thousand limits")
}

// The list goes through 100,000 types ten times. So there are 200,000 shapes, most of them with
// tens of thousands of kinds of step.
fn list_of_many_types() {
  var heap = ObjectHeap.new()
  types = List.filled_by(100_000, number => heap.define_type("Node{number}", ["next"]))
  nodes = make_list(edit heap, List.filled_by(million, at => types[at % types.size]))
  owner = heap.allocate(types[0])
  for node in nodes { heap.assert_owned(node, owner) }
  _ = measure("a list of many types", edit heap, group_count: 200_001, [
    "9x Node1#100002 has outlived its owner:",
    "  list(.next x100001)",
  ])
}

fn main() {
  items_in_a_list()
  many_limits()
  list_of_many_types()
}
