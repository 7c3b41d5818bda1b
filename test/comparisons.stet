// Asks what's new between very large reports, checks each answer, and prints how long it took.
import heapcheck { ObjectHeap, Report }
import ./shared/helpers { make_list, million, timed, verify_lines }

// The lines are the first three of the answer's text.
fn measure(scene: Str, later: Report, earlier: Report, lines: [Str]) {
  news = timed(scene, () => later.new_since(earlier))
  verify_lines("{news}".lines().first_items(3), lines, scene)
}

fn main() {
  var heap = ObjectHeap.new()
  node_type = heap.define_type("Node", ["next"])
  nodes = make_list(edit heap, List.filled(million, node_type))

  for node in nodes[..million - 1] { heap.assert_dead(node) }
  first = heap.collect()
  heap.assert_dead(nodes[million - 1])
  second = heap.collect()
  measure("one is new", second, first, [
    "1000000 live, 0 freed, 1 assertion failed",
    "Node#1000000 should be dead, but is still reachable:",
    "  list(.next x999999)",
  ])

  for failure in second.failures { heap.withdraw(failure.id) }
  for _ in 0..million { heap.assert_dead(nodes[0]) }
  third = heap.collect()
  measure("one message a million times", third, third, [
    "1000000 live, 0 freed, 0 assertions failed",
  ])

  // Each of these failures has a million paths, which mustn't be read or copied.
  for failure in third.failures { heap.withdraw(failure.id) }
  for limit in 0..million { heap.assert_at_most(limit, of: node_type) }
  measure("all are new", heap.collect(), second, [
    "1000000 live, 0 freed, 1000000 assertions failed",
    "Node should have at most 0 instances, but has 1000000:",
    "  list",
  ])
}
