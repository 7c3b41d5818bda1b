// Asks what's new between very large reports, checks each answer, and prints how long it took.
import heapcheck { ObjectHeap, Report }

const million = 1_000_000

data WrongAnswer { scene: Text, shown: Text }
data TooSlow { scene: Text }

// The lines are the first three of the answer's text.
fn measure(scene: Str, later: Report, earlier: Report, lines: [Str]) {
  start = Clock.monotonic()
  news = later.new_since(earlier)
  time = Clock.monotonic() - start
  Console.print("{scene}: {time.ms()} ms")

  // This leaves room for a busy machine. Quadratic time would be minutes or hours.
  if time > 20s { fail TooSlow { scene } }
  shown = "{news}".lines().first_items(3).join("\n")
  if shown != lines.join("\n") { fail WrongAnswer { scene, shown } }
}

fn main() {
  var heap = ObjectHeap.new()
  node_type = heap.define_type("Node", ["next"])
  next = heap.field(node_type, "next")
  nodes = List.filled_by(million, _ => heap.allocate(node_type))
  heap.set_root("list", nodes[0])
  for at in 1..million { heap.set(nodes[at - 1], next, nodes[at]) }

  for node in nodes[..million - 1] { heap.assert_dead(node) }
  first = heap.collect()
  heap.assert_dead(nodes[million - 1])
  second = heap.collect()
  measure("one is new", second, first, [
    "1000000 live, 0 freed, 1 assertion failed",
    "Node#1000000 should be dead, but is still reachable:",
    "  list(.next x999999)",
  ])

  for failure in second.failures { heap.withdraw(failure.id) }
  for _ in 0..million { heap.assert_dead(nodes[0]) }
  third = heap.collect()
  measure("one message a million times", third, third, [
    "1000000 live, 0 freed, 0 assertions failed",
  ])

  // Each of these failures has a million paths, which mustn't be read or copied.
  for failure in third.failures { heap.withdraw(failure.id) }
  for limit in 0..million { heap.assert_at_most(limit, of: node_type) }
  measure("all are new", heap.collect(), second, [
    "1000000 live, 0 freed, 1000000 assertions failed",
    "Node should have at most 0 instances, but has 1000000:",
    "  list",
  ])
}
