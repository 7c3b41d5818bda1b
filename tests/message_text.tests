// No name may add a line to a report or a refusal, or vanish from it.

import heapcheck { ObjectHeap, Report }

// One instance of the type is rooted, though it should be dead and the type should have none.
fn report_on_one_instance(type_name: Str) -> Report {
  var heap = ObjectHeap.new()
  named = heap.define_type(type_name, [])
  object = heap.allocate(named)
  heap.set_root("r", object)
  heap.assert_dead(object)
  heap.assert_at_most(0, of: named)
  heap.collect()
}

fn refusal_of_field(name: Str) -> Text {
  var heap = ObjectHeap.new()
  leaf = heap.define_type("Leaf", [])
  _ = heap.field(leaf, name) catch refusal { return "{refusal}" }
  panic("a leaf has no fields")
}

test "a line break in a type's name doesn't add a line to the report" {
  report = report_on_one_instance("A\nB")
  expect "{report}".lines() == [
    "1 live, 0 freed, 2 assertions failed",
    `"A\nB"#1 should be dead, but is still reachable:`,
    "  r",
    `"A\nB" should have at most 0 instances, but has 1:`,
    "  r",
  ]

  for failure in report.failures { expect failure.paths[0].steps()[0].type_name == "A\nB" }
}

test "a type's name is only quoted if it could be misread" {
  (name, start) = each(
    ("", `""#1 should`),
    (" Node", `" Node"#1 should`),
    ("Map<K, V>", "Map<K, V>#1 should"),
    ("java.util.Map", "java.util.Map#1 should"),
    ("Object[]", "Object[]#1 should"),
  )

  expect report_on_one_instance(name).failures[0].message.starts_with(start)
}

test "an empty name doesn't vanish from a refusal" {
  expect refusal_of_field("") == `the type has no field named ""`
  expect refusal_of_field("next") == "the type has no field named next"
}
