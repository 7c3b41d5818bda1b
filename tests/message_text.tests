// No name may add a line to a report or a refusal, or vanish from it.

import heapcheck { Misuse, ObjectHeap, Report }
import json
import ./helpers { link_chain, make }

// One instance of the type is rooted, though it should be dead and the type should have none.
fn report_on_one_instance(type_name: Str) -> Report {
  var heap = ObjectHeap.new()
  named = heap.define_type(type_name, [])
  object = heap.allocate(named)
  heap.set_root("r", object)
  heap.assert_dead(object)
  heap.assert_at_most(0, of: named)
  heap.collect()
}

fn refusal_of(call: fn() fails Misuse) -> Text {
  call() catch refusal { return "{refusal}" }
  panic("the call should have been refused")
}

fn refusal_of_field(name: Str) -> Text {
  var heap = ObjectHeap.new()
  leaf = heap.define_type("Leaf", [])
  refusal_of(() => { _ = heap.field(leaf, name) })
}

test "a line break in a type's name doesn't add a line to the report" {
  report = report_on_one_instance("A\nB")
  expect "{report}".lines() == [
    "1 live, 0 freed, 2 assertions failed",
    `"A\nB"#1 should be dead, but is still reachable:`,
    "  r",
    `"A\nB" should have at most 0 instances, but has 1:`,
    "  r",
  ]

  for failure in report.failures { expect failure.paths[0].steps()[0].type_name == "A\nB" }
}

test "a type's name is only quoted if it could be misread" {
  (name, start) = each(
    ("", `""#1 should`),
    (" Node", `" Node"#1 should`),
    ("Map<K, V>", "Map<K, V>#1 should"),
    ("java.util.Map", "java.util.Map#1 should"),
    ("Object[]", "Object[]#1 should"),
  )

  expect report_on_one_instance(name).failures[0].message.starts_with(start)
}

test "an empty name doesn't vanish from a refusal" {
  expect refusal_of_field("") == `the type has no field named ""`
  expect refusal_of_field("next") == "the type has no field named next"
}

// Two instances of the type break every kind of assertion, and one has outlived its owner. Another
// type comes first, whose name mustn't show.
fn report_of_every_failure(type_name: Str) -> Report {
  var heap = ObjectHeap.new()
  _ = heap.define_type("{type_name}\n", [])
  named = heap.define_type(type_name, [])
  object = heap.allocate(named)
  owner = heap.allocate(named)
  for root in ["a", "b"] { heap.set_root(root, object) }
  heap.set_root("c", owner)
  heap.assert_dead(object)
  heap.assert_unshared(object)
  heap.assert_owned(object, owner)
  heap.assert_owned(object, owner: heap.allocate(named))
  heap.assert_at_most(1, of: named)
  heap.collect()
}

// Every text that has a name in it, apart from a path's.
fn texts_with(name: Str) -> List<Text> {
  [
    "{report_of_every_failure(name)}",
    "{Misuse.duplicate_name(name)}",
    "{Misuse.no_such_field(name)}",
  ]
}

// The texts have to be those of an ordinary name, with this one's spelling in its place.
fn expect_to_read_back(name: Str) {
  spelling = "{Misuse.no_such_field(name)}".trim_prefix("the type has no field named ")
  expect texts_with(name) == texts_with("NAME").map(text => text.replace("NAME", spelling))
  expect not spelling.bytes.any(byte => byte < ' ')
  expect not spelling.chars.any(c => Int(c) is 0x85 | 0x2028 | 0x2029)

  is_plain = name.chars.all(c => c is ' ' | '!' | '#'..='~') and name.trim() == name and name != ""
  expect if is_plain { spelling == name } else { json.decode<Text>(spelling) == name }
}

test "any name reads back from each message and refusal" (name: Text) { expect_to_read_back(name) }

test "each character is noticed at either end of a name, and far inside it" {
  code = each(0..0x82)
  (before, after) = each((0, 0), (0, 1), (1, 0), (1, 1), (300, 300))
  expect_to_read_back("{"a".repeat(before)}{Char(u8(code))}{"z".repeat(after)}")
}

test "a name that's invisible, or looks quoted already, reads back" {
  expect_to_read_back(each("\u{feff}", "\u{200b}", "\u{a0}", "  ", `""`, `"A\nB"`, `A\nB`))
}

test "Unicode's own line breaks are escaped in a message and a refusal" {
  (line_break, escape) = each(("\u{85}", `\u0085`), ("\u{2028}", `\u2028`), ("\u{2029}", `\u2029`))
  expect refusal_of_field("A{line_break}B") == "the type has no field named \"A{escape}B\""
  expect_to_read_back(each(line_break, "\\{line_break}{line_break}", escape))
}

test "a refusal holds the name as it was given" (name: Text) {
  var heap = ObjectHeap.new()
  expect heap.define_type(name, [name, name]) fails :duplicate_name(name)
  expect heap.field(heap.define_type(name, []), name) fails :no_such_field(name)
  expect heap.define_type(name, []) fails :duplicate_name(name)
}

test "a name with a dot is quoted in a path, and not in a message or a refusal" {
  var heap = ObjectHeap.new()
  objects = make(edit heap, 2, "a.b", ["a.b"])
  link_chain(edit heap, [:root("a.b"), :field("a.b")], objects)
  heap.assert_dead(objects[1])
  expect "{heap.collect()}" == """
    2 live, 0 freed, 1 assertion failed
    a.b#2 should be dead, but is still reachable:
      "a.b"."a.b"
    """

  expect refusal_of(() => { _ = heap.define_type("a.b", ["a.b"]) }) == "the name a.b is used twice"
}

test "each refusal says what was wrong, and changes nothing" {
  var heap = ObjectHeap.new()
  array = make(edit heap, 1, "Array", items: 2)[0]
  heap.set_root("r", array)
  node = make(edit heap, 1, "Node", ["next"])[0]
  next = heap.field(heap.type_of(node), "next")
  _ = heap.collect()
  expect refusal_of(() => heap.set_item(array, 0, node))
    == "the object has been freed, or is from another heap"
  expect refusal_of(() => { _ = heap.item(array, -1) }) == "the object has no item -1"
  expect refusal_of(() => { _ = heap.get(array, next) })
    == "the field belongs to a type other than the object's"
  expect refusal_of(() => { heap.assert_owned(array, owner: array) })
    == "an object can't be its own owner"
  expect refusal_of(() => { _ = heap.allocate(heap.type_of(array), items: 4_294_967_295) })
    == "a heap holds at most 4294967294 objects, and as many references"
  expect "{heap.collect()}" == "1 live, 0 freed, 0 assertions failed"
}
