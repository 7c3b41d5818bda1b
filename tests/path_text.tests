// Whatever its names are, a path's text has to say which references it follows. So after a few
// examples, this reads the text back by NOTES.md's rules, and expects the labels that the heap was
// built with.

import heapcheck { Label, ObjectHeap }
import json
import ./helpers { link_chain, make, report_on_chain }

// The text of the path that has these labels. No item may be past the first.
fn text_of(labels: [Label]) -> Text {
  names = Set.of(labels.filter_map(label => if label is :field(name) { name } else { none })).keys()
  report = report_on_chain(labels, fields: names.map(name => name[..]), items: 1)
  "{report.failures[0].paths[0]}"
}

test "a long run of one field is written with a count" {
  (length, expected) = each((3, "list.left.left.left.right"), (4, "list(.left x4).right"))
  var labels: List<Label> = [:root("list")]
  labels.grow_by(length, :field("left"))
  labels.push(:field("right"))
  expect text_of(labels) == expected
}

test "a run of one name is counted across types, and a cell's position alone doesn't make one" {
  var heap = ObjectHeap.new()
  (name, expected) = each(("left", "list(.left x5)"), ("right", "list.left.left.right.left.left"))
  var objects = make(edit heap, 5, "Pair", ["left", "right"])
  objects.insert(2, make(edit heap, 1, "Flipped", ["right", "left"])[0])
  left: Label = :field("left")
  link_chain(edit heap, [:root("list"), left, left, :field(name), left, left], objects)
  heap.assert_dead(objects[5])
  expect "{heap.collect().failures[0].paths[0]}" == expected
}

test "a sharing failure's text has two different paths, even if a root is named like an item" {
  var heap = ObjectHeap.new()
  entry = make(edit heap, 1, "Pair", ["left", "right"])[0]
  stack = heap.allocate(heap.type_of(entry), items: 1)
  heap.set_root("stack[0]", entry)
  link_chain(edit heap, [:root("stack"), :item(0)], [stack, entry])
  heap.assert_unshared(entry)
  expect heap.collect().failures[0].paths.map(path => "{path}") == [`"stack[0]"`, "stack[0]"]
}

data Unreadable { text: Text }
data Reader { text: Str, at: Size = 0 }

fn Reader.accept(edit self, prefix: Str) -> Bool {
  if not @text[@at..].starts_with(prefix) { return false }
  @at += prefix.size
  true
}

fn Reader.number_before(edit self, closing: Str) -> Size {
  (digits, some(_)) = @text[@at..].cut_text(closing) else fail Unreadable { text: @text }
  number = digits.to_int() else fail Unreadable { text: @text }
  @at += digits.size + closing.size
  Size.of(number) else fail Unreadable { text: @text }
}

fn Reader.name(edit self) -> Text {
  start = @at
  if @accept(`"`) {
    while @text.get(@at) is some(byte) and byte != '"' {
      @at += if byte == '\\' { 2 } else { 1 }
    }

    if @at >= @text.size { fail Unreadable { text: @text } }
    @at += 1
    return json.decode<Text>(@text[start..@at])
  }

  while @text.get(@at) is some(byte) and not ".[( ".has(byte) { @at += 1 }
  if @at == start { fail Unreadable { text: @text } }
  @text[start..@at]
}

fn Reader.cell(edit self) -> Label {
  if @accept(".") { return :field(@name()) }
  if not @accept("[") { fail Unreadable { text: @text } }
  :item(@number_before("]"))
}

fn labels_in(text: Str) -> List<Label> {
  var reader = Reader { text }
  var labels: List<Label> = [:root(reader.name())]
  while reader.at < text.size {
    is_run = reader.accept("(")
    label = reader.cell()
    if is_run and not reader.accept(" x") { fail Unreadable { text } }
    labels.grow_by(if is_run { reader.number_before(")") } else { 1 }, label)
  }

  labels
}

// A field is given by its name, and none stands for an item.
fn expect_to_read_back(root: Str, fields: [Text?]) {
  var labels: List<Label> = [:root(root)]
  for field in fields {
    labels.push(if field is some(name) { :field(name) } else { :item(0) })
  }

  text = text_of(labels)
  expect labels_in(text) == labels and text.lines().size == 1
}

type RunLength = Int where 1 <= it <= 6

test "a path's text reads back as its labels" (root: Text, runs: List<(Text?, RunLength)>) {
  expect_to_read_back(root, runs.flat_map(((field, length)) => List.filled(length, field)))
}

const pieces: List<Text> = [
  "",
  "a",
  "é",
  ".",
  "[0]",
  "[",
  "]",
  "(",
  ")",
  "(.a x4)",
  " x4",
  `"`,
  `"a"`,
  `\`,
  "\n",
]

test "no name passes for the punctuation of a path" {
  name = each(pieces) + each(pieces)
  expect_to_read_back(name, List<Text?>.filled(each(0, 1, 4), name))
}

test "a name that can't be seen doesn't print as a blank line" {
  name = each("\u{feff}", "\u{200b}", "\u{a0}")
  expect text_of([:root(name)]) == "\"{name}\""
  expect_to_read_back(name, [])
}

test "Unicode's own line breaks are escaped in a path" {
  expect text_of([:root("\u{85}"), :field("a\u{2028}"), :field("\u{2029}b")])
    == `"\u0085"."a\u2028"."\u2029b"`
  expect_to_read_back("\\\u{85}", ["\u{2028}\u{2029}", `\u2028`])
}
