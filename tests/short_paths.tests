// In the text of a failure, a report, a group or a summary, a long path shows only its ends, and a
// long list only its beginning.

import heapcheck { Failure, Label, ObjectHeap, Path, Report }
import random { Rng }
import ./helpers { labels_from, link_chain, make, pick, report_on_chain }

fn expect_lines(letters: Str, shown: Str, whole: Str) {
  report = report_on_chain(labels_from(letters))
  expect "{report}".lines()[2..] == ["  {shown}"]
  expect "{report.summary()}".lines()[2..] == ["  {shown}"]
  expect "{report.failures[0].paths[0]}" == whole
  expect report.failures[0].paths[0].steps().size == 1 + letters.size
}

test "text counts the failures and the paths that it leaves out" {
  var heap = ObjectHeap.new()
  pairs = make(edit heap, 23, "Pair", ["left", "right"])
  heap.assert_at_most(0, of: heap.type_of(pairs[0]))
  for n, pair in pairs {
    heap.set_root("pair{n}", pair)
    heap.assert_dead(pair)
  }

  text = "{heap.collect()}"
  expect text.starts_with("23 live, 0 freed, 24 assertions failed\n")
  expect text.contains("\n  pair19\n  and 3 more\nPair#1 should be dead")
  expect text.ends_with("\n  pair18\nand 4 more")
}

test "a path of 40 pieces is whole" {
  whole = "r.a.b.a.b.a.b.a.b.a.b.a.b.a.b.a.b.a.b.a.b.a.b.a.b.a.b.a.b.a.b.a.b.a.b.a.b.a.b.a"
  expect_lines("ab".repeat(19) + "a", shown: whole, whole)
}

test "a path of 41 pieces loses the middle one" {
  expect_lines(
    "ab".repeat(20),
    shown: "r.a.b.a.b.a.b.a.b.a.b.a.b.a.b.a.b.a.b.a(1 more step)"
      + ".a.b.a.b.a.b.a.b.a.b.a.b.a.b.a.b.a.b.a.b",
    whole: "r" + ".a.b".repeat(20),
  )
}

test "what's left out is counted in steps, and not in pieces" {
  expect_lines(
    "ab".repeat(9) + "accccc" + "ab".repeat(10),
    shown: "r.a.b.a.b.a.b.a.b.a.b.a.b.a.b.a.b.a.b.a(5 more steps)"
      + ".a.b.a.b.a.b.a.b.a.b.a.b.a.b.a.b.a.b.a.b",
    whole: "r" + ".a.b".repeat(9) + ".a(.c x5)" + ".a.b".repeat(10),
  )
}

test "a run with a count is one piece" {
  whole = "r(.c x5).a.b.a.b.a.b.a.b.a.b.a.b.a.b.a.b.a.b.a.b.a.b.a.b.a.b.a.b.a.b.a.b.a.b.a.b.a.b"
  expect_lines("ccccc" + "ab".repeat(19), shown: whole, whole)
}

test "a run that's written out is a piece for each label" {
  expect_lines(
    "ccc" + "ab".repeat(19),
    shown: "r.c.c.c.a.b.a.b.a.b.a.b.a.b.a.b.a.b.a.b(2 more steps)"
      + ".a.b.a.b.a.b.a.b.a.b.a.b.a.b.a.b.a.b.a.b",
    whole: "r.c.c.c" + ".a.b".repeat(19),
  )
}

test "a run with a count can be among the last pieces" {
  expect_lines(
    "ab".repeat(20) + "ccccaaa",
    shown: "r.a.b.a.b.a.b.a.b.a.b.a.b.a.b.a.b.a.b.a(5 more steps)"
      + ".a.b.a.b.a.b.a.b.a.b.a.b.a.b.a.b(.c x4).a.a.a",
    whole: "r" + ".a.b".repeat(20) + "(.c x4).a.a.a",
  )
}

test "a run that's written out can lose its middle" {
  expect_lines(
    "ab".repeat(9) + "ccc" + "ab".repeat(9) + "a",
    shown: "r.a.b.a.b.a.b.a.b.a.b.a.b.a.b.a.b.a.b.c(1 more step)"
      + ".c.a.b.a.b.a.b.a.b.a.b.a.b.a.b.a.b.a.b.a",
    whole: "r" + ".a.b".repeat(9) + ".c.c.c" + ".a.b".repeat(9) + ".a",
  )
}

test "a run of items has to be of one index" {
  report = report_on_chain(labels_from("000010c"), items: 2)
  expect "{report}".lines()[2..] == ["  r([0] x4)[1][0].c"]
}

test "two paths that differ only in their middles read the same in a report" {
  var heap = ObjectHeap.new()
  nodes = make(edit heap, 61, "Node", ["a", "b", "c"])
  (shared, trunk) = (nodes[0], nodes[1..21])
  for fork, branch in Map.of_pairs([("b", copy nodes[21..41]), ("c", copy nodes[41..])]) {
    labels = labels_from("ab".repeat(9) + "a" + fork + "ab".repeat(10))
    link_chain(edit heap, labels, trunk + branch + [shared])
  }

  heap.assert_unshared(shared)
  report = heap.collect()
  expect "{report}" == """
    61 live, 0 freed, 1 assertion failed
    Node#1 should have one reference to it, but has at least two:
      r.a.b.a.b.a.b.a.b.a.b.a.b.a.b.a.b.a.b.a(1 more step).a.b.a.b.a.b.a.b.a.b.a.b.a.b.a.b.a.b.a.b
      r.a.b.a.b.a.b.a.b.a.b.a.b.a.b.a.b.a.b.a(1 more step).a.b.a.b.a.b.a.b.a.b.a.b.a.b.a.b.a.b.a.b
    """

  expect report.failures[0].paths.map(path => "{path}")
    == [".b", ".c"].map(fork => "r" + ".a.b".repeat(9) + ".a" + fork + ".a.b".repeat(10))
}

// A piece's text, and how many steps it stands for.
fn pieces_of(path: Path) -> List<(Text, Size)> {
  var pieces = List<(Text, Size)>()
  steps = path.steps()
  for run in steps.chunks_by(step => step.label) {
    if run.size >= 4 {
      pieces.push(("({run[0].label} x{run.size})", run.size))
    } else {
      for step in run { pieces.push(("{step.label}", 1)) }
    }
  }

  pieces
}

// What NOTES.md says is shown of a path.
fn shortened(path: Path) -> Text {
  pieces = pieces_of(path)
  texts = pieces.map(piece => piece.0)
  expect "{path}" == texts.join("")
  if pieces.size <= 40 { return texts.join("") }
  left_out = pieces[20..pieces.size - 20].sum(piece => piece.1)
  middle = if left_out == 1 { "(1 more step)" } else { "({left_out} more steps)" }
  texts[..20].join("") + middle + texts.last_items(20).join("")
}

fn lines_of(failure: Failure) -> List<Text> {
  var lines: List<Text> = ["{failure.message}:"]
  for path in failure.paths.first_items(20) { lines.push("  {shortened(path)}") }
  if failure.paths.size > 20 { lines.push("  and {failure.paths.size - 20} more") }
  lines
}

// A chain of runs, with failures of every kind along it. Its types keep their fields in different
// cells, and one field's name looks like the gap in a shortened path.
fn random_report(edit rng: Rng) -> Report {
  var heap = ObjectHeap.new()
  names: List<Str> = ["a", "b", "(1 more step)"]
  types = [heap.define_type("A", names), heap.define_type("B", names.reversed())]
  garbage = heap.allocate(types[0])
  var labels: List<Label> = [:root("r")]
  for _ in 0..rng.between(10, 60) {
    cell = rng.below(5)
    label: Label = if names.get(cell) is some(name) {
      :field(name)
    } else {
      :item(cell - names.size)
    }

    labels.grow_by(pick(edit rng, [1, 1, 1, 2, 3, 4, 5, 9]), label)
  }

  chain = labels.map(_ => heap.allocate(types[rng.below(2)], items: 3))
  link_chain(edit heap, labels, chain)

  // A limit's paths go oldest first, so only a type with few instances shows any from far along.
  rare = make(edit heap, 3, "Rare")
  for object in rare { heap.set_item(chain[rng.below(chain.size)], 2, object) }
  heap.set_item(chain[chain.size - 1], 0, rare[0])
  heap.assert_at_most(0, of: heap.type_of(rare[0]))
  heap.assert_unshared(rare[0])
  for _ in 0..15 {
    at = rng.below(chain.size - 1)
    match rng.below(10) {
      0 => heap.assert_at_most(0, of: types[rng.below(2)])
      1..=3 => heap.assert_dead(chain[at])
      4..=6 => heap.assert_owned(chain[at], owner: garbage)
      else => heap.assert_owned(chain[at], owner: chain[at + 1])
    }
  }

  heap.collect()
}

test "every text has each path's true ends, and counts the steps between them" (seed: u64) {
  var rng = random.new(seed)
  report = random_report(edit rng)
  for failure in report.failures { expect "{failure}" == lines_of(failure).join("\n") }
  expect "{report}".cut('\n').1 == report.failures.flat_map(lines_of).join("\n")

  summary = report.summary()
  for group in summary.groups {
    first = group.failures[0]
    expected = if first.way is :over_limit {
      group.shapes.first_items(20).map(alike => "  {alike.size}x {shortened(alike[0])}")
    } else {
      lines_of(first)[1..]
    }

    text = "{group}"
    paths = text.lines()[1..].filter(line => not line.starts_with("  and "))
    expect paths.join("\n") == expected.join("\n")
  }

  expect "{summary}".cut('\n').1 == summary.groups.map(group => "{group}").join("\n")
}
