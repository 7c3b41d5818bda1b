// In the text of a failure, a report, a group or a summary, a long path shows only its ends.

import heapcheck { ObjectHeap, Report }
import ./helpers { link, make }

// The last of a chain of nodes should be dead. Each letter is the field that leads to the next.
fn report_on_chain(letters: Str) -> Report {
  var heap = ObjectHeap.new()
  nodes = make(edit heap, letters.size + 1, "Node", ["a", "b", "c"])
  heap.set_root("r", nodes[0])
  for at in 0..letters.size {
    link(edit heap, nodes[at], letters[at..at + 1], nodes[at + 1])
  }

  heap.assert_dead(nodes[letters.size])
  heap.collect()
}

fn expect_lines(letters: Str, shown: Str, whole: Str) {
  report = report_on_chain(letters)
  expect "{report}".lines()[2..] == ["  {shown}"]
  expect "{report.summary()}".lines()[2..] == ["  {shown}"]
  expect "{report.failures[0].paths[0]}" == whole
  expect report.failures[0].paths[0].steps().size == 1 + letters.size
}

test "a path of 40 pieces is whole" {
  whole = "r.a.b.a.b.a.b.a.b.a.b.a.b.a.b.a.b.a.b.a.b.a.b.a.b.a.b.a.b.a.b.a.b.a.b.a.b.a.b.a"
  expect_lines("ab".repeat(19) + "a", shown: whole, whole)
}

test "a path of 41 pieces loses the middle one" {
  expect_lines(
    "ab".repeat(20),
    shown: "r.a.b.a.b.a.b.a.b.a.b.a.b.a.b.a.b.a.b.a(1 more step)"
      + ".a.b.a.b.a.b.a.b.a.b.a.b.a.b.a.b.a.b.a.b",
    whole: "r" + ".a.b".repeat(20),
  )
}

test "what's left out is counted in steps, and not in pieces" {
  expect_lines(
    "ab".repeat(9) + "accccc" + "ab".repeat(10),
    shown: "r.a.b.a.b.a.b.a.b.a.b.a.b.a.b.a.b.a.b.a(5 more steps)"
      + ".a.b.a.b.a.b.a.b.a.b.a.b.a.b.a.b.a.b.a.b",
    whole: "r" + ".a.b".repeat(9) + ".a(.c x5)" + ".a.b".repeat(10),
  )
}

test "a run with a count is one piece" {
  whole = "r(.c x5).a.b.a.b.a.b.a.b.a.b.a.b.a.b.a.b.a.b.a.b.a.b.a.b.a.b.a.b.a.b.a.b.a.b.a.b.a.b"
  expect_lines("ccccc" + "ab".repeat(19), shown: whole, whole)
}

test "a run that's written out is a piece for each label" {
  expect_lines(
    "ccc" + "ab".repeat(19),
    shown: "r.c.c.c.a.b.a.b.a.b.a.b.a.b.a.b.a.b.a.b(2 more steps)"
      + ".a.b.a.b.a.b.a.b.a.b.a.b.a.b.a.b.a.b.a.b",
    whole: "r.c.c.c" + ".a.b".repeat(19),
  )
}
