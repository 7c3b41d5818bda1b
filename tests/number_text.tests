// A search of the log has to find a number, so each is written in plain digits.

import heapcheck { Misuse, ObjectHeap, Report }
import ./helpers { link, link_list, make }

test "a summary writes its thousands without commas" {
  var heap = ObjectHeap.new()
  nodes = make(edit heap, 5000, "Node", ["next"])[2500..]
  heap.set_root("list", nodes[0])
  link_list(edit heap, nodes)
  for node in nodes { heap.assert_dead(node) }
  heap.assert_at_most(2000, of: heap.type_of(nodes[0]))
  expect "{heap.collect().summary()}" == """
    2500 live, 2500 freed, 2501 assertions failed
    1x Node#2501 should be dead, but is still reachable:
      list
      and 2499 more reached through these
    1x Node should have at most 2000 instances, but has 2500:
      2499x list.next
      1x list
    """
}

// Every count, index and object number in it grows with the size. It has each way of failing.
fn report_of_size(size: Size) -> Report {
  var heap = ObjectHeap.new()
  garbage = make(edit heap, size, "Garbage")
  pool = make(edit heap, 1, "Pool", items: size + 1)[0]
  nodes = make(edit heap, size + 1, "Node", ["next"])
  heap.set_root("pool", pool)
  heap.set_item(pool, size, nodes[0])
  link_list(edit heap, nodes)
  link(edit heap, nodes[size], "next", nodes[size])

  heap.assert_at_most(size, of: heap.type_of(nodes[0]))
  heap.assert_unshared(nodes[size])
  heap.assert_owned(nodes[size], owner: garbage[0])
  heap.assert_owned(pool, owner: nodes[0])
  for node in nodes { heap.assert_dead(node) }
  heap.collect()
}

// No text here has two numbers with just one character between them.
fn expect_unbroken_numbers(text: Str) {
  chars = text.char_list()
  for at in 2..chars.size {
    if chars[at - 2].is_digit() and chars[at].is_digit() { expect chars[at - 1].is_digit() }
  }
}

type Thousands = Size where 1000 <= it <= 3000

test "every text has its numbers in plain digits" (size: Thousands) {
  report = report_of_size(size)
  expect "{report}".starts_with("{size + 2} live, {size} freed, {size + 5} assertions failed\n")
  expect report.failures[0].message
    == "Node should have at most {size} instances, but has {size + 1}"
  for text in [
    "{report}",
    "{report.summary()}",
    "{report.failures[1].paths[0]}",
    "{Misuse.no_such_item(size)}",
    "{Misuse.heap_full}",
  ] {
    expect_unbroken_numbers(text)
  }
}

test "only a count of 1 has a singular noun" {
  (count, assertions, instances) = each(
    (1, "1 assertion", "1 instance"),
    (2, "2 assertions", "2 instances"),
    (1001, "1001 assertions", "1001 instances"),
  )

  var report = report_of_size(count)
  report.failures.truncate(count)
  expect "{report}".contains(" {assertions} failed\nNode should have at most {instances}, but")
}
