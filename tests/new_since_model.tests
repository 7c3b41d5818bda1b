// Compares what's new in a report with what's left when its old failures are taken out by hand.

import heapcheck { Failure, Object, Report }
import random
import ./random_changes { reports_of_one_heap }

// No type here has a # in its name, so a message has one for each object that it names.
fn named_in(failure: Failure) -> List<Object> {
  objects: List<Object> = match failure.assertion {
    :dead(object) | :unshared(object) => [object]
    :owned(object, owner) => [object, owner]
    :at_most(_, _) => []
  }

  objects[..failure.message.count("#")]
}

fn by_hand(take later: Report, earlier: Report) -> Report {
  for seen in earlier.failures {
    later.failures.retain(failure => {
      failure.message != seen.message or named_in(failure) != named_in(seen)
    })
  }

  later
}

fn expect_same(report: Report, expected: Report) {
  expect "{report}" == "{expected}" and "{report.summary()}" == "{expected.summary()}"
  expect report.rescanned_count == expected.rescanned_count
  for at, failure in report.failures {
    other = expected.failures[at]
    expect failure.id == other.id and failure.assertion == other.assertion
    expect failure.way == other.way and failure.message == other.message
    expect failure.paths.map(path => path.steps()) == other.paths.map(path => path.steps())
  }
}

test "any two reports of a heap, in either order, give what's left by hand" (seed: u64) {
  var rng = random.new(seed)
  reports = reports_of_one_heap(edit rng)
  for later in reports {
    for earlier in reports {
      expect_same(later.new_since(earlier), by_hand(later, earlier))
    }
  }
}
