// What a collection tells its caller.

import ./assertions { Assertion, AssertionId }
import ./wording { counted, shown_lines }
import ./path_text
import ./paths { Path }
import ./store { Object, Store }
import ./summary { Summary, summary_of }
import ./trails { Trails }

// How an assertion failed. An ownership assertion can fail in two ways, and each other kind in one.
pub type Way = not_dead | shared | reached_around_owner | outlived_owner | over_limit

// An assertion that was false, with the paths that show it. The broken limits on one type share
// their list, since it has a path to every instance.
pub data Failure {
  id: AssertionId,
  assertion: Assertion,
  way: Way,
  message: Text,
  paths: Frozen<List<Path>>,
}

// How an assertion fails, if it's false of the heap that a collection has left.
pub spec fn way_of(assertion: Assertion, memory: Store) -> Way {
  match assertion {
    :dead(_) => :not_dead
    :unshared(_) => :shared
    :owned(_, owner) => if memory.holds(owner) { :reached_around_owner } else { :outlived_owner }
    :at_most(_, _) => :over_limit
  }
}

// Its paths are in this heap, and end at its object, or at each instance of its type, oldest
// first. Those of sharing end in different references, and that of ownership avoids a live owner.
pub spec fn is_shown_in(failure: Failure, memory: Store) -> Bool {
  (every path in failure.paths { path.is_in(memory) }) and match failure.assertion {
    :dead(object) => failure.paths is [only] and only.end() == object.slot
    :owned(object, owner) => failure.paths is [only]
      and only.end() == object.slot
      and not (memory.holds(owner) and only.objects().has(owner.slot))
    :unshared(object) => failure.paths is [first, second]
      and first.end() == object.slot
      and second.end() == object.slot
      and first.last_reference() != second.last_reference()
    :at_most(of, _) => {
      instances = store.of_type(memory.occupied, memory.headers, of.number)
      failure.paths.size == instances.size
        and every at, path in failure.paths { path.end() == instances[at] }
    }
  }
}

// Their paths all came from one collection.
pub spec fn are_found_together(failures: [Failure]) -> Bool {
  every failure in failures {
    every path in failure.paths { are_all_in(failures, path.trails) }
  }
}

pub spec fn are_all_in(failures: [Failure], trails: Trails) -> Bool {
  every failure in failures {
    every path in failure.paths { identical(path.trails.value, trails) }
  }
}

pub data Report {
  // In the order that their assertions were made.
  failures: List<Failure>,
  live_count: Size,
  freed_count: Size,
  // Marking scans each live object once. This many were scanned again, to check ownership.
  rescanned_count: Size,
}

// Groups the failures by what holds their objects, so that a large leak doesn't hide a small one.
pub fn Report.summary(self) -> Summary uses nothing {
  // Each failure is in exactly one group, and each instance of a limit under exactly one shape.
  claim every failure: Failure {
    result.groups.sum(group => group.count_of(failure)) == @failures.count_of(failure)
  }

  claim every group in result.groups { group.has_every_instance() }

  // Paths of different shapes are never counted as alike.
  claim if are_found_together(@failures) {
    every group in result.groups { group.is_uniform() }
  }

  summary_of(self)
}

// It holds only text, since a test that fails prints every field of its failure, even private ones.
pub data AssertionsFailed { summary: Text }

pub AssertionsFailed is Shown {
  fn text(self) -> Text { @summary }
}

// For a test to call. If the report has any failure, this fails with the text of its summary.
pub fn Report.require_no_failures(self) fails AssertionsFailed uses nothing {
  claim succeeds == @failures.is_empty()

  if not @failures.is_empty() { fail AssertionsFailed { summary: "{@summary()}" } }
}

// This report without its old failures. One is old if the earlier report has a failure with the
// same message, which names the same objects. The two reports have to be of one heap.
pub fn Report.new_since(self, earlier: Report) -> Report uses nothing {
  // It has exactly the new failures, whole and in order, and this report's counts.
  claim identical(
    result.failures,
    @failures.filter(failure => not is_old(failure, earlier.failures)),
  )
  claim identical(result, Report { ..self, failures: result.failures })

  // All the claims on `Report.summary` still apply.
  claim if are_found_together(@failures) { are_found_together(result.failures) }

  var known = Set<Finding>()
  for at, failure in earlier.failures {
    invariant every later in @failures {
      known.has(finding_of(later)) == is_old(later, earlier.failures[..at])
    }

    known.add(finding_of(failure))
  }

  proof filter_same(
    @failures,
    failure => not known.has(finding_of(failure)),
    failure => not is_old(failure, earlier.failures),
  )
  Report { ..self, failures: @failures.filter(failure => not known.has(finding_of(failure))) }
}

pub spec fn is_old(failure: Failure, earlier: [Failure]) -> Bool {
  any seen in earlier {
    seen.message == failure.message
      and seen.assertion.object() == failure.assertion.object()
      and named_owner(seen) == named_owner(failure)
  }
}

// The message of an object that has outlived its owner doesn't say which owner that was.
pub spec fn named_owner(failure: Failure) -> Object? {
  if failure.way is :reached_around_owner and failure.assertion is :owned(_, owner) {
    owner
  } else {
    none
  }
}

// A message, and the objects that it names. Their numbers in the message aren't enough, since a
// freed object's number passes to the one that takes its place.
data Finding { message: Str, object: Object? = none, owner: Object? = none }

fn finding_of(failure: Failure) -> Finding {
  claim result.message == failure.message
  claim result.object == failure.assertion.object() and result.owner == named_owner(failure)

  message = failure.message[..]
  match failure.assertion {
    :owned(object, owner) if failure.way is :reached_around_owner => Finding {
      message,
      object,
      owner,
    }
    :dead(object) | :unshared(object) | :owned(object, _) => Finding { message, object }
    :at_most(_, _) => Finding { message }
  }
}

pub Failure is Shown {
  fn text(self) -> Text {
    "{@message}:" + shown_lines(@paths, indent: "  ", path_text.shortened)
  }
}

pub Report is Shown {
  fn text(self) -> Text {
    heading_of(self) + shown_lines(@failures, indent: "", failure => "{failure}")
  }
}

pub fn heading_of(report: Report) -> Text {
  failed = counted(report.failures.size, "assertion")
  "{report.live_count} live, {report.freed_count} freed, {failed} failed"
}
