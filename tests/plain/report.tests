// What a collection tells its caller.

import ./assertions { Assertion, AssertionId }
import ./paths { Path }

// An assertion that was false, with the paths that show it.
pub data Failure { id: AssertionId, assertion: Assertion, message: Text, paths: List<Path> }

pub data Report {
  // In the order that their assertions were made.
  failures: List<Failure>,
  live_count: Size,
  freed_count: Size,
  // Marking scans each live object once. This many were scanned again, to check ownership.
  rescanned_count: Size,
}

// One leak can break a million assertions, so text shows only this many failures of a report, or
// paths of a failure, and counts the rest. The lists themselves are always whole.
const shown_count = 20

pub Failure is Shown {
  fn text(self) -> Text {
    var text = "{@message}:"
    for path in @paths.first_items(shown_count) { text.add("\n  {path.shortened()}") }
    if @paths.size > shown_count { text.add("\n  and {@paths.size - shown_count} more") }
    text
  }
}

pub Report is Shown {
  fn text(self) -> Text {
    failed = if @failures.size == 1 { "1 assertion" } else { "{@failures.size} assertions" }
    var text = "{@live_count} live, {@freed_count} freed, {failed} failed"
    for failure in @failures.first_items(shown_count) { text.add("\n{failure}") }
    if @failures.size > shown_count { text.add("\nand {@failures.size - shown_count} more") }
    text
  }
}
