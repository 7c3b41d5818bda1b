// What a collection tells its caller.

import ./assertions { Assertion, AssertionId }
import ./paths { Path }

// An assertion that was false, with the paths that show it.
pub data Failure { id: AssertionId, assertion: Assertion, message: Text, paths: List<Path> }

pub data Report {
  // In the order that their assertions were made.
  failures: List<Failure>,
  live_count: Size,
  freed_count: Size,
  // Marking scans each live object once. This many were scanned again, to check ownership.
  rescanned_count: Size,
}
