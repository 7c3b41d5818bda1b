// What a collection tells its caller.

import ./assertions { Assertion, AssertionId }
import ./paths { Path }

// An assertion that was false, with the paths that show it.
pub data Failure { id: AssertionId, assertion: Assertion, message: Text, paths: List<Path> }

// The failures are in the order that their assertions were made.
pub data Report { failures: List<Failure>, live_count: Size, freed_count: Size }
