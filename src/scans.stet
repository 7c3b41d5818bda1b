// Lets tests count how often a collection scans each object. A build is left with no code for it.

import ./slots { Slot }

// It's pure so that it can be called on any core.
pub port Scans {
  note(slot: Slot) pure
}

pub data Uncounted {}

pub Uncounted is Scans {
  fn note(self, _slot: Slot) {}
}
