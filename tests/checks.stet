// What the scripts in test/ share with each other and with the tests. A script can't use `expect`,
// or import helpers.tests.

import tightheap { TightHeap }

pub data Broken { rule: Text }

pub fn check(holds: Bool, rule: Str) {
  if not holds { fail Broken { rule } }
}

// Returns the total for all groups.
pub fn bytes_copied(heap: TightHeap) -> Int {
  heap.groups().sum(group => group.counts.bytes_copied)
}
