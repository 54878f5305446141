// Checks that a clear's time doesn't go by how many blocks the heap once held, or by its region's
// size.

import tightheap { Slack, TightHeap }
import ../tests/checks { check }

// With `resizes`, it also shows that a clear leaves no such work for the next resize.
fn clear_often(resizes: Bool) {
  start = Clock.monotonic()
  var heap = TightHeap(32 << 20, Slack.percent(10), id: 1)
  for _ in 0..1_000_000 { _ = heap.allocate(16) }
  check(heap.clear() == 1_000_000, "a clear counts a million blocks")
  for _ in 0..100_000 {
    for size in [10, 100] { _ = heap.allocate(size) }
    last = heap.allocate(1000)
    if resizes {
      check(heap.resize(last, 2000), "a live block can be resized")
    }

    check(heap.clear() == 3, "a clear counts three blocks")
  }

  elapsed = Clock.monotonic() - start
  Console.print("{if resizes { "with" } else { "without" }} resizes: {elapsed}")
  check(elapsed < 10s, "it all takes less than 10 seconds")
}

fn main() {
  clear_often(resizes: false)
  clear_often(resizes: true)
}
