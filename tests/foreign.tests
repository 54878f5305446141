// A handle that's given to the wrong heap finds nothing there, and changes nothing.

import tightheap { Handle, Slack, TightHeap }

fn new_heap(id: u64) -> TightHeap { TightHeap(1100, Slack.percent(10), id) }

fn expect_nothing(edit heap: TightHeap, handle: Handle) {
  expect heap.bytes(handle) is none
  expect heap.location(handle) is none
  expect not heap.free(handle)
}

test "one patient's handle neither shows nor frees another's data" {
  var a = new_heap(1), b = new_heap(2)
  in_a = a.store("patient A")
  in_b = b.store("patient B")
  expect_nothing(edit b, in_a)
  expect_nothing(edit a, in_b)
  expect in_a != in_b
  expect a.block_count() == 1 and a.live_bytes() == 9 and a.bytes(in_a) == "patient A".bytes
  expect b.block_count() == 1 and b.live_bytes() == 9 and b.bytes(in_b) == "patient B".bytes
}
