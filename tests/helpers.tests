// Helpers that several files of tests share.

import tightheap { Handle, Slack, TightHeap }

pub fn new_heap(region_size: Size = 1100, percent: u32 = 10, id: u64 = 1) -> TightHeap {
  TightHeap(region_size, Slack.percent(percent), id)
}

// Tries these handles in every call that takes one. None may find a block, or change the heap.
pub fn expect_nothing(edit heap: TightHeap, handles: [Handle]) {
  before = (heap.groups(), heap.span(), heap.live_bytes(), heap.block_count())
  for handle in handles {
    expect heap.bytes(handle) is none and heap.location(handle) is none
    for size in [0, 1, 3, 5, 5000, 1 << 56] { expect not heap.resize(handle, size) }
    expect not heap.free(handle)
  }

  expect (heap.groups(), heap.span(), heap.live_bytes(), heap.block_count()) == before
}
