// What tightness costs, in copying and in bookkeeping.

import bytes
import random
import tightheap { Handle, Slack, TightHeap }

fn bookkeeping(heap: TightHeap, region_size: Size) -> Int {
  (bytes.memory_size(heap) else panic("a heap can be measured")) - region_size
}

test "bookkeeping stays as stated, however many blocks have come and gone" {
  region_size = 3_000_000
  var heap = TightHeap(region_size, Slack.percent(25)), rng = random.new(1)

  // The large block's buffer absorbs all of the churn, so no rebuild tidies up after it.
  _ = heap.allocate(2_000_000)
  var handles = List.filled_by(2000, _ => heap.allocate(1))
  for round in 0..50_000 {
    at = rng.below(handles.size)
    _ = heap.free(handles[at])
    handles[at] = heap.allocate(1)
    if round % 100 == 0 {
      expect bookkeeping(heap, region_size) <= 44 * heap.block_count() + 256 * heap.groups().size
    }
  }

  expect heap.groups()[1].counts.rebuilds == 0
}

test "small blocks that come and go seldom move a large one" {
  var heap = TightHeap(2_000_000, Slack.percent(10))
  _ = heap.allocate(1_000_000)
  for _ in 0..10_000 { _ = heap.free(heap.allocate(100)) }

  // Its buffer holds 476 of them, so it overflows 21 times. The first of those moves it up by a
  // small block, and the rest reuse that room.
  counts = heap.groups()[20].counts
  expect counts.rebuilds == 1 + 21 and counts.moves == 1
}

test "steady churn copies about 4 / slack bytes for each one allocated" {
  percent = u32(each(5, 10, 25))
  var heap = TightHeap(4_000_000, Slack.percent(percent)), rng = random.new(2), allocated = 0
  var handles = List<Handle>()
  for _ in 0..20_000 {
    if handles.size == 2000 { _ = heap.free(handles.swap_remove(rng.below(handles.size))) }
    size = 1 + rng.below(1 << rng.between(4, 12))
    handles.push(heap.allocate(size))
    allocated += size
  }

  copied = heap.groups().sum(group => group.counts.bytes_copied)
  expect copied * percent <= 500 * allocated
}
