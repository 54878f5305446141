// What tightness costs, in copying and in bookkeeping.

import bytes
import random
import tightheap { Handle, TightHeap }
import ./checks { bytes_copied }
import ./helpers { new_heap }

// README.md allows this much bookkeeping for the heap itself, which only a heap with few blocks
// needs. The tests that keep thousands live leave it out, so that it can't hide a cost for each.
const heap_allowance = 512

// Returns the bookkeeping beyond what README.md allows for the blocks and the size groups.
fn extra_bookkeeping(heap: TightHeap, region_size: Size, most_blocks: Size) -> Int {
  total = bytes.memory_size(heap) else panic("a heap can be measured")
  total - region_size - 44 * most_blocks - 256 * heap.groups().size
}

test "bookkeeping stays as stated, however many blocks have come and gone" {
  region_size = 3_000_000
  var heap = new_heap(region_size, percent: 25), rng = random.new(1)

  // The large block's buffer absorbs all of the churn, so no rebuild tidies up after it.
  _ = heap.allocate(2_000_000)
  var handles = List.filled_by(2000, _ => heap.allocate(1))
  for round in 0..50_000 {
    at = rng.below(handles.size)
    _ = heap.free(handles[at])
    handles[at] = heap.allocate(1)
    if round % 100 == 0 {
      expect extra_bookkeeping(heap, region_size, heap.block_count()) <= 0
    }
  }

  expect heap.groups()[1].counts.rebuilds == 0
}

test "bookkeeping stays as stated, however often blocks are resized" {
  region_size = 3_000_000
  (small, large) = each((0, 1), (1, 2))
  var heap = new_heap(region_size, percent: 25), rng = random.new(1)
  _ = heap.allocate(2_000_000)
  handles = List.filled_by(2000, _ => heap.allocate(small))
  for round in 0..50_000 {
    expect heap.resize(
      handles[rng.below(handles.size)],
      if rng.chance(0.5) { small } else { large },
    )
    if round % 100 == 0 {
      expect extra_bookkeeping(heap, region_size, heap.block_count()) <= 0
    }
  }

  expect heap.groups()[2].counts.rebuilds == 0
}

test "bookkeeping stays as stated, however often the heap is cleared" {
  // The region is whole pages, or else what it's rounded up by would be taken for bookkeeping.
  region_size = 1 << 18
  (most_blocks, resizes) = (each(3, 500), each(false, true))
  var heap = new_heap(region_size, percent: 25), rng = random.new(1)

  // Each study's blocks are in another size group.
  for study in 0..30_000 / most_blocks {
    size = (1 << (study % 9)) / 2
    handles = List.filled_by(most_blocks, _ => heap.allocate(size))
    if resizes {
      for handle in handles { expect heap.resize(handle, rng.below(256)) }
    }

    expect extra_bookkeeping(heap, region_size, most_blocks) <= heap_allowance
    expect heap.clear() == most_blocks
    expect extra_bookkeeping(heap, region_size, most_blocks) <= heap_allowance
  }
}

test "the smallest heaps' bookkeeping is as stated too" {
  region_size = each(0, 1, 2, 3, 8, 100)
  var heap = new_heap(region_size, percent: 0)
  for _ in 0..10 {
    expect extra_bookkeeping(heap, region_size, heap.block_count()) <= heap_allowance
    _ = heap.allocate(min(1, heap.available_bytes()))
  }
}

test "small blocks that come and go seldom move a large one" {
  var heap = new_heap(2_000_000, percent: 10)
  _ = heap.allocate(1_000_000)
  for _ in 0..10_000 { _ = heap.free(heap.allocate(100)) }

  // Its buffer holds 476 of them, so it overflows 21 times. The first of those moves it up by a
  // small block, and the rest reuse that room.
  counts = heap.groups()[20].counts
  expect counts.rebuilds == 1 + 21 and counts.moves == 1
}

test "steady churn copies about 4 / slack bytes for each one allocated" {
  percent = u32(each(5, 10, 25))
  var heap = new_heap(4_000_000, percent), rng = random.new(2), allocated = 0
  var handles = List<Handle>()
  for _ in 0..20_000 {
    if handles.size == 2000 { _ = heap.free(handles.swap_remove(rng.below(handles.size))) }
    size = 1 + rng.below(1 << rng.between(4, 12))
    handles.push(heap.allocate(size))
    allocated += size
  }

  expect bytes_copied(heap) * percent <= 500 * allocated
}

test "replacing the oldest block copies about 4 / slack + 3, however large the slack" {
  percent = each(5, 10, 25, 50, 100, 400)
  var heap = new_heap(4_000_000, percent: u32(percent))
  var handles = List.filled_by(1000, _ => heap.allocate(100))
  before = bytes_copied(heap)
  rounds = 10_000
  for round in 0..rounds {
    _ = heap.free(handles[round % handles.size])
    handles[round % handles.size] = heap.allocate(100)
  }

  expect (bytes_copied(heap) - before) / (rounds * 100) <= 400 / percent + 3
}

test "a block that just misses every buffer costs several times as much" {
  (percent, copies) = each((1, 3216), (5, 492), (10, 210), (25, 72))
  var heap = new_heap(4_000_000, percent: u32(percent))

  // Each larger group is given the most that leaves its buffer too small for the block.
  size = 1023
  payload_size = size * (200 + percent) / percent - 1
  for bits in 10..payload_size.bit_width() {
    count = payload_size >> bits
    for _ in 0..count { _ = heap.allocate(payload_size / count) }
  }

  before = bytes_copied(heap)
  rounds = 100
  for _ in 0..rounds { _ = heap.free(heap.allocate(size)) }
  expect (bytes_copied(heap) - before).ceil_div(rounds * size) == copies
}

// The loads from here on are README.md's, with a byte for each KB.
fn heap_with_larger_blocks(count: Int) -> TightHeap {
  var heap = new_heap(2_097_152, percent: 10)
  for _ in 0..count { _ = heap.allocate(204_800) }
  heap
}

test "volumes that grow by turns cost far more than one, and less with larger steps" {
  (larger, sizes, step, rounds, copies): (Int, List<Int>, Int, Int, Int) = each(
    (0, [65_536], 512, 100, 0),
    (0, [65_536, 65_536], 5120, 10, 70),
    (0, [65_536, 65_536], 512, 100, 711),
    (0, [65_536, 65_536], 4, 2000, 69_535),
    (4, [1024, 4096], 4, 200, 2159),
  )

  var heap = heap_with_larger_blocks(larger)
  handles = sizes.map(size => heap.allocate(size))
  before = bytes_copied(heap)
  for round in 1..=rounds {
    for at, handle in handles { expect heap.resize(handle, sizes[at] + step * round) }
  }

  expect (bytes_copied(heap) - before) / (sizes.size * rounds * step) == copies
}

type Company = scratch_each_time | scratch_kept | label_each_time | labels_first

test "other blocks stop a volume from growing in place, unless they were there first" {
  (company, copies) = each(
    (Company.scratch_each_time, 1600),
    (Company.scratch_kept, 208),
    (Company.label_each_time, 815),
    (Company.labels_first, 208),
  )

  var heap = heap_with_larger_blocks(4)
  if company is :scratch_kept { _ = heap.allocate(512) }
  if company is :labels_first {
    for _ in 0..100 { _ = heap.allocate(1) }
  }

  volume = heap.allocate(51_200)
  before = bytes_copied(heap)
  for slices in 1..=100 {
    if company is :scratch_each_time { _ = heap.free(heap.allocate(512)) }
    expect heap.resize(volume, 51_200 + 512 * slices)
    if company is :label_each_time { _ = heap.allocate(1) }
  }

  expect (bytes_copied(heap) - before) / (100 * 512) == copies
}
