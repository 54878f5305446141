// What a heap is like after it has been cleared, case by case.

import tightheap { Counts, Handle, Location, TightHeap }
import ./helpers { expect_nothing, new_heap }

fn offsets(heap: TightHeap, handles: [Handle]) -> List<Int> {
  handles.map(handle => heap.location(handle)?.offset else panic("a live block is missing"))
}

test "clearing a new heap changes nothing" {
  var heap = new_heap()
  groups = heap.groups()
  expect heap.clear() == 0
  expect heap.groups() == groups and heap.available_bytes() == 1000
}

test "clearing counts the live blocks, even empty ones, and leaves every total at 0" {
  var heap = new_heap()
  handles = [300, 200, 0, 50].map(size => heap.allocate(size))
  expect heap.free(handles[3])
  expect heap.span() == 523
  expect heap.groups()[9].counts == Counts { moves: 3, bytes_copied: 900, rebuilds: 4 }

  expect heap.clear() == 3
  expect (heap.span(), heap.live_bytes(), heap.block_count()) == (0, 0, 0)
  expect heap.available_bytes() == 1000
  for group in heap.groups() {
    expect (group.start, group.payload_size, group.buffer_size, group.buffer_used) == (0, 0, 0, 0)
    expect group.live_bytes == 0 and group.counts == Counts {}
  }

  expect heap.clear() == 0
}

test "a full heap has all of its room again, and shows nothing of what it held" {
  var heap = new_heap()
  _ = heap.store(List.filled(1000, u8(7)))
  expect heap.allocate(1) fails :no_room(1, 0)

  expect heap.clear() == 1
  handle = heap.allocate(1000)
  expect heap.bytes(handle) == List.filled(1000, u8(0))[..]
  expect offsets(heap, [handle]) == [0] and heap.span() == 1047
  expect heap.groups()[10].counts.rebuilds == 1
}

test "what a buffer took before a clear has no effect after it" {
  var heap = new_heap(11_000)
  first = heap.allocate(100)
  _ = heap.allocate(4200)
  expect heap.resize(first, 90) and heap.resize(first, 50)
  expect heap.groups()[13].buffer_used == 150

  expect heap.clear() == 2
  handles = [4200, 420, 21].map(size => heap.allocate(size))
  expect offsets(heap, handles) == [440, 0, 4640] and heap.span() == 4840
  expect heap.location(handles[2]) == Location { offset: 4640, size: 21, group: 5, buffered_in: 13 }
  groups = heap.groups()
  expect groups[13].buffer_used == 21
  expect groups[13].counts == Counts { moves: 1, bytes_copied: 4200, rebuilds: 2 }
  expect groups[6].counts == Counts {}
}

test "a heap with no slack can be cleared and filled again" {
  var heap = new_heap(100, percent: 0)
  for size in [60, 40] { _ = heap.allocate(size) }

  expect heap.clear() == 2
  handles = [70, 30].map(size => heap.allocate(size))
  expect offsets(heap, handles) == [30, 0] and heap.span() == 100
  expect heap.groups()[7].counts == Counts { moves: 1, bytes_copied: 70, rebuilds: 2 }
}

test "a closed study's handles never reach a later study's blocks" {
  var heap = new_heap(), closed = List<Handle>()
  for study in 0..4 {
    // These are a payload's block, a buffered one, an empty one and one that's freed by hand.
    contents = [420, 20, 0, 1].map(size => List.filled(size, u8(study + 1)))
    handles = contents.map(bytes => heap.store(bytes))
    expect not closed.any(handle => handles.has(handle))
    expect_nothing(edit heap, closed)
    for at, handle in handles { expect heap.bytes(handle) == contents[at][..] }
    expect heap.free(handles[3]) and heap.clear() == 3
    closed.extend(handles)
  }
}
