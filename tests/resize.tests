// Where a resized block goes, and what that costs, case by case.

import tightheap { Location }
import ./case { Case, groups }
import ./checks { bytes_copied }
import ./helpers { expect_nothing, new_heap }

test "a block passes another on its way up, in a full heap, and again on its way down" {
  var case = Case([200, 300])
  expect case.moved == []
  expect case.resize(0, 700) == [8, 9, 10]
  expect case.offsets() == [314, 0] and case.heap.span() == 1047
  expect case.heap.available_bytes() == 0

  // The two swap places, which copies each twice, and then both slide into place.
  expect case.moved == [(9, 3, 900), (10, 3, 600)]

  expect case.resize(0, 100) == [7, 8, 9, 10]
  expect case.offsets() == [0, 104] and case.heap.span() == 418
  expect case.moved == [(7, 2, 200), (9, 3, 900)]
}

test "a block that's in place isn't copied, and earlier groups are left alone" {
  var case = Case([21, 420, 4200], region_size: 11_000)
  expect case.offsets() == [0, 22, 462] and case.moved == []
  before = case.heap.groups()
  expect case.resize(1, 500) == groups(9, 14)
  expect case.heap.groups()[..9] == before[..9]
  expect case.offsets() == [0, 22, 545] and case.heap.span() == 4945
  expect case.moved == [(13, 1, 4200)]
}

test "a buffered block is copied twice by its rebuild, and only the bytes that it keeps" {
  var case = Case([840, 32])
  expect case.moved == []
  expect case.resize(1, 20) == groups(5, 10)
  expect case.offsets() == [20, 0] and case.moved == [(5, 2, 40), (10, 1, 840)]
}

test "a block moves to a buffer only if that has room for it as well as its hole" {
  var roomy = Case([100, 4200], region_size: 11_000)
  expect roomy.resize(0, 50) == [] and roomy.buffer_used(13) == 150

  // The buffer's 200 bytes would take either. The hole that wasn't recorded plays no further part.
  var tight = Case([100, 4200], region_size: 11_000)
  expect tight.resize(0, 128) == groups(7, 14) and tight.buffer_used(13) == 0
}

test "a block can be emptied and grown again, and shows nothing of what it lost" {
  var heap = new_heap()
  handle = heap.store("secret")
  expect heap.resize(handle, 0)
  expect heap.location(handle) == Location { offset: 0, size: 0, group: 0, buffered_in: 0 }
  expect heap.bytes(handle)?.size == 0 and heap.block_count() == 1 and heap.span() == 0
  expect heap.resize(handle, 6) and heap.bytes(handle) == [0, 0, 0, 0, 0, 0]
  expect heap.groups().all(group => group.counts.moves == 0)

  var other = new_heap(id: 2)
  own = other.store("its own")
  expect_nothing(edit other, [handle])
  expect other.bytes(own) == "its own".bytes

  expect heap.free(handle)
  expect_nothing(edit heap, [handle])
}

test "an empty block moves in and out of a buffer without being copied" {
  var case = Case([840, 0])
  expect case.resize(1, 8) == [] and case.offsets() == [0, 840]
  expect case.resize(1, 0) == [] and case.offsets() == [0, 0] and case.buffer_used(10) == 8
  expect case.heap.groups().all(group => group.counts.moves == 0) and bytes_copied(case.heap) == 0
}

test "bytes that are cut off are recorded as a hole, until the buffer is full" {
  var case = Case([420])
  expect case.resize(0, 410) == [] and case.heap.span() == 440 and case.buffer_used(9) == 10
  expect case.resize(0, 399) == [9, 10] and case.heap.span() == 418
  expect case.resize(0, 420) == [9, 10] and case.heap.span() == 440
  expect case.heap.bytes(case.handles[0]) is some(bytes) and bytes[399..] == [0; 21]
}

test "a larger group's buffer records a cut, and then takes the block and its hole" {
  var case = Case([100, 4200], region_size: 11_000)
  expect case.moved == []
  expect case.resize(0, 90) == [] and case.offsets()[0] == 0 and case.buffer_used(13) == 10
  expect case.heap.span() == 4504 and case.moved == []
  expect case.resize(0, 50) == [] and case.buffer_used(13) == 150 and case.moved == [(6, 1, 50)]
  expect case.location(0) == Location { offset: 4304, size: 50, group: 6, buffered_in: 13 }
  expect case.heap.span() == 4504
}

test "a block that shrinks within its group keeps its place in the order" {
  var case = Case([500, 300])
  expect case.moved == []
  expect case.resize(0, 256) == [9, 10] and case.offsets() == [0, 256]
  expect case.moved == [(9, 1, 300)]
}

test "a block grows into its buffer, and then by rebuilds until the heap is full" {
  var case = Case([420])
  before = case.heap.groups()
  expect case.resize(0, 420) == [] and case.heap.groups() == before and case.heap.span() == 440

  expect case.resize(0, 440) == [] and case.offsets() == [0]
  expect case.heap.groups()[9].payload_size == 440 and case.heap.groups()[9].buffer_size == 0
  expect case.resize(0, 441) == [9, 10] and case.offsets() == [0] and case.heap.span() == 462
  expect case.resize(0, 1000) == [9, 10] and case.heap.span() == 1047

  full = case.heap.groups()
  expect case.heap.resize(case.handles[0], 1001) fails :no_room(1, 0)
  expect case.heap.resize(case.handles[0], 1 << 56) fails :no_room(_, 0)
  case.check_contents()
  expect case.heap.groups() == full and full.all(group => group.counts.moves == 0)
  expect case.location(0) == Location { offset: 0, size: 1000, group: 10, buffered_in: none }
}

test "a buffered block grows in place only while it ends where the next would begin" {
  var case = Case([840, 8])
  expect case.location(1) == Location { offset: 840, size: 8, group: 4, buffered_in: 10 }
  expect case.moved == []
  resizes: List<(Int, Int, Int, List<(Int, Int, Int)>)> = [
    (12, 840, 12, []),
    (9, 840, 12, []),
    (10, 852, 22, [(4, 1, 9)]),
    (16, 862, 38, [(5, 1, 10)]),
    (17, 862, 39, []),
  ]

  for (size, offset, used, moved) in resizes {
    expect case.resize(1, size) == [] and case.offsets() == [0, offset]
    expect case.buffer_used(10) == used and case.moved == moved
  }
}

test "a recorded hole takes up a buffer's room, but doesn't stop a block from touching it" {
  var case = Case([400, 440])
  expect case.resize(0, 390) == [] and case.buffer_used(9) == 10
  expect case.resize(1, 470) == [] and case.offsets() == [0, 400]
  expect case.resize(1, 471) == [9, 10] and case.offsets() == [0, 390]
}

test "a volume that grows by slices is never copied, though the larger blocks are" {
  (larger, rebuilds, copied) = each((4, 13, 10_649_600), (0, 13, 0))
  var case = Case(List.filled(larger, 204_800) + [51_200], region_size: 2_097_152)
  before = bytes_copied(case.heap)
  var rebuilt = 0
  for slices in 1..=100 {
    if not case.resize(larger, 51_200 + 512 * slices).is_empty() { rebuilt += 1 }
  }

  expect rebuilt == rebuilds and bytes_copied(case.heap) - before == copied
  for group in case.heap.groups()[16..18] {
    expect group.counts.moves == 0 and group.counts.bytes_copied == 0
  }
}

test "a cropped block goes in an earlier buffer, and only its old group and those above are rebuilt" {
  var case = Case([420, 2000, 4200], region_size: 11_000)
  expect case.offsets() == [0, 440, 2535]
  expect case.resize(1, 20) == groups(11, 14)
  expect case.offsets() == [0, 420, 440] and case.heap.span() == 4840
  expect case.location(1).buffered_in == 9 and case.buffer_used(9) == 20
  expect case.moved == [(5, 1, 20), (13, 1, 4200)]
}

test "a crop that's a byte too large for that buffer rebuilds from its new group" {
  var case = Case([420, 2000, 4200], region_size: 11_000)
  expect case.resize(1, 21) == groups(5, 14) and case.offsets() == [22, 0, 462]
}

test "so does one whose buffer is rebuilt anyway" {
  var case = Case([420, 2000, 4200, 100], region_size: 11_000)
  expect case.location(3).buffered_in == 13
  expect case.resize(1, 20) == groups(5, 14)
  expect case.offsets() == [124, 0, 564, 20] and case.heap.span() == 4964
}

test "a block grows out of an earlier buffer, and only its new group and those above are rebuilt" {
  var case = Case([420, 2000, 4200], region_size: 11_000)
  _ = case.resize(1, 20)
  expect case.resize(1, 2000) == groups(11, 14)
  expect case.offsets() == [0, 440, 2535] and case.heap.span() == 6935 and case.buffer_used(9) == 20
  expect case.moved == [(11, 1, 20), (13, 1, 4200)]
}

test "an earlier buffer takes a growing block's hole, and then the block, in a full heap" {
  var case = Case([10, 420, 4200], region_size: 11_000)
  expect case.offsets() == [0, 10, 450]
  expect case.heap.resize(case.handles[0], 5381) fails :no_room(5371, 5370)
  case.check_contents()

  expect case.resize(0, 5380) == [13, 14] and case.heap.available_bytes() == 0
  expect case.offsets() == [4650, 10, 450] and case.heap.span() == 10_486
  expect case.buffer_used(9) == 10 and case.moved == [(13, 1, 10)]

  expect case.resize(0, 10) == [13, 14]
  expect case.offsets() == [430, 10, 450] and case.heap.span() == 4850
  expect case.location(0).buffered_in == 9
  expect case.buffer_used(9) == 20 and case.moved == [(4, 1, 10)]
}

test "a hole that's a byte too large for that buffer rebuilds from its own group" {
  var case = Case([21, 420, 4200], region_size: 11_000)
  expect case.resize(0, 2000) == groups(5, 14) and case.offsets() == [440, 0, 2535]
}

test "with no slack, a block passes the others to fill the heap, and passes back" {
  var case = Case([10, 20, 30], region_size: 100, percent: 0)
  expect case.resize(0, 50) == groups(4, 7) and case.moved == [(5, 4, 100), (6, 2, 20)]
  expect case.offsets() == [50, 0, 20] and case.heap.available_bytes() == 0

  expect case.resize(0, 5) == groups(3, 7) and case.moved == [(3, 2, 10), (5, 4, 100)]
  expect case.offsets() == [0, 5, 25] and case.heap.span() == 55
}

test "emptying a block, and growing it back, rebuilds only its group and those above" {
  var case = Case([420, 2000, 4200], region_size: 11_000)
  expect case.resize(1, 0) == groups(11, 14) and case.moved == [(13, 1, 4200)]
  expect case.location(1) == Location { offset: 0, size: 0, group: 0, buffered_in: 0 }
  expect case.offsets() == [0, 0, 440] and case.heap.span() == 4840

  expect case.resize(1, 2000) == groups(11, 14) and case.moved == [(13, 1, 4200)]
  expect case.heap.bytes(case.handles[1]) == List.filled(2000, u8(0))[..]
  expect case.offsets() == [0, 440, 2535] and case.heap.span() == 6935
}

test "crops use up the earlier buffer, and the next one then rebuilds from its new group" {
  var case = Case([420, 2000, 4200], region_size: 11_000)
  for offset in [420, 430] {
    expect case.resize(1, 10) == groups(11, 14) and case.location(1).offset == offset
    expect case.resize(1, 2000) == groups(11, 14)
  }

  expect case.buffer_used(9) == 20 and case.heap.groups()[9].buffer_size == 20
  expect case.resize(1, 10) == groups(4, 14)
  expect case.offsets() == [10, 0, 450] and case.heap.span() == 4850
  expect case.moved == [(4, 2, 20), (9, 2, 840), (13, 1, 4200)]
}

test "a block that has shrunk in a full buffer can't grow back in place" {
  var case = Case([4200, 200], region_size: 11_000)
  expect case.resize(1, 128) == [] and case.moved == []
  expect case.location(1) == Location { offset: 4200, size: 128, group: 8, buffered_in: 13 }
  expect case.buffer_used(13) == 200 and case.heap.groups()[13].buffer_size == 200

  expect case.resize(1, 129) == groups(8, 14) and case.moved == [(8, 2, 256), (13, 1, 4200)]
  expect case.offsets() == [135, 0] and case.heap.span() == 4535
}
