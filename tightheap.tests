test "a block can be written, read and freed" {
  var heap = TightHeap(1000, Slack.percent(10), id: 1)
  handle = heap.allocate(3)
  if edit heap.bytes(handle) is some(bytes) { bytes[1] = 7 }
  expect heap.bytes(handle) == [0, 7, 0]
  expect heap.live_bytes() == 3 and heap.block_count() == 1
  expect heap.free(handle)
  expect heap.bytes(handle) is none and not heap.free(handle)
  expect heap.live_bytes() == 0 and heap.span() == 0
}

test "blocks keep their contents as others come and go below them" {
  var heap = TightHeap(1000, Slack.percent(each(0, 10, 100)), id: 1)
  long = heap.store("a rather longer block than the others")
  short = heap.store("ab")
  middle = heap.store("middling")
  tiny = heap.store("c")
  expect heap.free(short) and heap.free(middle)
  expect heap.bytes(long) == "a rather longer block than the others".bytes
  expect heap.bytes(tiny) == "c".bytes
}

test "a new block shows nothing of a freed one" {
  var heap = TightHeap(1000, Slack.percent(10), id: 1)
  _ = heap.free(heap.store("secret"))
  expect heap.bytes(heap.allocate(6)) == [0, 0, 0, 0, 0, 0]
}

test "a block is refused only if it wouldn't leave room for the slack" {
  var heap = TightHeap(1100, Slack.percent(10), id: 1)
  _ = heap.allocate(600)
  expect heap.allocate(401) fails :no_room(401, 400)
  expect heap.allocate(1 << 56) fails :no_room(_, 400)
  _ = heap.allocate(400)
  expect heap.store("x") fails :no_room(1, 0)
  expect heap.live_bytes() == 1000 and heap.block_count() == 2
}

test "an empty block takes no room, even in an empty region" {
  var heap = TightHeap(0, Slack.percent(10), id: 1)
  first = heap.allocate(0)
  second = heap.store([])
  expect first != second and heap.bytes(first)?.size == 0 and heap.span() == 0
  expect heap.free(first) and heap.bytes(first) is none and heap.bytes(second) is not none
}

test "each group counts the moves of its own blocks" {
  // A slack of 2/9 makes each buffer a tenth of its payload.
  var heap = TightHeap(10_000, Slack(2, 9), id: 1)
  _ = heap.allocate(100)
  large = heap.allocate(1000)
  small = heap.allocate(70)
  expect heap.location(small) == Location { offset: 1110, size: 70, group: 7, buffered_in: 10 }
  expect heap.groups().all(group => group.counts.moves == 0)

  // This overflows. The first block is already in place, and the buffered one is copied twice.
  _ = heap.allocate(80)
  expect heap.location(small) == Location { offset: 100, size: 70, group: 7, buffered_in: none }
  expect heap.location(large)?.offset == 275
  expect heap.groups()[10].counts == Counts { moves: 1, bytes_copied: 1000, rebuilds: 3 }
  expect heap.groups()[7] == GroupReport {
    smallest_size: 64,
    largest_size: 127,
    live_bytes: 250,
    start: 0,
    payload_size: 250,
    buffer_size: 25,
    buffer_used: 0,
    counts: Counts { moves: 2, bytes_copied: 140, rebuilds: 2 },
  }
}

test "a clear keeps the id, and touches no byte of the region" {
  var heap = TightHeap(1100, Slack.percent(10), id: 7)
  for text in ["a rather longer block than the others", "ab", "c"] { _ = heap.store(text) }
  region = copy heap.arena.region
  expect heap.clear() == 3
  expect heap.id == 7 and heap.arena.region == region
}
