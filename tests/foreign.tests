// A handle that's given to the wrong heap finds nothing there, and changes nothing.

import tightheap { Handle, Location, TightHeap }
import ./helpers { expect_nothing, new_heap }

test "one patient's handle neither shows nor frees another's data" {
  most = u64.max_value()
  (a_id, b_id) = each((u64(1), u64(2)), (0, 1 << 32), (0, 1 << 63), (most - 1, most))
  var a = new_heap(id: a_id), b = new_heap(id: b_id)
  in_a = a.store("patient A")
  in_b = b.store("patient B")
  expect_nothing(edit b, [in_a])
  expect_nothing(edit a, [in_b])
  expect in_a != in_b
  expect a.block_count() == 1 and a.live_bytes() == 9 and a.bytes(in_a) == "patient A".bytes
  expect b.block_count() == 1 and b.live_bytes() == 9 and b.bytes(in_b) == "patient B".bytes
}

// Copies three blocks to a larger heap, in reverse order, and lets their first heap go. It returns
// their old handles and their new ones.
fn move_into(edit larger: TightHeap) -> (List<Handle>, List<Handle>) {
  var a = new_heap(id: 1)
  in_a = ["one", "two", "three"].map(text => a.store(text))
  in_larger = in_a.reversed().map(handle => larger.store(a.bytes(handle) else panic("it's live")))
  (in_a, in_larger)
}

test "the handles of a heap that's gone find nothing in its replacement" {
  var b = new_heap(2200, id: 2)
  (in_a, in_b) = move_into(edit b)
  expect_nothing(edit b, in_a)
  expect b.block_count() == 3 and b.live_bytes() == 11
  for at, text in ["three", "two", "one"] { expect b.bytes(in_b[at]) == text.bytes }
}

test "a handle finds nothing in another heap, whether its block is live or freed" {
  var a = new_heap(id: 1), b = new_heap(id: 2)
  freed_in_a = a.store("old")
  expect a.free(freed_in_a) and b.free(b.store("old"))
  in_a = a.store("new")
  in_b = b.store("new")
  expect_nothing(edit b, [freed_in_a, in_a])
  expect b.bytes(in_b) == "new".bytes
}

test "an empty block's handle finds none in another heap, and not an empty block" {
  var a = new_heap(id: 1), b = new_heap(id: 2)
  _ = b.allocate(0)
  expect_nothing(edit b, [a.allocate(0)])
  expect b.block_count() == 1
}

test "heaps with different ids are laid out alike, and stay so when handles are mixed up" {
  var a = new_heap(id: 1), b = new_heap(id: 2)
  in_a = [a.allocate(420), a.allocate(20)]
  in_b = [b.allocate(420), b.allocate(20)]
  buffered = Location { offset: 420, size: 20, group: 5, buffered_in: 9 }
  expect a.span() == 440 and a.available_bytes() == 560 and a.location(in_a[1]) == buffered
  expect b.span() == 440 and b.available_bytes() == 560 and b.location(in_b[1]) == buffered
  expect a.groups() == b.groups()

  (groups, locations) = (b.groups(), in_b.map(handle => b.location(handle)))
  expect_nothing(edit b, in_a)
  expect (b.span(), b.available_bytes(), b.live_bytes(), b.block_count()) == (440, 560, 440, 2)
  expect b.groups() == groups and in_b.map(handle => b.location(handle)) == locations
}
