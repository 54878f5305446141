// What adding and freeing blocks refuses, rebuilds and moves, case by case.

import tightheap { Refusal }
import ./case { Case, groups }

test "a refusal's message gives the bytes that are wanted and available" {
  var case = Case([600])
  var messages = List<Text>()
  _ = case.heap.allocate(401) catch refusal { messages.push("{refusal}") }
  case.check_contents()
  _ = case.heap.resize(case.handles[0], 1005) catch refusal { messages.push("{refusal}") }
  case.check_contents()
  expect messages == [
    "can't allocate 401 bytes, as 400 are available",
    "can't allocate 405 bytes, as 400 are available",
  ]

  expect "{Refusal.out_of_handles}" == "the heap has used all of its 2^32 handle slots"
}

test "each group reports the sizes that it's for" {
  sizes = Case([600]).heap.groups().map(group => (group.smallest_size, group.largest_size))
  expect sizes.size == 11
  expect sizes[0] == (0, 0) and sizes[1] == (1, 1) and sizes[10] == (512, 1023)
}

test "a slack of 300% has buffers of over half of their payloads, and still fills up" {
  var case = Case([500, 300], region_size: 4000, percent: 300)
  expect case.location(1).offset == 500 and case.location(1).buffered_in == 9
  expect case.heap.span() == 800

  expect case.add(200) == groups(8, 10) and case.moved == [(9, 3, 1100)]
  expect case.offsets() == [320, 820, 0] and case.heap.span() == 1600
  expect case.heap.allocate(1) fails :no_room(1, 0)
  case.check_contents()
}

test "a block that's freed in a buffer keeps its room there until a rebuild" {
  var case = Case([420, 20])
  expect case.free(1) == [] and case.moved == []
  expect case.buffer_used(9) == 20 and case.heap.groups()[9].buffer_size == 20

  expect case.add(1) == groups(1, 10) and case.moved == [(9, 1, 420)]
  expect case.offsets() == [1, 0] and case.heap.span() == 441
}
