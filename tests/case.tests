// A heap for worked cases, which says what each call rebuilt and moved.

import random
import tightheap { GroupReport, Handle, Location, TightHeap }
import ./helpers { new_heap }

// Its blocks are named by the order in which they were added, with bytes that aren't zero. Each
// call checks all of their contents, and returns the groups that it rebuilt.
pub data Case {
  heap: TightHeap,
  handles: List<Handle> = [],

  // A freed block has none.
  contents: List<List<u8>?> = [],

  // Each group that counted anything in the last call, with its moves and bytes copied.
  moved: List<(Int, Int, Int)> = [],
}

// Adds a block of each size. All of that counts as one call for `moved`.
pub fn Case.new(sizes: [Int], region_size: Size = 1100, percent: u32 = 10) -> Case {
  var case = Case { heap: new_heap(region_size, percent) }
  before = case.heap.groups()
  for size in sizes { _ = case.add(size) }
  case.note_moves(before)
  case
}

pub fn Case.add(edit self, size: Size) -> List<Int> {
  before = @heap.groups()
  var rng = random.new(@handles.size)
  bytes = rng.bytes(size).map(byte => max(byte, 1))
  @handles.push(@heap.store(bytes))
  @contents.push(bytes)
  @finish_call(before)
}

pub fn Case.free(edit self, block: Int) -> List<Int> {
  before = @heap.groups()
  expect @heap.free(@handles[block])
  @contents[block] = none
  @finish_call(before)
}

pub fn Case.resize(edit self, block: Int, size: Size) -> List<Int> {
  before = @heap.groups()
  expect @heap.resize(@handles[block], size)
  edit bytes = @contents[block] else panic("a freed block was resized")
  bytes.truncate(size)
  bytes.grow_to(size, 0)
  @finish_call(before)
}

pub fn Case.check_contents(self) {
  for block, handle in @handles {
    if @contents[block] is some(bytes) {
      expect @heap.bytes(handle) == bytes[..]
    } else {
      expect @heap.bytes(handle) is none
    }
  }
}

// Returns where the live blocks are.
pub fn Case.offsets(self) -> List<Int> {
  @handles.filter_map(handle => @heap.location(handle)?.offset)
}

pub fn Case.location(self, block: Int) -> Location {
  @heap.location(@handles[block]) else panic("a live block is missing")
}

pub fn Case.buffer_used(self, group: Int) -> Int { @heap.groups()[group].buffer_used }

// Lists the groups from `first` to `last`, to compare with those that a call rebuilt.
pub fn groups(first: Int, last: Int) -> List<Int> {
  List.filled_by(last + 1 - first, n => first + n)
}

fn Case.finish_call(edit self, before: [GroupReport]) -> List<Int> {
  @check_contents()
  @note_moves(before)
  var rebuilt = List<Int>()
  for number, group in @heap.groups() {
    rebuilds = group.counts.rebuilds - before[number].counts.rebuilds
    expect rebuilds == 0 or rebuilds == 1
    if rebuilds == 1 { rebuilt.push(number) }
  }

  rebuilt
}

fn Case.note_moves(edit self, before: [GroupReport]) {
  @moved = []
  for number, group in @heap.groups() {
    (was, now) = (before[number].counts, group.counts)
    (moves, copied) = (now.moves - was.moves, now.bytes_copied - was.bytes_copied)
    if (moves, copied) != (0, 0) { @moved.push((number, moves, copied)) }
  }
}
