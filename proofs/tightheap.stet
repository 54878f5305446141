// Lemmas about where a heap's blocks lie.

part of tightheap

proof fn lie_apart_from(heap: TightHeap, handle: Handle) {
  blocks = heap.arena.blocks

  require heap.bytes(handle) is not none

  claim every other: LocalHandle {
    if handle.within(heap.id) is some(one) and other != one and blocks.has(other) {
      blocks.at(other).end() <= blocks.at(one).offset
        or blocks.at(one).end() <= blocks.at(other).offset
    }
  } by {
    if handle.within(heap.id) is some(one) { pair_lies_apart(heap, one, other) }
  }
}

proof fn pair_lies_apart(heap: TightHeap, one: LocalHandle, other: LocalHandle) {
  blocks = heap.arena.blocks

  require one != other, blocks.has(one), blocks.has(other)

  claim blocks.at(other).end() <= blocks.at(one).offset
    or blocks.at(one).end() <= blocks.at(other).offset

  lie_in_region(heap.layout)
  heap.arena.shelf_mates_lie_apart(one, other)
}

// Whether the layout's totals are the blocks', except that it already counts one of them as settled
// at its new size. Until a rebuild is done, the groups from `first` up have yet to settle.
spec fn counts_ahead(
  layout: Layout,
  blocks: Blocks,
  resized: LocalHandle,
  size: Size,
  first: Int,
) -> Bool {
  block = blocks.get(resized) else return false
  every number, group in layout.groups {
    added = if number == group_of(size) { size } else { 0 }
    (number >= first
        or group.settled == blocks.settled_bytes(number) + added - block.settled_in(number))
      and group.settled + group.buffered
        == blocks.group_bytes(number) + added - block.size_in(number)
  }
}

// The totals agree again once that block has its new size.
proof fn blocks_catch_up(
  layout: Layout,
  before: Blocks,
  after: Blocks,
  resized: LocalHandle,
  size: Size,
) {
  require counts_ahead(layout, before, resized, size, layout.groups.size),
    totals_trade(before, after, resized)
  require after.at(resized).size == size, size == 0 or after.at(resized).shelf() is :payload(_)
  claim every number, group in layout.groups {
    group.settled == after.settled_bytes(number)
      and group.settled + group.buffered == after.group_bytes(number)
  }
}

// Whether the blocks of the groups below `first` are where they were, but for the resized one.
spec fn leaves_others_below(
  before: Blocks,
  after: Blocks,
  resized: LocalHandle,
  first: Int,
) -> Bool {
  every other: LocalHandle {
    if other != resized and before.has(other) and before.at(other).group() < first {
      after.get(other) == before.get(other)
    }
  }
}
