// Lemmas about where a heap's blocks lie.

part of tightheap

proof fn lie_apart_from(heap: TightHeap, handle: Handle) {
  blocks = heap.arena.blocks

  require heap.bytes(handle) is not none

  claim every other: LocalHandle {
    if handle.within(heap.id) is some(one) and other != one and blocks.has(other) {
      blocks.at(other).end() <= blocks.at(one).offset
        or blocks.at(one).end() <= blocks.at(other).offset
    }
  } by {
    if handle.within(heap.id) is some(one) { pair_lies_apart(heap, one, other) }
  }
}

proof fn pair_lies_apart(heap: TightHeap, one: LocalHandle, other: LocalHandle) {
  blocks = heap.arena.blocks

  require one != other, blocks.has(one), blocks.has(other)

  claim blocks.at(other).end() <= blocks.at(one).offset
    or blocks.at(one).end() <= blocks.at(other).offset

  lie_in_region(heap.layout)
  heap.arena.shelf_mates_lie_apart(one, other)
}

// Whether the layout's totals are the blocks', except that it already counts one of them as settled
// at its new size. Until a rebuild is done, the groups from `first` up have yet to settle.
spec fn counts_ahead(
  layout: Layout,
  blocks: Blocks,
  resized: LocalHandle,
  size: Size,
  first: Int,
) -> Bool {
  block = blocks.get(resized) else return false
  every number, group in layout.groups {
    added = if number == group_of(size) { size } else { 0 }
    (number >= first
        or group.settled == blocks.settled_bytes(number) + added - block.settled_in(number))
      and group.settled + group.buffered
        == blocks.group_bytes(number) + added - block.size_in(number)
  }
}

// The totals agree again once that block has its new size.
proof fn blocks_catch_up(
  layout: Layout,
  before: Blocks,
  after: Blocks,
  resized: LocalHandle,
  size: Size,
) {
  require counts_ahead(layout, before, resized, size, layout.groups.size),
    totals_trade(before, after, resized)
  require after.at(resized).size == size, size == 0 or after.at(resized).shelf() is :payload(_)
  claim every number, group in layout.groups {
    group.settled == after.settled_bytes(number)
      and group.settled + group.buffered == after.group_bytes(number)
  }
}

// Whether every other block has the bytes that it had, and its place too if its group is below
// `first`, and no freed handle has come back.
spec fn spares_others(before: Arena, after: Arena, changed: LocalHandle, first: Int) -> Bool {
  every other: LocalHandle {
    (other == changed or after.bytes(other) == before.bytes(other))
      and (not before.blocks.has_freed(other) or after.blocks.has_freed(other))
      and if other != changed
          and before.blocks.has(other)
          and before.blocks.at(other).group() < first {
            after.blocks.get(other) == before.blocks.get(other)
          }
  }
}

// That's so after a change to one block, and then a rebuild from `first` up.
proof fn rebuild_spares_others(
  before: Arena,
  between: Arena,
  after: Arena,
  changed: LocalHandle,
  first: Int,
) {
  require only_changes(before.blocks, between.blocks, changed)
  require every other: LocalHandle {
    if other != changed { between.bytes(other) == before.bytes(other) }
  }

  require only_repacks_from(between, after, first)
  require every handle: LocalHandle { after.bytes(handle) == between.bytes(handle) }
  claim spares_others(before, after, changed, first)
}

// A caller then sees the same, through its own handles.
proof fn others_are_spared(before: TightHeap, after: TightHeap, changed: LocalHandle, first: Int) {
  handle = Handle(before.id, changed)

  require after.id == before.id, spares_others(before.arena, after.arena, changed, first)

  claim after.keeps_others(before, handle)
  claim every other: Handle {
    if before.location(other) is some(was) and was.group < first and other != handle {
      after.location(other) == was
    }
  }
}

// The totals agree once a cropped block is in a buffer, except that the groups from `first` up have
// yet to settle.
proof fn crop_is_counted(
  before: TightHeap,
  groups: [Group],
  blocks: Blocks,
  cropped: LocalHandle,
  size: Size,
  first: Int,
) {
  require before.arena.blocks.has(cropped), totals_trade(before.arena.blocks, blocks, cropped)

  (was, now) = (before.arena.blocks.at(cropped), blocks.at(cropped))

  require now.size == size, now.shelf() is :buffer(_), first <= was.group()
  require trades(before.layout.groups, groups, was.size, size)
  require every number in 0..first {
    groups[number].settled == before.layout.groups[number].settled
  }

  claim every number, group in groups {
    group.settled + group.buffered == blocks.group_bytes(number)
      and (number >= first or group.settled == blocks.settled_bytes(number))
  }
}

// A cropped block that has arrived in a buffer before the rebuild is left there, with its one move.
proof fn crop_is_free_and_add(
  before: TightHeap,
  arrived: Arena,
  after: TightHeap,
  cropped: LocalHandle,
  rebuild: Rebuild,
) {
  require after.id == before.id, before.arena.blocks.has(cropped), arrived.blocks.has(cropped)

  (was, now) = (before.arena.blocks.at(cropped), arrived.blocks.at(cropped))

  require now.size < was.size
  require now.shelf() is :buffer(holder) and now.group() <= holder < rebuild.first <= was.group()
  require arrived.counts.size == before.arena.counts.size
    and every number, counts in arrived.counts {
      counted = before.arena.counts[number]
      if number == now.group() {
        counts.has_one_more_move(counted, now.size)
      } else {
        counts == counted
      }
    }

  require rebuild.leads(before.layout.groups, after.layout.groups)
  require only_repacks_from(arrived, after.arena, rebuild.first)
  require every number in rebuild.first..after.arena.counts.size {
    after.arena.counts[number].rebuilds == arrived.counts[number].rebuilds + 1
  }

  require spares_others(before.arena, after.arena, cropped, rebuild.first)

  claim after.has_freed_and_added(before, rebuild.first, Handle(before.id, cropped))

  others_are_spared(before, after, cropped, rebuild.first)
}

// The blocks still follow the groups after one of them changes, if that one does.
proof fn still_follows(before: Arena, after: Arena, groups: [Group], changed: LocalHandle) {
  require before.follows(groups), only_changes(before.blocks, after.blocks, changed)
  require if after.blocks.has(changed) { is_placed(after.blocks.at(changed), groups) }
  claim after.follows(groups)
}

// What a resize has moved doesn't depend on the region's bytes.
proof fn filling_moves_nothing(
  before: TightHeap,
  unfilled: TightHeap,
  after: TightHeap,
  resized: Handle,
  size: Size,
) {
  require unfilled.moves_no_more(before, resized, size)
  require after.id == unfilled.id, identical(after.layout, unfilled.layout)
  require identical(after.arena.blocks, unfilled.arena.blocks),
    after.arena.counts == unfilled.arena.counts
  claim after.moves_no_more(before, resized, size)
}
