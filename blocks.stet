// The table that leads from a stable handle to wherever its block is now.

must only panic explicitly

part proofs/blocks

import ./layout { GroupNumber, Shelf, group_of, max_groups }

// Names a block for as long as it's live. Nothing ties it to one table, so it never leaves its heap
// except inside a caller's Handle. It's all that the heap stores, so a heap's id costs no
// bookkeeping for each block.
pub type LocalHandle { pub readonly index: u32, generation: u32 }
  claim @generation % 2 == 0 or @generation == last_generation

LocalHandle is Equal

// Returns a handle that never finds a block, as if it had always been freed.
pub fn LocalHandle.blank() -> LocalHandle { LocalHandle { index: 0, generation: last_generation } }

pub type Block {
  pub readonly offset: Size,
  pub readonly size: Size,

  // Its shelf is kept in two bytes, as a buffer's number, or none for its own group's payload.
  packed_shelf: u8?,

  // This is even while the block is live, and odd while its slot is vacant.
  generation: u32,
}

pub fn Block.shelf(self) -> Shelf {
  if @packed_shelf is some(holder) { :buffer(holder) } else { :payload(group_of(@size)) }
}

fn pack(shelf: Shelf) -> u8? {
  proved require 0 <= shelf.group() < max_groups

  if shelf is :buffer(holder) { u8(holder) } else { none }
}

fn Block.is_live(self) -> Bool { @generation % 2 == 0 }

// A slot that gets here is never used again, since starting over would revive its old handles.
const last_generation: u32 = 0xffff_ffff

pub type Blocks { slots: List<Block> = [], vacant: List<u32> = [], pub readonly count: Size = 0 }
  claim @slots.size <= 1 << 32 and @count == @slots.count(slot => slot.is_live())

  // No slot is lost: each is live, vacant or retired.
  claim @count + @vacant.size + retired_among(@slots) == @slots.size
  claim every index in @vacant {
    index < @slots.size
      and not @slots[index].is_live()
      and @slots[index].generation < last_generation
  }
  claim every later in 0..@vacant.size {
    every earlier in 0..later { @vacant[earlier] != @vacant[later] }
  }

pub fn Blocks.new() -> Blocks {
  claim result.is_new()

  Blocks {}
}

pub fn Blocks.get(self, handle: LocalHandle) -> Block? {
  block = try @slots.get(handle.index)
  if block.generation == handle.generation and block.is_live() { block } else { none }
}

pub fn Blocks.has(self, handle: LocalHandle) -> Bool { @get(handle) is not none }

// Starts loading a block's entry, for a loop that will soon reach it.
pub fn Blocks.prefetch(self, handle: LocalHandle) { @slots.prefetch(handle.index) }

// Whether all 2^32 slots are taken.
pub fn Blocks.is_full(self) -> Bool {
  claim result == (@count + @retired_count() == 1 << 32)

  @vacant.is_empty() and @slots.size > u32.max_value()
}

// Adds a block, under a handle that has never been given out before.
pub fn Blocks.add(edit self, offset: Size, size: Size, shelf: Shelf) -> LocalHandle {
  require not @is_full()
  proved require shelf.can_hold(size, max_groups)
  claim never panics
  claim not (old self).has(result) and not (old self).has_freed(result)
  claim @get(result) is some(block)
    and block.offset == offset
    and block.size == size
    and block.shelf() == shelf
  claim only_changes(old self, self, result) and @count == old @count + 1
  claim totals_gain(old self, self, size, shelf, size)

  @count += 1
  if @vacant.pop() is some(index) {
    generation = @slots[index].generation + 1
    @slots[index] = Block { offset, size, packed_shelf: pack(shelf), generation }
    return LocalHandle { index, generation }
  }

  @slots.push(Block { offset, size, packed_shelf: pack(shelf), generation: 0 })
  LocalHandle { index: u32(@slots.size - 1), generation: 0 }
}

// Notes that a live block is now further up or down its shelf.
pub fn Blocks.slide(edit self, handle: LocalHandle, offset: Size) {
  proved require @has(handle)
  claim never panics
  claim @has(handle) and @at(handle).offset == offset
  claim @at(handle).shelf() == (old self).at(handle).shelf()
  claim only_changes(old self, self, handle) and only_moves(old self, self)
  claim every group: GroupNumber { @settled_bytes(group) == (old self).settled_bytes(group) }

  @slots[handle.index].offset = offset
}

// Notes that a live block is now somewhere else, on any shelf.
pub fn Blocks.move(edit self, handle: LocalHandle, offset: Size, shelf: Shelf) {
  proved require @has(handle), shelf.can_hold(@at(handle).size, max_groups)
  claim never panics
  claim @has(handle) and @at(handle).offset == offset and @at(handle).shelf() == shelf
  claim only_changes(old self, self, handle) and only_moves(old self, self)
  claim every group: GroupNumber {
    @settled_bytes(group)
      == (old self).settled_bytes(group)
        - (old self).at(handle).settled_in(group)
        + @at(handle).settled_in(group)
  }

  edit block = @slots[handle.index]
  block.offset = offset
  block.packed_shelf = pack(shelf)
}

// Notes that a live block now has another size.
pub fn Blocks.resize(edit self, handle: LocalHandle, size: Size) {
  spec was = (old self).at(handle)

  proved require @has(handle)
  claim never panics
  claim @has(handle) and @at(handle).size == size
  claim @at(handle).offset == was.offset and @at(handle).packed_shelf == was.packed_shelf
  claim only_changes(old self, self, handle) and @count == old @count
  claim totals_trade(old self, self, handle)

  @slots[handle.index].size = size
}

// Returns the block as it was, or none if the handle finds nothing.
pub fn Blocks.remove(edit self, handle: LocalHandle) -> Block? {
  claim never panics
  claim result == (old self).get(handle)
  claim if result is none {
    identical(self, old self)
  } else {
    @has_freed(handle) and @count == old @count - 1
  }

  claim only_changes(old self, self, handle)
  claim if result is some(block) {
    totals_gain(old self, self, block.size, block.shelf(), -block.size)
  }

  removed = try @get(handle)
  @slots[handle.index].generation += 1
  if @slots[handle.index].generation < last_generation { @vacant.push(handle.index) }
  @count -= 1
  removed
}

pub spec fn Block.end(self) -> Int { @offset + @size }
pub spec fn Block.group(self) -> Int { group_of(@size) }

pub spec fn Block.is_inside(self, region_size: Int, group_count: Int) -> Bool {
  @end() <= region_size and @shelf().can_hold(@size, group_count)
}

// Returns how many slots are past use, since each has held 2^31 blocks.
pub spec fn Blocks.retired_count(self) -> Int { retired_among(@slots) }

spec fn retired_among(slots: [Block]) -> Int {
  slots.count(slot => slot.generation == (1 << 32) - 1)
}

// Whether a handle is blank, or its slot has moved on to a later generation, so that it finds
// nothing.
pub spec fn Blocks.has_freed(self, handle: LocalHandle) -> Bool {
  handle.generation == last_generation
    or (handle.index < @slots.size and handle.generation < @slots[handle.index].generation)
}

// Whether every other handle finds what it did, and all that had been freed still are.
pub spec fn only_changes(before: Blocks, after: Blocks, changed: LocalHandle) -> Bool {
  every handle: LocalHandle {
    (handle == changed or after.get(handle) == before.get(handle))
      and (not before.has_freed(handle) or after.has_freed(handle))
  }
}

// Whether each handle finds what it did or else has been freed, and all that had been still are.
pub spec fn only_frees(before: Blocks, after: Blocks) -> Bool {
  every handle: LocalHandle {
    (after.get(handle) == before.get(handle) or after.has_freed(handle))
      and (not before.has_freed(handle) or after.has_freed(handle))
  }
}

// Whether no handle finds a block, and every total is 0.
pub spec fn Blocks.is_empty(self) -> Bool {
  @count == 0
    and @live_bytes() == 0
    and (every group: GroupNumber { @group_bytes(group) == 0 and @settled_bytes(group) == 0 })
    and every handle: LocalHandle { not @has(handle) }
}

pub spec fn Blocks.is_new(self) -> Bool { @slots.is_empty() }

// Returns a live block.
pub spec fn Blocks.at(self, handle: LocalHandle) -> Block {
  require @has(handle)

  @slots[handle.index]
}

pub spec fn Blocks.size_of(self, handle: LocalHandle) -> Int {
  if @has(handle) { @at(handle).size } else { 0 }
}

// Whether the same handles are live or freed as before, and their blocks are of the same sizes.
pub spec fn only_moves(before: Blocks, after: Blocks) -> Bool {
  after.count == before.count
    and after.is_full() == before.is_full()
    and after.live_bytes() == before.live_bytes()
    and (every group: GroupNumber { after.group_bytes(group) == before.group_bytes(group) })
    and every handle: LocalHandle {
      after.has(handle) == before.has(handle)
        and after.has_freed(handle) == before.has_freed(handle)
        and (not before.has(handle) or after.at(handle).size == before.at(handle).size)
    }
}

// The total size of the live blocks, of those of one size group, and of those in its payload.
pub spec fn Blocks.live_bytes(self) -> Int { @slots.sum(slot => slot.live_size()) }
pub spec fn Blocks.group_bytes(self, group: Int) -> Int { @slots.sum(slot => slot.size_in(group)) }

pub spec fn Blocks.settled_bytes(self, group: Int) -> Int {
  @slots.sum(slot => slot.settled_in(group))
}

spec fn Block.live_size(self) -> Int {
  if @is_live() { @size } else { 0 }
}

pub spec fn Block.size_in(self, group: Int) -> Int {
  if group_of(@size) == group { @live_size() } else { 0 }
}

pub spec fn Block.settled_in(self, group: Int) -> Int {
  if @shelf() is :payload(_) { @size_in(group) } else { 0 }
}

// Whether `gain` has been added to just those totals that count a block like this one.
pub spec fn totals_gain(
  before: Blocks,
  after: Blocks,
  size: Size,
  shelf: Shelf,
  gain: Int,
) -> Bool {
  after.live_bytes() == before.live_bytes() + gain and every group: GroupNumber {
    after.group_bytes(group)
        == before.group_bytes(group) + (if group == group_of(size) { gain } else { 0 })
      and after.settled_bytes(group)
        == before.settled_bytes(group)
          + (if group == group_of(size) and shelf is :payload(_) { gain } else { 0 })
  }
}

// Whether the totals count one live block as it is now, in place of what it was.
pub spec fn totals_trade(before: Blocks, after: Blocks, handle: LocalHandle) -> Bool {
  if not (before.has(handle) and after.has(handle)) { return false }
  was = before.at(handle)
  now = after.at(handle)
  after.live_bytes() == before.live_bytes() - was.size + now.size and every group: GroupNumber {
    after.group_bytes(group) == before.group_bytes(group) - was.size_in(group) + now.size_in(group)
      and after.settled_bytes(group)
        == before.settled_bytes(group) - was.settled_in(group) + now.settled_in(group)
  }
}
