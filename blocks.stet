// The table that leads from a stable handle to wherever its block is now.

// Names a block for as long as it's live. Nothing ties it to one heap, so use it only with the heap
// that it came from.
pub type Handle { index: u32, generation: u32 }

Handle is Equal

pub type Block {
  pub readonly offset: Size,
  pub readonly size: Size,

  // The group whose buffer holds the block, or none if it's in its own group's payload.
  pub readonly buffered_in: u8?,

  // This is even while the block is live, and odd while its slot is vacant.
  generation: u32,
}

// A slot that gets here is never used again, since starting over would revive its old handles.
const last_generation: u32 = 0xffff_ffff

pub type Blocks { slots: List<Block> = [], vacant: List<u32> = [], pub readonly count: Size = 0 }

pub fn Blocks.new() -> Blocks { Blocks {} }

pub fn Blocks.get(self, handle: Handle) -> Block? {
  block = try @slots.get(handle.index)
  if block.generation == handle.generation { block } else { none }
}

pub fn Blocks.has(self, handle: Handle) -> Bool { @get(handle) is not none }

// Starts loading a block's entry, for a loop that will soon reach it.
pub fn Blocks.prefetch(self, handle: Handle) { @slots.prefetch(handle.index) }

// Whether all 2^32 slots are taken.
pub fn Blocks.is_full(self) -> Bool { @vacant.is_empty() and @slots.size > u32.max_value() }

pub fn Blocks.add(edit self, offset: Size, size: Size, buffered_in: u8?) -> Handle {
  require not @is_full()

  @count += 1
  if @vacant.pop() is some(index) {
    generation = @slots[index].generation + 1
    @slots[index] = Block { offset, size, buffered_in, generation }
    return Handle { index, generation }
  }

  @slots.push(Block { offset, size, buffered_in, generation: 0 })
  Handle { index: u32(@slots.size - 1), generation: 0 }
}

// Notes that a live block is now somewhere else.
pub fn Blocks.move(edit self, handle: Handle, offset: Size, buffered_in: u8?) {
  edit block = @slots[handle.index]
  block.offset = offset
  block.buffered_in = buffered_in
}

// Returns the block as it was, or none if the handle finds nothing.
pub fn Blocks.remove(edit self, handle: Handle) -> Block? {
  removed = try @get(handle)
  @slots[handle.index].generation += 1
  if @slots[handle.index].generation < last_generation { @vacant.push(handle.index) }
  @count -= 1
  removed
}
