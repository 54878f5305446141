// The ways in which a block can get a new size. None of them sets the bytes that are added.

part of tightheap

// Cuts a block down within its size group, and treats the rest as a freed block's bytes.
fn TightHeap.shrink_in_place(edit self, local: LocalHandle, block: Block, size: Size) {
  cut = block.size - size
  @arena.resize(local, size)
  if block.buffered_in is not none {
    @layout.remove_buffered(size, cut)
    return
  }

  old_span = @layout.span()
  if @layout.remove_settled(size, cut) is some(first) {
    @arena.rebuild(
      @layout.groups,
      first,
      max(old_span, @layout.span()),
      proof_only(old @layout.groups),
    )
  }
}

// Whether a block ends just where a buffer's next block would begin, and that has room. It can only
// be the buffer that the block is in or that follows its payload, as any other with room comes
// after a payload that isn't empty.
fn TightHeap.can_grow_in_place(self, block: Block, growth: Int) -> Bool {
  holder = @layout.groups[block.holder()]
  block.offset + block.size == holder.next_offset() and growth <= holder.room()
}

fn TightHeap.grow_in_place(edit self, local: LocalHandle, block: Block, size: Size) {
  @layout.extend(size, block.buffered_in is not none, block.holder(), size - block.size)
  @arena.resize(local, size)
}

// Moves a block to where a new one would go, as if it had first been freed.
fn TightHeap.move_to_buffer(edit self, local: LocalHandle, block: Block, size: Size) {
  (holder, offset) = @layout.rebuffer(block.size, block.buffered_in is not none, size)
  kept = min(block.size, size)
  if kept > 0 { @arena.copy_kept(block.offset, offset, kept, group_of(size)) }
  @arena.relocate(local, offset, size, u8(holder))
}

// Puts a block last in its new group's payload, with one rebuild.
fn TightHeap.move_by_rebuild(edit self, local: LocalHandle, block: Block, size: Size) {
  // The block sits out the rebuild as an empty one, and the bytes that it keeps go as cargo.
  @arena.relocate(local, @layout.groups[0].next_offset(), 0, 0)

  new_group = group_of(size)
  old_span = @layout.span()
  seam = @layout.groups[new_group].buffer_start()
  was_buffered = block.buffered_in is not none
  first = @layout.replace(block.size, was_buffered, size)
  cargo = Cargo {
    from: block.offset,
    to: @layout.groups[new_group].buffer_start() - size,
    size: min(block.size, size),
    holder: block.holder(),
    was_buffered,
    new_group,
    seam,
  }

  @arena.rebuild(
    @layout.groups,
    first,
    max(old_span, @layout.span()),
    proof_only(old @layout.groups),
    if cargo.size > 0 { cargo } else { none },
  )
  if size > 0 { @arena.relocate(local, cargo.to, size, none) }
}
