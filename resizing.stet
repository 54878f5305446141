// The ways in which a block can get a new size, by the names and in the order that README.md gives
// them. None of them sets the bytes that are added.
//
// Where a `can_` function chooses a way, the claims check it against a `suits_` one of their own.

part of tightheap

// Cuts a block down within its size group, and treats the rest as a freed block's bytes.
fn TightHeap.shrink_in_place(edit self, local: LocalHandle, block: Block, size: Size) {
  spec handle = Handle(old @id, local)
  spec rebuilt_from = (old @layout).groups_spared(block.size, block.size - size)

  proved require @arena.blocks.get(local) == block,
    group_of(size) == block.group(),
    size < block.size
  claim @has_resized(old self, handle, size)
  claim if block.shelf() is :payload(_) and rebuilt_from < @layout.groups.size {
    @spares_groups_below(old self, rebuilt_from, handle)
  } else {
    @stays_put(old self, handle)
  }

  proof @arena.blocks.is_counted(local)
  @arena.resize(local, size)
  proof still_follows(old @arena, @arena, @layout.groups, local)
  prove totals_gain(old @arena.blocks, @arena.blocks, block.size, block.shelf(), size - block.size)
  give_back(edit @layout, edit @arena, block, block.size - size)
  proof others_are_spared(old self, self, local, rebuilt_from)
}

// Whether a block ends just where a buffer's next block would begin, and that has room. It can only
// be the buffer that the block is in or that follows its payload, as any other with room comes
// after a payload that isn't empty.
fn TightHeap.can_grow_in_place(self, block: Block, growth: Int) -> Bool {
  proved require block.shelf().group() < @layout.groups.size

  holder = @layout.groups[block.shelf().group()]
  block.offset + block.size == holder.next_offset() and growth <= holder.room()
}

fn TightHeap.grow_in_place(edit self, local: LocalHandle, block: Block, size: Size) {
  spec handle = Handle(old @id, local)

  proved require @can_resize(local, block, size), group_of(size) == block.group(), size > block.size
  proved require @can_grow_in_place(block, size - block.size)
  claim @has_resized(old self, handle, size) and @stays_put(old self, handle)

  proof lie_in_region(@layout)
  proof lie_apart_from(self, handle)
  @layout.extend(group_of(size), block.shelf(), size - block.size)
  @arena.resize(local, size)
  proof still_follows(old @arena, @arena, @layout.groups, local)
}

// Moves a block to where a new one would go, as if it had first been freed.
fn TightHeap.move_to_buffer(edit self, local: LocalHandle, block: Block, size: Size) {
  spec handle = Handle(old @id, local)

  proved require @can_resize(local, block, size)
  proved require @layout.suits_move_to_buffer(block.size, block.shelf(), size)
  claim @has_resized(old self, handle, size) and @rebuilds_nothing(old self, handle)
  claim @location(handle)?.buffered_in is not none

  proof @arena.blocks.is_counted(local)
  proof lie_in_region(@layout)
  (holder, offset) = @layout.move_to_buffer(block.size, block.shelf(), size)
  proof lie_in_region(@layout)
  @arena.move_resized(local, offset, size, :buffer(holder))
  proof others_are_spared(old self, self, local, @layout.groups.size)
}

// Crops a block as a free and an add would, where only the free rebuilds. The block first leaves
// for its buffer, which is before the rebuild, so that needn't take it along.
fn TightHeap.free_and_add_smaller(edit self, local: LocalHandle, block: Block, size: Size) {
  spec handle = Handle(old @id, local)
  spec rebuilt_from = (old @layout).rebuild_start(block.size)

  proved require @can_resize(local, block, size), size < block.size
  proved require @layout.needs_free_and_add(block.size, block.shelf(), size)
  claim @has_resized(old self, handle, size)
    and @has_freed_and_added(old self, rebuilt_from, handle)

  proof @arena.blocks.is_counted(local)
  proof lie_in_region(@layout)
  (rebuild, holder, offset) = @layout.free_and_add_smaller(block.size, block.shelf(), size)
  proof lie_in_region(@layout)
  @arena.move_resized(local, offset, size, :buffer(holder))

  // The block has arrived, so the totals agree, but for what the rebuild has yet to settle.
  proof crop_is_counted(old self, @layout.groups, @arena.blocks, local, size, rebuild.first)
  prove is_placed(@arena.blocks.at(local), @layout.groups)
  prove every other: LocalHandle {
    if other != local and @arena.blocks.has(other) {
      is_placed(@arena.blocks.at(other), old @layout.groups)
    }
  }

  spec arrived = @arena
  @arena.rebuild(@layout, rebuild, proof_only(old @layout))
  prove @arena.blocks.get(local) == arrived.blocks.get(local)
  proof rebuild_spares_others(old @arena, arrived, @arena, local, rebuild.first)
  proof others_are_spared(old self, self, local, rebuild.first)
  proof crop_is_free_and_add(old self, arrived, self, local, rebuild)
}

// Grows a block as a free and an add would, where only the add rebuilds. The block is before the
// rebuild, so it waits where it is until its new place is ready.
fn TightHeap.free_and_add_larger(edit self, local: LocalHandle, block: Block, size: Size) {
  spec handle = Handle(old @id, local)
  spec rebuilt_from = (old @layout).rebuild_start(size)

  proved require @can_resize(local, block, size), size > block.size
  proved require @layout.needs_free_and_add(block.size, block.shelf(), size)
  claim @has_resized(old self, handle, size)
    and @has_freed_and_added(old self, rebuilt_from, handle)

  proof @arena.blocks.is_counted(local)
  (rebuild, offset) = @layout.free_and_add_larger(block.size, block.shelf(), size)
  @arena.rebuild(@layout, rebuild, proof_only(old @layout))

  // The layout already counts the block at its new size, and the arena still has it as it was.
  prove @arena.blocks.get(local) == block
  prove counts_ahead(@layout, @arena.blocks, local, size, @layout.groups.size)
  proof lie_in_region(@layout)
  spec rebuilt = @arena.blocks
  @arena.move_resized(local, offset, size, :payload(group_of(size)))
  proof blocks_catch_up(@layout, rebuilt, @arena.blocks, local, size)
  proof others_are_spared(old self, self, local, rebuild.first)
}

// Puts a block last in its new group's payload, with one rebuild.
fn TightHeap.move_by_rebuild(edit self, local: LocalHandle, block: Block, size: Size) {
  spec handle = Handle(old @id, local)
  spec rebuilt_from = (old @layout).rebuild_start(deciding_size(block.size, size))

  proved require @can_resize(local, block, size), size != block.size
  claim @has_resized(old self, handle, size)
    and @spares_groups_below(old self, rebuilt_from, handle)

  proof @arena.blocks.is_counted(local)
  proof lie_in_region(@layout)
  proof lie_apart_from(self, handle)

  // The block sits out the rebuild as an empty one, and the bytes that it keeps go as cargo.
  @arena.relocate(local, @layout.groups[0].next_offset(), 0, :buffer(0))
  proof still_follows(old @arena, @arena, @layout.groups, local)
  prove block.size == 0 or is_vacant(@arena.blocks, block.offset, block.size)
  spec emptied = @arena

  new_group = group_of(size)
  proof groups_ascend(size, @layout.capacity)
  seam = @layout.groups[new_group].buffer_start()
  rebuild = @layout.move_by_rebuild(block.size, block.shelf(), size)
  proof lie_in_region(@layout)
  proof @arena.blocks.settled_are_in_group(new_group)
  prove counts_ahead(@layout, @arena.blocks, local, size, rebuild.first)
  cargo = Cargo {
    from: block.offset,
    to: @layout.groups[new_group].buffer_start() - size,
    size: min(block.size, size),
    shelf: block.shelf(),
    new_group,
    seam,
  }

  @arena.rebuild(
    @layout,
    rebuild,
    proof_only(old @layout),
    if cargo.size > 0 { cargo } else { none },
  )

  // The cargo has arrived, so the block can have its bytes back.
  prove @arena.blocks.get(local)?.size == 0
  prove counts_ahead(@layout, @arena.blocks, local, size, @layout.groups.size)
  proof rebuild_spares_others(old @arena, emptied, @arena, local, rebuild.first)
  spec rebuilt = @arena
  if size > 0 { @arena.relocate(local, cargo.to, size, :payload(new_group)) }
  proof still_follows(rebuilt, @arena, @layout.groups, local)
  proof blocks_catch_up(@layout, rebuilt.blocks, @arena.blocks, local, size)
  proof others_are_spared(old self, self, local, rebuild.first)
}

// Whether this is a handle's block, and the heap could hold it at this size.
spec fn TightHeap.can_resize(self, local: LocalHandle, block: Block, size: Size) -> Bool {
  @arena.blocks.get(local) == block and size - block.size <= @available_bytes()
}
