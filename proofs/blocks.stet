// Lemmas about the totals of the blocks' sizes.

part of blocks

pub proof fn Blocks.settled_are_in_group(self, group: Int) {
  claim 0 <= @settled_bytes(group) <= @group_bytes(group)
}

// A live block counts toward its group's settled bytes, or else toward the rest.
pub proof fn Blocks.is_counted(self, handle: LocalHandle) {
  require @has(handle)

  block = @at(handle)
  settled = @settled_bytes(block.group())
  claim block.size
    <= if block.shelf() is :payload(_) { settled } else { @group_bytes(block.group()) - settled }
}

pub proof fn Blocks.all_are_settled(self, group: Int) {
  require every handle: LocalHandle {
    if @has(handle) and @at(handle).group() == group { @at(handle).shelf() is :payload(_) }
  }

  claim @settled_bytes(group) == @group_bytes(group)

  prove every index, slot in @slots {
    if slot.is_live() { slot.settled_in(group) == slot.size_in(group) }
  } by {
    prove @has(LocalHandle { index: u32(index), generation: slot.generation })
  }
}

pub proof fn Blocks.none_are_live(self) {
  require every handle: LocalHandle { not @has(handle) }
  claim @is_empty()

  prove every index, slot in @slots { not slot.is_live() } by {
    prove not @has(LocalHandle { index: u32(index), generation: slot.generation })
  }
}

// Different blocks of one payload add up to no more than its settled bytes.
pub proof fn Blocks.settled_are_counted(self, handles: [LocalHandle], group: Int) {
  require every handle in handles {
    if @has(handle) {
      @at(handle).group() == group and @at(handle).shelf() is :payload(_)
    }
  }

  require every later in 0..handles.size {
    every earlier in 0..later {
      not @has(handles[later]) or handles[earlier] != handles[later]
    }
  }

  claim handles.sum(handle => @size_of(handle)) <= @settled_bytes(group)

  shares = @slots.map(slot => slot.settled_in(group))
  picked_are_counted(self, handles, shares)
}

// Each step takes one handle's share out of the list, so that it can't be counted again.
proof fn picked_are_counted(blocks: Blocks, handles: [LocalHandle], shares: [Int]) {
  require shares.size == blocks.slots.size, every share in shares { share >= 0 }
  require every handle in handles {
    not blocks.has(handle) or shares[handle.index] == blocks.size_of(handle)
  }

  require every later in 0..handles.size {
    every earlier in 0..later {
      not blocks.has(handles[later]) or handles[earlier] != handles[later]
    }
  }

  claim handles.sum(handle => blocks.size_of(handle)) <= shares.sum()
  decreases handles.size

  if handles.last() is some(last) {
    rest = if blocks.has(last) { shares.with_item_at(last.index, 0) } else { shares }
    picked_are_counted(blocks, handles[..handles.size - 1], rest)
  }
}
