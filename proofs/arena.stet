// Lemmas about the rosters, and terms for the stages of a rebuild.

part of arena

// A roster still lists its shelf when a block is removed, whether or not it drops the freed
// handles.
proof fn live_ones_are_listed(
  handles: [LocalHandle],
  before: Blocks,
  after: Blocks,
  shelf: Shelf,
  removed: LocalHandle,
) {
  require lists(handles, before, shelf),
    only_changes(before, after, removed),
    after.has_freed(removed)
  claim lists(handles, after, shelf)
  claim lists(handles.filter(handle => after.has(handle)), after, shelf)

  live_ones_ascend(handles, after)
}

// Moving one block to the end of a shelf leaves all the rosters right.
proof fn relocated_is_listed(
  old_handles: [LocalHandle],
  handles: [LocalHandle],
  before: Blocks,
  after: Blocks,
  shelf: Shelf,
  moved: LocalHandle,
) {
  require lists(old_handles, before, shelf), only_changes(before, after, moved)
  require before.has(moved), after.has(moved), ascend(handles, before), not handles.has(moved)
  require every other in handles { old_handles.has(other) or other == LocalHandle.blank() }
  require every other in old_handles {
    other == moved or not before.has(other) or handles.has(other)
  }

  require if is_on(moved, after, shelf) { is_last(moved, before, shelf, after.at(moved).offset) }
  claim lists(if is_on(moved, after, shelf) { handles + [moved] } else { handles }, after, shelf)
}

// What a rebuild has to do: take the groups from `first` up from one layout to another, with the
// buffered blocks waiting from `top` up, and bring any cargo to its place.
spec data Plan {
  before: List<Group>,
  after: List<Group>,
  first: GroupNumber,
  old_span: Size,
  top: Size,
  cargo: Cargo?,
}

spec fn Plan.suits(self, arena: Arena) -> Bool {
  @leads()
    and groups_lie_apart(@before, @top)
    and groups_lie_apart(@after, @top)
    and @after.size == arena.counts.size
    and @top + filled_between(@before, @first, @before.size) <= arena.region.size
    and @has_room(arena.blocks)
    and if @cargo is some(cargo) { @can_carry(cargo, arena.blocks) }
}

spec fn Plan.leads(self) -> Bool {
  Rebuild { first: @first, old_span: @old_span }.leads(@before, @after)
}

// Before the first stage, each block is where the old layout has it. A resized one may have gone
// ahead to an earlier group of the new layout.
spec fn Plan.is_ready(self, blocks: Blocks) -> Bool {
  every handle: LocalHandle {
    if blocks.has(handle) {
      block = blocks.at(handle)
      is_placed(block, @before) or (block.shelf().group() < @first and is_placed(block, @after))
    }
  }
}

// Where the rebuilt groups begin.
spec fn Plan.base(self) -> Int {
  if @first < @after.size { @after[@first].start } else { 0 }
}

// Where the groups below `number` end, in the old layout and in the new one.
spec fn Plan.read_to(self, number: Int) -> Int {
  if 0 <= number < @before.size { @before[number].start } else { @top }
}

spec fn Plan.written_to(self, number: Int) -> Int {
  if 0 <= number < @after.size { @after[number].start } else { @top }
}

// What no stage may change.
spec fn Plan.is_kept(self, before: Arena, after: Arena) -> Bool {
  only_repacks_from(before, after, @first)
    and spares_counts(before.counts, after.counts, @first)
    and @base() <= after.region.size
    and after.region[..@base()] == before.region[..@base()]
}

spec fn spares_counts(before: [Counts], after: [Counts], first: Int) -> Bool {
  after.size == before.size and every number in 0..after.size {
    after[number].rebuilds == before[number].rebuilds
      and (number >= first or after[number] == before[number])
  }
}

// After the first stage, the rebuilt groups' buffered blocks are above both layouts.
spec fn Plan.is_lifted(self, blocks: Blocks) -> Bool {
  every handle: LocalHandle {
    if blocks.has(handle) {
      block = blocks.at(handle)
      if block.group() < @first {
        block.end() <= @base() and block.shelf().group() < @first
      } else if block.shelf() is :buffer(holder) {
        holder >= @first and block.offset >= @top
      } else {
        is_placed(block, @before)
      }
    }
  }
}

// In the last stage, only the buffers from `waiting` up still have lifted blocks, and each
// payload's blocks lie in its new place, up to its item in `ends`.
spec fn Plan.is_settling(self, blocks: Blocks, ends: Ends, waiting: Int) -> Bool {
  @after.size <= max_groups
    and (every number in @first..@after.size {
      @after[number].start <= ends[number] <= @after[number].start + blocks.settled_bytes(number)
    })
    and every handle: LocalHandle {
      if blocks.has(handle) {
        block = blocks.at(handle)
        own = block.group()
        if own < @first {
          block.end() <= @base() and block.shelf().group() < @first
        } else if block.shelf() is :buffer(holder) {
          holder >= waiting and block.offset >= @top
        } else {
          own < @after.size and @after[own].start <= block.offset and block.end() <= ends[own]
        }
      }
    }
}

// After the last stage, the rebuilt groups' blocks are all packed in their payloads, and each of
// those groups has counted one rebuild.
spec fn Plan.is_done(self, before: Arena, after: Arena) -> Bool {
  only_repacks_from(before, after, @first)
    and @base() <= after.region.size
    and after.region[..@base()] == before.region[..@base()]
    and (if @cargo is some(kept) { kept.lies_at(kept.to, before.region, after.region) })
    and (every number in @first..after.counts.size {
      after.counts[number].rebuilds == before.counts[number].rebuilds + 1
        and after.blocks.settled_bytes(number) == after.blocks.group_bytes(number)
    })
    and every handle: LocalHandle {
      if after.blocks.has(handle) and after.blocks.at(handle).group() >= @first {
        block = after.blocks.at(handle)
        @after.get(block.group()) is some(group)
          and block.shelf() is :payload(_)
          and group.start <= block.offset
          and block.end() <= group.start + after.blocks.group_bytes(block.group())
      }
    }
}

spec fn listed_on(shelf: Shelf, rosters: Rosters) -> [LocalHandle] {
  match shelf {
    :payload(number) => if 0 <= number < rosters.payloads.size {
      rosters.payloads[number].handles
    } else {
      []
    }
    :buffer(number) => if 0 <= number < rosters.buffers.size {
      rosters.buffers[number].handles
    } else {
      []
    }
  }
}

// Packing one shelf leaves all the rosters right.
proof fn still_listed(
  old_rosters: Rosters,
  before: Blocks,
  rosters: Rosters,
  after: Blocks,
  packed: Shelf,
) {
  require all_listed(old_rosters, before), only_moves(before, after)
  require rosters.payloads.size == old_rosters.payloads.size,
    rosters.buffers.size == old_rosters.buffers.size
  require every number in 0..rosters.payloads.size {
    packed == :payload(number) or rosters.payloads[number] == old_rosters.payloads[number]
  }

  require every number in 0..rosters.buffers.size {
    packed == :buffer(number) or rosters.buffers[number] == old_rosters.buffers[number]
  }

  require listed_on(packed, rosters)
    == listed_on(packed, old_rosters).filter(handle => before.has(handle))
  require ascend(listed_on(packed, rosters), after)
  require every handle: LocalHandle {
    if before.has(handle) {
      if is_on(handle, before, packed) {
        is_on(handle, after, packed)
      } else {
        after.at(handle) == before.at(handle)
      }
    }
  }

  claim all_listed(rosters, after)
}

// Whether the rosters are right, with `rest` in place of that of the buffer that's being emptied.
spec fn all_listed_with(
  rosters: Rosters,
  blocks: Blocks,
  holder: Int,
  rest: [LocalHandle],
) -> Bool {
  (every number in 0..rosters.payloads.size {
    lists(rosters.payloads[number].handles, blocks, :payload(number))
  })
    and lists(rest, blocks, :buffer(holder))
    and every number in 0..rosters.buffers.size {
      number == holder or lists(rosters.buffers[number].handles, blocks, :buffer(number))
    }
}

// They stay right when the first of the rest moves to the end of its payload.
proof fn moved_is_listed(
  old_rosters: Rosters,
  before: Blocks,
  rosters: Rosters,
  after: Blocks,
  holder: Int,
  rest: [LocalHandle],
) {
  require all_listed_with(old_rosters, before, holder, rest),
    rest.size > 0,
    rosters.buffers == old_rosters.buffers

  moved = rest[0]

  require before.has(moved), only_moves(before, after), only_changes(before, after, moved)

  own = before.at(moved).group()

  require is_on(moved, after, :payload(own)), rosters.payloads.size == old_rosters.payloads.size
  require every other: LocalHandle {
    if is_on(other, before, :payload(own)) { before.at(other).end() <= after.at(moved).offset }
  }

  require every number in 0..rosters.payloads.size {
    rosters.payloads[number].handles
      == if number == own {
        old_rosters.payloads[number].handles + [moved]
      } else {
        old_rosters.payloads[number].handles
      }
  }

  claim all_listed_with(rosters, after, holder, rest[1..])
}

// The end of a lifted block's payload has room for it, and no block is there.
proof fn has_free_place(plan: Plan, blocks: Blocks, ends: Ends, holder: Int, lifted: LocalHandle) {
  require plan.is_settling(blocks, ends, holder), is_on(lifted, blocks, :buffer(holder))
  require plan.first <= holder, groups_lie_apart(plan.after, plan.top), plan.has_room(blocks)

  block = blocks.at(lifted)
  own = block.group()

  require own < plan.after.size
  require if plan.cargo is some(cargo) { plan.can_carry(cargo, blocks) }

  claim if plan.cargo is some(cargo) {
    ends[own] + block.size <= cargo.to or cargo.to + cargo.size <= ends[own]
  }

  claim own >= plan.first and plan.base() <= ends[own] and ends[own] + block.size <= plan.top
  claim every other: LocalHandle {
    if blocks.has(other) {
      blocks.at(other).end() <= ends[own] or blocks.at(other).offset >= ends[own] + block.size
    }
  }

  blocks.is_counted(lifted)
  prove every number in plan.first..plan.after.size {
    ends[number] <= plan.after[number].buffer_start()
  } by {
    blocks.settled_are_in_group(number)
  }
}

proof fn still_settling(
  plan: Plan,
  before: Blocks,
  old_ends: Ends,
  after: Blocks,
  ends: Ends,
  holder: Int,
  moved: LocalHandle,
) {
  require plan.is_settling(before, old_ends, holder), is_on(moved, before, :buffer(holder))
  require only_moves(before, after), only_changes(before, after, moved)

  block = before.at(moved)
  own = block.group()

  require plan.first <= own < plan.after.size
  require after.at(moved).offset == old_ends[own], after.at(moved).shelf() is :payload(_)
  require every number: GroupNumber {
    gain = if number == own { block.size } else { 0 }
    ends[number] == old_ends[number] + gain
      and after.settled_bytes(number) == before.settled_bytes(number) + gain
  }

  claim plan.is_settling(after, ends, holder)
}

// Copying a block to a place that no block has keeps the bytes that they all had at the start.
proof fn copy_keeps_bytes(
  original: Blocks,
  original_region: [u8],
  before: Blocks,
  old_region: [u8],
  after: Blocks,
  region: [u8],
  moved: LocalHandle,
) {
  require keeps_bytes(original, original_region, before, old_region)
  require before.has(moved), only_moves(before, after), only_changes(before, after, moved)

  was = before.at(moved)
  now = after.at(moved)

  require every other: LocalHandle {
    if before.has(other) {
      before.at(other).end() <= now.offset or before.at(other).offset >= now.end()
    }
  }

  require region.size == old_region.size, was.end() <= region.size, now.end() <= region.size
  require region[now.offset..now.end()] == old_region[was.offset..was.end()]
  require every at in 0..region.size {
    now.offset <= at < now.end() or region[at] == old_region[at]
  }

  claim keeps_bytes(original, original_region, after, region)
}

// Whether each new payload is large enough for all of its group's blocks.
spec fn Plan.has_room(self, blocks: Blocks) -> Bool {
  every number in @first..@after.size { blocks.group_bytes(number) <= @after[number].payload_size }
}

pub proof fn Arena.shelf_mates_lie_apart(self, one: LocalHandle, other: LocalHandle) {
  require one != other, @blocks.has(one), @blocks.has(other)

  block = @blocks.at(one)
  shelf = block.shelf()
  claim if is_on(other, @blocks, shelf) {
    block.end() <= @blocks.at(other).offset or @blocks.at(other).end() <= block.offset
  }

  prove lists(listed_on(shelf, @rosters), @blocks, shelf)
}
