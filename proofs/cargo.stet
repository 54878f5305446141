// Terms and lemmas for a rebuild that takes cargo along.

part of arena

// Whether cargo comes from a rebuilt group's payload or buffer, and goes to room that's been left
// for it after all of its new group's blocks.
spec fn Plan.can_carry(self, cargo: Cargo, blocks: Blocks) -> Bool {
  source = @before.get(cargo.shelf.group()) else return false
  old_target = @before.get(cargo.new_group) else return false
  target = @after.get(cargo.new_group) else return false
  cargo.size > 0
    and max(@first, 1) <= min(cargo.shelf.group(), cargo.new_group)
    and cargo.seam == old_target.buffer_start()
    and target.start + blocks.group_bytes(cargo.new_group) <= cargo.to
    and target.start <= cargo.to
    and cargo.to + cargo.size <= target.buffer_start()
    and if cargo.shelf is :buffer(_) {
      source.buffer_start() <= cargo.from and cargo.from + cargo.size <= source.next_offset()
    } else {
      source.start <= cargo.from and cargo.from + cargo.size <= source.buffer_start()
    }
}

// Returns how much of what the buffers below `number` had handed out is cargo.
spec fn Plan.buffered_cargo(self, number: Int) -> Int {
  if @cargo is some(cargo) and cargo.shelf is :buffer(holder) and holder < number {
    cargo.size
  } else {
    0
  }
}

// Where a group starts in the old layout, once cargo has been put in order.
spec fn Plan.edge(self, number: Int, cargo: Cargo) -> Int {
  if cargo.shelf.group() < number <= cargo.new_group { return @read_to(number) - cargo.size }
  if cargo.new_group < number <= cargo.shelf.group() { return @read_to(number) + cargo.size }
  @read_to(number)
}

// Keeps an offset on the side of the cargo that a group's blocks are on.
spec fn Cargo.beside(self, number: Int, offset: Int) -> Int {
  if number <= @new_group { min(offset, @from) } else { max(offset, @from + @size) }
}

// The bounds on a payload's blocks, just before its holes are closed.
spec fn Plan.source_start(self, number: Int, cargo: Cargo?) -> Int {
  if cargo is some(kept) { kept.beside(number, @edge(number, kept)) } else { @read_to(number) }
}

spec fn Plan.source_end(self, number: Int, cargo: Cargo?) -> Int {
  if cargo is some(kept) {
    kept.beside(number, @edge(number + 1, kept))
  } else {
    @read_to(number + 1)
  }
}

// Those bounds ascend, and have the cargo just after its new group's.
proof fn sources_ascend(plan: Plan, blocks: Blocks, number: Int, cargo: Cargo?) {
  require groups_lie_apart(plan.before, plan.top), 0 <= number < plan.before.size
  require plan.slides(cargo, blocks)
  claim 0 <= plan.source_start(number, cargo) <= plan.source_end(number, cargo)
  claim plan.source_end(number, cargo) <= plan.source_start(number + 1, cargo) <= plan.top
}

// Whether this is none, or else the plan's cargo from a payload, wherever that is by now.
spec fn Plan.slides(self, cargo: Cargo?, blocks: Blocks) -> Bool {
  kept = cargo else return true
  planned = @cargo else return false
  @can_carry(planned, blocks)
    and kept == Cargo { ..planned, from: kept.from }
    and kept.shelf is :payload(_)
    and kept.from + kept.size <= @top
}

// Whether the buffered blocks are lifted, and the payloads' blocks and any cargo lie in the order
// that they'll end up in.
spec fn Plan.is_in_order(self, blocks: Blocks, cargo: Cargo?) -> Bool {
  every handle: LocalHandle {
    if blocks.has(handle) {
      block = blocks.at(handle)
      own = block.group()
      if own < @first {
        block.end() <= @base() and block.shelf().group() < @first
      } else if block.shelf() is :buffer(holder) {
        holder >= @first and block.offset >= @top
      } else {
        @source_start(own, cargo) <= block.offset and block.end() <= @source_end(own, cargo)
      }
    }
  }
}

spec fn Cargo.passes(self, block: Block) -> Bool {
  block.shelf() is :payload(_)
    and min(@shelf.group(), @new_group) <= block.group() <= max(@shelf.group(), @new_group)
    and min(@from, @seam) <= block.offset < max(@from + @size, @seam)
}

// Whether the blocks that cargo passes are wholly between it and its seam, and no others are there.
spec fn Cargo.has_clear_way(self, blocks: Blocks) -> Bool {
  (@seam <= @from or @from + @size <= @seam) and every handle: LocalHandle {
    if blocks.has(handle) {
      block = blocks.at(handle)
      if not @passes(block) {
        block.end() <= min(@from, @seam) or max(@from + @size, @seam) <= block.offset
      } else if @from < @seam {
        @from + @size <= block.offset and block.end() <= @seam
      } else {
        @seam <= block.offset and block.end() <= @from
      }
    }
  }
}

proof fn way_is_clear(plan: Plan, blocks: Blocks, cargo: Cargo) {
  require plan.leads(), groups_lie_apart(plan.before, plan.top)
  require plan.is_lifted(blocks), plan.can_carry(cargo, blocks)
  require cargo.shelf is :payload(_), is_vacant(blocks, cargo.from, cargo.size)
  claim cargo.has_clear_way(blocks)
  claim plan.base() <= min(cargo.from, cargo.seam)
    and max(cargo.from + cargo.size, cargo.seam) <= plan.top
}

// Whether all that has changed is that the passed blocks of the groups below `count` have made way.
spec fn Cargo.has_shifted(self, before: Blocks, after: Blocks, count: Int) -> Bool {
  only_moves(before, after)
    and (every group: GroupNumber { after.settled_bytes(group) == before.settled_bytes(group) })
    and every handle: LocalHandle {
      if before.has(handle) and @passes(before.at(handle)) and before.at(handle).group() < count {
        after.at(handle).offset == before.at(handle).offset + @displacement()
          and after.at(handle).shelf() is :payload(_)
      } else {
        after.get(handle) == before.get(handle)
      }
    }
}

// Making way doesn't change the blocks' order.
proof fn shifted_are_listed(cargo: Cargo, rosters: Rosters, before: Blocks, after: Blocks) {
  require all_listed(rosters, before), cargo.has_clear_way(before)
  require cargo.has_shifted(before, after, max_groups)
  claim all_listed(rosters, after)
}

// The swap takes each passed block's bytes to its new offset, and leaves the others' alone.
proof fn swap_keeps_bytes(
  cargo: Cargo,
  before: Blocks,
  old_region: [u8],
  after: Blocks,
  region: [u8],
) {
  low = min(cargo.from, cargo.seam)
  high = max(cargo.from + cargo.size, cargo.seam)
  middle = if cargo.from < cargo.seam { cargo.from + cargo.size } else { cargo.from }

  require cargo.has_clear_way(before), cargo.has_shifted(before, after, max_groups)
  require region.size == old_region.size, high <= region.size
  require every handle: LocalHandle {
    if before.has(handle) { before.at(handle).end() <= region.size }
  }

  require every at in 0..region.size { low <= at < high or region[at] == old_region[at] }
  require region[low..high] == old_region[middle..high] + old_region[low..middle]

  claim keeps_bytes(before, old_region, after, region)
  claim cargo.lies_at(
    if cargo.from < cargo.seam { high - cargo.size } else { low },
    old_region,
    region,
  )
}

proof fn destination_is_vacant(plan: Plan, blocks: Blocks, ends: Ends, cargo: Cargo) {
  require plan.is_settling(blocks, ends, plan.first), groups_lie_apart(plan.after, plan.top)
  require plan.has_room(blocks), plan.can_carry(cargo, blocks)
  claim is_vacant(blocks, cargo.to, cargo.size)
  claim plan.base() <= cargo.to and cargo.to + cargo.size <= plan.top

  prove every number in plan.first..plan.after.size {
    ends[number] <= plan.after[number].start + blocks.group_bytes(number)
  }
}

// Whether any cargo that had arrived is still there.
spec fn Plan.keeps_cargo(self, before: [u8], now: [u8]) -> Bool {
  cargo = @cargo else return true
  now.size == before.size and every at in 0..now.size {
    if cargo.to <= at < cargo.to + cargo.size { now[at] == before[at] }
  }
}
