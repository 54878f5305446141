// Holds the region and its blocks, and moves them to wherever the layout says.

must only panic explicitly

part cargo, proofs/arena, proofs/cargo

import ./blocks {
  Block, Blocks, LocalHandle, only_changes, only_frees, only_moves, totals_gain, totals_trade,
}
import ./counts { Counts }
import ./layout {
  Group, GroupNumber, Layout, Rebuild, Shelf, filled_between, filled_grows, group_of,
  groups_lie_apart, lifted_blocks_fit, max_groups,
}
import ./roster {
  Positions, Roster, Rosters, Stretch, ascend, is_planned, lie_within, live_ones_ascend, total_fits,
  total_fits_around, total_size,
}
import ./slide {
  Run, add_run, are_in_order, carries, end_by, land_from, parts_arrive, slide, swap_parts,
}

// Where each payload's blocks end so far in a rebuild, by group number.
type Ends = [Size; max_groups]

pub type Arena {
  pub readonly region: List<u8>,
  pub readonly blocks: Blocks,
  positions: Positions = [],
  rosters: Rosters,

  // This has an item for each size group.
  pub readonly counts: List<Counts>,
}
  claim @rosters.payloads.size == @counts.size
    and @rosters.buffers.size == @counts.size
    and @counts.size <= max_groups
  claim every handle: LocalHandle {
    if @blocks.has(handle) { @blocks.at(handle).is_inside(@region.size, @counts.size) }
  }

  // Each payload's and buffer's roster lists just its own blocks, in order.
  claim all_listed(@rosters, @blocks)

pub fn Arena.new(region_size: Size, group_count: Size) -> Arena {
  proved require group_count <= max_groups
  claim result.region.size == region_size and result.counts.size == group_count
  claim result.blocks.is_new()

  Arena {
    region: List.filled(region_size, u8(0)),
    blocks: Blocks(),
    rosters: Rosters {
      payloads: List.filled(group_count, Roster()),
      buffers: List.filled(group_count, Roster()),
    },
    counts: List.filled(group_count, Counts {}),
  }
}

pub fn Arena.bytes(self, handle: LocalHandle) -> edit [u8]? {
  block = try @find(handle)
  @region[block.offset..block.offset + block.size]
}

// `bytes` is expanded in each caller, where a guard can't use the Arena's claims. The test here is
// proved never to fail, and lets a caller's own index be proved from this function's claim.
fn Arena.find(self, handle: LocalHandle) -> Block? {
  claim result == @blocks.get(handle)
  claim if result is some(block) { block.offset + block.size <= @region.size }

  block = try @blocks.get(handle)
  if block.offset + block.size > @region.size { never }
  block
}

// Adds a block after the others in its payload or buffer, without setting its bytes.
pub fn Arena.add(edit self, offset: Size, size: Size, shelf: Shelf) -> LocalHandle {
  proved require not @blocks.is_full() and offset + size <= @region.size
  proved require shelf.can_hold(size, @counts.size)
  proved require every other: LocalHandle {
    if is_on(other, @blocks, shelf) { @blocks.at(other).end() <= offset }
  }

  claim not (old @blocks).has(result) and not (old @blocks).has_freed(result)
  claim @blocks.get(result) is some(block)
    and block.offset == offset
    and block.size == size
    and block.shelf() == shelf
  claim only_changes(old @blocks, @blocks, result) and @blocks.count == old @blocks.count + 1
  claim totals_gain(old @blocks, @blocks, size, shelf, size)
  claim @region == old @region and @counts == old @counts

  handle = @blocks.add(offset, size, shelf)
  edit roster = @rosters.of(shelf) else never
  roster.push(handle)
  handle
}

// Returns the block as it was, or none if the handle finds nothing.
pub fn Arena.remove(edit self, handle: LocalHandle) -> Block? {
  claim result == (old @blocks).get(handle)
  claim if result is some(block) {
    @blocks.has_freed(handle)
      and @blocks.count == old @blocks.count - 1
      and totals_gain(old @blocks, @blocks, block.size, block.shelf(), -block.size)
  } else {
    identical(self, old self)
  }

  claim only_changes(old @blocks, @blocks, handle)
  claim @region == old @region and @counts == old @counts

  block = try @blocks.remove(handle)
  shelf = block.shelf()
  proof live_ones_are_listed(listed_on(shelf, @rosters), old @blocks, @blocks, shelf, handle)
  edit roster = @rosters.of(shelf) else never
  roster.note_stale(@blocks, @positions)
  block
}

// Frees every block, and starts the counts again. A new table would give out the old handles again,
// so this one stays. The blocks are found by the rosters, since the table and `positions` are as
// long as the most blocks that there have ever been.
pub fn Arena.clear(edit self) {
  claim @blocks.is_empty() and only_frees(old @blocks, @blocks) and @region == old @region
  claim @counts.size == old @counts.size and every counts in @counts { counts == Counts {} }

  for number in 0..@counts.size {
    invariant only_frees(old @blocks, @blocks)
    invariant every handle: LocalHandle {
      if @blocks.has(handle) { @blocks.at(handle).shelf().group() >= number }
    }

    invariant every later in number..@counts.size {
      @rosters.payloads[later].handles == (old @rosters).payloads[later].handles
        and @rosters.buffers[later].handles == (old @rosters).buffers[later].handles
    }

    @rosters.payloads[number].clear(edit @blocks)
    @rosters.buffers[number].clear(edit @blocks)
  }

  proof @blocks.none_are_live()
  @counts.fill(Counts {})
}

// Moves a live block's end, without setting any bytes that it gains. It stays in its size group.
pub fn Arena.resize(edit self, handle: LocalHandle, size: Size) {
  spec was = (old @blocks).at(handle)

  proved require @blocks.has(handle),
    group_of(size) == was.group(),
    was.offset + size <= @region.size
  proved require size <= was.size or is_last(handle, @blocks, was.shelf(), was.offset)
  claim @has_changed(old self, handle, was.offset, size, was.shelf())

  @blocks.resize(handle, size)
}

// Gives a live block a new size, and a place after the others in a payload or buffer, without
// setting its bytes.
pub fn Arena.relocate(edit self, handle: LocalHandle, offset: Size, size: Size, shelf: Shelf) {
  proved require @blocks.has(handle), offset + size <= @region.size
  proved require shelf.can_hold(size, @counts.size)
  proved require is_last(handle, @blocks, shelf, offset)
  claim @has_changed(old self, handle, offset, size, shelf)

  block = @blocks.get(handle) else never
  edit old_roster = @rosters.of(block.shelf()) else never
  old_roster.strike(handle, @blocks, edit @positions)
  spec struck = @rosters
  @blocks.resize(handle, size)
  @blocks.move(handle, offset, shelf)
  edit roster = @rosters.of(shelf) else never
  roster.push(handle)
  prove every number in 0..@counts.size {
    lists(@rosters.payloads[number].handles, @blocks, :payload(number))
  } by {
    relocated_is_listed(
      (old @rosters).payloads[number].handles,
      struck.payloads[number].handles,
      old @blocks,
      @blocks,
      :payload(number),
      handle,
    )
  }

  prove every number in 0..@counts.size {
    lists(@rosters.buffers[number].handles, @blocks, :buffer(number))
  } by {
    relocated_is_listed(
      (old @rosters).buffers[number].handles,
      struck.buffers[number].handles,
      old @blocks,
      @blocks,
      :buffer(number),
      handle,
    )
  }
}

// Moves the rebuilt groups' blocks from where `before` had them to where `layout` now has their
// payloads. Any `cargo` is taken along.
pub fn Arena.rebuild(
  edit self,
  layout: Layout,
  rebuild: Rebuild,
  before: ProofOnly<Layout>,
  cargo: Cargo? = none,
) {
  spec plan = Plan {
    before: before.groups,
    after: layout.groups,
    first: rebuild.first,
    old_span: rebuild.old_span,
    top: max(rebuild.old_span, layout.span()),
    cargo,
  }

  proved require layout.region_size == @region.size, layout.groups.size == @counts.size
  proved require layout.has_settings_of(before), plan.leads()
  proved require plan.is_ready(@blocks), plan.has_room(@blocks)
  proved require if cargo is some(kept) { plan.can_carry(kept, @blocks) }
  proved require if cargo is some(kept) { is_vacant(@blocks, kept.from, kept.size) }
  claim plan.is_done(old self, self) and @follows(layout.groups)
  claim every handle: LocalHandle { @bytes(handle) == (old self).bytes(handle) }

  // The totals are the same, except that all of a rebuilt group's bytes are now settled.
  claim every number, group in layout.groups {
    total = (old @blocks).group_bytes(number)
    @blocks.group_bytes(number) == total
      and if number < rebuild.first {
        @blocks.settled_bytes(number) == (old @blocks).settled_bytes(number)
      } else {
        @blocks.settled_bytes(number) == total and group.buffered == 0
      }
  }

  // The payloads slide over the buffers, so the buffered blocks wait above both the old layout and
  // the new one. The slack always leaves room for them there.
  top = max(rebuild.old_span, layout.span())
  proof lifted_blocks_fit(before, layout, rebuild)
  @repack(layout.groups, rebuild.first, top, cargo, proof_only(plan))
}

// Lifts the buffered blocks up to `top`, closes the payloads' holes, and sets those blocks down.
fn Arena.repack(
  edit self,
  groups: [Group],
  first: GroupNumber,
  top: Size,
  cargo: Cargo?,
  plan: ProofOnly<Plan>,
) {
  proved require plan.suits(self), plan.is_ready(@blocks)
  proved require groups == plan.after, first == plan.first, top == plan.top, cargo == plan.cargo
  proved require if cargo is some(kept) { is_vacant(@blocks, kept.from, kept.size) }
  claim plan.is_done(old self, self)

  free_from = @lift_buffers(first, top, plan)
  var ends = match cargo {
    none => @close_holes(groups, first, none, plan)
    some(kept) if kept.shelf is :buffer(_) => @lift_over(kept, free_from, groups, first, plan)
    some(kept) => {
      from = @pass_blocks(kept, plan)
      @close_holes(groups, first, Cargo { ..kept, from }, plan)
    }
  }

  for number in first..@counts.size {
    invariant plan.is_kept(old self, self) and plan.is_settling(@blocks, ends, number)
    invariant if cargo is some(kept) { kept.lies_at(kept.to, old @region, @region) }

    @set_down(number, edit ends, plan)
  }

  prove every number in first..@counts.size {
    @blocks.settled_bytes(number) == @blocks.group_bytes(number)
  } by {
    @blocks.all_are_settled(number)
  }

  for edit counts in @counts[first..] { counts.add_rebuild() }
}

// Packs the blocks of the buffers from group `first` up into the space from `top`, and returns
// where they end.
fn Arena.lift_buffers(edit self, first: GroupNumber, top: Size, plan: ProofOnly<Plan>) -> Size {
  spec was = old @blocks

  proved require plan.suits(self), plan.is_ready(@blocks), first == plan.first, top == plan.top
  proved require if plan.cargo is some(cargo) { is_vacant(@blocks, cargo.from, cargo.size) }
  claim plan.is_kept(old self, self) and plan.is_lifted(@blocks)
  claim top <= result and result + plan.buffered_cargo(@counts.size) <= @region.size
  claim if plan.cargo is some(cargo) {
    cargo.lies_at(cargo.from, old @region, @region)
      and is_vacant(@blocks, cargo.from, cargo.size)
      and is_vacant(@blocks, result, cargo.size)
  }

  var runs = List<Run>(), end = top
  for number in first..@rosters.buffers.size {
    invariant top
      <= end
      <= top + filled_between(plan.before, first, number) - plan.buffered_cargo(number)
    invariant are_in_order(runs)
      and end_by(runs, plan.read_to(number), end)
      and land_from(runs, top)
    invariant only_moves(was, @blocks) and spares_counts(old @counts, @counts, first)
    invariant every group: GroupNumber { @blocks.settled_bytes(group) == was.settled_bytes(group) }
    invariant all_listed(@rosters, @blocks)
    invariant every handle: LocalHandle {
      if was.has(handle) {
        if was.at(handle).shelf() is :buffer(holder) and first <= holder < number {
          is_planned(handle, was, @blocks, runs, top, end)
        } else {
          @blocks.at(handle) == was.at(handle)
        }
      }
    }

    spec group = plan.before[number]
    spec source = Stretch { start: group.buffer_start(), end: group.next_offset() }
    spec (rosters, blocks) = (@rosters, @blocks)
    proof total_fits(@rosters.buffers[number].handles, @blocks, source)
    proof if plan.cargo is some(cargo) and cargo.shelf == :buffer(number) {
      gap = Stretch { start: cargo.from, end: cargo.from + cargo.size }
      total_fits_around(@rosters.buffers[number].handles, @blocks, source, gap)
    }

    proof filled_grows(plan.before, first, number + 1, @counts.size)
    end = @rosters.buffers[number].pack(
      edit @blocks,
      end,
      edit runs,
      edit @counts,
      proof_only(source),
    )
    proof still_listed(rosters, blocks, @rosters, @blocks, :buffer(number))
  }

  slide(edit @region, runs)
  proof parts_arrive(runs, old @region, @region)
  end
}

// Packs each payload from group `first` up against its new start, keeping its blocks in order. It
// returns where each of those now ends, by group number. Any `cargo` has to be in order too.
fn Arena.close_holes(
  edit self,
  groups: [Group],
  first: GroupNumber,
  cargo: Cargo?,
  plan: ProofOnly<Plan>,
) -> Ends {
  spec was = old @blocks

  proved require plan.suits(self),
    plan.slides(cargo, @blocks),
    plan.is_in_order(@blocks, cargo),
    first == plan.first,
    groups == plan.after
  claim plan.is_kept(old self, self) and plan.is_settling(@blocks, result, first)
  claim @region[plan.top..] == (old @region)[plan.top..]
  claim if cargo is some(kept) { kept.lies_at(kept.to, old @region, @region) }

  var ends: Ends = [0; max_groups], runs = List<Run>()
  for number in first..@rosters.payloads.size {
    invariant every done in first..number {
      groups[done].start <= ends[done] <= groups[done].start + was.settled_bytes(done)
    }

    invariant are_in_order(runs)
      and end_by(runs, plan.source_start(number, cargo), plan.written_to(number))
      and land_from(runs, groups[first].start)
    invariant if cargo is some(kept) and kept.new_group < number {
      carries(runs, Run { from: kept.from, to: kept.to, size: kept.size })
    }

    invariant only_moves(was, @blocks) and spares_counts(old @counts, @counts, first)
    invariant every group: GroupNumber { @blocks.settled_bytes(group) == was.settled_bytes(group) }
    invariant all_listed(@rosters, @blocks)
    invariant every handle: LocalHandle {
      if was.has(handle) {
        own = was.at(handle).group()
        if was.at(handle).shelf() is :payload(_) and first <= own < number {
          is_planned(handle, was, @blocks, runs, groups[own].start, ends[own])
        } else {
          @blocks.at(handle) == was.at(handle)
        }
      }
    }

    proof sources_ascend(plan, was, number, cargo)
    spec source = Stretch {
      start: plan.source_start(number, cargo),
      end: plan.source_end(number, cargo),
    }

    spec (rosters, blocks) = (@rosters, @blocks)
    proof @blocks.settled_are_counted(@rosters.payloads[number].handles, number)
    proof @blocks.settled_are_in_group(number)
    ends[number] = @rosters.payloads[number].pack(
      edit @blocks,
      groups[number].start,
      edit runs,
      edit @counts,
      proof_only(source),
    )
    proof still_listed(rosters, blocks, @rosters, @blocks, :payload(number))
    if cargo is some(kept) and kept.new_group == number {
      add_run(edit runs, Run { from: kept.from, to: kept.to, size: kept.size })
      if kept.from != kept.to { @counts[number].add_move(kept.size) }
    }
  }

  slide(edit @region, runs)
  proof parts_arrive(runs, old @region, @region)
  ends
}

// Empties a buffer, by moving each of its blocks to the end of its own group's payload.
fn Arena.set_down(edit self, holder: GroupNumber, edit ends: Ends, plan: ProofOnly<Plan>) {
  proved require plan.suits(self),
    plan.first <= holder < @counts.size,
    plan.is_settling(@blocks, ends, holder)
  claim plan.is_kept(old self, self) and plan.is_settling(@blocks, ends, holder + 1)
  claim plan.keeps_cargo(old @region, @region)

  buffer = replace(edit @rosters.buffers[holder], Roster())
  for at, handle in buffer.handles {
    invariant plan.is_settling(@blocks, ends, holder)
    invariant only_moves(old @blocks, @blocks) and leaves_below(old @blocks, @blocks, plan.first)
    invariant keeps_bytes(old @blocks, old @region, @blocks, @region)
    invariant @region.size == old @region.size
      and @region[..plan.base()] == (old @region)[..plan.base()]
    invariant spares_counts(old @counts, @counts, plan.first)
    invariant @rosters.payloads.size == @counts.size and @rosters.buffers.size == @counts.size
    invariant every other: LocalHandle {
      if @blocks.has(other) { @blocks.at(other).is_inside(@region.size, @counts.size) }
    }

    invariant all_listed_with(@rosters, @blocks, holder, buffer.handles[at..])

    buffer.look_ahead(at, @blocks)
    block = @blocks.get(handle) else continue
    own = group_of(block.size)
    spec (rosters, blocks, region, old_ends) = (@rosters, @blocks, @region, ends)
    prove is_on(handle, @blocks, :buffer(holder))
    proof has_free_place(plan, @blocks, ends, holder, handle)
    @blocks.move(handle, ends[own], :payload(own))
    @rosters.payloads[own].push(handle)
    proof moved_is_listed(rosters, blocks, @rosters, @blocks, holder, buffer.handles[at..])
    @region.copy_items(block.offset, ends[own], block.size)
    proof copy_keeps_bytes(old @blocks, old @region, blocks, region, @blocks, @region, handle)
    @counts[own].add_move(block.size)
    ends[own] += block.size
    proof still_settling(plan, blocks, old_ends, @blocks, ends, holder, handle)
  }
}

// Whether each block is in the payload or buffer that it's noted to be in.
pub spec fn Arena.follows(self, groups: [Group]) -> Bool {
  every handle: LocalHandle {
    not @blocks.has(handle) or is_placed(@blocks.at(handle), groups)
  }
}

pub spec fn is_placed(block: Block, groups: [Group]) -> Bool {
  own = block.group()
  if block.shelf() is :buffer(holder) {
    holder < groups.size
      and groups[holder].lowest <= own <= holder
      and groups[holder].buffer_start() <= block.offset
      and block.end() <= groups[holder].next_offset()
  } else {
    own < groups.size
      and groups[own].start <= block.offset
      and block.end() <= groups[own].buffer_start()
  }
}

// Whether all that has changed is one block's entry, which now has these values.
pub spec fn Arena.has_changed(
  self,
  before: Arena,
  handle: LocalHandle,
  offset: Size,
  size: Size,
  shelf: Shelf,
) -> Bool {
  changes_entry(before.blocks, @blocks, handle, offset, size, shelf)
    and @region == before.region
    and @counts == before.counts
}

// The same, of just the table.
pub spec fn changes_entry(
  before: Blocks,
  after: Blocks,
  handle: LocalHandle,
  offset: Size,
  size: Size,
  shelf: Shelf,
) -> Bool {
  block = after.get(handle) else return false
  block.offset == offset
    and block.size == size
    and block.shelf() == shelf
    and only_changes(before, after, handle)
    and totals_trade(before, after, handle)
    and after.count == before.count
}

// Whether the same blocks are live and hold the same bytes, and the groups below `first` have their
// blocks where they were and the same counts.
pub spec fn only_repacks_from(before: Arena, after: Arena, first: Int) -> Bool {
  only_moves(before.blocks, after.blocks)
    and keeps_bytes(before.blocks, before.region, after.blocks, after.region)
    and leaves_below(before.blocks, after.blocks, first)
    and after.region.size == before.region.size
    and after.counts.size == before.counts.size
    and every number in 0..after.counts.size {
      number >= first or after.counts[number] == before.counts[number]
    }
}

// Whether each block that's live both before and after has the same bytes.
pub spec fn keeps_bytes(before: Blocks, old_region: [u8], after: Blocks, region: [u8]) -> Bool {
  every handle: LocalHandle {
    if before.has(handle) and after.has(handle) {
      was = before.at(handle)
      now = after.at(handle)
      was.end() <= old_region.size
        and now.end() <= region.size
        and region[now.offset..now.end()] == old_region[was.offset..was.end()]
    }
  }
}

// Whether the blocks of the groups below `first` are where they were.
pub spec fn leaves_below(before: Blocks, after: Blocks, first: Int) -> Bool {
  (every number: GroupNumber {
    number >= first or after.settled_bytes(number) == before.settled_bytes(number)
  })
    and every handle: LocalHandle {
      if before.has(handle) and before.at(handle).group() < first {
        after.get(handle) == before.get(handle)
      }
    }
}

// Whether a handle's block is live, and in this payload or buffer.
pub spec fn is_on(handle: LocalHandle, blocks: Blocks, shelf: Shelf) -> Bool {
  blocks.has(handle) and blocks.at(handle).shelf() == shelf
}

// Whether all of a shelf's blocks but this one end by `offset`.
pub spec fn is_last(handle: LocalHandle, blocks: Blocks, shelf: Shelf, offset: Int) -> Bool {
  every other: LocalHandle {
    if other != handle and is_on(other, blocks, shelf) { blocks.at(other).end() <= offset }
  }
}

spec fn all_listed(rosters: Rosters, blocks: Blocks) -> Bool {
  (every number, roster in rosters.payloads { lists(roster.handles, blocks, :payload(number)) })
    and every number, roster in rosters.buffers { lists(roster.handles, blocks, :buffer(number)) }
}

// Whether these are all of a shelf's blocks, in order, along with none but freed ones.
spec fn lists(handles: [LocalHandle], blocks: Blocks, shelf: Shelf) -> Bool {
  ascend(handles, blocks)
    and (every handle in handles { is_on(handle, blocks, shelf) or blocks.has_freed(handle) })
    and every handle: LocalHandle { not is_on(handle, blocks, shelf) or handles.has(handle) }
}
