// Holds the region and its blocks, and moves them to wherever the layout says.

must only panic explicitly

part proofs/arena

import ./blocks { Block, Blocks, Handle, only_changes, only_moves, totals_gain }
import ./counts { Counts }
import ./layout { Group, GroupNumber, filled_between, group_of, is_rebuilt, lie_apart }
import ./roster { Roster, Stretch, ascend, is_planned, lie_within, live_ones_ascend, total_size }
import ./slide { Run, are_in_order, end_by, land_from, parts_arrive, slide }

pub type Arena {
  pub readonly region: List<u8>,
  pub readonly blocks: Blocks,

  // These have an item for each size group.
  payloads: List<Roster>,
  buffers: List<Roster>,
  pub readonly counts: List<Counts>,
}
  claim @payloads.size == @counts.size and @buffers.size == @counts.size and @counts.size <= 64
  claim every handle: Handle {
    if @blocks.has(handle) { @blocks.at(handle).is_inside(@region.size, @counts.size) }
  }

  // Each payload's and buffer's roster lists just its own blocks, in order.
  claim every number in 0..@counts.size {
    lists(@payloads[number].handles, @blocks, :payload(number))
  }
  claim every number in 0..@counts.size {
    lists(@buffers[number].handles, @blocks, :buffer(number))
  }

pub fn Arena.new(region_size: Size, group_count: Size) -> Arena {
  proved require group_count <= 64
  claim result.region.size == region_size and result.counts.size == group_count
  claim result.blocks.is_new()

  Arena {
    region: List.filled(region_size, u8(0)),
    blocks: Blocks(),
    payloads: List.filled(group_count, Roster()),
    buffers: List.filled(group_count, Roster()),
    counts: List.filled(group_count, Counts {}),
  }
}

pub fn Arena.bytes(self, handle: Handle) -> edit [u8]? {
  block = try @blocks.get(handle)
  @region[block.offset..block.offset + block.size]
}

// Adds a block after the others in its payload or buffer, without setting its bytes.
pub fn Arena.add(edit self, offset: Size, size: Size, buffered_in: u8?) -> Handle {
  spec shelf = shelf_of(size, buffered_in)

  proved require not @blocks.is_full() and offset + size <= @region.size
  proved require group_of(size) < @counts.size and (buffered_in else 0) < @counts.size
  proved require every other: Handle {
    if is_on(other, @blocks, shelf) { @blocks.at(other).end() <= offset }
  }

  claim not (old @blocks).has(result) and not (old @blocks).has_freed(result)
  claim @blocks.get(result) is some(block)
    and block.offset == offset
    and block.size == size
    and block.buffered_in == buffered_in
  claim only_changes(old @blocks, @blocks, result) and @blocks.count == old @blocks.count + 1
  claim totals_gain(old @blocks, @blocks, size, buffered_in, size)
  claim @region == old @region and @counts == old @counts

  handle = @blocks.add(offset, size, buffered_in)
  if buffered_in is some(holder) {
    @buffers[holder].push(handle)
  } else {
    @payloads[group_of(size)].push(handle)
  }

  handle
}

// Returns the block as it was, or none if the handle finds nothing.
pub fn Arena.remove(edit self, handle: Handle) -> Block? {
  claim result == (old @blocks).get(handle)
  claim if result is some(block) {
    @blocks.has_freed(handle)
      and @blocks.count == old @blocks.count - 1
      and totals_gain(old @blocks, @blocks, block.size, block.buffered_in, -block.size)
  } else {
    identical(self, old self)
  }

  claim only_changes(old @blocks, @blocks, handle)
  claim @region == old @region and @counts == old @counts

  block = try @blocks.remove(handle)
  if block.buffered_in is some(holder) {
    proof live_ones_are_listed(
      @buffers[holder].handles,
      old @blocks,
      @blocks,
      :buffer(holder),
      handle,
    )
    @buffers[holder].note_freed(@blocks)
  } else {
    proof live_ones_are_listed(
      @payloads[block.group()].handles,
      old @blocks,
      @blocks,
      :payload(block.group()),
      handle,
    )
    @payloads[group_of(block.size)].note_freed(@blocks)
  }

  block
}

// Moves the blocks of the groups from `first` up to where `groups` now has their payloads. Buffered
// blocks wait from `top` up, which is above both the old layout and the new one.
pub fn Arena.rebuild(edit self, groups: [Group], first: GroupNumber, top: Size) {
  @lift_buffers(first, top)
  var ends = @close_holes(groups, first)
  for number in first..@buffers.size { @set_down(number, edit ends) }
  for edit counts in @counts[first..] { counts.rebuilds += 1 }
}

// Packs the blocks of the buffers from group `first` up into the space from `top`.
fn Arena.lift_buffers(edit self, first: GroupNumber, top: Size) {
  var runs = List<Run>(), end = top
  for number in first..@buffers.size {
    end = @buffers[number].pack(
      edit @blocks,
      end,
      edit runs,
      edit @counts,
      proof_only(Stretch { start: 0, end: 0 }),
    )
  }

  slide(edit @region, runs)
}

// Packs each payload from group `first` up against its new start, keeping its blocks in order. It
// returns where each of those now ends, by group number.
fn Arena.close_holes(edit self, groups: [Group], first: GroupNumber) -> [Size; 64] {
  var ends: [Size; 64] = [0; 64], runs = List<Run>()
  for number in first..@payloads.size {
    ends[number] = @payloads[number].pack(
      edit @blocks,
      groups[number].start,
      edit runs,
      edit @counts,
      proof_only(Stretch { start: 0, end: 0 }),
    )
  }

  slide(edit @region, runs)
  ends
}

// Empties a buffer, by moving each of its blocks to the end of its own group's payload.
fn Arena.set_down(edit self, holder: GroupNumber, edit ends: [Size; 64]) {
  buffer = replace(edit @buffers[holder], Roster())
  for at, handle in buffer.handles {
    buffer.look_ahead(at, @blocks)
    block = @blocks.get(handle) else continue
    own = group_of(block.size)
    @blocks.move(handle, ends[own], none)
    @payloads[own].push(handle)
    @region.copy_items(block.offset, ends[own], block.size)
    @counts[own].add_move(block.size)
    ends[own] += block.size
  }
}

// A payload or a buffer, by its group's number.
pub spec type Shelf = payload(Int) | buffer(Int)

pub spec fn shelf_of(size: Size, buffered_in: u8?) -> Shelf {
  if buffered_in is some(holder) { :buffer(holder) } else { :payload(group_of(size)) }
}

// Whether a handle's block is live, and in this payload or buffer.
pub spec fn is_on(handle: Handle, blocks: Blocks, shelf: Shelf) -> Bool {
  blocks.has(handle) and shelf_of(blocks.at(handle).size, blocks.at(handle).buffered_in) == shelf
}

// Whether these are all of a shelf's blocks, in order, along with none but freed ones.
spec fn lists(handles: [Handle], blocks: Blocks, shelf: Shelf) -> Bool {
  ascend(handles, blocks)
    and (every handle in handles { is_on(handle, blocks, shelf) or blocks.has_freed(handle) })
    and every handle: Handle { not is_on(handle, blocks, shelf) or handles.has(handle) }
}
