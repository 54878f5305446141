// Holds the region and its blocks, and moves them to wherever the layout says.

import ./blocks { Block, Blocks, Handle }
import ./counts { Counts }
import ./layout { Group, GroupNumber, group_of }
import ./roster { Roster, Stretch }
import ./slide { Run, slide }

pub type Arena {
  region: List<u8>,
  pub readonly blocks: Blocks,

  // These have an item for each size group.
  payloads: List<Roster>,
  buffers: List<Roster>,
  pub readonly counts: List<Counts>,
}

pub fn Arena.new(region_size: Size, group_count: Size) -> Arena {
  Arena {
    region: List.filled(region_size, u8(0)),
    blocks: Blocks(),
    payloads: List.filled(group_count, Roster()),
    buffers: List.filled(group_count, Roster()),
    counts: List.filled(group_count, Counts {}),
  }
}

pub fn Arena.bytes(self, handle: Handle) -> edit [u8]? {
  block = try @blocks.get(handle)
  @region[block.offset..block.offset + block.size]
}

// Adds a block after the others in its payload or buffer, without setting its bytes.
pub fn Arena.add(edit self, offset: Size, size: Size, buffered_in: u8?) -> Handle {
  handle = @blocks.add(offset, size, buffered_in)
  if buffered_in is some(holder) {
    @buffers[holder].push(handle)
  } else {
    @payloads[group_of(size)].push(handle)
  }

  handle
}

// Returns the block as it was, or none if the handle finds nothing.
pub fn Arena.remove(edit self, handle: Handle) -> Block? {
  block = try @blocks.remove(handle)
  if block.buffered_in is some(holder) {
    @buffers[holder].note_freed(@blocks)
  } else {
    @payloads[group_of(block.size)].note_freed(@blocks)
  }

  block
}

// Moves the blocks of the groups from `first` up to where `groups` now has their payloads. Buffered
// blocks wait from `top` up, which is above both the old layout and the new one.
pub fn Arena.rebuild(edit self, groups: [Group], first: GroupNumber, top: Size) {
  @lift_buffers(first, top)
  var ends = @close_holes(groups, first)
  for number in first..@buffers.size { @set_down(number, edit ends) }
  for edit counts in @counts[first..] { counts.rebuilds += 1 }
}

// Packs the blocks of the buffers from group `first` up into the space from `top`.
fn Arena.lift_buffers(edit self, first: GroupNumber, top: Size) {
  var runs = List<Run>(), end = top
  for number in first..@buffers.size {
    end = @buffers[number].pack(
      edit @blocks,
      end,
      edit runs,
      edit @counts,
      proof_only(Stretch { start: 0, end: 0 }),
    )
  }

  slide(edit @region, runs)
}

// Packs each payload from group `first` up against its new start, keeping its blocks in order. It
// returns where each of those now ends, by group number.
fn Arena.close_holes(edit self, groups: [Group], first: GroupNumber) -> [Size; 64] {
  var ends: [Size; 64] = [0; 64], runs = List<Run>()
  for number in first..@payloads.size {
    ends[number] = @payloads[number].pack(
      edit @blocks,
      groups[number].start,
      edit runs,
      edit @counts,
      proof_only(Stretch { start: 0, end: 0 }),
    )
  }

  slide(edit @region, runs)
  ends
}

// Empties a buffer, by moving each of its blocks to the end of its own group's payload.
fn Arena.set_down(edit self, holder: GroupNumber, edit ends: [Size; 64]) {
  buffer = replace(edit @buffers[holder], Roster())
  for at, handle in buffer.handles {
    buffer.look_ahead(at, @blocks)
    block = @blocks.get(handle) else continue
    own = group_of(block.size)
    @blocks.move(handle, ends[own], none)
    @payloads[own].push(handle)
    @region.copy_items(block.offset, ends[own], block.size)
    @counts[own].add_move(block.size)
    ends[own] += block.size
  }
}
