// A moving allocator that keeps its blocks packed near the bottom of one region.
//
// Blocks are sorted into doubling size groups, which lie from small to large. A little buffer after
// each group absorbs new blocks and records deletions. When no buffer has room, only the affected
// groups and those above are rebuilt. This is the cost-oblivious reallocation of Bender,
// Farach-Colton, Fekete, Fineman and Gilbert (2014).

pub module

import ./blocks { Blocks }
import ./layout { GroupNumber, Layout, group_of }
import ./roster { Roster }
import ./slack
import ./slide { Run, add_run }

pub type Handle = blocks.Handle
pub type Slack = slack.Slack

pub type Refusal = no_room(wanted: Size, available: Size) | out_of_handles

Refusal is Shown {
  fn text(self) -> Text {
    match self {
      :no_room(wanted, available) => "can't allocate {wanted} bytes, as {available} are available"
      :out_of_handles => "the heap has used all of its 2^32 handle slots"
    }
  }
}

// What has happened to a size group since its heap was made. A move is one copy of one block, and
// counts for the block's own group, wherever it was buffered.
pub data Counts { moves: Int = 0, bytes_copied: Int = 0, rebuilds: Int = 0 }

fn Counts.add_move(edit self, size: Size) {
  @moves += 1
  @bytes_copied += size
}

// A size group as it is now. Its payload begins at `start`, and its buffer follows that.
pub data GroupReport {
  smallest_size: Size,
  largest_size: Size,
  live_bytes: Size,
  start: Size,
  payload_size: Size,
  buffer_size: Size,
  buffer_used: Size,
  counts: Counts,
}

// Where a block is now. `buffered_in` is the group whose buffer holds it, if one does.
pub data Location { offset: Size, size: Size, group: Int, buffered_in: Int? }

// It's unique so that a whole region can't be copied by accident.
pub unique type TightHeap {
  region: List<u8>,
  layout: Layout,
  blocks: Blocks,

  // These have an item for each size group.
  payloads: List<Roster>,
  buffers: List<Roster>,
  counts: List<Counts>,
}
  claim every pub method except [bytes] {
    @layout.slack == old @layout.slack and @layout.capacity == old @layout.capacity
  }

// Sets aside a region of `region_size` bytes. After every call, the span that's occupied is at most
// the live bytes plus `slack` of them. A smaller slack costs more copying.
pub fn TightHeap.new(region_size: Size, slack: Slack) -> TightHeap {
  claim result.layout.slack == slack and result.live_bytes() == 0
  claim result.available_bytes() == slack.capacity_of(region_size)

  layout = Layout(region_size, slack)
  TightHeap {
    region: List.filled(region_size, u8(0)),
    payloads: List.filled(layout.groups.size, Roster()),
    buffers: List.filled(layout.groups.size, Roster()),
    counts: List.filled(layout.groups.size, Counts {}),
    layout,
    blocks: Blocks(),
  }
}

// Returns the total size of the blocks that haven't been freed.
pub fn TightHeap.live_bytes(self) -> Size { @layout.live }

// Returns how far up the region is occupied, by blocks, holes and buffers.
pub fn TightHeap.span(self) -> Size {
  claim @layout.slack.allows(span: result, live: @live_bytes())

  @layout.span()
}

// Returns the largest size that can be allocated now. It depends only on the live bytes, and not on
// how they came to be there.
pub fn TightHeap.available_bytes(self) -> Size { @layout.available() }

pub fn TightHeap.block_count(self) -> Size { @blocks.count }

// Returns a block's bytes, or none if it has been freed. They aren't a copy, so
// `edit pixels = heap.bytes(handle) else …` can change them in place.
pub fn TightHeap.bytes(self, handle: Handle) -> edit [u8]? {
  block = try @blocks.get(handle)
  @region[block.offset..block.offset + block.size]
}

// Returns where a block is, or none if it has been freed. Any call that adds or frees a block may
// change that.
pub fn TightHeap.location(self, handle: Handle) -> Location? {
  block = try @blocks.get(handle)
  Location {
    offset: block.offset,
    size: block.size,
    group: group_of(block.size),
    buffered_in: block.buffered_in.map(holder => Int(holder)),
  }
}

// Reports on every size group that the region is large enough for, from small to large. Item n is
// for the sizes that take n bits to write.
pub fn TightHeap.groups(self) -> List<GroupReport> {
  List.filled_by(@counts.size, number => {
    group = @layout.groups[number]
    GroupReport {
      smallest_size: (1 << number) / 2,
      largest_size: (1 << number) - 1,
      live_bytes: group.settled + group.buffered,
      start: group.start,
      payload_size: group.payload_size,
      buffer_size: group.buffer_size,
      buffer_used: group.filled + group.recorded,
      counts: @counts[number],
    }
  })
}

// Adds a block of zeros.
pub fn TightHeap.allocate(edit self, size: Size) -> Handle fails Refusal {
  claim fails == (old self).refuses(size)
  claim if fails {
    identical(self, old self)
  } else {
    @live_bytes() == (old self).live_bytes() + size
  }

  (handle, offset) = @place(size)
  @region[offset..offset + size].fill(0)
  handle
}

// Adds a block that holds a copy of `contents`.
pub fn TightHeap.store(edit self, contents: [u8]) -> Handle fails Refusal {
  claim fails == (old self).refuses(contents.size)
  claim if fails {
    identical(self, old self)
  } else {
    @live_bytes() == (old self).live_bytes() + contents.size
  }

  (handle, offset) = @place(contents.size)
  @region[offset..offset + contents.size].copy_from(contents)
  handle
}

// Frees a block. It returns false, and does nothing, if the block had already been freed.
pub fn TightHeap.free(edit self, handle: Handle) -> Bool {
  claim if (old @blocks).get(handle) is some(block) {
    result and @live_bytes() == (old self).live_bytes() - block.size
  } else {
    not result and identical(self, old self)
  }

  block = @blocks.remove(handle) else return false
  if block.buffered_in is some(holder) {
    @buffers[holder].note_freed(edit @blocks)
    @layout.remove_buffered(block.size)
    return true
  }

  old_span = @span()
  @payloads[group_of(block.size)].note_freed(edit @blocks)
  if @layout.remove_settled(block.size) is some(first) { @rebuild(first, old_span) }
  true
}

// Adds a block without setting its bytes, and returns its handle and offset.
fn TightHeap.place(edit self, size: Size) -> (Handle, Size) fails Refusal {
  if size > @available_bytes() { fail :no_room(size, @available_bytes()) }
  if @blocks.is_full() { fail :out_of_handles }

  old_span = @span()
  match @layout.add(size) {
    :buffered(holder, offset) => {
      handle = @blocks.add(offset, size, u8(holder))
      @buffers[holder].push(handle)
      (handle, offset)
    }
    :rebuilt(first, offset) => {
      @rebuild(first, old_span)
      handle = @blocks.add(offset, size, none)
      @payloads[group_of(size)].push(handle)
      (handle, offset)
    }
  }
}

// Moves the blocks of the groups from `first` up to where the layout now has their payloads.
fn TightHeap.rebuild(edit self, first: GroupNumber, old_span: Size) {
  // Buffered blocks wait above both layouts. That's still inside the region: the buffers are small
  // enough that the span and their live blocks together stay within the slack.
  waiting = @lift_buffers(first, max(old_span, @span()))
  var ends = @close_holes(first)
  for handle in waiting {
    edit block = @blocks.get(handle) else panic("only live blocks are lifted")
    own = group_of(block.size)
    @region.copy_items(block.offset, ends[own], block.size)
    @counts[own].add_move(block.size)
    block.offset = ends[own]
    block.buffered_in = none
    ends[own] += block.size
    @payloads[own].push(handle)
  }

  for edit counts in @counts[first..] { counts.rebuilds += 1 }
}

// Empties the buffers from group `first` up into the space from `start`, and returns their blocks.
fn TightHeap.lift_buffers(edit self, first: GroupNumber, start: Size) -> List<Handle> {
  var lifted = List<Handle>(), end = start
  for number in first..@buffers.size {
    var buffer = replace(edit @buffers[number], Roster())
    buffer.walk(edit @blocks, (handle, edit block) => {
      @region.copy_items(block.offset, end, block.size)
      @counts[group_of(block.size)].add_move(block.size)
      block.offset = end
      end += block.size
      lifted.push(handle)
    })
  }

  lifted
}

// Packs each payload from group `first` up against its new start, keeping its blocks in order. It
// returns where each of those now ends, by group number.
fn TightHeap.close_holes(edit self, first: GroupNumber) -> [Size; 64] {
  var ends: [Size; 64] = [0; 64], runs = List<Run>()
  for number in first..@payloads.size {
    var end = @layout.groups[number].start
    @payloads[number].walk(edit @blocks, (_, edit block) => {
      if block.offset != end {
        add_run(edit runs, Run { from: block.offset, to: end, size: block.size })
        @counts[number].add_move(block.size)
        block.offset = end
      }

      end += block.size
    })

    ends[number] = end
  }

  slide.slide(edit @region, runs)
  ends
}

// Whether a block of this size is turned away. How the live bytes are arranged plays no part.
pub spec fn TightHeap.refuses(self, size: Int) -> Bool {
  @layout.live + size > @layout.capacity or @blocks.is_full()
}
