// A moving allocator that keeps its blocks packed near the bottom of one region.
//
// Blocks are sorted into doubling size groups, which lie from small to large. A little buffer after
// each group absorbs new blocks and records deletions. When no buffer has room, only the affected
// groups and those above are rebuilt. This is the cost-oblivious reallocation of Bender,
// Farach-Colton, Fekete, Fineman and Gilbert (2014).

pub module

import ./arena { Arena }
import ./blocks
import ./counts
import ./layout { Layout, group_of }
import ./slack

pub type Counts = counts.Counts
pub type Handle = blocks.Handle
pub type Slack = slack.Slack

pub type Refusal = no_room(wanted: Size, available: Size) | out_of_handles

Refusal is Shown {
  fn text(self) -> Text {
    match self {
      :no_room(wanted, available) => "can't allocate {wanted} bytes, as {available} are available"
      :out_of_handles => "the heap has used all of its 2^32 handle slots"
    }
  }
}

// A size group as it is now. Its payload begins at `start`, and its buffer follows that.
pub data GroupReport {
  smallest_size: Size,
  largest_size: Size,
  live_bytes: Size,
  start: Size,
  payload_size: Size,
  buffer_size: Size,
  buffer_used: Size,
  counts: Counts,
}

// Where a block is now. `buffered_in` is the group whose buffer holds it, if one does.
pub data Location { offset: Size, size: Size, group: Int, buffered_in: Int? }

// It's unique so that a whole region can't be copied by accident.
pub unique type TightHeap { layout: Layout, arena: Arena }
  claim every pub method except [bytes] {
    @layout.slack == old @layout.slack and @layout.capacity == old @layout.capacity
  }

// Sets aside a region of `region_size` bytes. After every call, the span that's occupied is at most
// the live bytes plus `slack` of them. A smaller slack costs more copying.
pub fn TightHeap.new(region_size: Size, slack: Slack) -> TightHeap {
  claim result.layout.slack == slack and result.live_bytes() == 0
  claim result.available_bytes() == slack.capacity_of(region_size)

  layout = Layout(region_size, slack)
  TightHeap { arena: Arena(region_size, layout.groups.size), layout }
}

// Returns the total size of the blocks that haven't been freed.
pub fn TightHeap.live_bytes(self) -> Size { @layout.live }

// Returns how far up the region is occupied, by blocks, holes and buffers.
pub fn TightHeap.span(self) -> Size {
  claim @layout.slack.allows(span: result, live: @live_bytes())

  @layout.span()
}

// Returns the largest size that can be allocated now. It depends only on the live bytes, and not on
// how they came to be there.
pub fn TightHeap.available_bytes(self) -> Size { @layout.available() }

pub fn TightHeap.block_count(self) -> Size { @arena.blocks.count }

// Returns a block's bytes, or none if it has been freed. They aren't a copy, so
// `edit pixels = heap.bytes(handle) else …` can change them in place.
pub fn TightHeap.bytes(self, handle: Handle) -> edit [u8]? { @arena.bytes(handle) }

// Returns where a block is, or none if it has been freed. Any call that adds or frees a block may
// change that.
pub fn TightHeap.location(self, handle: Handle) -> Location? {
  block = try @arena.blocks.get(handle)
  Location {
    offset: block.offset,
    size: block.size,
    group: group_of(block.size),
    buffered_in: block.buffered_in.map(holder => Int(holder)),
  }
}

// Reports on every size group that the region is large enough for, from small to large. Item n is
// for the sizes that take n bits to write.
pub fn TightHeap.groups(self) -> List<GroupReport> {
  List.filled_by(@arena.counts.size, number => {
    group = @layout.groups[number]
    GroupReport {
      smallest_size: (1 << number) / 2,
      largest_size: (1 << number) - 1,
      live_bytes: group.settled + group.buffered,
      start: group.start,
      payload_size: group.payload_size,
      buffer_size: group.buffer_size,
      buffer_used: group.filled + group.recorded,
      counts: @arena.counts[number],
    }
  })
}

// Adds a block of zeros.
pub fn TightHeap.allocate(edit self, size: Size) -> Handle fails Refusal {
  claim fails == (old self).refuses(size)
  claim if fails {
    identical(self, old self)
  } else {
    @live_bytes() == (old self).live_bytes() + size
  }

  handle = @place(size)
  edit bytes = @bytes(handle) else never
  bytes.fill(0)
  handle
}

// Adds a block that holds a copy of `contents`.
pub fn TightHeap.store(edit self, contents: [u8]) -> Handle fails Refusal {
  claim fails == (old self).refuses(contents.size)
  claim if fails {
    identical(self, old self)
  } else {
    @live_bytes() == (old self).live_bytes() + contents.size
  }

  handle = @place(contents.size)
  edit bytes = @bytes(handle) else never
  bytes.copy_from(contents)
  handle
}

// Frees a block. It returns false, and does nothing, if the block had already been freed.
pub fn TightHeap.free(edit self, handle: Handle) -> Bool {
  claim if (old @arena.blocks).get(handle) is some(block) {
    result and @live_bytes() == (old self).live_bytes() - block.size
  } else {
    not result and identical(self, old self)
  }

  block = @arena.remove(handle) else return false
  if block.buffered_in is not none {
    @layout.remove_buffered(block.size)
    return true
  }

  old_span = @span()
  spec before = @layout
  if @layout.remove_settled(block.size) is some(first) {
    @arena.rebuild(@layout.groups, first, max(old_span, @span()), proof_only(before.groups))
  }

  true
}

// Adds a block without setting its bytes.
fn TightHeap.place(edit self, size: Size) -> Handle fails Refusal {
  if size > @available_bytes() { fail :no_room(size, @available_bytes()) }
  if @arena.blocks.is_full() { fail :out_of_handles }

  old_span = @span()
  spec before = @layout
  match @layout.add(size) {
    :buffered(holder, offset) => @arena.add(offset, size, u8(holder))
    :rebuilt(first, offset) => {
      @arena.rebuild(@layout.groups, first, max(old_span, @span()), proof_only(before.groups))
      @arena.add(offset, size, none)
    }
  }
}

// Whether a block of this size is turned away. How the live bytes are arranged plays no part.
pub spec fn TightHeap.refuses(self, size: Int) -> Bool {
  @layout.live + size > @layout.capacity or @arena.blocks.is_full()
}
