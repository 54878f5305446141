// A moving allocator that keeps its blocks packed near the bottom of one region.
//
// Blocks are sorted into doubling size groups, which lie from small to large. A little buffer after
// each group absorbs new blocks and records deletions. When no buffer has room, only the affected
// groups and those above are rebuilt. This is the cost-oblivious reallocation of Bender,
// Farach-Colton, Fekete, Fineman and Gilbert (2014).

pub module

must only panic explicitly

part resizing, terms, proofs/tightheap

import ./arena { Arena, Cargo, is_placed, is_vacant, only_repacks_from }
import ./blocks { Block, Blocks, LocalHandle, only_changes, totals_gain, totals_trade }
import ./counts { count_is_full }
import ./handles
import ./layout {
  Group, Layout, Rebuild, Shelf, deciding_size, group_of, groups_ascend, lie_in_region, trades,
}
import ./slack

pub type Counts = counts.Counts
pub type Handle = handles.Handle
pub type Slack = slack.Slack

pub type Refusal = no_room(wanted: Size, available: Size) | out_of_handles

Refusal is Shown {
  fn text(self) -> Text {
    match self {
      :no_room(wanted, available) => "can't allocate {wanted} bytes, as {available} are available"
      :out_of_handles => "the heap has used all of its 2^32 handle slots"
    }
  }
}

// A size group as it is now. Its payload begins at `start`, and its buffer follows that.
pub data GroupReport {
  smallest_size: Size,
  largest_size: Size,
  live_bytes: Size,
  start: Size,
  payload_size: Size,
  buffer_size: Size,
  buffer_used: Size,
  counts: Counts,
}

// Where a block is now. `buffered_in` is the group whose buffer holds it, if one does.
pub data Location { offset: Size, size: Size, group: Int, buffered_in: Int? }

// It's unique so that a whole region can't be copied by accident.
pub unique type TightHeap { internal readonly id: u64, layout: Layout, arena: Arena }
  claim @layout.region_size == @arena.region.size and @layout.groups.size == @arena.counts.size

  // The blocks are where the layout has room for them, and its totals are theirs.
  claim @arena.follows(@layout.groups)
  claim @layout.live == @arena.blocks.live_bytes()
  claim every number, group in @layout.groups {
    group.settled == @arena.blocks.settled_bytes(number)
      and group.settled + group.buffered == @arena.blocks.group_bytes(number)
  }
  claim every pub method except [bytes] {
    @id == old @id
      and @layout.slack == old @layout.slack
      and @layout.capacity == old @layout.capacity
  }

// Sets aside a region of `region_size` bytes. After every call, the span that's occupied is at most
// the live bytes plus `slack` of them. A smaller slack costs more copying.
//
// Give every heap its own `id`, even one that replaces another. A heap takes a handle from one with
// a different id for a freed one, but two with the same id can't be told apart.
pub fn TightHeap.new(region_size: Size, slack: Slack, id: u64) -> TightHeap {
  claim result.id == id
  claim result.layout.slack == slack and result.live_bytes() == 0 and result.block_count() == 0
  claim every handle: Handle { result.bytes(handle) is none }
  claim result.available_bytes() == slack.capacity_of(region_size)

  layout = Layout(region_size, slack)
  TightHeap { id, arena: Arena(region_size, layout.groups.size), layout }
}

// Returns the total size of the blocks that haven't been freed.
pub fn TightHeap.live_bytes(self) -> Size {
  claim result == @arena.blocks.live_bytes()

  @layout.live
}

// Returns how far up the region is occupied, by blocks, holes and buffers.
pub fn TightHeap.span(self) -> Size {
  claim @layout.slack.allows(span: result, live: @live_bytes()) and result <= @arena.region.size
  claim result == @layout.groups[@layout.groups.size - 1].end()
  claim never panics

  @layout.span()
}

// Returns the largest size that can be allocated now. It depends only on the live bytes, and not on
// how they came to be there.
pub fn TightHeap.available_bytes(self) -> Size {
  claim result == @layout.capacity - @live_bytes()

  @layout.available()
}

pub fn TightHeap.block_count(self) -> Size { @arena.blocks.count }

// Returns a block's bytes, or none if it has been freed or is another heap's. They aren't a copy,
// so `edit pixels = heap.bytes(handle) else …` can change them in place.
pub fn TightHeap.bytes(self, handle: Handle) -> edit [u8]? { @arena.bytes(try handle.within(@id)) }

// Returns where a block is, or none if it has been freed or is another heap's. Any call that adds,
// resizes or frees a block may change that.
pub fn TightHeap.location(self, handle: Handle) -> Location? {
  claim (result is none) == (@bytes(handle) is none)
  claim if result is some(at) {
    at.offset + at.size <= @span()
      and @bytes(handle) == @arena.region[at.offset..at.offset + at.size]
  }

  // A block is buffered only in its own size group or a larger one.
  claim if result is some(at) {
    (at.buffered_in else at.group) >= at.group and at.group == at.size.bit_width()
  }

  claim never panics

  proof lie_in_region(@layout)
  block = try @arena.blocks.get(try handle.within(@id))
  Location {
    offset: block.offset,
    size: block.size,
    group: group_of(block.size),
    buffered_in: if block.shelf() is :buffer(holder) { holder } else { none },
  }
}

// Reports on every size group that the region is large enough for, from small to large. Item n is
// for the sizes that take n bits to write.
pub fn TightHeap.groups(self) -> List<GroupReport> {
  claim result.size == @layout.groups.size
  claim every number, report in result {
    group = @layout.groups[number]
    report.start == group.start
      and report.payload_size == group.payload_size
      and report.buffer_size == group.buffer_size
      and report.counts == @arena.counts[number]
      and report.live_bytes == @arena.blocks.group_bytes(number)
  }

  // Each block is in its own group's payload, or else in the buffer that its location names.
  claim every handle: Handle {
    if @location(handle) is some(at) { at.lies_in(result) }
  }

  claim never panics

  List.filled_by(@arena.counts.size, number => {
    group = @layout.groups[number]
    GroupReport {
      smallest_size: (1 << number) / 2,
      largest_size: (1 << number) - 1,
      live_bytes: group.settled + group.buffered,
      start: group.start,
      payload_size: group.payload_size,
      buffer_size: group.buffer_size,
      buffer_used: group.filled + group.recorded,
      counts: @arena.counts[number],
    }
  })
}

// Adds a block of zeros.
pub fn TightHeap.allocate(edit self, size: Size) -> Handle fails Refusal {
  claim fails == (old self).refuses(size)
  claim if fails refusal { (old self).is_reason(refusal, size) }
  claim if fails { identical(self, old self) } else { @has_added(old self, result, size) }
  claim if succeeds {
    @bytes(result) is some(bytes) and every byte in bytes { byte == 0 }
  }

  claim never panics except [count_is_full]
  claim terminates

  handle = @place(size)
  proof lie_apart_from(self, handle)
  edit bytes = @bytes(handle) else never
  bytes.fill(0)
  handle
}

// Adds a block that holds a copy of `contents`.
pub fn TightHeap.store(edit self, contents: [u8]) -> Handle fails Refusal {
  claim fails == (old self).refuses(contents.size)
  claim if fails refusal { (old self).is_reason(refusal, contents.size) }
  claim if fails { identical(self, old self) } else { @has_added(old self, result, contents.size) }
  claim if succeeds { @bytes(result) == contents }
  claim never panics except [count_is_full]
  claim terminates

  handle = @place(contents.size)
  proof lie_apart_from(self, handle)
  edit bytes = @bytes(handle) else never
  bytes.copy_from(contents)
  handle
}

// Frees a block. It returns false, and does nothing, if the block had already been freed or is
// another heap's.
pub fn TightHeap.free(edit self, handle: Handle) -> Bool {
  claim if (old self).bytes(handle) is not none {
    result and @has_removed(old self, handle)
  } else {
    not result and identical(self, old self)
  }

  claim never panics except [count_is_full]
  claim terminates

  local = handle.within(@id) else return false
  proof if @arena.blocks.has(local) { @arena.blocks.is_counted(local) }
  block = @arena.remove(local) else return false
  spec rebuilt_from = if block.shelf() is :payload(_) {
    @layout.groups_spared(block.size, block.size)
  } else {
    @layout.groups.size
  }

  give_back(edit @layout, edit @arena, block, block.size)
  proof others_are_spared(old self, self, local, rebuilt_from)
  true
}

// Changes a block's size. It keeps its handle and its first bytes, as many as fit, and any that are
// added are zeros. It returns false, and does nothing, if the block has been freed or is another
// heap's. It only fails if the growth is more than `available_bytes()`.
pub fn TightHeap.resize(edit self, handle: Handle, size: Size) -> Bool fails Refusal {
  claim if (old self).location(handle) is some(was) {
    growth = size - was.size
    room = (old self).available_bytes()
    fails == (growth > room)
      and (if fails refusal {
        refusal is :no_room(wanted, available) and wanted == growth and available == room
      })
      and (if succeeds { result })
      and if fails or growth == 0 { identical(self, old self) }
  } else {
    succeeds and not result and identical(self, old self)
  }

  claim if succeeds and result {
    @has_resized(old self, handle, size) and @moves_no_more(old self, handle, size)
  }

  claim if succeeds and (old self).bytes(handle) is some(was) and @bytes(handle) is some(now) {
    every at in was.size..now.size { now[at] == 0 }
  }

  claim never panics except [count_is_full]
  claim terminates

  local = handle.within(@id) else return false
  block = @arena.blocks.get(local) else return false
  growth = size - block.size
  if growth > @available_bytes() { fail :no_room(growth, @available_bytes()) }
  if growth == 0 { return true }

  keeps_group = group_of(size) == group_of(block.size)
  if keeps_group and growth < 0 {
    @shrink_in_place(local, block, size)
  } else if keeps_group and @can_grow_in_place(block, growth) {
    @grow_in_place(local, block, size)
  } else if @layout.can_move_to_buffer(block.size, block.shelf(), size) {
    @move_to_buffer(local, block, size)
  } else if @layout.can_free_and_add(block.size, block.shelf(), size) {
    if growth < 0 {
      @free_and_add_smaller(local, block, size)
    } else {
      @free_and_add_larger(local, block, size)
    }
  } else {
    @move_by_rebuild(local, block, size)
  }

  prove @moves_no_more(old self, handle, size)
  if growth > 0 {
    spec unfilled = self
    proof lie_apart_from(self, handle)
    edit bytes = @bytes(handle) else never
    bytes[block.size..].fill(0)
    proof filling_moves_nothing(old self, unfilled, self, handle, size)
  }

  true
}

// Frees every block, without copying any, and returns how many there were. The heap then works as a
// new one would, with its counts at 0, and the handles that it has given out find nothing.
pub fn TightHeap.clear(edit self) -> Size {
  claim result == (old self).block_count()
  claim @block_count() == 0 and @live_bytes() == 0 and @span() == 0
  claim @available_bytes() == @layout.capacity
  claim every handle: Handle {
    @bytes(handle) is none
      and if (old self).bytes(handle) is not none or (old self).has_freed(handle) {
        @has_freed(handle)
      }
  }

  claim every number, group in @layout.groups {
    group == Group.unused(number) and @arena.counts[number] == Counts {}
  }

  claim @arena.region == old @arena.region
  claim never panics
  claim terminates

  count = @block_count()
  @arena.clear()
  @layout.clear()
  count
}

// No two blocks share a byte.
pub proof fn TightHeap.blocks_lie_apart(self, one: Handle, other: Handle) {
  require one != other
  claim if @location(one) is some(a) and @location(other) is some(b) {
    a.offset + a.size <= b.offset or b.offset + b.size <= a.offset
  }

  if @bytes(one) is not none { lie_apart_from(self, one) }
}

// Adds a block without setting its bytes.
fn TightHeap.place(edit self, size: Size) -> Handle fails Refusal {
  claim fails == (old self).refuses(size)
  claim if fails refusal { (old self).is_reason(refusal, size) }
  claim if fails { identical(self, old self) } else { @has_added(old self, result, size) }

  if size > @available_bytes() { fail :no_room(size, @available_bytes()) }
  if @arena.blocks.is_full() { fail :out_of_handles }

  local = match @layout.add(size) {
    :buffered(holder, offset) => {
      // The buffer is inside the region, so its new block is too.
      proof lie_in_region(@layout)
      added = @arena.add(offset, size, :buffer(holder))
      proof still_follows(old @arena, @arena, @layout.groups, added)
      proof others_are_spared(old self, self, added, @layout.groups.size)
      prove @has_added(old self, Handle(@id, added), size)
      added
    }
    :rebuilt(rebuild, offset) => {
      @arena.rebuild(@layout, rebuild, proof_only(old @layout))
      spec rebuilt = @arena
      added = @arena.add(offset, size, :payload(group_of(size)))
      proof still_follows(rebuilt, @arena, @layout.groups, added)
      proof others_are_spared(old self, self, added, rebuild.first)
      added
    }
  }

  Handle(@id, local)
}

// Takes `cut` bytes that a block has just lost out of the layout, and does any rebuild that their
// hole needs. It can't be a method, since the heap's claims don't hold until it's done.
inline fn give_back(edit layout: Layout, edit arena: Arena, block: Block, cut: Size) {
  proved require layout.region_size == arena.region.size, layout.groups.size == arena.counts.size
  proved require arena.follows(layout.groups),
    layout.counts_bytes(block.size, block.shelf(), cut),
    cut <= block.size
  proved require every number, group in layout.groups {
    lost = if number == block.group() { cut } else { 0 }
    group.settled + group.buffered == arena.blocks.group_bytes(number) + lost
      and group.settled
        == arena.blocks.settled_bytes(number)
          + (if block.shelf() is :payload(_) { lost } else { 0 })
  }

  claim every number, group in layout.groups {
    group.settled == arena.blocks.settled_bytes(number)
      and group.settled + group.buffered == arena.blocks.group_bytes(number)
  }

  if layout.remove(block.size, block.shelf(), cut) is some(rebuild) {
    arena.rebuild(layout, rebuild, proof_only(old layout))
  }
}
