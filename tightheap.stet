// A moving allocator that keeps its blocks packed near the bottom of one region.
//
// Blocks are sorted into doubling size groups, which lie from small to large. A little buffer after
// each group absorbs new blocks and records deletions. When no buffer has room, only the affected
// groups and those above are rebuilt. This is the cost-oblivious reallocation of Bender,
// Farach-Colton, Fekete, Fineman and Gilbert (2014).

pub module

must only panic explicitly

part resizing, proofs/tightheap

import ./arena { Arena, Cargo }
import ./blocks { Block, LocalHandle }
import ./counts { count_is_full }
import ./handles
import ./layout {
  Group, Layout, Shelf, boundary_stays, deciding_size, group_of, groups_ascend, lie_in_region,
}
import ./slack

pub type Counts = counts.Counts
pub type Handle = handles.Handle
pub type Slack = slack.Slack

pub type Refusal = no_room(wanted: Size, available: Size) | out_of_handles

Refusal is Shown {
  fn text(self) -> Text {
    match self {
      :no_room(wanted, available) => "can't allocate {wanted} bytes, as {available} are available"
      :out_of_handles => "the heap has used all of its 2^32 handle slots"
    }
  }
}

// A size group as it is now. Its payload begins at `start`, and its buffer follows that.
pub data GroupReport {
  smallest_size: Size,
  largest_size: Size,
  live_bytes: Size,
  start: Size,
  payload_size: Size,
  buffer_size: Size,
  buffer_used: Size,
  counts: Counts,
}

// Where a block is now. `buffered_in` is the group whose buffer holds it, if one does.
pub data Location { offset: Size, size: Size, group: Int, buffered_in: Int? }

// It's unique so that a whole region can't be copied by accident.
pub unique type TightHeap { internal readonly id: u64, layout: Layout, arena: Arena }
  claim @layout.region_size == @arena.region.size and @layout.groups.size == @arena.counts.size

  // The blocks are where the layout has room for them, and its totals are theirs.
  claim @arena.follows(@layout.groups)
  claim @layout.live == @arena.blocks.live_bytes()
  claim every number, group in @layout.groups {
    group.settled == @arena.blocks.settled_bytes(number)
      and group.settled + group.buffered == @arena.blocks.group_bytes(number)
  }
  claim every pub method except [bytes] {
    @id == old @id
      and @layout.slack == old @layout.slack
      and @layout.capacity == old @layout.capacity
  }

// Sets aside a region of `region_size` bytes. After every call, the span that's occupied is at most
// the live bytes plus `slack` of them. A smaller slack costs more copying.
//
// Give every heap its own `id`, even one that replaces another. A heap takes a handle from one with
// a different id for a freed one, but two with the same id can't be told apart.
pub fn TightHeap.new(region_size: Size, slack: Slack, id: u64) -> TightHeap {
  claim result.id == id
  claim result.layout.slack == slack and result.live_bytes() == 0 and result.block_count() == 0
  claim every handle: Handle { result.bytes(handle) is none }
  claim result.available_bytes() == slack.capacity_of(region_size)

  layout = Layout(region_size, slack)
  TightHeap { id, arena: Arena(region_size, layout.groups.size), layout }
}

// Returns the total size of the blocks that haven't been freed.
pub fn TightHeap.live_bytes(self) -> Size {
  claim result == @arena.blocks.live_bytes()

  @layout.live
}

// Returns how far up the region is occupied, by blocks, holes and buffers.
pub fn TightHeap.span(self) -> Size {
  claim @layout.slack.allows(span: result, live: @live_bytes()) and result <= @arena.region.size
  claim result == @layout.groups[@layout.groups.size - 1].end()
  claim never panics

  @layout.span()
}

// Returns the largest size that can be allocated now. It depends only on the live bytes, and not on
// how they came to be there.
pub fn TightHeap.available_bytes(self) -> Size {
  claim result == @layout.capacity - @live_bytes()

  @layout.available()
}

pub fn TightHeap.block_count(self) -> Size { @arena.blocks.count }

// Returns a block's bytes, or none if it has been freed or is another heap's. They aren't a copy,
// so `edit pixels = heap.bytes(handle) else …` can change them in place.
pub fn TightHeap.bytes(self, handle: Handle) -> edit [u8]? { @arena.bytes(try handle.within(@id)) }

// Returns where a block is, or none if it has been freed or is another heap's. Any call that adds,
// resizes or frees a block may change that.
pub fn TightHeap.location(self, handle: Handle) -> Location? {
  claim (result is none) == (@bytes(handle) is none)
  claim if result is some(at) {
    at.offset + at.size <= @span()
      and @bytes(handle) == @arena.region[at.offset..at.offset + at.size]
  }

  // A block is buffered only in its own size group or a larger one.
  claim if result is some(at) {
    (at.buffered_in else at.group) >= at.group and at.group == at.size.bit_width()
  }

  claim never panics

  proof lie_in_region(@layout)
  block = try @arena.blocks.get(try handle.within(@id))
  Location {
    offset: block.offset,
    size: block.size,
    group: group_of(block.size),
    buffered_in: if block.shelf() is :buffer(holder) { holder } else { none },
  }
}

// Reports on every size group that the region is large enough for, from small to large. Item n is
// for the sizes that take n bits to write.
pub fn TightHeap.groups(self) -> List<GroupReport> {
  claim result.size == @layout.groups.size
  claim every number, report in result {
    group = @layout.groups[number]
    report.start == group.start
      and report.payload_size == group.payload_size
      and report.buffer_size == group.buffer_size
      and report.counts == @arena.counts[number]
      and report.live_bytes == @arena.blocks.group_bytes(number)
  }

  // Each block is in its own group's payload, or else in the buffer that its location names.
  claim every handle: Handle {
    if @location(handle) is some(at) { at.lies_in(result) }
  }

  claim never panics

  List.filled_by(@arena.counts.size, number => {
    group = @layout.groups[number]
    GroupReport {
      smallest_size: (1 << number) / 2,
      largest_size: (1 << number) - 1,
      live_bytes: group.settled + group.buffered,
      start: group.start,
      payload_size: group.payload_size,
      buffer_size: group.buffer_size,
      buffer_used: group.filled + group.recorded,
      counts: @arena.counts[number],
    }
  })
}

// Adds a block of zeros.
pub fn TightHeap.allocate(edit self, size: Size) -> Handle fails Refusal {
  claim fails == (old self).refuses(size)
  claim if fails refusal { (old self).is_reason(refusal, size) }
  claim if fails { identical(self, old self) } else { @has_added(old self, result, size) }
  claim if succeeds {
    @bytes(result) is some(bytes) and every byte in bytes { byte == 0 }
  }

  claim never panics except [count_is_full]
  claim terminates

  handle = @place(size)
  proof lie_apart_from(self, handle)
  edit bytes = @bytes(handle) else never
  bytes.fill(0)
  handle
}

// Adds a block that holds a copy of `contents`.
pub fn TightHeap.store(edit self, contents: [u8]) -> Handle fails Refusal {
  claim fails == (old self).refuses(contents.size)
  claim if fails refusal { (old self).is_reason(refusal, contents.size) }
  claim if fails { identical(self, old self) } else { @has_added(old self, result, contents.size) }
  claim if succeeds { @bytes(result) == contents }
  claim never panics except [count_is_full]
  claim terminates

  handle = @place(contents.size)
  proof lie_apart_from(self, handle)
  edit bytes = @bytes(handle) else never
  bytes.copy_from(contents)
  handle
}

// Frees a block. It returns false, and does nothing, if the block had already been freed or is
// another heap's.
pub fn TightHeap.free(edit self, handle: Handle) -> Bool {
  claim if (old self).bytes(handle) is not none {
    result and @has_removed(old self, handle)
  } else {
    not result and identical(self, old self)
  }

  claim never panics except [count_is_full]
  claim terminates

  local = handle.within(@id) else return false
  proof if @arena.blocks.has(local) { @arena.blocks.is_counted(local) }
  block = @arena.remove(local) else return false
  give_back(edit @layout, edit @arena, block, block.size)
  true
}

// Changes a block's size. It keeps its handle and its first bytes, as many as fit, and any that are
// added are zeros. It returns false, and does nothing, if the block has been freed or is another
// heap's. It only fails if the growth is more than `available_bytes()`.
pub fn TightHeap.resize(edit self, handle: Handle, size: Size) -> Bool fails Refusal {
  claim if (old self).location(handle) is some(was) {
    growth = size - was.size
    room = (old self).available_bytes()
    fails == (growth > room)
      and (if fails refusal {
        refusal is :no_room(wanted, available) and wanted == growth and available == room
      })
      and (if succeeds { result })
      and if fails or growth == 0 { identical(self, old self) }
  } else {
    succeeds and not result and identical(self, old self)
  }

  claim if succeeds and result {
    @has_resized(old self, handle, size) and @moves_no_more(old self, handle, size)
  }

  claim if succeeds and (old self).bytes(handle) is some(was) and @bytes(handle) is some(now) {
    every at in was.size..now.size { now[at] == 0 }
  }

  claim never panics except [count_is_full]
  claim terminates

  local = handle.within(@id) else return false
  block = @arena.blocks.get(local) else return false
  growth = size - block.size
  if growth > @available_bytes() { fail :no_room(growth, @available_bytes()) }
  if growth == 0 { return true }

  keeps_group = group_of(size) == group_of(block.size)
  if keeps_group and growth < 0 {
    @shrink_in_place(local, block, size)
  } else if keeps_group and @can_grow_in_place(block, growth) {
    @grow_in_place(local, block, size)
  } else if @layout.can_move_to_buffer(block.size, block.shelf(), size) {
    @move_to_buffer(local, block, size)
  } else if @layout.can_free_and_add(block.size, block.shelf(), size) {
    if growth < 0 {
      @free_and_add_smaller(local, block, size)
    } else {
      @free_and_add_larger(local, block, size)
    }
  } else {
    @move_by_rebuild(local, block, size)
  }

  if growth > 0 {
    proof lie_apart_from(self, handle)
    edit bytes = @bytes(handle) else never
    bytes[block.size..].fill(0)
  }

  true
}

// Frees every block, without copying any, and returns how many there were. The heap then works as a
// new one would, with its counts at 0, and the handles that it has given out find nothing.
pub fn TightHeap.clear(edit self) -> Size {
  claim result == (old self).block_count()
  claim @block_count() == 0 and @live_bytes() == 0 and @span() == 0
  claim @available_bytes() == @layout.capacity
  claim every handle: Handle {
    @bytes(handle) is none
      and if (old self).bytes(handle) is not none or (old self).has_freed(handle) {
        @has_freed(handle)
      }
  }

  claim every number, group in @layout.groups {
    group == Group.unused(number) and @arena.counts[number] == Counts {}
  }

  claim @arena.region == old @arena.region
  claim never panics
  claim terminates

  count = @block_count()
  @arena.clear()
  @layout.clear()
  count
}

// Adds a block without setting its bytes.
fn TightHeap.place(edit self, size: Size) -> Handle fails Refusal {
  claim fails == (old self).refuses(size)
  claim if fails refusal { (old self).is_reason(refusal, size) }
  claim if fails { identical(self, old self) } else { @has_added(old self, result, size) }

  if size > @available_bytes() { fail :no_room(size, @available_bytes()) }
  if @arena.blocks.is_full() { fail :out_of_handles }

  local = match @layout.add(size) {
    :buffered(holder, offset) => {
      // The buffer is inside the region, so its new block is too.
      proof lie_in_region(@layout)
      @arena.add(offset, size, :buffer(holder))
    }
    :rebuilt(rebuild, offset) => {
      @arena.rebuild(@layout, rebuild, proof_only(old @layout))
      @arena.add(offset, size, :payload(group_of(size)))
    }
  }

  Handle(@id, local)
}

// Takes `cut` bytes that a block has just lost out of the layout, and does any rebuild that their
// hole needs. It can't be a method, since the heap's claims don't hold until it's done.
inline fn give_back(edit layout: Layout, edit arena: Arena, block: Block, cut: Size) {
  if layout.remove(block.size, block.shelf(), cut) is some(rebuild) {
    arena.rebuild(layout, rebuild, proof_only(old layout))
  }
}

spec fn Location.shelf(self) -> Shelf {
  if @buffered_in is some(holder) { :buffer(holder) } else { :payload(@group) }
}

spec fn Location.lies_in(self, groups: [GroupReport]) -> Bool {
  own = groups.get(@group) else return false
  holder = groups.get(@buffered_in else @group) else return false
  buffer_start = holder.start + holder.payload_size
  own.smallest_size <= @size <= own.largest_size
    and if @buffered_in is none {
      holder.start <= @offset and @offset + @size <= buffer_start
    } else {
      buffer_start <= @offset and @offset + @size <= buffer_start + holder.buffer_size
    }
}

// No two blocks share a byte.
pub proof fn TightHeap.blocks_lie_apart(self, one: Handle, other: Handle) {
  require one != other
  claim if @location(one) is some(a) and @location(other) is some(b) {
    a.offset + a.size <= b.offset or b.offset + b.size <= a.offset
  }

  if @bytes(one) is not none { lie_apart_from(self, one) }
}

// Whether a block of this size is turned away. How the live bytes are arranged plays no part.
pub spec fn TightHeap.refuses(self, size: Int) -> Bool {
  @layout.live + size > @layout.capacity or @arena.blocks.is_full()
}

// Whether a refusal says truly why a block of this size was turned away.
pub spec fn TightHeap.is_reason(self, refusal: Refusal, size: Int) -> Bool {
  room = @layout.capacity - @live_bytes()
  match refusal {
    :no_room(wanted, available) => size > room and wanted == size and available == room
    :out_of_handles => size <= room and @block_count() + @arena.blocks.retired_count() == 1 << 32
  }
}

// Whether this heap is `before` with one more block, under a handle that had never been given out.
pub spec fn TightHeap.has_added(self, before: TightHeap, added: Handle, size: Size) -> Bool {
  before.bytes(added) is none
    and not before.has_freed(added)
    and @bytes(added)?.size == size
    and @live_bytes() == before.live_bytes() + size
    and @block_count() == before.block_count() + 1
    and @keeps_others(before, added)
    and @spares_groups_below(before, before.layout.groups_spared(size, size), added)
}

// Whether this heap is `before` without one of its blocks. Freeing a buffered block rebuilds
// nothing.
pub spec fn TightHeap.has_removed(self, before: TightHeap, removed: Handle) -> Bool {
  was = before.location(removed) else return false
  first = if was.buffered_in is none {
    before.layout.groups_spared(was.size, was.size)
  } else {
    before.layout.groups.size
  }

  @has_freed(removed)
    and @bytes(removed) is none
    and @live_bytes() == before.live_bytes() - was.size
    and @block_count() == before.block_count() - 1
    and @keeps_others(before, removed)
    and @spares_groups_below(before, first, removed)
}

// Whether this heap is `before` with one block at a new size, holding as many of its first bytes as
// fit.
pub spec fn TightHeap.has_resized(self, before: TightHeap, resized: Handle, size: Size) -> Bool {
  was = before.bytes(resized) else return false
  now = @bytes(resized) else return false
  kept = min(was.size, size)
  now.size == size
    and now[..kept] == was[..kept]
    and @live_bytes() == before.live_bytes() - was.size + size
    and @block_count() == before.block_count()
    and @keeps_others(before, resized)
}

// Whether a resize has moved and rebuilt only what it had to, for the first of README.md's ways
// that applies.
pub spec fn TightHeap.moves_no_more(self, before: TightHeap, resized: Handle, size: Size) -> Bool {
  was = before.location(resized) else return false
  holder = before.layout.groups.get(was.shelf().group()) else return false
  keeps_group = size.bit_width() == was.group
  if keeps_group and size <= was.size {
    // The same size, or a shrink in place.
    first = before.layout.groups_spared(was.size, was.size - size)
    if was.buffered_in is none and size < was.size and first < before.layout.groups.size {
      @spares_groups_below(before, first, resized)
    } else {
      @stays_put(before, resized)
    }
  } else if keeps_group
      and was.offset + was.size == holder.next_offset()
      and size - was.size <= holder.room() {
    // A growth in place.
    @stays_put(before, resized)
  } else if before.layout.suits_move_to_buffer(was.size, was.shelf(), size) {
    @rebuilds_nothing(before, resized) and @location(resized)?.buffered_in is not none
  } else if before.layout.suits_free_and_add(was.size, was.shelf(), size) {
    @has_freed_and_added(before, resized)
  } else {
    // A move by a rebuild.
    first = before.layout.rebuild_start(deciding_size(was.size, size))
    @spares_groups_below(before, first, resized)
  }
}

// Whether no block has moved or been counted, not even the one that was resized.
pub spec fn TightHeap.stays_put(self, before: TightHeap, resized: Handle) -> Bool {
  @rebuilds_nothing(before, resized)
    and @location(resized)?.offset == before.location(resized)?.offset
    and @arena.counts == before.arena.counts
}

// Whether every group and every other block is where it was, and no counts have changed but those
// of the resized block's moves.
pub spec fn TightHeap.rebuilds_nothing(self, before: TightHeap, resized: Handle) -> Bool {
  @layout.groups.size == before.layout.groups.size
    and (every number, group in @layout.groups {
      was = before.layout.groups[number]
      counts = before.arena.counts[number]
      group.start == was.start
        and group.end() == was.end()
        and @arena.counts[number].rebuilds == counts.rebuilds
        and (@location(resized)?.group == number or @arena.counts[number] == counts)
    })
    and every handle: Handle {
      handle == resized or @location(handle) == before.location(handle)
    }
}

// Whether the one rebuild was that of the larger size, and the resized block has gone into a buffer
// before that, or come out of a group before it.
pub spec fn TightHeap.has_freed_and_added(self, before: TightHeap, resized: Handle) -> Bool {
  from = before.location(resized) else return false
  to = @location(resized) else return false
  first = before.layout.rebuild_start(max(from.size, to.size))
  @spares_all_but_arrival(before, first, resized, to)
    and if to.size < from.size {
      to.buffered_in is some(holder) and holder < first <= from.group
    } else {
      to.buffered_in is none and from.group < first <= to.group
    }
}

// Whether a handle is past use here, so that it finds nothing and won't be given out. Another
// heap's always is.
pub spec fn TightHeap.has_freed(self, handle: Handle) -> Bool {
  local = handle.within(@id) else return true
  @arena.blocks.has_freed(local)
}

// Whether every other handle finds the bytes that it did, or nothing if it found nothing, and no
// freed one has come back.
pub spec fn TightHeap.keeps_others(self, before: TightHeap, changed: Handle) -> Bool {
  every handle: Handle {
    (handle == changed or @bytes(handle) == before.bytes(handle))
      and (not before.has_freed(handle) or @has_freed(handle))
  }
}

// Whether just the groups from `first` up have been rebuilt. The earlier ones have the same places
// and counts, and no block of theirs but `changed` has moved.
pub spec fn TightHeap.spares_groups_below(
  self,
  before: TightHeap,
  first: Int,
  changed: Handle,
) -> Bool {
  @spares_all_but_arrival(before, first, changed, arrival: none)
}

// The same, except that an earlier group counts one move if `changed` has arrived in it.
pub spec fn TightHeap.spares_all_but_arrival(
  self,
  before: TightHeap,
  first: Int,
  changed: Handle,
  arrival: Location?,
) -> Bool {
  @layout.groups.size == before.layout.groups.size
    and (every number, group in @layout.groups {
      was = before.layout.groups[number]
      (counted, counts) = (before.arena.counts[number], @arena.counts[number])
      if number < first {
        group.start == was.start
          and group.payload_size == was.payload_size
          and group.buffer_size == was.buffer_size
          and if arrival is some(to) and to.group == number {
            counts.moves == counted.moves + 1
              and counts.bytes_copied == counted.bytes_copied + to.size
              and counts.rebuilds == counted.rebuilds
          } else {
            counts == counted
          }
      } else {
        counts.rebuilds == counted.rebuilds + 1
      }
    })
    and every handle: Handle {
      if before.location(handle) is some(was) and was.group < first and handle != changed {
        @location(handle) == was
      }
    }
}
