// The terms that the claims in tightheap.stet are written in. None of this is built, and none of it
// may be merged with the code that it checks.

part of tightheap

spec fn Location.shelf(self) -> Shelf {
  if @buffered_in is some(holder) { :buffer(holder) } else { :payload(@group) }
}

spec fn Location.lies_in(self, groups: [GroupReport]) -> Bool {
  own = groups.get(@group) else return false
  holder = groups.get(@buffered_in else @group) else return false
  buffer_start = holder.start + holder.payload_size
  own.smallest_size <= @size <= own.largest_size
    and if @buffered_in is none {
      holder.start <= @offset and @offset + @size <= buffer_start
    } else {
      buffer_start <= @offset and @offset + @size <= buffer_start + holder.buffer_size
    }
}

// Whether a block of this size is turned away. How the live bytes are arranged plays no part.
pub spec fn TightHeap.refuses(self, size: Int) -> Bool {
  @layout.live + size > @layout.capacity or @arena.blocks.is_full()
}

// Whether a refusal says truly why a block of this size was turned away.
pub spec fn TightHeap.is_reason(self, refusal: Refusal, size: Int) -> Bool {
  room = @layout.capacity - @live_bytes()
  match refusal {
    :no_room(wanted, available) => size > room and wanted == size and available == room
    :out_of_handles => size <= room and @block_count() + @arena.blocks.retired_count() == 1 << 32
  }
}

// Whether this heap is `before` with one more block, under a handle that had never been given out.
pub spec fn TightHeap.has_added(self, before: TightHeap, added: Handle, size: Size) -> Bool {
  before.bytes(added) is none
    and not before.has_freed(added)
    and @bytes(added)?.size == size
    and @live_bytes() == before.live_bytes() + size
    and @block_count() == before.block_count() + 1
    and @keeps_others(before, added)
    and @spares_groups_below(before, before.layout.groups_spared(size, size), added)
}

// Whether this heap is `before` without one of its blocks. Freeing a buffered block rebuilds
// nothing.
pub spec fn TightHeap.has_removed(self, before: TightHeap, removed: Handle) -> Bool {
  was = before.location(removed) else return false
  first = if was.buffered_in is none {
    before.layout.groups_spared(was.size, was.size)
  } else {
    before.layout.groups.size
  }

  @has_freed(removed)
    and @bytes(removed) is none
    and @live_bytes() == before.live_bytes() - was.size
    and @block_count() == before.block_count() - 1
    and @keeps_others(before, removed)
    and @spares_groups_below(before, first, removed)
}

// Whether a handle is past use here, so that it finds nothing and won't be given out. Another
// heap's always is.
pub spec fn TightHeap.has_freed(self, handle: Handle) -> Bool {
  local = handle.within(@id) else return true
  @arena.blocks.has_freed(local)
}

// Whether every other handle finds the bytes that it did, or nothing if it found nothing, and no
// freed one has come back.
pub spec fn TightHeap.keeps_others(self, before: TightHeap, changed: Handle) -> Bool {
  every handle: Handle {
    (handle == changed or @bytes(handle) == before.bytes(handle))
      and (not before.has_freed(handle) or @has_freed(handle))
  }
}

// Whether just the groups from `first` up have been rebuilt. The earlier ones have the same places
// and counts, and no block of theirs but `changed` has moved.
pub spec fn TightHeap.spares_groups_below(
  self,
  before: TightHeap,
  first: Int,
  changed: Handle,
) -> Bool {
  @spares_all_but_arrival(before, first, changed, arrival: none)
}

// The same, except that an earlier group counts one move if `changed` has arrived in it.
pub spec fn TightHeap.spares_all_but_arrival(
  self,
  before: TightHeap,
  first: Int,
  changed: Handle,
  arrival: Location?,
) -> Bool {
  @layout.groups.size == before.layout.groups.size
    and (every number, group in @layout.groups {
      was = before.layout.groups[number]
      (counted, counts) = (before.arena.counts[number], @arena.counts[number])
      if number < first {
        group.start == was.start
          and group.payload_size == was.payload_size
          and group.buffer_size == was.buffer_size
          and if arrival is some(to) and to.group == number {
            counts.has_one_more_move(counted, to.size)
          } else {
            counts == counted
          }
      } else {
        counts.rebuilds == counted.rebuilds + 1
      }
    })
    and every handle: Handle {
      if before.location(handle) is some(was) and was.group < first and handle != changed {
        @location(handle) == was
      }
    }
}

// Whether this heap is `before` with one block at a new size, holding as many of its first bytes as
// fit.
pub spec fn TightHeap.has_resized(self, before: TightHeap, resized: Handle, size: Size) -> Bool {
  was = before.bytes(resized) else return false
  now = @bytes(resized) else return false
  kept = min(was.size, size)
  now.size == size
    and now[..kept] == was[..kept]
    and @live_bytes() == before.live_bytes() - was.size + size
    and @block_count() == before.block_count()
    and @keeps_others(before, resized)
}

// Whether a resize has moved and rebuilt only what it had to, for the first of README.md's ways
// that applies.
pub spec fn TightHeap.moves_no_more(self, before: TightHeap, resized: Handle, size: Size) -> Bool {
  was = before.location(resized) else return false
  holder = before.layout.groups.get(was.shelf().group()) else return false
  keeps_group = size.bit_width() == was.group
  if keeps_group and size <= was.size {
    // The same size, or a shrink in place.
    first = before.layout.groups_spared(was.size, was.size - size)
    if was.buffered_in is none and size < was.size and first < before.layout.groups.size {
      @spares_groups_below(before, first, resized)
    } else {
      @stays_put(before, resized)
    }
  } else if keeps_group
      and was.offset + was.size == holder.next_offset()
      and size - was.size <= holder.room() {
    // A growth in place.
    @stays_put(before, resized)
  } else if before.layout.suits_move_to_buffer(was.size, was.shelf(), size) {
    @rebuilds_nothing(before, resized) and @location(resized)?.buffered_in is not none
  } else if before.layout.suits_free_and_add(was.size, was.shelf(), size) {
    @has_freed_and_added(before, before.layout.rebuild_start(max(was.size, size)), resized)
  } else {
    // A move by a rebuild.
    first = before.layout.rebuild_start(deciding_size(was.size, size))
    @spares_groups_below(before, first, resized)
  }
}

// Whether no block has moved or been counted, not even the one that was resized.
pub spec fn TightHeap.stays_put(self, before: TightHeap, resized: Handle) -> Bool {
  @rebuilds_nothing(before, resized)
    and @location(resized)?.offset == before.location(resized)?.offset
    and @arena.counts == before.arena.counts
}

// Whether every group and every other block is where it was, and no counts have changed but those
// of the resized block's moves.
pub spec fn TightHeap.rebuilds_nothing(self, before: TightHeap, resized: Handle) -> Bool {
  @layout.groups.size == before.layout.groups.size
    and (every number, group in @layout.groups {
      was = before.layout.groups[number]
      counts = before.arena.counts[number]
      group.start == was.start
        and group.end() == was.end()
        and @arena.counts[number].rebuilds == counts.rebuilds
        and (@location(resized)?.group == number or @arena.counts[number] == counts)
    })
    and every handle: Handle {
      handle == resized or @location(handle) == before.location(handle)
    }
}

// Whether just the groups from `first` up have been rebuilt, and the resized block has gone into an
// earlier buffer, or come out of an earlier group.
pub spec fn TightHeap.has_freed_and_added(
  self,
  before: TightHeap,
  first: Int,
  resized: Handle,
) -> Bool {
  from = before.location(resized) else return false
  to = @location(resized) else return false
  @spares_all_but_arrival(before, first, resized, to)
    and if to.size < from.size {
      to.buffered_in is some(holder) and holder < first <= from.group
    } else {
      to.buffered_in is none and from.group < first <= to.group
    }
}
