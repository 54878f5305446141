// Laws about several calls, as a user of the package would make them. This file is only here for
// its proofs, and can't be imported.

import ./counts { count_is_full }
import ./tightheap { Handle, Slack, TightHeap }

pub type Change =
  | allocate(size: Size)
  | store(contents: List<u8>)
  | write(handle: Handle, at: Int, byte: u8)
  | free(handle: Handle)
  | resize(handle: Handle, size: Size)
  | clear

// My block holds what I last wrote to it, whatever is done with all the others.
pub fn write_then_change_others(
  edit heap: TightHeap,
  mine: Handle,
  contents: [u8],
  changes: [Change],
) {
  claim if (old heap).bytes(mine)?.size == contents.size { heap.bytes(mine) == contents }

  edit bytes = heap.bytes(mine) else return
  if bytes.size != contents.size { return }
  bytes.copy_from(contents)
  for change in changes {
    if not change.touches(mine) { apply(edit heap, change) }
  }
}

// Cropping my block always works. If I then grow it back, whatever is done with the others in
// between, it holds what I kept and then zeros, so nothing that I or anyone else dropped shows
// through.
pub fn crop_then_grow_back(
  edit heap: TightHeap,
  mine: Handle,
  size: Size,
  changes: [Change],
) -> Bool {
  claim if (old heap).bytes(mine) is some(was) and size <= was.size {
    succeeds
      and heap.bytes(mine) is some(now)
      and now.size == (if result { was.size } else { size })
      and now[..size] == was[..size]
      and every at in size..now.size { now[at] == 0 }
  }

  full_size = heap.bytes(mine)?.size else return false
  _ = heap.resize(mine, size)
  spec cropped = heap.bytes(mine)
  for change in changes {
    invariant heap.bytes(mine) == cropped

    if not change.touches(mine) { apply(edit heap, change) }
  }

  heap.resize(mine, full_size) catch _ { false }
}

// Once I've freed my block, its handle finds nothing ever after.
pub fn free_then_change(edit heap: TightHeap, mine: Handle, changes: [Change]) {
  claim if (old heap).bytes(mine) is not none { heap.bytes(mine) is none }

  if not heap.free(mine) { return }
  for change in changes {
    invariant heap.has_freed(mine)

    apply(edit heap, change)
  }
}

// Once I've closed a study, none of its handles ever finds a block of a later one.
pub fn clear_then_change(edit heap: TightHeap, mine: Handle, changes: [Change]) {
  claim if (old heap).bytes(mine) is not none { finds_nothing(heap, mine) }

  if heap.bytes(mine) is none { return }
  _ = heap.clear()
  for change in changes {
    invariant heap.has_freed(mine)

    apply(edit heap, change)
  }
}

// Whatever was done with a heap, clearing it brings back the totals and reports that it began with.
pub fn change_then_clear(region_size: Size, slack: Slack, id: u64, changes: [Change]) -> TightHeap {
  spec fresh = TightHeap(region_size, slack, id)

  claim result.id == id and result.groups() == fresh.groups()
  claim result.span() == fresh.span() and result.available_bytes() == fresh.available_bytes()
  claim result.live_bytes() == fresh.live_bytes() and result.block_count() == fresh.block_count()

  var heap = TightHeap(region_size, slack, id)
  for change in changes { apply(edit heap, change) }
  _ = heap.clear()
  heap
}

// Heaps with different ids never give out the same handle, and neither finds the other's, whatever
// is then done with either heap. That may include freeing the two blocks.
pub fn add_to_both_then_change(
  edit ours: TightHeap,
  edit theirs: TightHeap,
  contents: [u8],
  size: Size,
  our_changes: [Change],
  their_changes: [Change],
) -> (Handle, Handle) {
  claim if succeeds and (old ours).id != (old theirs).id {
    result.0 != result.1 and finds_nothing(theirs, result.0) and finds_nothing(ours, result.1)
  }

  handles = (ours.store(contents), theirs.allocate(size))
  for change in our_changes { apply(edit ours, change) }
  for change in their_changes { apply(edit theirs, change) }
  handles
}

// Writing, resizing or freeing through my handle changes nothing in a heap with another id. `home`
// is my own heap as it was at any time when my block was live, so it needn't be live now.
pub fn misuse(
  home: TightHeap,
  mine: Handle,
  edit other: TightHeap,
  at: Int,
  byte: u8,
  size: Size,
) -> Bool {
  claim if home.bytes(mine) is not none and home.id != (old other).id {
    succeeds and not result and identical(other, old other)
  }

  if edit other.bytes(mine) is some(bytes) and 0 <= at < bytes.size { bytes[at] = byte }
  other.resize(mine, size) or other.free(mine)
}

spec fn finds_nothing(heap: TightHeap, handle: Handle) -> Bool {
  heap.bytes(handle) is none and heap.location(handle) is none
}

fn Change.touches(self, mine: Handle) -> Bool {
  match self {
    :allocate(_) | :store(_) => false
    :write(handle, _, _) | :free(handle) | :resize(handle, _) => handle == mine
    :clear => true
  }
}

fn apply(edit heap: TightHeap, change: Change) {
  claim every handle: Handle {
    if (old heap).bytes(handle) is not none and not change.touches(handle) {
      heap.bytes(handle) == (old heap).bytes(handle)
    }
  }

  claim every handle: Handle {
    if (old heap).has_freed(handle) { heap.has_freed(handle) }
  }

  claim heap.id == (old heap).id
  claim never panics except [count_is_full]

  match change {
    :allocate(size) => _ = heap.allocate(size) catch _ { return }
    :store(contents) => _ = heap.store(contents) catch _ { return }
    :write(handle, at, byte) => {
      prove every other: Handle {
        if other != handle { share_no_byte(heap, handle, other) }
      } by {
        heap.blocks_lie_apart(handle, other)
      }

      if edit heap.bytes(handle) is some(bytes) and 0 <= at < bytes.size { bytes[at] = byte }
    }
    :free(handle) => _ = heap.free(handle)
    :resize(handle, size) => _ = heap.resize(handle, size) catch _ { return }
    :clear => _ = heap.clear()
  }
}

spec fn share_no_byte(heap: TightHeap, one: Handle, other: Handle) -> Bool {
  a = heap.location(one) else return true
  b = heap.location(other) else return true
  a.offset + a.size <= b.offset or b.offset + b.size <= a.offset
}
