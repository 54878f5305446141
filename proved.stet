// Laws about several calls, as a user of the package would make them. This file is only here for
// its proofs, and can't be imported.

import ./counts { count_is_full }
import ./tightheap { Handle, TightHeap }

pub type Change =
  | allocate(size: Size)
  | store(contents: List<u8>)
  | write(handle: Handle, at: Int, byte: u8)
  | free(handle: Handle)

// My block holds what I last wrote to it, whatever is done with all the others.
pub fn write_then_change_others(
  edit heap: TightHeap,
  mine: Handle,
  contents: [u8],
  changes: [Change],
) {
  claim if (old heap).bytes(mine)?.size == contents.size { heap.bytes(mine) == contents }

  edit bytes = heap.bytes(mine) else return
  if bytes.size != contents.size { return }
  bytes.copy_from(contents)
  for change in changes {
    if change.target() != mine { apply(edit heap, change) }
  }
}

// Once I've freed my block, its handle finds nothing ever after.
pub fn free_then_change(edit heap: TightHeap, mine: Handle, changes: [Change]) {
  claim if (old heap).bytes(mine) is not none { heap.bytes(mine) is none }

  if not heap.free(mine) { return }
  for change in changes {
    invariant heap.has_freed(mine)

    apply(edit heap, change)
  }
}

fn Change.target(self) -> Handle? {
  match self {
    :allocate(_) | :store(_) => none
    :write(handle, _, _) | :free(handle) => handle
  }
}

fn apply(edit heap: TightHeap, change: Change) {
  claim every handle: Handle {
    if (old heap).bytes(handle) is not none and change.target() != handle {
      heap.bytes(handle) == (old heap).bytes(handle)
    }
  }

  claim every handle: Handle {
    if (old heap).has_freed(handle) { heap.has_freed(handle) }
  }

  claim never panics except [count_is_full]

  match change {
    :allocate(size) => _ = heap.allocate(size) catch _ { return }
    :store(contents) => _ = heap.store(contents) catch _ { return }
    :write(handle, at, byte) => {
      prove every other: Handle {
        if other != handle { lie_apart(heap, handle, other) }
      } by {
        heap.blocks_lie_apart(handle, other)
      }

      if edit heap.bytes(handle) is some(bytes) and 0 <= at < bytes.size { bytes[at] = byte }
    }
    :free(handle) => _ = heap.free(handle)
  }
}

spec fn lie_apart(heap: TightHeap, one: Handle, other: Handle) -> Bool {
  a = heap.location(one) else return true
  b = heap.location(other) else return true
  a.offset + a.size <= b.offset or b.offset + b.size <= a.offset
}
