// Lemmas about where a heap's blocks lie.

part of tightheap

proof fn lie_apart_from(heap: TightHeap, handle: Handle) {
  blocks = heap.arena.blocks

  require heap.bytes(handle) is not none

  claim every other: LocalHandle {
    if handle.within(heap.id) is some(one) and other != one and blocks.has(other) {
      blocks.at(other).end() <= blocks.at(one).offset
        or blocks.at(one).end() <= blocks.at(other).offset
    }
  } by {
    if handle.within(heap.id) is some(one) { pair_lies_apart(heap, one, other) }
  }
}

proof fn pair_lies_apart(heap: TightHeap, one: LocalHandle, other: LocalHandle) {
  blocks = heap.arena.blocks

  require one != other, blocks.has(one), blocks.has(other)

  claim blocks.at(other).end() <= blocks.at(one).offset
    or blocks.at(one).end() <= blocks.at(other).offset

  lie_in_region(heap.layout)
  heap.arena.shelf_mates_lie_apart(one, other)
}
