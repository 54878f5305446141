// Lemmas about where a heap's blocks lie.

part of tightheap

proof fn lie_apart_from(heap: TightHeap, handle: Handle) {
  blocks = heap.arena.blocks

  require blocks.has(handle)

  claim every other: Handle {
    if other != handle and blocks.has(other) {
      blocks.at(other).end() <= blocks.at(handle).offset
        or blocks.at(handle).end() <= blocks.at(other).offset
    }
  } by {
    pair_lies_apart(heap, handle, other)
  }
}

proof fn pair_lies_apart(heap: TightHeap, one: Handle, other: Handle) {
  blocks = heap.arena.blocks

  require one != other, blocks.has(one), blocks.has(other)

  claim blocks.at(other).end() <= blocks.at(one).offset
    or blocks.at(one).end() <= blocks.at(other).offset

  lie_in_region(heap.layout)
  heap.arena.shelf_mates_lie_apart(one, other)
}
