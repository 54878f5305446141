// What has happened to a size group since its heap was made or last cleared. A move is one copy of
// one block, and counts for the block's own group, wherever it was buffered.
pub data Counts { moves: Int = 0, bytes_copied: Int = 0, rebuilds: Int = 0 }

internal fn Counts.add_move(edit self, size: Size) {
  @moves = @moves.checked_add(1) else count_is_full()
  @bytes_copied = @bytes_copied.checked_add(size) else count_is_full()
}

// Swapping places with other blocks copies a block twice.
internal fn Counts.add_swap(edit self, size: Size) {
  @add_move(size)
  @add_move(size)
}

internal fn Counts.add_rebuild(edit self) {
  @rebuilds = @rebuilds.checked_add(1) else count_is_full()
}

// Whether these are the counts `before`, and one move of this many bytes.
internal spec fn Counts.has_one_more_move(self, before: Counts, size: Int) -> Bool {
  @moves == before.moves + 1
    and @bytes_copied == before.bytes_copied + size
    and @rebuilds == before.rebuilds
}

// This is the only panic that a heap's calls can reach. It takes decades of copying.
pub fn count_is_full() -> never { panic("a size group's count has passed 2^63") }
