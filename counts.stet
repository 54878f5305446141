// What has happened to a size group since its heap was made. A move is one copy of one block, and
// counts for the block's own group, wherever it was buffered.
pub data Counts { moves: Int = 0, bytes_copied: Int = 0, rebuilds: Int = 0 }

internal fn Counts.add_move(edit self, size: Size) {
  @moves += 1
  @bytes_copied += size
}
