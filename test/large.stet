// Runs a million small blocks and a few hundred megabytes of large ones through one heap, checking
// the span after every call and each block's contents when it's resized or freed.

import random
import tightheap { Handle, Slack, TightHeap }
import ../tests/checks { check }

data Kept { handle: Handle, size: Size, seed: Int }

fn contents(size: Size, seed: Int) -> List<u8> {
  var rng = random.new(seed)
  rng.bytes(size)
}

fn check_span(heap: TightHeap) {
  check(heap.span() * 4 <= heap.live_bytes() * 5, "the span is within the slack")
}

fn add(edit heap: TightHeap, edit rng: random.Rng) -> Kept {
  size = 1 + rng.below(if rng.below(20_000) == 0 { 16 << 20 } else { 1 << rng.between(2, 9) })
  seed = rng.below(1 << 32)
  handle = heap.store(contents(size, seed))
  check_span(heap)
  Kept { handle, size, seed }
}

fn free(edit heap: TightHeap, kept: Kept) {
  check(heap.bytes(kept.handle) == contents(kept.size, kept.seed)[..], "a block keeps its contents")
  check(heap.free(kept.handle), "a live block can be freed")
  check_span(heap)
}

// Resizes a block, and then gives it new contents.
fn resize(edit heap: TightHeap, edit kept: Kept, size: Size) {
  var expected = contents(kept.size, kept.seed)
  expected.truncate(size)
  expected.grow_to(size, 0)
  check(heap.resize(kept.handle, size), "a live block can be resized")
  check(heap.bytes(kept.handle) == expected[..], "a resized block keeps its contents")

  kept.size = size
  kept.seed += 1
  if edit heap.bytes(kept.handle) is some(bytes) { bytes.copy_from(contents(size, kept.seed)) }
  check_span(heap)
}

fn main() {
  var heap = TightHeap(1 << 30, Slack.percent(25), id: 1), rng = random.new(7)
  var blocks = List.filled_by(1_000_000, _ => add(edit heap, edit rng))
  for _ in 0..500_000 {
    at = rng.below(blocks.size)
    free(edit heap, blocks[at])
    blocks[at] = add(edit heap, edit rng)
  }

  // Resizing in order would take hours if each block had to be searched for, as empty ones would
  // be.
  for edit kept in blocks {
    resize(edit heap, edit kept, if kept.size < 8 { 0 } else { kept.size / 2 })
  }

  for at in reverse 0..blocks.size {
    size = blocks[at].size
    resize(edit heap, edit blocks[at], size + 1 + rng.below(size + 1))
  }

  Console.print("{heap.live_bytes()} live bytes in a span of {heap.span()}")
  rng.shuffle(edit blocks)
  for kept in blocks { free(edit heap, kept) }
}
