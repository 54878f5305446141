// Runs a million small blocks and a few hundred megabytes of large ones through one heap, checking
// the span after every call and each block's contents when it's freed.

import random
import tightheap { Handle, Slack, TightHeap }

data Kept { handle: Handle, size: Size, seed: Int }
data Broken { rule: Text }

fn contents(size: Size, seed: Int) -> List<u8> {
  var rng = random.new(seed)
  rng.bytes(size)
}

fn check_span(heap: TightHeap) {
  if heap.span() * 4 > heap.live_bytes() * 5 { fail Broken { rule: "the span is too wide" } }
}

fn add(edit heap: TightHeap, edit rng: random.Rng) -> Kept {
  size = 1 + rng.below(if rng.below(20_000) == 0 { 16 << 20 } else { 1 << rng.between(2, 9) })
  seed = rng.below(1 << 32)
  handle = heap.store(contents(size, seed))
  check_span(heap)
  Kept { handle, size, seed }
}

fn free(edit heap: TightHeap, kept: Kept) {
  if heap.bytes(kept.handle) != contents(kept.size, kept.seed)[..] or not heap.free(kept.handle) {
    fail Broken { rule: "a block was damaged or lost" }
  }

  check_span(heap)
}

fn main() {
  var heap = TightHeap(1 << 30, Slack.percent(25), id: 1), rng = random.new(7)
  var blocks = List.filled_by(1_000_000, _ => add(edit heap, edit rng))
  for _ in 0..500_000 {
    at = rng.below(blocks.size)
    free(edit heap, blocks[at])
    blocks[at] = add(edit heap, edit rng)
  }

  Console.print("{heap.live_bytes()} live bytes in a span of {heap.span()}")
  rng.shuffle(edit blocks)
  for kept in blocks { free(edit heap, kept) }
}
