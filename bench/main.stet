// Times a heap that's kept nearly full while random blocks are replaced.

import random
import tightheap { Handle, Slack, TightHeap }

data Load { name: Text, live_bytes: Size, least_bits: Int, most_bits: Int, replacements: Int }

// Each size group in the load's range is as likely as any other.
fn Load.draw_size(self, edit rng: random.Rng) -> Size {
  smallest = 1 << (rng.between(@least_bits, @most_bits) - 1)
  smallest + rng.below(smallest)
}

fn totals(heap: TightHeap) -> (Int, Int) {
  groups = heap.groups()
  (groups.sum(group => group.counts.moves), groups.sum(group => group.counts.bytes_copied))
}

fn measure(load: Load, percent: u32) {
  var heap = TightHeap(2 * load.live_bytes, Slack.percent(percent), id: 1)
  var rng = random.new(1), handles = List<Handle>()
  while heap.live_bytes() < load.live_bytes {
    handles.push(heap.allocate(load.draw_size(edit rng)))
  }

  (moves_before, copied_before) = totals(heap)
  var allocated = 0
  start = Clock.monotonic()
  for _ in 0..load.replacements {
    at = rng.below(handles.size)
    size = load.draw_size(edit rng)
    _ = heap.free(handles[at])
    handles[at] = heap.allocate(size)
    allocated += size
  }

  elapsed = Clock.monotonic() - start
  (moves, copied) = totals(heap)
  micros = F64(elapsed.micros()) / F64(load.replacements)
  Console.print(
    "{load.name}, {handles.size} blocks, {percent}% slack: {micros.to_fixed(2)} us and "
      + "{(moves - moves_before) / load.replacements} moves a replacement, "
      + "{(copied - copied_before) / allocated} bytes copied a byte allocated"
  )
}

fn main() {
  small = Load {
    name: "16 B to 256 B",
    live_bytes: 90_000_000,
    least_bits: 5,
    most_bits: 8,
    replacements: 3_000_000,
  }

  mixed = Load {
    name: "16 B to 64 MB",
    live_bytes: 2_000_000_000,
    least_bits: 5,
    most_bits: 26,
    replacements: 2000,
  }

  for load in [small, mixed] {
    for percent in [u32(5), 10, 25] { measure(load, percent) }
  }
}
