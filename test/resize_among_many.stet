// Checks, at full size, that resizing one block leaves the many smaller ones alone.

import tightheap { Handle, Slack, TightHeap }
import ../tests/checks { Broken, bytes_copied, check }

const kib = 1 << 10
const mib = 1 << 20

fn load_and_crop_images() {
  var heap = TightHeap(2048 * mib, Slack.percent(10), id: 1)
  for i in 0..2000 {
    image = heap.allocate(mib)
    check(heap.resize(image, 1000 + 7919 * i % 500_000), "an image can be cropped")
  }

  Console.print("loading 2,000 images copied {bytes_copied(heap).with_commas()} bytes")
  check(heap.live_bytes() == 498_581_000 and heap.span() == 510_256_648, "the images are packed")
  check(bytes_copied(heap) == 11_423_030_612, "cropping copies little more than freeing and adding")
}

// Resizes a block to 1 MB and back, and returns how long that took.
fn use_as_scratch(edit heap: TightHeap, scratch: Handle, rounds: Int) -> Duration {
  size = heap.bytes(scratch)?.size else fail Broken { rule: "a live block is found" }
  start = Clock.monotonic()
  for _ in 0..rounds {
    check(heap.resize(scratch, mib) and heap.resize(scratch, size), "a live block can be resized")
  }

  Clock.monotonic() - start
}

fn use_scratch_beside_slices() {
  var heap = TightHeap(2048 * mib, Slack.percent(10), id: 1)
  for _ in 0..2000 { _ = heap.allocate(512 * kib) }
  scratch = heap.allocate(1000)
  before = heap.groups()
  Console.print("400 rounds beside 2,000 slices took {use_as_scratch(edit heap, scratch, 400)}")
  check(heap.groups()[20].counts.rebuilds == before[20].counts.rebuilds, "no slice is rebuilt")
  for number, group in heap.groups() {
    (was, now) = (before[number].counts, group.counts)
    check(
      (now.moves - was.moves, now.bytes_copied - was.bytes_copied)
        == if number == 10 or number == 21 { (400, 400_000) } else { (0, 0) },
      "only the kept bytes are copied, once in each call",
    )
  }
}

// The counts can't show a visit to a block that's in place, so this is timed too.
fn use_scratch_beside_tiny_blocks() {
  var heap = TightHeap(32 * mib, Slack.percent(10), id: 1)
  for _ in 0..1_000_000 { _ = heap.allocate(16) }
  scratch = heap.allocate(16)
  (rebuilds, copied) = (heap.groups()[5].counts.rebuilds, bytes_copied(heap))
  elapsed = use_as_scratch(edit heap, scratch, 1000)
  Console.print("1,000 rounds beside a million tiny blocks took {elapsed}")
  check(heap.groups()[5].counts.rebuilds == rebuilds, "no tiny block is rebuilt")
  check(bytes_copied(heap) - copied == 32_000, "only the kept bytes are copied")
  check(elapsed < 1s, "the resizes take less than a second")
}

fn main() {
  use_scratch_beside_tiny_blocks()
  use_scratch_beside_slices()
  load_and_crop_images()
}
