// Checks, at full size, that resizing one block leaves the many smaller ones alone.

import tightheap { Slack, TightHeap }

const mib = 1 << 20

data Broken { rule: Text }

fn check(holds: Bool, rule: Str) {
  if not holds { fail Broken { rule } }
}

fn bytes_copied(heap: TightHeap) -> Int { heap.groups().sum(group => group.counts.bytes_copied) }

fn load_and_crop_images() {
  var heap = TightHeap(2048 * mib, Slack.percent(10), id: 1)
  for i in 0..2000 {
    image = heap.allocate(mib)
    check(heap.resize(image, 1000 + 7919 * i % 500_000), "an image can be cropped")
  }

  Console.print("loading 2,000 images copied {bytes_copied(heap).with_commas()} bytes")
  check(heap.live_bytes() == 498_581_000 and heap.span() == 510_256_648, "the images are packed")
  check(bytes_copied(heap) == 11_423_030_612, "cropping copies little more than freeing and adding")
}

fn main() { load_and_crop_images() }
