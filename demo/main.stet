// A session at an imaging workstation, where scans are opened and closed along with their previews,
// thumbnails and labels.

import random
import tightheap { Handle, Slack, TightHeap }
import unicode

data Scan { label: Handle, images: List<Handle> }

fn open_scan(edit heap: TightHeap, name: Str, side: Size) -> Scan {
  var images = List<Handle>()
  for scale in [1, 4, 16] {
    image = heap.allocate((side / scale) * (side / scale))
    if edit heap.bytes(image) is some(pixels) { pixels.fill(128) }
    images.push(image)
  }

  Scan { label: heap.store(name), images }
}

fn close_scan(edit heap: TightHeap, scan: Scan) {
  _ = heap.free(scan.label)
  for image in scan.images { _ = heap.free(image) }
}

fn print_groups(heap: TightHeap) {
  var rows: List<List<Text>> = [["sizes", "starts at", "live bytes", "moves", "bytes copied"]]
  for group in heap.groups() {
    if group.live_bytes == 0 and group.counts.moves == 0 { continue }
    numbers = [group.start, group.live_bytes, group.counts.moves, group.counts.bytes_copied]
    rows.push(["{group.smallest_size}-{group.largest_size}"] + numbers.map(n => n.with_commas()))
  }

  Console.print(unicode.format_table(rows, [:left, :right, :right, :right, :right]))
}

fn main() {
  var heap = TightHeap(64 << 20, Slack.percent(10), id: 1)
  var rng = random.new(1), scans = List<Scan>()
  first = open_scan(edit heap, "reference", 1000)
  for number in 1..=100 {
    if scans.size == 20 {
      close_scan(edit heap, scans.swap_remove(rng.below(scans.size)))
    }

    scans.push(open_scan(edit heap, "scan {number}", rng.between(256, 1500)))
  }

  print_groups(heap)
  Console.print("{heap.live_bytes().with_commas()} live bytes span {heap.span().with_commas()}.")
  if heap.bytes(first.label) is some(label) {
    Console.print("The first scan's label still reads \"{label.utf8_lossy()}\".")
  }
}
