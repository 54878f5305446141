# tightheap
A moving allocator that keeps blocks of very different sizes packed near the bottom of one region. You choose a slack, such as 10%, and after every call the occupied span is at most the live bytes plus that fraction of them. Blocks move, so you reach them through stable handles.

Add it to a program with `stet add PATH/TO/THIS/FOLDER local/tightheap`, and then:

```stet
import local/tightheap { Slack, TightHeap }

fn main() {
  var heap = TightHeap(64 << 20, Slack.percent(10))  // Or Slack(1, 8), for any fraction.
  scan = heap.allocate(1024 * 1024)
  label = heap.store("left wrist")

  if edit heap.bytes(scan) is some(pixels) { pixels.fill(128) }
  _ = heap.free(label)

  Console.print("{heap.live_bytes()} live bytes in a span of {heap.span()}")
  for group in heap.groups() {
    if group.live_bytes > 0 {
      Console.print("up to {group.largest_size} bytes: {group.counts.moves} moves")
    }
  }
}
```

| Call | What it does |
|-|-|
| `TightHeap(region_size, slack)` | Sets aside the region. It holds `region_size / (1 + slack)` live bytes. |
| `allocate(size)`, `store(contents)` | Add a block of zeros, or a copy of some bytes, and return its handle. They fail with `:no_room` if it's larger than `available_bytes()`, or with `:out_of_handles` at 2^32 blocks. |
| `bytes(handle)` | Returns the block, which you can change in place, or none if it has been freed. |
| `free(handle)` | Frees the block. It returns false if that had been done already. |
| `groups()` | Returns each size group's place in the region, and its counts of moves, bytes copied and rebuilds. |
| `location(handle)` | Says where a block is now, and in which buffer, if any. |
| `span()`, `live_bytes()`, `available_bytes()`, `block_count()` | Return the totals. |

Use a handle only with the heap that it came from. demo/main.stet is a longer example.

## How it works
    | payload 1 | buffer 1 | payload 2 | buffer 2 | payload 3 | buffer 3 |   unused
    0                                                                   span

Group n's payload holds the blocks of 2^(n-1) to 2^n - 1 bytes, and its buffer is `slack / (2 + slack)` of its size. A new block goes in the earliest buffer with room, from its own group up. Freeing a block in a payload leaves a hole, which is recorded by taking up as much room in a buffer. When no buffer has room, the affected groups and those above are rebuilt in place, with no holes and empty buffers. A rebuild copies a block in a payload at most once, and a buffered one twice.

## What it costs
**Bookkeeping** is kept outside the region. It's at most 44 bytes for each block, at the most blocks that have been live at once, plus 256 for each size group. Its lists may reserve as much again, and a rebuild briefly uses up to 24 more for each block that it moves. Ten million blocks took 32 bytes each.

**Copying** comes in batches, and one call may move every block. Under steady churn it averages up to about `4 / slack` bytes for each byte allocated. bench/main.stet frees a random block and allocates another, and on one core each such pair took:

| Live blocks | 5% slack | 10% | 25% |
|-|-:|-:|-:|
| A million of 16 to 256 bytes | 1.2 µs | 0.8 µs | 0.5 µs |
| 2 GB of 16 bytes to 64 MB | 11 ms | 7 ms | 4 ms |

To build the benchmark, use `stet build bench/main.stet -o tmp/bench`. It runs for about a minute, and needs 4 GB.

## What's proved
These hold for every call that returns.
- `span()` is never more than `live_bytes()` plus the chosen slack. `live_bytes()` goes up by each new block's size, and down by the size on record for a freed one.
- A block is refused exactly when the live bytes would pass the capacity or the handles have run out. A refusal changes nothing, and nor does freeing a handle that finds no block.
- The buffer that's chosen for a block is in its own size group or a larger one, and has room for it.
- A rebuild is chosen only when all of those buffers are too full, and it leaves the places and sizes of earlier groups as they were.
- Sliding stretches of the region in place keeps all their bytes, and writes nothing below the lowest destination, provided that the stretches are in order.

## What's only tested
Apart from the last, those proofs are about the layout's numbers. That the blocks follow the layout is tested, by checking every call of generated and long runs against the rules and a plain version:
- Blocks lie apart, inside the span, and in the payload or buffer that was chosen.
- A whole rebuild preserves every block's contents, and moves no block of an earlier group.
- A handle finds its block until it's freed, and nothing afterward.
- The counts are exact.

The bookkeeping's 44 and 256 bytes and the average copying are tested on sample loads. That a rebuild's temporary copies fit in the region is tested on full regions, and like every index it's checked at run time.
