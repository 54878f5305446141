# tightheap
A moving allocator that keeps blocks of very different sizes packed near the bottom of one region. You choose a slack, such as 10%, and after every call the occupied span is at most the live bytes plus that fraction of them. Blocks move, so you reach them through stable handles.

Add it to a program with `stet add PATH/TO/THIS/FOLDER local/tightheap`, and then:

```stet
import local/tightheap { Slack, TightHeap }

fn main() {
  // Give every heap its own id. For a slack of any fraction, write Slack(1, 8).
  var heap = TightHeap(64 << 20, Slack.percent(10), id: 1)
  scan = heap.allocate(1024 * 1024)
  label = heap.store("left wrist")

  if edit heap.bytes(scan) is some(pixels) { pixels.fill(128) }
  _ = heap.free(label)

  Console.print("{heap.live_bytes()} live bytes in a span of {heap.span()}")
  for group in heap.groups() {
    if group.live_bytes > 0 {
      Console.print("up to {group.largest_size} bytes: {group.counts.moves} moves")
    }
  }
}
```

| Call | What it does |
|-|-|
| `TightHeap(region_size, slack, id)` | Sets aside the region. It holds `region_size / (1 + slack)` live bytes. The id is any `u64`, from 0 to 2^64 - 1. |
| `allocate(size)`, `store(contents)` | Add a block of zeros, or a copy of some bytes, and return its handle. They fail with `:no_room` if it's larger than `available_bytes()`, or with `:out_of_handles` at 2^32 blocks. |
| `bytes(handle)` | Returns the block, which you can change in place, or none if it has been freed or is another heap's. |
| `resize(handle, size)` | Gives the block a new size, which may be 0. It keeps its handle and its first bytes, and any that are added are zeros. It returns false if the block has been freed or is another heap's. It fails with `:no_room(growth, available)` if the growth is more than `available_bytes()`, so shrinking never fails. |
| `free(handle)` | Frees the block. It returns false if that had been done already, or if it's another heap's. |
| `clear()` | Frees every block, and returns how many there were, counting empty ones. It's never refused. |
| `groups()` | Returns each size group's place in the region, and its counts of moves, bytes copied and rebuilds since the heap was made or last cleared. |
| `location(handle)` | Says where a block is now, and in which buffer, if any. |
| `span()`, `live_bytes()`, `available_bytes()`, `block_count()` | Return the totals. |

**Give every heap its own id,** including one that replaces a heap that's gone. You can count your heaps, or draw their ids at random. To a heap, a handle from one with a different id is like a freed one: `bytes` and `location` return none, and `resize` and `free` return false. Two heaps with the same id can't be told apart, so there a handle usually finds some other block, and nothing warns you.

demo/main.stet is a longer example.

## Growing a volume
```stet
import local/tightheap { Handle, Slack, TightHeap }

// Returns false if the volume has been freed. It fails, and changes nothing, if the slice won't fit.
fn add_slice(edit heap: TightHeap, volume: Handle, slice: [u8]) -> Bool {
  size = heap.bytes(volume)?.size else return false
  _ = heap.resize(volume, size + slice.size)
  if edit heap.bytes(volume) is some(voxels) { voxels[size..].copy_from(slice) }
  true
}

fn main() {
  var heap = TightHeap(2 << 30, Slack.percent(10), id: 1)
  for _ in 0..4 { _ = heap.allocate(200 << 20) }
  volume = heap.allocate(50 << 20)
  slice = List.filled(512 << 10, u8(128))
  for _ in 0..100 { _ = add_slice(edit heap, volume, slice) }
}
```

The volume grows into its group's buffer, and is never copied. That buffer runs out 13 times, and each of those rebuilds moves the four larger blocks up. That copies 208 bytes for each byte added, and takes about a second in all. With no larger blocks, nothing is copied.

That's the best case. **When a block can't grow in place, the cost goes by its whole size, however little is added.** It usually has to be copied, and any rebuild moves the larger blocks too. So there's no limit to the bytes copied for each byte added. A block can't grow in place if:
- Another block has been put after it, in its payload or in the buffer that it touches, even one that has been freed since. A buffer takes blocks from any smaller group, so that can be a tiny block, or a volume of quite another size.
- The buffer has too little room left. The holes of other blocks use it up too.
- Its size reaches the next power of two, or it has shrunk and its cut-off bytes are still in the way.

| Load, at 10% slack | Bytes copied for each added |
|-|-:|
| The example above | 208 |
| The same, with a 512 KB block that comes and goes before each slice | 1,600 |
| The same, with a 100-byte label added after each slice | 815 |
| The same, with one such block or all the labels allocated before the volume | 208 |
| Two volumes of 64 MB that grow by turns, by 4 KB | 69,535 |
| The same, by 512 KB | 711 |
| The same, by 5 MB | 70 |
| Volumes of 1 MB and 4 MB that grow by turns, by 4 KB, beside four blocks of 200 MB | 2,159 |

So grow in larger steps, and one volume at a time if you can. Keep one scratch block and reuse it, and add small blocks before or after the growing. If you know how large a volume may get, allocate that much, and crop it at the end.

## Closing a study
To load the next study into the same region, call `heap.clear()`. It copies no block, where freeing them one by one keeps repacking the rest.

The heap keeps its region, slack and id, and is then as good as new. Its counts start again from 0, and later blocks get the places, counts and refusals that they would in a new heap. The closed study's handles are freed ones, so they never find a later study's blocks. Its bytes aren't wiped, but no call can read them.

To keep old handles from coming back, a heap retires a handle slot once that has held 2^31 blocks, and a clear doesn't undo that. Each retired slot is one fewer of the 2^32 blocks that the heap can hold.

## How it works
    | payload 1 | buffer 1 | payload 2 | buffer 2 | payload 3 | buffer 3 |   unused
    0                                                                   span

Group n's payload holds the blocks of 2^(n-1) to 2^n - 1 bytes, and its buffer is `slack / (2 + slack)` of its size. A new block goes in the earliest buffer with room, from its own group up. Freeing a block in a payload leaves a hole, which is recorded by taking up as much room in a buffer. When no buffer has room, the affected groups and those above are rebuilt in place, with no holes and empty buffers. A rebuild copies a block in a payload at most once, and a buffered one twice.

A resize does the first of these that applies. It never needs room for two copies, or a free handle.
1. The same size changes nothing.
2. A block that shrinks within its size group stays put, and the bytes cut off are treated as a freed block's. If that takes a rebuild, the block keeps its place in the order.
3. A block that grows within its size group stays put, if it ends just where a buffer's next block would begin and that buffer has room. If it's in a payload, that gains what the buffer loses.
4. If buffers have room, first for its hole and then for a new block of the new size, it moves to where that block would go.
5. If an earlier buffer can take the smaller of the two sizes, the resize does just what freeing the block and adding one of the new size would do, which is one rebuild, and copies the kept bytes once. An earlier buffer is one from the smaller size's group up, and before the group where a rebuild for the larger size would start. It has to have room for a shrinking block, or else hold a growing one or have room for its hole. Neither size can be 0.
6. Otherwise there's one rebuild, as if a block of the smaller size had found no room, or of the other size if the smaller is 0. The block goes last in its new group's payload, unless it's now empty.

A copy of a resized block counts for its new group, by the bytes that it keeps. In case 5 it's no part of the rebuild, so an earlier group may count it. If the block leaves a payload in case 6 and has to pass other payload blocks, it first swaps places with them, by reversing their bytes twice. Each reversal counts as a copy, so **it and the blocks that it passes are copied at most 3 times.** The other blocks are copied as usual.

## What it costs
**Bookkeeping** is kept outside the region. It's at most 44 bytes for each block, at the most blocks that have been live at once, plus 256 for each size group and 512 for the heap. Its lists may reserve as much again, and a rebuild briefly uses up to 24 more for each block that it moves. That holds however often blocks are resized or the heap is cleared, apart from 24 bytes for each retired slot. A clear keeps the table of handles for later blocks. Ten million blocks took 32 bytes each. A handle that you hold takes 16 bytes.

**Copying** comes in batches, and one call may move every block. Ordinary churn copies up to about `4 / slack + 3` bytes for each byte allocated, which is 43 at 10%. That's no limit: a block that's just too large for several groups' buffers moves them all each time that it comes or goes, and such a load copied 210 at 10%, and 3,216 at 1%.

**Cropping, or growing a scratch block,** usually leaves the smaller blocks alone, by case 5. Allocating 1 MB for each of 2,000 images and cropping it copied 11 GB, to load 500 MB. Beside 2,000 slices of 512 KB, resizing a block from 1,000 bytes to 1 MB and back copied just its 1,000 bytes each way. If no earlier buffer has room, one resize can still copy every block three times.

To move a block, a resize has to find it in its payload's or buffer's list. So the first to do that after blocks were added or rebuilt notes where they all are, which took 13 ms for a million, and later ones take no time for them. Like `free`, it also tidies that list once a third of it has gone.

**Clearing** takes time for each live block and each size group, and not for the blocks' sizes or for those that have gone. A study of 1,004 blocks and 1.4 GB took 0.03 ms, and a million blocks took 6 ms. Like `free`, it now and then has to double the list of vacant slots, which took 0.3 ms at 8 million.

**A slack of 0** leaves no buffers, so adding, resizing or freeing a block visits every block in its size group and above, even if none has to move. Allocating 80,000 equal blocks took 9 s, where 1% took 0.07 s, and twice as many take four times as long.

**Time.** bench/main.stet frees a random block and allocates another, and on one core each such pair took:

| Live blocks | 5% slack | 10% | 25% |
|-|-:|-:|-:|
| A million of 16 to 256 bytes | 1.2 µs | 0.8 µs | 0.5 µs |
| 2 GB of 16 bytes to 64 MB | 11 ms | 7 ms | 4 ms |

Later runs took up to three times as long, so measure on your own machine. To build the benchmark, use `stet build bench/main.stet -o tmp/bench`. It runs for about a minute, and needs 4 GB.

## What's proved
These hold for every region size, slack, id and series of calls. The claims are in tightheap.stet, and those about several calls are in proved.stet.
- **Contents.** A new block holds zeros, or the bytes that you stored. It then holds what you last wrote to it, whatever is allocated, written, resized or freed around it, and through any rebuild. After a resize, it has the size that you asked for, and holds the bytes that it kept and then only zeros.
- **Handles.** A handle finds its own block until it's freed or the heap is cleared, however it's resized, and nothing ever after. None is given out twice.
- **Other heaps.** A heap keeps the id that you gave it. A handle never reads, writes, locates, resizes or frees a block in a heap with a different id, and trying changes nothing, whether its own block is live or freed. Heaps with different ids never give out equal handles.
- **Places.** No two blocks share a byte. Each lies inside `span()`, and inside its own group's payload or the buffer that `location` names, as `groups()` reports them. That buffer is its own size group's or a larger one's.
- **The span** is inside the region, and never more than `live_bytes()` plus the chosen slack. `live_bytes()` is the total size of the live blocks.
- **When groups are rebuilt.** Adding or freeing a block rebuilds only if no buffer, from its group up, has room for the block or its hole. A resize rebuilds only in cases 2, 5 and 6 of the list under "How it works". A clear resets every group, and doesn't count as a rebuild.
- **Earlier groups.** A rebuild covers the groups from some point up. Those before that keep their places, their counts, and their blocks' places and bytes. The one exception is the resized block, which enters or leaves them in case 5, and leaves group 0 when it grows from empty. If it enters, its group counts one move of the bytes that it keeps. In case 5, the rebuild starts where it would for the larger size.
- **Without a rebuild,** no block moves, except the one that's resized in case 4.
- **Refusals.** A new block is refused exactly when it's larger than `available_bytes()`, or all 2^32 handle slots are in use or retired. A resize is refused exactly when its growth is more than `available_bytes()`. The failure gives the true reason and sizes. Shrinking or freeing a live block is never refused. A refusal changes nothing, and nor does freeing or resizing a handle that finds no block.
- **Clearing** is never refused, and returns `block_count()`. Afterwards no handle finds a block, and the totals and `groups()` are those of a new heap with the same region size, slack and id. No byte of the region changes.
- **No panics,** apart from those listed next. `allocate`, `store`, `resize`, `free` and `clear` always end, and a rebuild's temporary copies always fit in the region, however full it is. Every index and sum in the package is in range.

Where the proofs stop:
- A call panics if you pass a denominator of 0, or a size below 0 or above 2^56. It also panics if it would take a group's count past 2^63, which needs decades of copying.
- Running out of memory, for the region or for the bookkeeping, stops the program.
- A handle from another heap with the same id is taken for one of this heap's, so it may read, overwrite, resize or free one of your blocks.
- The proofs trust the heap's own record of each buffer's room, and of where its next block would begin. It's only tested that those records and the reported `buffer_used` are exact, and that buffers are as large as described above. So it isn't proved that a rebuild never comes sooner, or reaches lower, than it has to.
- It isn't proved that a handle slot lasts for 2^31 blocks before it's retired. Tests show that slots are reused, and that one is retired at the end of its count.

## What's only tested
Every call of generated and long runs is compared with a plain version, at whole percents and at any fraction, with blocks of up to a megabyte. test/past_4_gib.stet compares offsets and counts too, with a block and offsets past 4 GiB, and needs 6 GB. That's what shows:
- The counts of moves and bytes copied are exact, and no block is copied more often than described above.
- A resized block that has to move goes to the place that the list above gives.
- In case 5, all places and reports are those of a free and an add, plus one move. Drawn runs are also compared with a real heap that makes those two calls.
- A block takes the earliest buffer with room, rebuilds are no larger or more frequent than described above, and they keep the blocks' order.
- A heap's id has no effect on where its blocks go or on its counts.
- After a clear, blocks go to the same places, with the same counts, as in a new heap. Those runs are also compared with a real new heap after every call.

The bookkeeping's size, the average copying, and the time of a clear and of case 5 are tested on sample loads. Failing with `:out_of_handles` is proved, but no test runs it, since it takes 2^32 blocks.
