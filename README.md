# tightheap
tightheap is a Stet package for programs that hold blocks of bytes of very different sizes, such as an imaging workstation's scans, thumbnails and labels. It keeps them packed near the bottom of one region of memory, by moving them as others come and go. Since blocks move, you reach them through handles, which stay the same.

You choose a *slack*, such as 10%. After every call, the occupied part of the region, which is called the *span*, is at most the live bytes plus that fraction of them. A smaller slack wastes less memory, and costs more copying.

## A first program
Make a program with `stet new viewer tool empty`. In its folder, add the package with `stet add PATH/TO/THIS/FOLDER local/tightheap`, and put this in src/main.stet:

```stet
import local/tightheap { Slack, TightHeap }

fn main() {
  // Give every heap its own id. For a slack of any fraction, write Slack(1, 8).
  var heap = TightHeap(64 << 20, Slack.percent(10), id: 1)
  scan = heap.allocate(1_000_000)
  label = heap.store("left wrist")
  if edit heap.bytes(scan) is some(pixels) { pixels.fill(128) }
  Console.print("{heap.live_bytes()} live bytes lie in a span of {heap.span()}.")

  _ = heap.resize(scan, 250_000)
  Console.print("After a crop, {heap.live_bytes()} lie in a span of {heap.span()}.")

  _ = heap.free(scan)
  if heap.bytes(scan) is none { Console.print("The scan has gone.") }
  if heap.bytes(label) is some(text) { Console.print("The label reads {text.utf8_lossy()}.") }
}
```

`stet run` then prints:

```text
1000010 live bytes lie in a span of 1047619.
After a crop, 250010 lie in a span of 261914.
The scan has gone.
The label reads left wrist.
```

demo/main.stet is a longer example, which `stet run demo/main.stet` runs from this folder.

## The calls
| Call | What it does |
|-|-|
| `TightHeap(region_size, slack, id)` | This sets aside the region, whose size is then fixed. It holds `region_size / (1 + slack)` live bytes. The id is any `u64`, from 0 to 2^64 - 1. |
| `allocate(size)`, `store(contents)` | These add a block of zeros, or a copy of some bytes, and return its handle. A block may be empty. They fail with `:no_room` if it's larger than `available_bytes()`, or with `:out_of_handles` at 2^32 blocks. |
| `bytes(handle)` | This returns the block, which you can change in place. |
| `resize(handle, size)` | This gives the block a new size, which may be 0. It keeps its handle and its first bytes, and any that are added are zeros. It fails with `:no_room(growth, available)` if the growth is more than `available_bytes()`, so shrinking never fails. Read [Growing a block](#growing-a-block) before you grow one often. |
| `free(handle)` | This frees the block. |
| `clear()` | This frees every block, and returns how many there were, counting empty ones. Use it to load the next study into the same region. It copies no block, where freeing them one by one keeps repacking the rest. |
| `span()`, `live_bytes()`, `available_bytes()`, `block_count()` | These return the totals. |
| `location(handle)`, `groups()` | These say where a block is now, and how the region is laid out and how much has been copied. [How it works](#how-it-works) explains their words. |

If a handle's block has been freed, `bytes` and `location` return none, and `resize` and `free` return false.

A cleared heap keeps its region, slack and id, and is as good as new. Its counts start again from 0, and later blocks get the places, counts and refusals that they would in a new heap. Its old handles are freed ones, so they never find a later block.

## Limits and warnings
- **Give every heap its own id,** including one that replaces a heap that's gone. You can count your heaps, or draw their ids at random. To a heap, a handle from one with a different id is like a freed one. Two heaps with the same id can't be told apart, so there a handle usually reads, overwrites, resizes or frees some other block, and nothing warns you.
- **Check a size that comes from outside.** A call panics if you pass a size below 0 or above 2^56, or a slack with a denominator of 0. It also panics if it would take one of the heap's counts past 2^63, which needs decades of copying.
- Running out of memory, for the region or for the heap's bookkeeping, stops the program.
- Copying comes in batches, so one call may move every block.
- Blocks aren't aligned.
- Bytes that are freed, cleared or cut off aren't wiped, but no call can read them.
- While one block is being written, no other can be read. To fill one from another, `copy` the source's bytes first. A heap itself can't be copied.
- Each handle uses one of 2^32 slots. To keep old handles from coming back, a heap retires a slot once that has held 2^31 blocks, and a clear doesn't undo that. Each retired slot is one fewer block that the heap can hold.

## How it works
    | payload 1 | buffer 1 | payload 2 | buffer 2 | payload 3 | buffer 3 |   unused
    0                                                                   span

Blocks are sorted into *size groups*, which lie from small to large. Group n is for the blocks of 2^(n-1) to 2^n - 1 bytes. Each group has a *payload*, where its blocks lie end to end, and then a little *buffer* of spare room, which is `slack / (2 + slack)` of the payload's size. The span runs to the end of the last buffer.

A new block goes in the earliest buffer with room, from its own group up. Freeing a block in a payload leaves a *hole*, which is recorded by taking up as much room in a buffer. When no buffer has room, there's a *rebuild*: the affected groups and those above are packed again in place, with no holes and empty buffers. A rebuild copies a block in a payload at most once, and a buffered one twice. This method is called cost-oblivious reallocation.

`location` gives a block's offset, size and group, and the buffer that it's in, if any. `groups()` gives each group's place in the region, and its counts of moves, bytes copied and rebuilds since the heap was made or last cleared. A *move* is one copy of one block, and counts for the block's own group, wherever it was buffered.

## Resizing
### The six ways
A resize takes the first of these ways that applies. It never needs room for two copies, or a free handle.
1. **Same size.** Nothing changes.
2. **Shrink in place.** A block that shrinks within its size group stays put, and the bytes cut off are treated as a freed block's. If that takes a rebuild, the block keeps its place in the order.
3. **Grow in place.** A block that grows within its size group stays put, if it ends just where a buffer's next block would begin and that buffer has room. If it's in a payload, that gains what the buffer loses.
4. **Move to a buffer.** If buffers have room, first for its hole and then for a new block of the new size, it moves to where that block would go.
5. **Free and add.** If an earlier buffer can take the smaller of the two sizes, the resize does just what freeing the block and adding one of the new size would do, which is one rebuild. It also copies the kept bytes once, which is no part of the rebuild, so an earlier group may count it. An earlier buffer is one from the smaller size's group up, and before the group where a rebuild for the larger size would start. It has to have room for a shrinking block, or else hold a growing one or have room for its hole. Neither size can be 0.
6. **Move by a rebuild.** Otherwise there's one rebuild, as if a block of the smaller size had found no room, or of the other size if the smaller is 0. The block goes last in its new group's payload, unless it's now empty. If it leaves a payload and has to pass other payload blocks, it first swaps places with them, by reversing their bytes twice. Each reversal counts as a copy, so **it and the blocks that it passes are copied at most 3 times.** The other blocks are copied as usual.

A copy of a resized block counts for its new group, by the bytes that it keeps.

To move a block, a resize has to find it in a list of its payload's or buffer's blocks. So the first to do that after blocks were added or rebuilt, or the list was tidied, notes where they all are, which took 13 ms for a million. Later ones take no time for them. Like `free`, a resize also tidies that list once a third of it has gone.

### Cropping, and scratch blocks
Cropping a block, or growing a scratch block, is usually a free and an add, which leaves the smaller blocks alone. Allocating 1 MB for each of 2,000 images and cropping it copied 11 GB, to load 500 MB. Beside 2,000 slices of 512 KB, resizing a block from 1,000 bytes to 1 MB and back copied just its 1,000 bytes each way. If no earlier buffer has room, one resize can still copy every block three times.

### Growing a block
**Grow in large steps, and one block at a time if you can.** Keep one scratch block and reuse it, and add small blocks before or after the growing. If you know how large a block may get, allocate that much, and crop it at the end.

This program grows a volume by 100 slices, beside four larger blocks. It needs about 1 GB.

```stet
import local/tightheap { Handle, Slack, TightHeap }

// Returns false if the volume has been freed. It fails, and changes nothing, if the slice won't fit.
fn add_slice(edit heap: TightHeap, volume: Handle, slice: [u8]) -> Bool {
  size = heap.bytes(volume)?.size else return false
  _ = heap.resize(volume, size + slice.size)
  if edit heap.bytes(volume) is some(voxels) { voxels[size..].copy_from(slice) }
  true
}

fn bytes_copied(heap: TightHeap) -> Int { heap.groups().sum(group => group.counts.bytes_copied) }

fn main() {
  var heap = TightHeap(2 << 30, Slack.percent(10), id: 1)
  for _ in 0..4 { _ = heap.allocate(200 << 20) }
  volume = heap.allocate(50 << 20)
  slice = List.filled(512 << 10, u8(128))
  before = bytes_copied(heap)
  for _ in 0..100 { _ = add_slice(edit heap, volume, slice) }
  copies = (bytes_copied(heap) - before) / (100 * slice.size)
  Console.print("{copies} bytes were copied for each that was added.")
}
```

It takes about a second, and prints:

```text
208 bytes were copied for each that was added.
```

The volume grows into its group's buffer, and is never copied. That buffer runs out 13 times, and each of those rebuilds moves the four larger blocks up. With no larger blocks, nothing is copied.

That's the best case. **When a block can't grow in place, the cost goes by its whole size, however little is added.** It usually has to be copied, and any rebuild moves the larger blocks too. So there's no limit to the bytes copied for each byte added. A block can't grow in place if any of these is so:
- Another block has been put after it, in its payload or in the buffer that it touches, even one that has been freed since. A buffer takes blocks from any smaller group, so that can be a tiny block, or a volume of quite another size.
- The buffer has too little room left. The holes of other blocks use it up too.
- Its size reaches the next power of two, or it has shrunk and its cut-off bytes are still in the way.

| Load, at 10% slack | Bytes copied for each added |
|-|-:|
| The example above | 208 |
| The same, with a 512 KB block that comes and goes before each slice | 1,600 |
| The same, with a 100-byte label added after each slice | 815 |
| The same, with one such block or all the labels allocated before the volume | 208 |
| Two volumes of 64 MB that grow by turns, by 4 KB | 69,535 |
| The same, by 512 KB | 711 |
| The same, by 5 MB | 70 |
| Volumes of 1 MB and 4 MB that grow by turns, by 4 KB, beside four blocks of 200 MB | 2,159 |

## What the rest costs
**Bookkeeping** is kept outside the region. It's at most 44 bytes for each block, at the most blocks that have been live at once, plus 256 for each size group and 512 for the heap. Its lists may reserve as much again, and a rebuild briefly uses up to 24 more for each block that it moves. That holds however often blocks are resized or the heap is cleared, apart from 24 bytes for each retired slot. A clear keeps the table of handles for later blocks. Ten million blocks took 32 bytes each. A handle that you hold takes 16 bytes.

**Adding and freeing** ordinarily copy up to about `4 / slack + 3` bytes for each byte allocated, which is 43 at 10%. That's no limit: a block that's just too large for several groups' buffers moves them all each time that it comes or goes, and such a load copied 210 at 10%, and 3,216 at 1%.

**Clearing** takes time for each live block and each size group, and not for the blocks' sizes or for those that have gone. A study of 1,004 blocks and 1.4 GB took 0.03 ms, and a million blocks took 6 ms. Like `free`, it now and then has to double the list of vacant slots, which took 0.3 ms at 8 million.

**A slack of 0** leaves no buffers, so adding, resizing or freeing a block visits every block in its size group and above, even if none has to move. Allocating 80,000 equal blocks took 9 s, where 1% took 0.07 s, and twice as many take four times as long.

**The benchmark,** bench/main.stet, frees a random block and allocates another. On one core, each such pair took this long:

| Live blocks | 5% slack | 10% | 25% |
|-|-:|-:|-:|
| A million of 16 to 256 bytes | 1.2 µs | 0.8 µs | 0.5 µs |
| 2 GB of 16 bytes to 64 MB | 11 ms | 7 ms | 4 ms |

Later runs took up to three times as long, so measure on your own machine. To build the benchmark, use `stet build bench/main.stet -o tmp/bench`. It runs for about a minute, and needs 4 GB.

## What's proved
`stet prove --thorough` proves these for every region size, slack, id and series of calls.
- **Contents.** A new block holds zeros, or the bytes that you stored. It then holds what you last wrote to it, whatever is allocated, written, resized or freed around it, and through any rebuild. After a resize, it has the size that you asked for, and holds the bytes that it kept and then only zeros.
- **Handles.** A handle finds its own block until it's freed or the heap is cleared, however it's resized, and nothing ever after. None is given out twice.
- **Other heaps.** A heap keeps the id that you gave it. A handle never reads, writes, locates, resizes or frees a block in a heap with a different id, and trying changes nothing, whether its own block is live or freed. Heaps with different ids never give out equal handles.
- **Places.** No two blocks share a byte. Each lies inside `span()`, and inside its own group's payload or the buffer that `location` names, as `groups()` reports them. That buffer is its own size group's or a larger one's.
- **The span** is inside the region, and never more than `live_bytes()` plus the chosen slack. `live_bytes()` is the total size of the live blocks.
- **When groups are rebuilt.** Adding or freeing a block rebuilds only if no buffer, from its group up, has room for the block or its hole. A resize rebuilds only when it's a shrink in place, a free and an add, or a move by a rebuild. A clear resets every group, and doesn't count as a rebuild.
- **Earlier groups.** A rebuild covers the groups from some point up. Those before that keep their places, their counts, and their blocks' places and bytes. The one exception is the resized block, which enters or leaves them in a free and an add, and leaves group 0 when it grows from empty. If it enters, its group counts one move of the bytes that it keeps. In a free and an add, the rebuild starts where it would for the larger size.
- **Without a rebuild,** no block moves, except one that a resize moves to a buffer.
- **Refusals.** A new block is refused exactly when it's larger than `available_bytes()`, or all 2^32 handle slots are in use or retired. A resize is refused exactly when its growth is more than `available_bytes()`. The failure gives the true reason and sizes. Shrinking or freeing a live block is never refused. A refusal changes nothing, and nor does freeing or resizing a handle that finds no block.
- **Clearing** is never refused, and returns `block_count()`. Afterwards no handle finds a block, and the totals and `groups()` are those of a new heap with the same region size, slack and id. No byte of the region changes.
- **No call panics,** except as [Limits and warnings](#limits-and-warnings) says. `allocate`, `store`, `resize`, `free` and `clear` always end, and a rebuild's temporary copies always fit in the region, however full it is. Every index and sum in the package is in range.

## What's only tested
`stet test --thorough --scripts` runs the tests, and needs 6 GB. They compare every call of generated and long runs with a plain version of the heap, at whole percents and at any fraction, with blocks of up to a megabyte. One script compares offsets and counts past 4 GiB too. That's what shows these:
- The heap's own records of each buffer's room, and of where its next block would begin, are exact, as is the reported `buffer_used`. Buffers are as large as described above. The proofs trust those records, so it isn't proved that a rebuild never comes sooner, or reaches lower, than it has to.
- A block takes the earliest buffer with room, rebuilds are no larger or more frequent than described above, and they keep the blocks' order.
- The counts of moves and bytes copied are exact, and no block is copied more often than described above.
- A resized block that has to move goes to the place that [The six ways](#the-six-ways) gives.
- After a resize that's a free and an add, all places and reports are those of the two calls, plus one move. Drawn runs are also compared with a real heap that makes them.
- A heap's id has no effect on where its blocks go or on its counts.
- After a clear, blocks go to the same places, with the same counts, as in a new heap. Those runs are also compared with a real new heap after every call.

The bookkeeping's size, the average copying, and the time of a clear and of a resize that's a free and an add are tested on sample loads. It isn't proved that a handle slot lasts for 2^31 blocks, but tests show that slots are reused, and that one is retired at the end of its count. No test makes a call fail with `:out_of_handles`, since that takes 2^32 blocks.

One script adds the package to a new program, with an empty cache. Another checks that every proof is found without the saved ones, and by a short search, since `stet add` has to find them again. slow/use_package.sh takes a few minutes, so you run it by hand, from this folder. It tries an upgrade, this page's two examples, a caller's own claim and a release.

## Finding your way in the code
| Files | What they hold |
|-|-|
| tightheap.stet | The calls and their claims. The claims' terms are in terms.stet, and claims about several calls are in proved.stet. |
| resizing.stet | The ways of resizing, under the names above. |
| layout.stet, slack.stet | The decisions about where groups lie and when they're rebuilt, which deal only in sizes. |
| arena.stet, cargo.stet, slide.stet | The region, and the copying that follows those decisions. |
| handles.stet, blocks.stet, roster.stet, counts.stet | The bookkeeping. |
| proofs/ | The lemmas, and the proofs that Stet has saved. |
| tests/, test/, slow/ | The tests with the plain version, and the scripts that run at full size or try the package as a new user would. |

NOTES.md has the rules that any change has to keep.
