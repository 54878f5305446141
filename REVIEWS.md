# Reviews

## 2027-01-09, after `clear()` was added
**No bug found.** The first item for the owner is a serious cost, but it follows the resize ticket's own rules.

### What I tried
All of it was done from a separate program that imports the package.
- 4.8 million random calls, including clears, on regions of 0 to 128 KB, with slacks from 0 to 2^32 - 1. Sizes favored 0, ties, the edges of size groups, a full heap and one byte too many. After each call that wasn't refused, I checked the contents, the span, old and foreign handles, and the bytes copied against how blocks had moved. A heap that was made afresh at each clear always had the same places and counts.
- More than 2^31 blocks through one handle slot, and then a clear. The first handle never came back.
- 100,000 small studies, each with a resize and a clear. They took 0.1 s, whether the heap had once held 10 blocks or 8 million.
- Resizing each of 1 million and of 4 million blocks three times, which took time in proportion.
- The process's real memory, with 13 and 17 million blocks churning, since the tests don't see what lists reserve. It stayed within README.md's figures.
- Copying a heap, keeping a block's bytes across a clear, and storing a block into its own heap. None compiles.
- Both of README.md's examples, which run as described.

I didn't reach `:out_of_handles`, which takes about 100 GB.

### For the owner to decide
1. **Should a crop be allowed to copy most of the heap three times?** Loading images by allocating a block that's large enough and then cropping it takes time that grows with the square of their number. With 10% slack in a 4 GB region, I repeated `allocate(1 << 20)` and then a `resize` to a random size from 1,000 to 501,000 bytes. The last column copies the kept bytes out, frees the block and stores them instead.

   | Images | Live bytes | By `resize` | By `free` and `store` |
   |-:|-:|-:|-:|
   | 1,000 | 250 MB | 4.6 s, 164 GB copied | 0.2 s, 4 GB |
   | 2,000 | 500 MB | 19 s, 647 GB | 0.4 s, 8 GB |
   | 6,000 | 1.5 GB | **237 s, 6,078 GB** | 2.1 s, 26 GB |

   One call shows it too. Add 2,000 blocks of 512 KB and one of 2 MB, and resize the last to 100,000 bytes. That copies 3.1 GB, where allocating 100,000 bytes and freeing the 2 MB copies nothing. The fifth resize rule asks for this: when no buffer has room for the hole, the rebuild starts from the smaller size's group, even if a buffer has room for the cropped block. README.md gives that rule, but doesn't warn of this cost.
2. **Should a volume still grow cheaply when other blocks come and go?** In README.md's example of a growing volume, allocate and free one 512 KB block before each slice, as a program that decodes slices in the heap would. The 100 slices then copy 1,600 bytes for each byte added, in 3 s, where they had copied 208, in 0.4 s. That follows the resize rules too. README.md warns only of two volumes that grow by turns.
3. **Should an impossible size be refused, and not panic?** `allocate(-1)`, `allocate(2^56 + 1)` and `resize(handle, -1)` stop the program, the last even for a freed handle, while `allocate(2^56)` fails with `:no_room`. README.md says so. A caller that takes a size from a damaged file has to check it first.

I also tried three gaps that the owner has already accepted, and they're as README.md says. A handle reads another patient's block in a heap with the same id, a slack of 0 took 7 s for 80,000 blocks, and a region of 64 TiB stops the program.

## 2027-01-09, a second look at the same code
**No bug found.** The two items for the owner are serious costs, but both follow the resize ticket's rules.

### What I tried
All of it was done from separate programs that import the package, where the review above hadn't looked.
- 3.2 million random calls against a second model of the tickets' and README.md's rules, written in Python. Sizes favored ties, and a buffer's exact room or one byte more. Every answer, offset, group report and count agreed, and every block kept its bytes. Each of resize cases 2 to 5 came up at least 49,000 times, and a block passed others 105,000 times.
- Every byte of six blocks in a 14 GiB region, after each of 14 resizes. Blocks of over 4 GiB passed each other, and three of the resizes filled the heap.
- 80 loads of ordinary churn, with five mixes of sizes and slacks from 1% to 100%. None copied more than README.md's `4 / slack + 3`. Loading in sorted, reversed or random order, or by growing each image from a header or in chunks, copied at most 101 bytes for each byte loaded.
- Four cores sharing one heap through a `locked port`, in a caller's release. A smaller load gave the same totals natively, as JavaScript and as Wasm. `stet release` of the package and a caller's `stet prove deps` both pass.
- Peak memory with 17 million blocks, which stayed within README.md's figures, and replacing a heap 300 times, which leaked nothing.
- More misuse. Writing past a block's end panics. Keeping its bytes across a resize, encoding a handle, and copying a heap inside a record or a `Frozen` don't compile. A slack's denominator can't be set to 0, by assignment or from JSON.

### For the owner to decide
These have a slack of 10%. The three questions above are still open.
1. **Should growing a small block be allowed to rebuild everything above it?** This widens the first question above, since growing costs as much as cropping, and a cure for crops alone would leave it. In a 4 GB region, add 2,000 blocks of 512 KB and a scratch block of 1,000 bytes. Resize that to 1 MB and back, 400 times. That took **83 s and copied 2.5 TB**, which is the whole heap three times in each call. A scratch block that goes back to 0 bytes copies nothing, and 100 such rounds took 1 ms.

   The counts don't always show this cost. Add a million blocks of 16 bytes, and resize one more from 16 bytes to 1 MB and back, 1,000 times. That took 7 s, though only 32 KB were copied, where starting from 32 bytes took 9 ms. README.md warns of such time only for a slack of 0.
2. **Should two volumes that grow by turns cost this much?** README.md names this gap, but its "711 bytes for each byte added" is for two of 64 MB with no larger blocks, unlike the example that it follows. The cost goes by the volumes' size, however little is added, so it can be a hundred times that. Here each volume is resized in turn, in a 4 GB region.

   | Volumes | Larger blocks | Added to each | Bytes copied for each added | Time |
   |-|-|-|-:|-:|
   | One of 64 MB | Four of 200 MB | 512 KB, 100 times | 176 | 0.5 s |
   | Two of 64 MB | None | 512 KB, 100 times | 711 | 6 s |
   | Two of 64 MB | Four of 200 MB | 512 KB, 100 times | 2,311 | 9 s |
   | Two of 1 GB | None | 512 KB, 100 times | 8,391 | 32 s |
   | Two of 64 MB | None | 4 KB, 2,000 times | **69,535** | 34 s |

   README.md warns only of volumes in one size group, but it happens across groups too. Beside four blocks of 200 MB, add 4 KB 200 times to a volume of 1 MB, or to one of 4 MB, and almost nothing is copied. Do it to both by turns, and 2,159 bytes are copied for each byte added.
