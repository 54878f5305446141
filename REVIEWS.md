# Reviews

## 2027-01-09, after `clear()` was added
**No bug found.** The first item for the owner is a serious cost, but it follows the resize ticket's own rules.

### What I tried
All of it was done from a separate program that imports the package.
- 4.8 million random calls, including clears, on regions of 0 to 128 KB, with slacks from 0 to 2^32 - 1. Sizes favored 0, ties, the edges of size groups, a full heap and one byte too many. After each call that wasn't refused, I checked the contents, the span, old and foreign handles, and the bytes copied against how blocks had moved. A heap that was made afresh at each clear always had the same places and counts.
- More than 2^31 blocks through one handle slot, and then a clear. The first handle never came back.
- 100,000 small studies, each with a resize and a clear. They took 0.1 s, whether the heap had once held 10 blocks or 8 million.
- Resizing each of 1 million and of 4 million blocks three times, which took time in proportion.
- The process's real memory, with 13 and 17 million blocks churning, since the tests don't see what lists reserve. It stayed within README.md's figures.
- Copying a heap, keeping a block's bytes across a clear, and storing a block into its own heap. None compiles.
- Both of README.md's examples, which run as described.

I didn't reach `:out_of_handles`, which takes about 100 GB.

### For the owner to decide
1. **Should a crop be allowed to copy most of the heap three times?** Loading images by allocating a block that's large enough and then cropping it takes time that grows with the square of their number. With 10% slack in a 4 GB region, I repeated `allocate(1 << 20)` and then a `resize` to a random size from 1,000 to 501,000 bytes. The last column copies the kept bytes out, frees the block and stores them instead.

   | Images | Live bytes | By `resize` | By `free` and `store` |
   |-:|-:|-:|-:|
   | 1,000 | 250 MB | 4.6 s, 164 GB copied | 0.2 s, 4 GB |
   | 2,000 | 500 MB | 19 s, 647 GB | 0.4 s, 8 GB |
   | 6,000 | 1.5 GB | **237 s, 6,078 GB** | 2.1 s, 26 GB |

   One call shows it too. Add 2,000 blocks of 512 KB and one of 2 MB, and resize the last to 100,000 bytes. That copies 3.1 GB, where allocating 100,000 bytes and freeing the 2 MB copies nothing. The fifth resize rule asks for this: when no buffer has room for the hole, the rebuild starts from the smaller size's group, even if a buffer has room for the cropped block. README.md gives that rule, but doesn't warn of this cost.
2. **Should a volume still grow cheaply when other blocks come and go?** In README.md's example of a growing volume, allocate and free one 512 KB block before each slice, as a program that decodes slices in the heap would. The 100 slices then copy 1,600 bytes for each byte added, in 3 s, where they had copied 208, in 0.4 s. That follows the resize rules too. README.md warns only of two volumes that grow by turns.
3. **Should an impossible size be refused, and not panic?** `allocate(-1)`, `allocate(2^56 + 1)` and `resize(handle, -1)` stop the program, the last even for a freed handle, while `allocate(2^56)` fails with `:no_room`. README.md says so. A caller that takes a size from a damaged file has to check it first.

I also tried three gaps that the owner has already accepted, and they're as README.md says. A handle reads another patient's block in a heap with the same id, a slack of 0 took 7 s for 80,000 blocks, and a region of 64 TiB stops the program.
