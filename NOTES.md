# Notes

## Rules that must always hold
1. After every call, the occupied span is at most the live bytes plus the chosen fraction of them.
2. My block shares no byte with another, and holds what I last wrote to it, however often it has been moved and whatever is done with the others. After I resize it, it holds the bytes that I kept and then only zeros.
3. A block is buffered only in its own size group or a larger one.
4. A rebuild leaves the groups before it untouched: their blocks, their bytes and their counts. Only the block that's being resized may enter or leave one. That move is no part of the rebuild, and shows only in their counts of moves and bytes copied, their live bytes and their buffer used.
5. My handle finds my block until I free it or clear the heap, however it's resized, and finds nothing ever after.
6. My handle never reads, writes, locates, resizes or frees a block in a heap with another id, and trying changes nothing in either heap. Handles from heaps with different ids are never equal.
7. The counts of moves and bytes copied are what really happened since the heap was made or last cleared.
8. A call that's refused changes nothing. A resize is refused only if its growth doesn't fit, and shrinking a block, freeing a live one or clearing the heap never is.
9. After a clear, no block is live, the span is 0 and the whole capacity is available. The heap then places, counts and refuses exactly as a new one would, except that retired handle slots stay retired.
10. When a buffer before the rebuild can take the smaller of a block's two sizes, a resize copies only what a free and an add would, plus the kept bytes once.
11. I can add the package to a new program, on a machine that has never seen it, and nothing is reported as unproved. So no proof may depend on proofs/found/ or on a cache, or only just be found.

## Other rules
- The span is 0 when no bytes are live.
- A slack above 100% is allowed.
- Empty blocks are group 0, take no room, and are reported as in that group's buffer.
- A block that's freed while in a buffer keeps its room there until a rebuild, and needs no other record. So freeing it never starts one.
- A rebuild keeps the order of a payload's blocks, and puts buffered ones after them, and then any resized block that goes last. A payload's block that's already in place isn't copied or counted, and nor is the new block that set the rebuild off.
- A resized block that keeps no bytes counts no move.
- A group's count of rebuilds includes those that passed over it while it was empty.
- Where a resize's rebuild starts, and whether an earlier buffer can take the block, go by the buffers as they were before the call.
- A buffer's next block begins after all the room that it has given to blocks, including freed and cut-off bytes. Recorded holes use up a buffer's room, but don't move that point.
