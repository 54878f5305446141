# Notes

## Open questions about the spec
None.

## Rules that must always hold
1. After every call, the occupied span is at most the live bytes plus the chosen fraction of them.
2. My block holds what I last wrote to it, however often it has been moved, and shares no byte with another.
3. A block is buffered only in its own size group or a larger one.
4. A rebuild leaves the groups before it untouched: their blocks, their bytes and their counts.
5. My handle finds my block until I free it, and finds nothing ever after.
6. The counts of moves and bytes copied are what really happened.
7. A call that's refused changes nothing, and freeing a live block is never refused.
8. My handle never reads, writes, locates or frees a block in a heap with another id, and trying changes nothing in either heap. Handles from heaps with different ids are never equal.

## Other rules
- The region's size is fixed when the heap is made.
- A move is counted for the block's own size group, wherever it was buffered.
- A heap's id has no effect on where blocks go, on the counts or on refusals.
- The span runs to the end of the last buffer, so it counts buffers' unused room too. It's 0 when no bytes are live.
- A slack above 100% is allowed.
- A block may be empty. Empty blocks are group 0, take no room, and are reported as in that group's buffer.
- Offsets aren't aligned.
- A block that's freed while in a buffer keeps its room there until a rebuild, and needs no other record. So freeing it never starts one.
- A rebuild keeps the order of a payload's blocks, and puts buffered ones after them. A payload's block that's already in place isn't copied or counted, and nor is the new block that set the rebuild off.
- A group's count of rebuilds includes those that passed over it while it was empty.
- A freed block's bytes aren't wiped, but no call can read them.
- A heap can't be copied.
- While one block is being written, no other can be read. To fill one from another, `copy` the source's bytes first.
