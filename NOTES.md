# Notes

## Open questions about the spec
- **Should a heap reject another heap's handle?** It doesn't. Each heap numbers its handles the same way, so a handle used with the wrong one usually reads, writes or frees some other block, with no warning. That's likeliest when a program moves to a larger heap. A tag in each handle would stop it, but then every caller has to give each heap its own id, or else grant the package `Random`.
- **Should a slack of 0 be allowed?** It is, and keeps the blocks perfectly packed. But every change then rebuilds, so filling a heap takes time that grows with the square of its blocks. The alternative is to refuse it.
- **Should a region that the machine can't supply be a failure that callers catch?** It isn't: the program stops, as for any other list. A region's pages are only taken as they're written, so memory can also run out in a later call.
- **Is the region fixed, or does it grow?** It's taken to be fixed: the caller gives its size, and it's set aside once.
- **Where does the "stated bookkeeping" live?** Outside the region, so the span's limit has no extra term. README.md states its size.
- **Whose move is it when a block sits in a larger group's buffer?** It's counted for the block's own size group.

## Rules that must always hold
1. After every call, the occupied span is at most the live bytes plus the chosen fraction of them.
2. My block holds what I last wrote to it, however often it has been moved, and shares no byte with another.
3. A block is buffered only in its own size group or a larger one.
4. A rebuild leaves the groups before it untouched: their blocks, their bytes and their counts.
5. My handle finds my block until I free it, and finds nothing ever after.
6. The counts of moves and bytes copied are what really happened.
7. A call that's refused changes nothing, and freeing a live block is never refused.

## Other rules
- The span runs to the end of the last buffer, so it counts buffers' unused room too. It's 0 when no bytes are live.
- A slack above 100% is allowed.
- A block may be empty. Empty blocks are group 0, take no room, and are reported as in that group's buffer.
- Offsets aren't aligned.
- A block that's freed while in a buffer keeps its room there until a rebuild, and needs no other record. So freeing it never starts one.
- A rebuild keeps the order of a payload's blocks, and puts buffered ones after them. A payload's block that's already in place isn't copied or counted, and nor is the new block that set the rebuild off.
- A group's count of rebuilds includes those that passed over it while it was empty.
- A freed block's bytes aren't wiped, but no call can read them.
- A heap can't be copied.
- While one block is being written, no other can be read. To fill one from another, `copy` the source's bytes first.
