# Notes

## Open questions about the spec
- **Is the region fixed, or does it grow?** It's taken to be fixed: the caller gives its size, and it's set aside once.
- **Where does the "stated bookkeeping" live?** Outside the region, so the span's limit has no extra term. README.md states its size.
- **Whose move is it when a block sits in a larger group's buffer?** It's counted for the block's own size group.

## Rules that must always hold
1. After every call, the occupied span is at most the live bytes plus the chosen fraction of them.
2. My block holds what I last wrote to it, however often it has been moved, and shares no byte with another.
3. A block is buffered only in its own size group or a larger one.
4. A rebuild leaves the groups before it untouched: their blocks, their bytes and their counts.
5. My handle finds my block until I free it, and finds nothing ever after.
6. The counts of moves and bytes copied are what really happened.
7. A call that's refused changes nothing, and freeing a live block is never refused.
