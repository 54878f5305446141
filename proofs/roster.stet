// Lemmas about lists of handles.

part of roster

proof fn total_grows(handles: [Handle], blocks: Blocks, at: Int) {
  require 0 <= at < handles.size
  claim total_size(handles[..at + 1], blocks)
    == total_size(handles[..at], blocks) + blocks.size_of(handles[at])
  claim 0 <= total_size(handles[..at], blocks)
    and total_size(handles[..at + 1], blocks) <= total_size(handles, blocks)
}

pub proof fn live_ones_ascend(handles: [Handle], blocks: Blocks) {
  require ascend(handles, blocks)
  claim ascend(handles.filter(handle => blocks.has(handle)), blocks)
}
