// Lemmas about lists of handles.

part of roster

proof fn total_grows(handles: [LocalHandle], blocks: Blocks, at: Int) {
  require 0 <= at < handles.size
  claim total_size(handles[..at + 1], blocks)
    == total_size(handles[..at], blocks) + blocks.size_of(handles[at])
  claim 0 <= total_size(handles[..at], blocks)
    and total_size(handles[..at + 1], blocks) <= total_size(handles, blocks)
}

pub proof fn live_ones_ascend(handles: [LocalHandle], blocks: Blocks) {
  require ascend(handles, blocks)
  claim ascend(handles.filter(handle => blocks.has(handle)), blocks)
}

// Blocks that lie apart in a stretch add up to no more than its size.
pub proof fn total_fits(handles: [LocalHandle], blocks: Blocks, stretch: Stretch) {
  require ascend(handles, blocks), lie_within(handles, blocks, stretch)
  claim total_size(handles, blocks) <= stretch.end - stretch.start
  decreases handles.size

  if handles.last() is some(last) {
    end = if blocks.has(last) { blocks.at(last).offset } else { stretch.end }
    total_fits(handles[..handles.size - 1], blocks, Stretch { start: stretch.start, end })
  }
}

// They leave room for any gap in the stretch that none of them touches.
pub proof fn total_fits_around(
  handles: [LocalHandle],
  blocks: Blocks,
  stretch: Stretch,
  gap: Stretch,
) {
  require ascend(handles, blocks), lie_within(handles, blocks, stretch)
  require stretch.start <= gap.start, gap.end <= stretch.end
  require every handle in handles {
    if blocks.has(handle) {
      blocks.at(handle).end() <= gap.start or gap.end <= blocks.at(handle).offset
    }
  }

  claim total_size(handles, blocks) <= stretch.end - stretch.start - (gap.end - gap.start)
  decreases handles.size

  if handles.last() is some(last) {
    rest = handles[..handles.size - 1]
    if not blocks.has(last) {
      total_fits_around(rest, blocks, stretch, gap)
    } else if gap.end <= blocks.at(last).offset {
      total_fits_around(
        rest,
        blocks,
        Stretch { start: stretch.start, end: blocks.at(last).offset },
        gap,
      )
    } else {
      total_fits(rest, blocks, Stretch { start: stretch.start, end: blocks.at(last).offset })
    }
  }
}
