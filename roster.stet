// Lists the blocks of one payload or buffer, in the order of their offsets.

import ./blocks { Blocks, Handle }
import ./counts { Counts }
import ./layout { group_of }
import ./slide { Run, add_run }

// How many handles ahead a loop starts loading. A roster's blocks are scattered over their table.
const prefetch_distance = 16

// A freed block's handle stays for a while, so that freeing needs no search.
pub type Roster { pub readonly handles: List<Handle> = [], freed: Size = 0 }

pub fn Roster.new() -> Roster { Roster {} }

pub fn Roster.push(edit self, handle: Handle) { @handles.push(handle) }

// Starts loading an entry that will soon be reached by a loop that's now at position `at`.
pub inline fn Roster.look_ahead(self, at: Size, blocks: Blocks) {
  if @handles.get(at + prefetch_distance) is some(coming) { blocks.prefetch(coming) }
}

// Notes that one of the blocks has left `blocks`. A large buffer can see millions of small blocks
// come and go between rebuilds, so freed handles are never allowed to outnumber live ones.
pub fn Roster.note_freed(edit self, blocks: Blocks) {
  @freed += 1
  if @freed > @handles.size / 2 {
    @handles.retain(handle => blocks.has(handle))
    @handles.shrink_to_fit()
    @freed = 0
  }
}

// Lays the live blocks end to end from `start`, in order, and returns where they end. It only plans
// the copying, which is done when `runs` slide. It also drops the handles of the freed blocks.
pub fn Roster.pack(
  edit self,
  edit blocks: Blocks,
  start: Size,
  edit runs: List<Run>,
  edit counts: [Counts],
) -> Size {
  var kept = 0, end = start
  for at in 0..@handles.size {
    @look_ahead(at, blocks)
    handle = @handles[at]
    block = blocks.get(handle) else continue
    add_run(edit runs, Run { from: block.offset, to: end, size: block.size })
    if block.offset != end { counts[group_of(block.size)].add_move(block.size) }
    blocks.move(handle, end, block.buffered_in)
    end += block.size
    @handles[kept] = handle
    kept += 1
  }

  if kept < @handles.size {
    @handles.truncate(kept)
    @handles.shrink_to_fit()
  }

  @freed = 0
  end
}
