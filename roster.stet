// Lists the blocks of one payload or buffer, in the order of their offsets.

import ./blocks { Block, Blocks, Handle }

// How many handles ahead a walk starts loading. A roster's blocks are scattered over their table.
const look_ahead = 16

// A freed block's handle stays until the next walk, so that freeing needs no search.
pub type Roster { handles: List<Handle> = [], freed: Size = 0 }

pub fn Roster.new() -> Roster { Roster {} }

pub fn Roster.push(edit self, handle: Handle) { @handles.push(handle) }

// Notes that one of the blocks has left `blocks`. A large buffer can see millions of small blocks
// come and go between rebuilds, so freed handles are never allowed to outnumber live ones.
pub fn Roster.note_freed(edit self, edit blocks: Blocks) {
  @freed += 1
  if 2 * @freed > @handles.size {
    @walk(edit blocks, (_, edit _) => {})
  }
}

// Visits each live block in order, and drops the handles of the freed ones.
pub fn Roster.walk(edit self, edit blocks: Blocks, visit: fn(Handle, edit Block)) {
  var kept = 0
  for at in 0..@handles.size {
    if @handles.get(at + look_ahead) is some(coming) { blocks.prefetch(coming) }
    handle = @handles[at]
    edit block = blocks.get(handle) else continue
    visit(handle, edit block)
    @handles[kept] = handle
    kept += 1
  }

  if @freed > 0 {
    @handles.truncate(kept)
    @handles.shrink_to_fit()
    @freed = 0
  }
}
