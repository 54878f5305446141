// Lists the blocks of one payload or buffer, in the order of their offsets.

must only panic explicitly

part proofs/roster

import ./blocks { Blocks, LocalHandle, only_frees, only_moves }
import ./counts { Counts }
import ./layout { GroupNumber, Shelf, group_of }
import ./slide { Run, add_run, are_in_order, carries, end_by, land_from }

// How many handles ahead a loop starts loading. A roster's blocks are scattered over their table.
const prefetch_distance = 16

// Where each block was last seen in its roster, by its handle's index. All rosters share one.
pub type Positions = List<u32>

// A freed block's handle stays for a while, so that freeing needs no search. Until it's dropped
// it's stale, as is the blank one that's left by a block that has moved away.
pub type Roster {
  pub readonly handles: List<LocalHandle> = [],
  stale: Size = 0,

  // How many of the first handles have had their positions noted since they last shifted.
  indexed: Size = 0,
}
  claim @stale <= @handles.size / 2

// Each of these has a roster for every size group.
pub data Rosters { payloads: List<Roster>, buffers: List<Roster> }

pub fn Rosters.of(self, shelf: Shelf) -> edit Roster? {
  match shelf {
    :payload(number) => @payloads.get(number)
    :buffer(number) => @buffers.get(number)
  }
}

pub fn Roster.new() -> Roster {
  claim result.handles.is_empty()

  Roster {}
}

pub fn Roster.push(edit self, handle: LocalHandle) {
  claim @handles == old @handles + [handle]

  @handles.push(handle)
}

// Starts loading an entry that will soon be reached by a loop that's now at position `at`.
pub inline fn Roster.look_ahead(self, at: Size, blocks: Blocks) {
  if @handles.get(at + prefetch_distance) is some(coming) { blocks.prefetch(coming) }
}

// Notes that one more of the handles is stale. A large buffer can see millions of small blocks
// come and go between rebuilds, so stale handles are never allowed to outnumber live ones. Once
// there are `positions`, only half as many are allowed, which makes up for their memory.
pub fn Roster.note_stale(edit self, blocks: Blocks, positions: Positions) {
  claim @handles == old @handles or @handles == (old @handles).filter(handle => blocks.has(handle))

  @stale += 1
  most_stale = if positions.is_empty() { @handles.size / 2 } else { @handles.size / 3 }
  if @stale > most_stale {
    @handles.retain(handle => blocks.has(handle))
    @handles.shrink_to_fit()
    @stale = 0
    @indexed = 0
  }
}

// Frees all of the roster's blocks. It gives up its own memory too, or else each group would keep
// room for the most blocks that it had ever had.
pub fn Roster.clear(edit self, edit blocks: Blocks) {
  claim @handles.is_empty() and only_frees(old blocks, blocks)
  claim every handle in old @handles { not blocks.has(handle) }

  for at, handle in @handles {
    @look_ahead(at, blocks)
    _ = blocks.remove(handle)
  }

  self = Roster()
}

// Takes a live block off the roster, by leaving a blank handle in its place.
pub fn Roster.strike(edit self, handle: LocalHandle, blocks: Blocks, edit positions: Positions) {
  proved require @handles.has(handle), blocks.has(handle), ascend(@handles, blocks)
  claim ascend(@handles, blocks)
  claim every other: LocalHandle {
    if blocks.has(other) {
      @handles.has(other) == (other != handle and (old @handles).has(other))
    } else if @handles.has(other) {
      (old @handles).has(other) or other == LocalHandle.blank()
    } else {
      true
    }
  }

  at = @position_of(handle, blocks, edit positions)
  @handles[at] = LocalHandle.blank()
  @note_stale(blocks, positions)
}

// Positions are only noted once one is wanted, so a heap that never resizes pays nothing for them.
fn Roster.position_of(
  edit self,
  handle: LocalHandle,
  blocks: Blocks,
  edit positions: Positions,
) -> Size {
  proved require @handles.has(handle)
  claim @handles == old @handles and result < @handles.size and @handles[result] == handle

  for at in @indexed..@handles.size {
    listed = @handles[at]
    if blocks.has(listed) and u32.of(at) is some(position) {
      positions.grow_to(Int(listed.index) + 1, 0)
      positions[listed.index] = position
    }
  }

  @indexed = @handles.size
  if positions.get(handle.index) is some(at) and @handles.get(at) == handle { return at }

  // Its position doesn't fit in 32 bits.
  @handles.find(handle) else never
}

// Lays the live blocks end to end from `start`, in order, and returns where they end. It only plans
// the copying, which is done when `runs` slide. It also drops the stale handles.
pub fn Roster.pack(
  edit self,
  edit blocks: Blocks,
  start: Size,
  edit runs: List<Run>,
  edit counts: [Counts],
  source: ProofOnly<Stretch>,
) -> Size {
  spec listed = old @handles
  spec was = old blocks

  proved require ascend(@handles, blocks), lie_within(@handles, blocks, source)
  proved require are_in_order(runs), end_by(runs, source.start, start)
  proved require start + total_size(@handles, blocks) <= Size.largest()
  proved require every handle in @handles {
    not blocks.has(handle) or blocks.at(handle).group() < counts.size
  }

  claim result == start + total_size(listed, was)
  claim @handles == listed.filter(handle => was.has(handle)) and ascend(@handles, blocks)
  claim only_moves(was, blocks)
  claim every group: GroupNumber { blocks.settled_bytes(group) == was.settled_bytes(group) }
  claim every handle: LocalHandle {
    if was.has(handle) {
      if listed.has(handle) {
        is_planned(handle, was, blocks, runs, start, result)
      } else {
        blocks.at(handle) == was.at(handle)
      }
    }
  }

  claim are_in_order(runs) and end_by(runs, source.end, result)
  claim every part: Run {
    if carries(old runs, part) { carries(runs, part) }
  }

  claim every low: Size {
    if land_from(old runs, low) and low <= start { land_from(runs, low) }
  }

  claim every number in 0..counts.size {
    counts[number].rebuilds == (old counts)[number].rebuilds
      and (counts[number] == (old counts)[number]
        or any handle in listed { was.has(handle) and was.at(handle).group() == number })
  }

  var kept = 0, end = start
  spec var read_to = source.start
  for at in 0..@handles.size {
    invariant every later in at..listed.size { @handles[later] == listed[later] }
    invariant @handles[..kept] == listed[..at].filter(handle => was.has(handle))
    invariant end == start + total_size(listed[..at], was)
    invariant only_moves(was, blocks)
    invariant every handle: LocalHandle {
      if was.has(handle) and not listed[..at].has(handle) { blocks.at(handle) == was.at(handle) }
    }

    invariant every earlier in 0..at {
      if was.has(listed[earlier]) { is_planned(listed[earlier], was, blocks, runs, start, end) }
    }

    invariant ascend(listed[..at], blocks)
    invariant read_to <= source.end and every later in at..listed.size {
      if was.has(listed[later]) { read_to <= was.at(listed[later]).offset }
    }

    invariant are_in_order(runs) and end_by(runs, read_to, end)

    proof total_grows(listed, was, at)
    @look_ahead(at, blocks)
    handle = @handles[at]
    block = blocks.get(handle) else continue
    add_run(edit runs, Run { from: block.offset, to: end, size: block.size })
    if block.offset != end { counts[group_of(block.size)].add_move(block.size) }
    blocks.slide(handle, end)
    spec read_to = block.end()
    end += block.size
    @handles[kept] = handle
    kept += 1
  }

  if kept < @handles.size {
    @handles.truncate(kept)
    @handles.shrink_to_fit()
  }

  @stale = 0
  @indexed = 0
  end
}

// Moves each live block that starts from `low` up to `high` by `distance`, and returns whether
// there were any. It counts them as swapped, and leaves the copying to its caller.
pub fn Roster.shift(
  self,
  edit blocks: Blocks,
  low: Size,
  high: Size,
  distance: Int,
  edit counts: Counts,
) -> Bool {
  spec was = old blocks

  proved require ascend(@handles, blocks)
  proved require every handle in @handles {
    if starts_in(handle, blocks, low, high) {
      0 <= blocks.at(handle).offset + distance <= Size.largest()
    }
  }

  claim result == any handle in @handles { starts_in(handle, was, low, high) }
  claim is_shifted(@handles, was, blocks, low, high, distance)
  claim counts.rebuilds == old counts.rebuilds

  var has_shifted = false
  for at, handle in @handles {
    invariant has_shifted == any done in @handles[..at] { starts_in(done, was, low, high) }
    invariant is_shifted(@handles[..at], was, blocks, low, high, distance)

    @look_ahead(at, blocks)
    block = blocks.get(handle) else continue
    if low <= block.offset < high {
      blocks.slide(handle, block.offset + distance)
      counts.add_swap(block.size)
      has_shifted = true
    }
  }

  has_shifted
}

pub spec fn starts_in(handle: LocalHandle, blocks: Blocks, low: Int, high: Int) -> Bool {
  blocks.has(handle) and low <= blocks.at(handle).offset < high
}

// Whether all that has changed is that those of `handles` from `low` up to `high` have moved.
pub spec fn is_shifted(
  handles: [LocalHandle],
  before: Blocks,
  after: Blocks,
  low: Int,
  high: Int,
  distance: Int,
) -> Bool {
  only_moves(before, after)
    and (every group: GroupNumber { after.settled_bytes(group) == before.settled_bytes(group) })
    and every handle: LocalHandle {
      if handles.has(handle) and starts_in(handle, before, low, high) {
        after.at(handle).offset == before.at(handle).offset + distance
          and after.at(handle).shelf() == before.at(handle).shelf()
      } else {
        after.get(handle) == before.get(handle)
      }
    }
}

// A part of the region.
pub spec data Stretch { start: Size, end: Size } where start <= end

// Whether the live blocks among these are all different, and each ends before the next ones start.
pub spec fn ascend(handles: [LocalHandle], blocks: Blocks) -> Bool {
  every later in 0..handles.size {
    every earlier in 0..later {
      if blocks.has(handles[earlier]) and blocks.has(handles[later]) {
        handles[earlier] != handles[later]
          and blocks.at(handles[earlier]).end() <= blocks.at(handles[later]).offset
      }
    }
  }
}

pub spec fn lie_within(handles: [LocalHandle], blocks: Blocks, stretch: Stretch) -> Bool {
  every handle in handles {
    if blocks.has(handle) {
      stretch.start <= blocks.at(handle).offset and blocks.at(handle).end() <= stretch.end
    }
  }
}

pub spec fn total_size(handles: [LocalHandle], blocks: Blocks) -> Int {
  handles.sum(handle => blocks.size_of(handle))
}

// Whether a block has been given a place from `start` to `end`, and the runs will bring its bytes.
pub spec fn is_planned(
  handle: LocalHandle,
  before: Blocks,
  after: Blocks,
  runs: [Run],
  start: Int,
  end: Int,
) -> Bool {
  if not (before.has(handle) and after.has(handle)) { return false }
  was = before.at(handle)
  now = after.at(handle)
  now.shelf() == was.shelf()
    and start <= now.offset
    and now.end() <= end
    and carries(runs, Run { from: was.offset, to: now.offset, size: was.size })
}
