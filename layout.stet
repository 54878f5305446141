// Decides where the size groups lie in the region, which buffer takes each new block or deletion,
// and which groups are rebuilt when none has room. It deals only in sizes, and never sees a block.
//
//   | payload 1 | buffer 1 | payload 2 | buffer 2 | payload 3 | buffer 3 |   unused
//   0                                                                   span

must only panic explicitly

part proofs/layout

import ./slack { Slack }

// A size has fewer bits than this, so no heap has more size groups.
pub const max_groups = 64

// Group n is for sizes from 2^(n-1) up to, but not including, 2^n. Group 0 is for empty blocks.
pub type GroupNumber = Int where 0 <= it < max_groups

pub fn group_of(size: Size) -> GroupNumber { size.bit_width() }

// A group's payload or buffer, by the group's number. Every block is on one.
pub type Shelf = payload(Int) | buffer(Int)

pub fn Shelf.group(self) -> Int {
  match self {
    :payload(number) | :buffer(number) => number
  }
}

// Whether a block of this size could be on this shelf, in a heap with this many groups.
pub spec fn Shelf.can_hold(self, size: Size, group_count: Int) -> Bool {
  group_of(size) < group_count and match self {
    :payload(number) => number == group_of(size)
    :buffer(number) => 0 <= number < group_count
  }
}

pub data Group {
  start: Size,
  payload_size: Size = 0,
  buffer_size: Size = 0,

  // The live bytes of this group's size that are in its payload, and those in any group's buffer.
  settled: Size = 0,
  buffered: Size = 0,

  // The buffer's bytes that were handed to blocks, and those set against holes in payloads.
  filled: Size = 0,
  recorded: Size = 0,

  // The smallest group whose blocks or holes the buffer has taken, or else its own.
  lowest: GroupNumber,
}

// Returns a group as it is in a heap that's new or has just been cleared.
pub fn Group.unused(number: GroupNumber) -> Group { Group { start: 0, lowest: number } }

pub fn Group.buffer_start(self) -> Int { @start + @payload_size }
pub fn Group.end(self) -> Int { @buffer_start() + @buffer_size }
pub fn Group.next_offset(self) -> Int { @buffer_start() + @filled }
pub fn Group.room(self) -> Int { @buffer_size - @filled - @recorded }

pub type Layout {
  pub readonly slack: Slack,
  pub readonly region_size: Size,
  pub readonly capacity: Size,
  pub readonly live: Size,
  pub readonly groups: List<Group>,
}
  claim @slack.fits(@capacity, @region_size) and @groups.size == group_of(@capacity) + 1
  claim @live <= @capacity and @live == live_below(@groups, @groups.size)
  claim are_in_line(@groups) and buffers_are_sound(@groups, @slack)
  claim holes_are_recorded(@groups)

  // Empty blocks never get past group 0's buffer.
  claim every number, group in @groups { (group.lowest == 0) == (number == 0) }
  claim every method { @has_settings_of(old self) }

// Says that the groups from `first` up have been laid out afresh, so their blocks have to be moved.
// Until they are, they lie in the old layout, which ended at `old_span`.
pub data Rebuild { first: GroupNumber, old_span: Size }

// Where a new block goes: in a buffer, or at the end of its payload after a rebuild.
pub type Placement =
  | buffered(holder: GroupNumber, offset: Size)
  | rebuilt(rebuild: Rebuild, offset: Size)

pub fn Layout.new(region_size: Size, slack: Slack) -> Layout {
  claim result.slack == slack and result.region_size == region_size and result.live == 0
  claim every number, group in result.groups { group == Group.unused(number) }
  claim result.capacity == slack.capacity_of(region_size)

  capacity = slack.capacity_of(region_size)
  groups = List.filled_by(group_of(capacity) + 1, number => Group.unused(number))
  Layout { slack, region_size, capacity, live: 0, groups }
}

// Forgets every block and hole.
pub fn Layout.clear(edit self) {
  claim @live == 0 and @groups.size == old @groups.size
  claim every number, group in @groups { group == Group.unused(number) }

  @live = 0
  @groups = List.filled_by(@groups.size, number => Group.unused(number))
}

// Returns where the last buffer ends.
pub fn Layout.span(self) -> Size {
  claim @slack.allows(span: result, live: @live)
  claim result == @groups[@groups.size - 1].end() and result <= @region_size

  proof span_is_tight(@groups, @slack, @groups.size)
  proof @slack.span_fits(@groups[@groups.size - 1].end(), @live, @capacity, @region_size)
  @groups[@groups.size - 1].end()
}

pub fn Layout.available(self) -> Size { @capacity - @live }

// Makes room for a new block.
pub fn Layout.add(edit self, size: Size) -> Placement {
  require size <= @available()

  // There's a rebuild exactly when every buffer from the block's own group up is too full.
  claim (result is :rebuilt(_, _)) == overflows(old @groups, size.bit_width(), size)
  claim @live == old @live + size and gains(old @groups, @groups, group_of(size), size)

  // Otherwise it goes in the earliest of them with room, past whatever that had handed out.
  claim match result {
    :buffered(holder, offset) => (old self).groups_spared(size, size) == @groups.size
      and is_earliest(old @groups, holder, size.bit_width(), size)
      and keeps_groups_above(old @groups, @groups, holder)
      and offset == (old @groups)[holder].next_offset()
      and keeps_places(old @groups, @groups)
      and @groups[holder].lowest <= group_of(size)
      and every number, group in @groups {
        group.settled == (old @groups)[number].settled
          and group.filled
            == (old @groups)[number].filled + (if number == holder { size } else { 0 })
      }
    :rebuilt(rebuild, offset) => rebuild.first == (old self).groups_spared(size, size)
      and rebuild.first <= group_of(size) < @groups.size
      and is_rebuilt(old @groups, @groups, rebuild)
      and offset + size == @groups[group_of(size)].buffer_start()
  }

  own = group_of(size)
  proof groups_ascend(size, @capacity)
  proof live_grows(@groups, own, @groups.size)
  proof lie_in_region(self)
  @live += size
  @groups[own].buffered += size
  if buffer_with_room(@groups, own, size) is some(holder) {
    edit group = @groups[holder]
    offset = group.next_offset()
    group.filled += size
    group.lowest = min(group.lowest, own)
    return :buffered(holder, offset)
  }

  rebuild = plan_rebuild(edit @groups, own, @slack, proof_only(old self))
  proof lie_in_region(self)
  :rebuilt(rebuild, @groups[own].buffer_start() - size)
}

// Forgets `cut` bytes of a block of this size. In a payload they leave a hole, which is recorded in
// a buffer, or else takes a rebuild. In a buffer their room stays taken, and so is its own record.
pub fn Layout.remove(edit self, size: Size, shelf: Shelf, cut: Size) -> Rebuild? {
  proved require @counts_bytes(size, shelf, cut), cut <= size
  claim (result is not none)
    == (shelf is :payload(_) and overflows(old @groups, size.bit_width(), cut))
  claim @live == old @live - cut and gains(old @groups, @groups, group_of(size), -cut)

  // What the blocks need in order to follow.
  claim if result is some(rebuild) {
    rebuild.first == (old self).rebuild_start(size)
      and rebuild.first <= group_of(size)
      and is_rebuilt(old @groups, @groups, rebuild)
  } else {
    keeps_places(old @groups, @groups) and every number, group in @groups {
      was = (old @groups)[number]
      group.filled == was.filled
        and if shelf is :buffer(_) {
          group.settled == was.settled and group.room() == was.room() and group.lowest == was.lowest
        } else {
          group.buffered == was.buffered
            and group.room() == room_after_hole(old @groups, number, group_of(size), cut)
            and (group.lowest == was.lowest
              or is_earliest(old @groups, number, group_of(size), cut))
        }
    }
  }

  own = group_of(size)
  proof live_grows(@groups, own, @groups.size)
  @live -= cut
  if shelf is :buffer(_) {
    @groups[own].buffered -= cut
    return none
  }

  @groups[own].settled -= cut
  if buffer_with_room(@groups, own, cut) is some(holder) {
    edit group = @groups[holder]
    group.recorded += cut
    group.lowest = min(group.lowest, own)
    proof hole_is_recorded(old @groups, @groups, own, holder, cut)
    return none
  }

  plan_rebuild(edit @groups, own, @slack, proof_only(old self))
}

// Lengthens a block of group `own` into the buffer that it's in, or that follows its payload, which
// it has to touch. A payload gains what the buffer loses.
pub fn Layout.extend(edit self, own: GroupNumber, shelf: Shelf, growth: Size) {
  proved require own <= shelf.group() < @groups.size, shelf is :buffer(_) or shelf.group() == own
  proved require growth <= @available(), growth <= @groups[shelf.group()].room()
  claim @live == old @live + growth and gains(old @groups, @groups, own, growth)
  claim every number, group in @groups {
    was = (old @groups)[number]
    gain = if number == shelf.group() { growth } else { 0 }
    settled_gain = if shelf is :payload(_) { gain } else { 0 }
    group.start == was.start
      and group.end() == was.end()
      and group.lowest == was.lowest
      and group.next_offset() == was.next_offset() + gain
      and group.payload_size == was.payload_size + settled_gain
      and group.settled == was.settled + settled_gain
  }

  proof live_grows(@groups, own, @groups.size)
  proof lie_in_region(self)
  @live += growth
  if shelf is :buffer(holder) {
    @groups[own].buffered += growth
    @groups[holder].filled += growth
  } else {
    edit group = @groups[own]
    group.settled += growth
    group.payload_size += growth
    group.buffer_size -= growth
  }
}

// Whether the buffers have room for a block's hole, if it needs one, and then for a new block.
pub fn Layout.can_move_to_buffer(self, size: Size, shelf: Shelf, new_size: Size) -> Bool {
  claim result == @suits_move_to_buffer(size, shelf, new_size)

  leaves_hole = shelf is :payload(_)
  hole_holder = if leaves_hole { buffer_with_room(@groups, group_of(size), size) } else { none }
  if leaves_hole and hole_holder is none { return false }
  for number in group_of(new_size)..@groups.size {
    taken = if hole_holder == number { size } else { 0 }
    if @groups[number].room() - taken >= new_size { return true }
  }

  false
}

// Trades a block for one of `new_size` in a buffer, and returns that one's holder and offset.
pub fn Layout.move_to_buffer(
  edit self,
  size: Size,
  shelf: Shelf,
  new_size: Size,
) -> (GroupNumber, Size) {
  spec own = group_of(size)
  spec new_group = group_of(new_size)

  proved require @can_trade(size, shelf, new_size)
  proved require @suits_move_to_buffer(size, shelf, new_size)
  claim @live == old @live - size + new_size and trades(old @groups, @groups, size, new_size)
  claim new_group <= result.0 < @groups.size and result.1 == (old @groups)[result.0].next_offset()
  claim keeps_places(old @groups, @groups) and @groups[result.0].lowest <= new_group
  claim every number, group in @groups {
    was = (old @groups)[number]
    group.settled == was.settled - (if number == own and shelf is :payload(_) { size } else { 0 })
      and group.filled == was.filled + (if number == result.0 { new_size } else { 0 })
  }

  _ = @remove(size, shelf, cut: size)
  :buffered(holder, offset) = @add(new_size) else never
  (holder, offset)
}

// Whether a buffer can take the smaller of a block's two sizes, before the group where a rebuild
// for the larger would start. It takes a shrinking block, or what a growing one leaves behind.
pub fn Layout.can_free_and_add(self, size: Size, shelf: Shelf, new_size: Size) -> Bool {
  proved require if shelf is :buffer(holder) {
    holder < @groups.size and @groups[holder].lowest <= group_of(size) <= holder
  }

  claim result == @suits_free_and_add(size, shelf, new_size)

  smaller = min(size, new_size)
  if smaller == 0 { return false }
  first = first_affected(@groups, group_of(max(size, new_size)))
  if size < new_size and shelf is :buffer(holder) { return holder < first }
  buffer_with_room(@groups, group_of(smaller), smaller) is some(holder) and holder < first
}

// Trades a block in a payload for a smaller one, where only its hole takes a rebuild. It returns
// that, and the holder and offset of the new block.
pub fn Layout.free_and_add_smaller(
  edit self,
  size: Size,
  shelf: Shelf,
  new_size: Size,
) -> (Rebuild, GroupNumber, Size) {
  proved require @can_trade(size, shelf, new_size)
  proved require @needs_free_and_add(size, shelf, new_size), new_size < size
  claim @live == old @live - size + new_size and trades(old @groups, @groups, size, new_size)
  claim result.0.first == (old self).rebuild_start(size) and result.0.leads(old @groups, @groups)
  claim group_of(new_size) <= result.1 < result.0.first <= group_of(size)
  claim result.2 == (old @groups)[result.1].next_offset()
    and @groups[result.1].next_offset() == result.2 + new_size
  claim @groups[result.1].lowest <= group_of(new_size)
  claim every number in 0..result.0.first {
    @groups[number].settled == (old @groups)[number].settled
  }

  rebuild = @remove(size, shelf, cut: size) else never
  :buffered(holder, offset) = @add(new_size) else never
  (rebuild, holder, offset)
}

// Trades a block for a larger one, where only that takes a rebuild. It returns the rebuild, and the
// new block's offset at the end of its payload.
pub fn Layout.free_and_add_larger(
  edit self,
  size: Size,
  shelf: Shelf,
  new_size: Size,
) -> (Rebuild, Size) {
  proved require @can_trade(size, shelf, new_size)
  proved require @needs_free_and_add(size, shelf, new_size), new_size > size
  claim @live == old @live - size + new_size and trades(old @groups, @groups, size, new_size)
  claim result.0.first == (old self).rebuild_start(new_size)
    and result.0.leads(old @groups, @groups)
  claim group_of(size) < result.0.first <= group_of(new_size) < @groups.size
  claim result.1 + new_size == @groups[group_of(new_size)].buffer_start()
  claim every number in 0..result.0.first {
    hole = if shelf is :payload(_) and number == group_of(size) { size } else { 0 }
    @groups[number].settled == (old @groups)[number].settled - hole
  }

  _ = @remove(size, shelf, cut: size)
  proof boundary_stays(old self, self, new_size)
  :rebuilt(rebuild, offset) = @add(new_size) else never
  (rebuild, offset)
}

// Trades a block for one of `new_size` in its payload, with one rebuild.
pub fn Layout.move_by_rebuild(edit self, size: Size, shelf: Shelf, new_size: Size) -> Rebuild {
  proved require @can_trade(size, shelf, new_size)
  claim @live == old @live - size + new_size and trades(old @groups, @groups, size, new_size)
  claim result.first == (old self).rebuild_start(deciding_size(size, new_size))
  claim is_rebuilt(old @groups, @groups, result) and group_of(new_size) < @groups.size
  claim (size == 0 or result.first <= group_of(size))
    and (new_size == 0 or result.first <= group_of(new_size))

  own = group_of(size)
  proof live_grows(@groups, own, @groups.size)
  proof groups_ascend(new_size, @capacity)
  proof groups_ascend(min(size, new_size), max(size, new_size))
  @live += new_size - size
  if shelf is :buffer(_) { @groups[own].buffered -= size } else { @groups[own].settled -= size }
  proof live_grows(@groups, group_of(new_size), @groups.size)
  @groups[group_of(new_size)].buffered += new_size

  plan_rebuild(edit @groups, group_to_rebuild(size, new_size), @slack, proof_only(old self))
}

// Returns the lower of two sizes' groups, leaving out an empty block, which needs no room.
fn group_to_rebuild(size: Size, new_size: Size) -> GroupNumber {
  smaller = min(size, new_size)
  group_of(if smaller > 0 { smaller } else { max(size, new_size) })
}

// Returns the earliest group, from `own` up, whose buffer has room for `size` bytes.
fn buffer_with_room(groups: [Group], own: GroupNumber, size: Size) -> GroupNumber? {
  proved require groups.size <= max_groups
  claim (result is none) == overflows(groups, own, size)
  claim if result is some(holder) {
    own <= holder < groups.size and is_earliest(groups, holder, own, size)
  }

  for number in own..groups.size {
    if groups[number].room() >= size { return number }
  }

  none
}

// Lays out afresh the groups that an overflow in `own` affects. They're those of `before`, but for
// their live bytes.
fn plan_rebuild(
  edit groups: [Group],
  own: GroupNumber,
  slack: Slack,
  before: ProofOnly<Layout>,
) -> Rebuild {
  proved require own < groups.size, slack == before.slack
  proved require keeps_groups_below(before.groups, groups, own), keeps_places(before.groups, groups)
  proved require every number, group in groups { group.lowest == before.groups[number].lowest }
  proved require live_below(groups, groups.size) <= before.capacity
  claim result.first == last_boundary(before.groups, own)
    and is_rebuilt(before.groups, groups, result)
  claim keeps_groups_below(old groups, groups, result.first) and are_in_line(groups)
  claim holes_are_recorded(groups)
  claim every number in result.first..groups.size {
    is_fresh(groups[number], (old groups)[number], number, slack)
  }

  proof lie_in_region(before)
  rebuild = Rebuild { first: first_affected(groups, own), old_span: groups[groups.size - 1].end() }
  proof boundary_is_tight(before.groups, groups, slack, rebuild.first)
  proof slack.less_fits(live_below(groups, groups.size), before.capacity, before.region_size)
  lay_out(edit groups, rebuild.first, slack)
  proof holes_stay_recorded(before.groups, groups, rebuild.first)
  rebuild
}

// Returns the group at which a rebuild has to start after an overflow in `own`. Emptying a buffer
// affects each group that it took something from, whose own buffer may affect still smaller ones.
fn first_affected(groups: [Group], own: GroupNumber) -> GroupNumber {
  claim result <= own and is_boundary(groups, result)

  // No rebuild is larger than it has to be.
  claim every later in result + 1..=own { not is_boundary(groups, later) }
  claim result == last_boundary(groups, own)

  var first = own
  for number in reverse 0..groups.size {
    if number < first { break }
    first = min(first, groups[number].lowest)
  }

  first
}

// Gives each group from `first` up a payload that just holds its live bytes, and an empty buffer.
fn lay_out(edit groups: [Group], first: GroupNumber, slack: Slack) {
  proved require first < groups.size <= max_groups
  proved require slack.fits(live_below(groups, groups.size), Size.largest())
  proved require slack.allows(span: groups[first].start, live: live_below(groups, first))
  claim keeps_groups_below(old groups, groups, first)
  claim every number in first..groups.size {
    is_fresh(groups[number], (old groups)[number], number, slack)
  }

  claim if are_in_line(old groups) { are_in_line(groups) }

  var start = groups[first].start
  for number in first..groups.size {
    invariant if number == first {
      start == (old groups)[first].start
    } else {
      groups[first].start == (old groups)[first].start
    }

    // The groups so far are within their slack, which keeps each offset in range.
    invariant slack.allows(span: start, live: live_below(old groups, number))

    proof live_grows(old groups, number, groups.size)
    live = groups[number].settled + groups[number].buffered
    buffer_size = slack.buffer_for(live)
    proof slack.span_fits(
      start + live + buffer_size,
      live_below(old groups, number + 1),
      live_below(old groups, groups.size),
      Size.largest(),
    )
    groups[number] = Group { start, payload_size: live, buffer_size, settled: live, lowest: number }
    start = groups[number].end()
  }
}

// Whether two layouts are for the same slack and region.
pub spec fn Layout.has_settings_of(self, other: Layout) -> Bool {
  @slack == other.slack and @region_size == other.region_size and @capacity == other.capacity
}

// Whether no buffer from group `own` up has room for `size` bytes.
pub spec fn overflows(groups: [Group], own: Int, size: Int) -> Bool {
  every number in 0..groups.size { number < own or groups[number].room() < size }
}

// Whether `holder`'s buffer is the first from group `own` up that has room for `size` bytes.
pub spec fn is_earliest(groups: [Group], holder: Int, own: Int, size: Int) -> Bool {
  0 <= own <= holder < groups.size
    and groups[holder].room() >= size
    and every number in own..holder { groups[number].room() < size }
}

// Returns the room that a buffer has left once a hole from group `own` has been recorded.
pub spec fn room_after_hole(groups: [Group], number: Int, own: Int, size: Int) -> Int {
  group = groups.get(number) else return 0
  group.room() - (if is_earliest(groups, number, own, size) { size } else { 0 })
}

// Whether buffers have room, first for a block's hole, if it needs one, and then for a new block.
pub spec fn Layout.suits_move_to_buffer(self, size: Size, shelf: Shelf, new_size: Size) -> Bool {
  own = size.bit_width()
  if shelf is :buffer(_) {
    return not overflows(@groups, new_size.bit_width(), new_size)
  }

  not overflows(@groups, own, size) and any number in new_size.bit_width()..@groups.size {
    room_after_hole(@groups, number, own, size) >= new_size
  }
}

// Whether one of the buffers from the smaller size's group up, and before a rebuild for the larger,
// has room for the smaller size or holds a block that grows.
pub spec fn Layout.suits_free_and_add(self, size: Size, shelf: Shelf, new_size: Size) -> Bool {
  smaller = min(size, new_size)
  smaller > 0 and any number, group in @groups {
    smaller.bit_width() <= number < @rebuild_start(max(size, new_size))
      and (group.room() >= smaller
        or (size < new_size and shelf is :buffer(holder) and holder == number))
  }
}

// Whether a resize needs a rebuild, and a buffer before that can take the smaller size.
pub spec fn Layout.needs_free_and_add(self, size: Size, shelf: Shelf, new_size: Size) -> Bool {
  not @suits_move_to_buffer(size, shelf, new_size)
    and @suits_free_and_add(size, shelf, new_size)
    and if shelf is :buffer(holder) {
      @groups.get(holder) is some(group) and group.lowest <= group_of(size) <= holder
    }
}

// Whether at least `bytes` are counted here for blocks of this size, on this kind of shelf.
pub spec fn Layout.counts_bytes(self, size: Size, shelf: Shelf, bytes: Size) -> Bool {
  group = @groups.get(group_of(size)) else return false
  bytes <= if shelf is :buffer(_) { group.buffered } else { group.settled }
}

// Whether a block of this size is counted here, and the heap could hold it at its new size.
pub spec fn Layout.can_trade(self, size: Size, shelf: Shelf, new_size: Size) -> Bool {
  @counts_bytes(size, shelf, size) and @live - size + new_size <= @capacity
}

// Whether no buffer from group `first` up has taken anything from a group below that.
pub spec fn is_boundary(groups: [Group], first: Int) -> Bool {
  every number in 0..groups.size { number < first or groups[number].lowest >= first }
}

// Returns the last boundary that's at or below group `own`.
spec fn last_boundary(groups: [Group], own: Int) -> Int {
  claim result >= 0 and (own < 0 or result <= own) and is_boundary(groups, result)
  claim every later in result + 1..=own { not is_boundary(groups, later) }

  if own <= 0 { 0 } else if is_boundary(groups, own) { own } else { last_boundary(groups, own - 1) }
}

// Returns the group where a rebuild would start, if a block of this size had found no room.
pub spec fn Layout.rebuild_start(self, size: Size) -> Int {
  last_boundary(@groups, size.bit_width())
}

// Returns how many groups aren't rebuilt when `bytes` of a block of this size, or their hole, need
// room in a buffer. That's all of them if one has it.
pub spec fn Layout.groups_spared(self, size: Size, bytes: Int) -> Int {
  if overflows(@groups, group_of(size), bytes) { @rebuild_start(size) } else { @groups.size }
}

// Returns which of its two sizes a block's move by a rebuild starts from.
pub spec fn deciding_size(size: Size, new_size: Size) -> Size {
  if size == 0 or (0 < new_size < size) { new_size } else { size }
}

// Whether the groups' live bytes count a block of `new_size` in place of one of `size`.
pub spec fn trades(before: [Group], after: [Group], size: Size, new_size: Size) -> Bool {
  after.size == before.size and every number, group in after {
    group.settled + group.buffered
      == before[number].settled
        + before[number].buffered
        - (if number == group_of(size) { size } else { 0 })
        + (if number == group_of(new_size) { new_size } else { 0 })
  }
}

// Whether the live bytes of group `own` have changed by `gain`, and no other group's have.
pub spec fn gains(before: [Group], after: [Group], own: Int, gain: Int) -> Bool {
  after.size == before.size and every number, group in after {
    group.settled + group.buffered
      == before[number].settled + before[number].buffered + (if number == own { gain } else { 0 })
  }
}

// Whether each payload and buffer is where it was, and still has room for what it held.
pub spec fn keeps_places(before: [Group], after: [Group]) -> Bool {
  after.size == before.size and every number, group in after { group.keeps_place(before[number]) }
}

spec fn Group.keeps_place(self, was: Group) -> Bool {
  @start == was.start
    and @payload_size == was.payload_size
    and @buffer_size == was.buffer_size
    and @filled >= was.filled
    and @lowest <= was.lowest
}

// Whether a rebuild is all that has happened to the groups.
pub spec fn is_rebuilt(before: [Group], after: [Group], rebuild: Rebuild) -> Bool {
  rebuild.leads(before, after) and keeps_groups_below(before, after, rebuild.first)
}

// Whether this rebuild leads from one layout to the other. The earlier groups keep their places,
// though a resized block may have come or gone there.
pub spec fn Rebuild.leads(self, before: [Group], after: [Group]) -> Bool {
  @first < after.size == before.size
    and @old_span == before[before.size - 1].end()
    and is_boundary(before, @first)
    and (every number in 0..@first { after[number].keeps_place(before[number]) })
    and after[@first].start == before[@first].start
    and every number in @first..after.size {
      group = after[number]
      group.payload_size == group.settled and group.buffered == 0 and group.recorded == 0
    }
}

// Returns the live bytes of the first `count` groups.
spec fn live_below(groups: [Group], count: Int) -> Int {
  require 0 <= count <= groups.size

  groups[..count].sum(group => group.settled + group.buffered)
}

// Whether the groups below `first` are as they were.
pub spec fn keeps_groups_below(before: [Group], after: [Group], first: Int) -> Bool {
  after.size == before.size
    and every number in 0..before.size { number >= first or after[number] == before[number] }
}

// Whether the groups above `last` are as they were.
pub spec fn keeps_groups_above(before: [Group], after: [Group], last: Int) -> Bool {
  after.size == before.size
    and every number in 0..before.size { number <= last or after[number] == before[number] }
}

// Whether the groups lie end to end from offset 0.
pub spec fn are_in_line(groups: [Group]) -> Bool {
  groups.size > 0 and groups[0].start == 0 and every number in 1..groups.size {
    groups[number].start
      == groups[number - 1].start + groups[number - 1].payload_size + groups[number - 1].buffer_size
  }
}

spec fn buffers_are_sound(groups: [Group], slack: Slack) -> Bool {
  every group in groups { group.is_sound(slack) }
}

// Whether a buffer holds no more than its size, and is small enough for its payload.
spec fn Group.is_sound(self, slack: Slack) -> Bool {
  @filled + @recorded <= @buffer_size
    and slack.allows(span: @payload_size + @buffer_size, live: @payload_size - @buffer_size)
}

// Whether the holes below each boundary are recorded below it, so that no rebuild can lose their
// records.
spec fn holes_are_recorded(groups: [Group]) -> Bool {
  every first in 0..=groups.size {
    not is_boundary(groups, first) or unrecorded(groups, first) <= 0
  }
}

// Returns the holes in the first `count` payloads, less those that their buffers have recorded.
spec fn unrecorded(groups: [Group], count: Int) -> Int {
  if count <= 0 or count > groups.size { return 0 }
  group = groups[count - 1]
  unrecorded(groups, count - 1) + group.payload_size - group.settled - group.recorded
}

// Whether a group has just been laid out, with all the live bytes that it had in its payload.
spec fn is_fresh(group: Group, was: Group, number: Int, slack: Slack) -> Bool {
  group.payload_size == was.settled + was.buffered
    and group.settled == group.payload_size
    and group.buffered == 0
    and group.filled == 0
    and group.recorded == 0
    and group.lowest == number
    and slack.allows(
      span: group.payload_size + group.buffer_size,
      live: group.payload_size - group.buffer_size,
    )
}
