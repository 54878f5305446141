// Takes the bytes that a resized block keeps to their new place. Meanwhile no block owns them, so
// a rebuild can treat all the blocks as it always does.

part of arena

pub data Cargo {
  from: Size,
  to: Size,
  size: Size,

  // Where the block was.
  shelf: Shelf,
  new_group: GroupNumber,

  // Where the new group's payload ended before the rebuild.
  seam: Size,
}

// What lies from `low` up to `high` is cargo from a payload, and all that it has to pass.
fn Cargo.goes_up(self) -> Bool { @from < @seam }
fn Cargo.low(self) -> Size { min(@from, @seam) }
fn Cargo.high(self) -> Int { max(@from + @size, @seam) }

// Returns how far the blocks that it passes move, to make way for it.
fn Cargo.displacement(self) -> Int {
  if @goes_up() { -@size } else { @size }
}

// Gives a block a new size, and copies the bytes that it keeps straight to a place that's ready for
// it, after the others on a shelf.
pub fn Arena.move_resized(edit self, handle: LocalHandle, offset: Size, size: Size, shelf: Shelf) {
  spec was = (old @blocks).at(handle)
  spec kept_size = min(was.size, size)

  proved require @blocks.has(handle),
    offset + size <= @region.size,
    shelf.can_hold(size, @counts.size)
  proved require is_last(handle, @blocks, shelf, offset),
    kept_size == 0 or is_vacant(@blocks, offset, kept_size)
  claim changes_entry(old @blocks, @blocks, handle, offset, size, shelf)
    and @region.size == old @region.size
  claim @region[offset..offset + kept_size] == (old @region)[was.offset..was.offset + kept_size]
  claim every other: LocalHandle {
    if other != handle { @bytes(other) == (old self).bytes(other) }
  }

  claim @counts.size == old @counts.size and every number, counts in @counts {
    counted = (old @counts)[number]
    if number == group_of(size) and kept_size > 0 {
      counts.has_one_more_move(counted, kept_size)
    } else {
      counts == counted
    }
  }

  block = @blocks.get(handle) else never
  kept = min(block.size, size)
  if kept > 0 { @copy_kept(block.offset, offset, kept, group_of(size)) }
  @relocate(handle, offset, size, shelf)
}

// Copies kept bytes to a place that no block has.
fn Arena.copy_kept(edit self, from: Size, to: Size, size: Size, group: GroupNumber) {
  proved require from + size <= @region.size, to + size <= @region.size, group < @counts.size
  proved require is_vacant(@blocks, to, size)
  claim identical(@blocks, old @blocks) and keeps_bytes(@blocks, old @region, @blocks, @region)
  claim @region.size == old @region.size and @region[..to] == (old @region)[..to]
  claim @region[to..to + size] == (old @region)[from..from + size]
  claim @counts.size == old @counts.size and every number, counts in @counts {
    counts.rebuilds == (old @counts)[number].rebuilds
      and (number == group or counts == (old @counts)[number])
  }

  claim @counts[group].moves == (old @counts)[group].moves + 1
    and @counts[group].bytes_copied == (old @counts)[group].bytes_copied + size

  @region.copy_items(from, to, size)
  @counts[group].add_move(size)
}

// Closes the holes while cargo from a buffer waits at `waiting_at`, above the lifted blocks.
fn Arena.lift_over(
  edit self,
  cargo: Cargo,
  waiting_at: Size,
  groups: [Group],
  first: GroupNumber,
  plan: ProofOnly<Plan>,
) -> Ends {
  proved require plan.suits(self),
    plan.is_lifted(@blocks),
    first == plan.first,
    groups == plan.after
  proved require plan.cargo == cargo,
    plan.top <= waiting_at,
    waiting_at + cargo.size <= @region.size
  proved require is_vacant(@blocks, waiting_at, cargo.size)
  claim plan.is_kept(old self, self) and plan.is_settling(@blocks, result, first)
  claim cargo.lies_at(cargo.to, old @region, @region)

  @copy_kept(cargo.from, waiting_at, cargo.size, cargo.new_group)
  ends = @close_holes(groups, first, none, plan)
  proof destination_is_vacant(plan, @blocks, ends, cargo)
  @copy_kept(waiting_at, cargo.to, cargo.size, cargo.new_group)
  ends
}

// Swaps cargo from a payload with any payload blocks between it and its seam, and returns where it
// now is. It's then in order, so it can slide along with them. A full region has no room to lift
// it.
fn Arena.pass_blocks(edit self, cargo: Cargo, plan: ProofOnly<Plan>) -> Size {
  proved require plan.suits(self), plan.is_lifted(@blocks), plan.cargo == cargo
  proved require cargo.shelf is :payload(_), is_vacant(@blocks, cargo.from, cargo.size)
  claim plan.is_kept(old self, self) and plan.is_in_order(@blocks, Cargo { ..cargo, from: result })
  claim result + cargo.size <= plan.top and cargo.lies_at(result, old @region, @region)

  proof way_is_clear(plan, @blocks, cargo)
  if not @shift_passed(cargo) { return cargo.from }

  (low, high) = (cargo.low(), cargo.high())
  swap_parts(edit @region[low..high], if cargo.goes_up() { cargo.size } else { cargo.from - low })
  proof swap_keeps_bytes(cargo, old @blocks, old @region, @blocks, @region)
  @counts[cargo.new_group].add_swap(cargo.size)
  if cargo.goes_up() { high - cargo.size } else { low }
}

// Gives the blocks that cargo has to pass the offsets that they'll have once it has. It returns
// false if there are none.
fn Arena.shift_passed(edit self, cargo: Cargo) -> Bool {
  spec was = old @blocks

  proved require cargo.has_clear_way(@blocks), cargo.high() <= @region.size
  proved require 0 <= cargo.shelf.group() < @counts.size, cargo.new_group < @counts.size
  claim result == any handle: LocalHandle { was.has(handle) and cargo.passes(was.at(handle)) }
  claim cargo.has_shifted(was, @blocks, @counts.size) and @region == old @region
  claim spares_counts(old @counts, @counts, min(cargo.shelf.group(), cargo.new_group))

  lowest = min(cargo.shelf.group(), cargo.new_group)
  var has_passed = false
  for number in lowest..max(cargo.shelf.group(), cargo.new_group) + 1 {
    invariant has_passed == any handle: LocalHandle {
      was.has(handle) and cargo.passes(was.at(handle)) and was.at(handle).group() < number
    }

    invariant cargo.has_shifted(was, @blocks, number)
      and spares_counts(old @counts, @counts, lowest)

    prove lists(@rosters.payloads[number].handles, was, :payload(number))
    if @rosters.payloads[number].shift(
      edit @blocks,
      cargo.low(),
      cargo.high(),
      cargo.displacement(),
      edit @counts[number],
    ) {
      has_passed = true
    }
  }

  proof shifted_are_listed(cargo, @rosters, was, @blocks)
  has_passed
}

// Whether the bytes that the cargo had in `before` are now at `offset`.
pub spec fn Cargo.lies_at(self, offset: Int, before: [u8], now: [u8]) -> Bool {
  @from + @size <= before.size
    and 0 <= offset
    and offset + @size <= now.size
    and now[offset..offset + @size] == before[@from..@from + @size]
}

// Whether no block has any of the `size` bytes from `offset`.
pub spec fn is_vacant(blocks: Blocks, offset: Int, size: Int) -> Bool {
  every handle: LocalHandle {
    if blocks.has(handle) {
      blocks.at(handle).end() <= offset or offset + size <= blocks.at(handle).offset
    }
  }
}
