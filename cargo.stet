// Takes the bytes that a resized block keeps to their new place. Meanwhile no block owns them, so
// a rebuild can treat all the blocks as it always does.

part of arena

pub data Cargo {
  from: Size,
  to: Size,
  size: Size,
  was_buffered: Bool,
  old_group: GroupNumber,
  new_group: GroupNumber,

  // Where the new group's payload ended before the rebuild.
  seam: Size,
}

// Copies kept bytes to a place that no block has.
pub fn Arena.copy_kept(edit self, from: Size, to: Size, size: Size, group: GroupNumber) {
  @region.copy_items(from, to, size)
  @counts[group].add_move(size)
}

// Closes the holes while cargo from a buffer waits at `waiting_at`, above the lifted blocks.
fn Arena.lift_over(
  edit self,
  cargo: Cargo,
  waiting_at: Size,
  groups: [Group],
  first: GroupNumber,
  plan: ProofOnly<Plan>,
) -> [Size; 64] {
  @copy_kept(cargo.from, waiting_at, cargo.size, cargo.new_group)
  ends = @close_holes(groups, first, none, plan)
  @copy_kept(waiting_at, cargo.to, cargo.size, cargo.new_group)
  ends
}

// Swaps cargo from a payload with any payload blocks between it and its seam, and returns where it
// now is. It's then in order, so it can slide along with them. A full region has no room to lift
// it.
fn Arena.pass_blocks(edit self, cargo: Cargo) -> Size {
  goes_up = cargo.from < cargo.seam
  low = min(cargo.from, cargo.seam)
  high = max(cargo.from + cargo.size, cargo.seam)
  shift = if goes_up { -cargo.size } else { cargo.size }

  var has_passed = false
  for number in min(cargo.old_group, cargo.new_group)..max(cargo.old_group, cargo.new_group) + 1 {
    for at, handle in @payloads[number].handles {
      @payloads[number].look_ahead(at, @blocks)
      block = @blocks.get(handle) else continue
      if low <= block.offset < high {
        @blocks.move(handle, block.offset + shift, none)
        @counts[number].add_swap(block.size)
        has_passed = true
      }
    }
  }

  if not has_passed { return cargo.from }
  swap_parts(edit @region[low..high], if goes_up { cargo.size } else { cargo.from - low })
  @counts[cargo.new_group].add_swap(cargo.size)
  if goes_up { high - cargo.size } else { low }
}
