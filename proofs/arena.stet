// Lemmas about the rosters, and terms for the stages of a rebuild.

part of arena

// A roster still lists its shelf when a block is removed, whether or not it drops the freed
// handles.
proof fn live_ones_are_listed(
  handles: [Handle],
  before: Blocks,
  after: Blocks,
  shelf: Shelf,
  removed: Handle,
) {
  require lists(handles, before, shelf),
    only_changes(before, after, removed),
    after.has_freed(removed)
  claim lists(handles, after, shelf)
  claim lists(handles.filter(handle => after.has(handle)), after, shelf)

  live_ones_ascend(handles, after)
}
