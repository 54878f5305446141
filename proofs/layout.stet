// Lemmas about the layout's numbers.

part of layout

// A larger block is never in a smaller group.
pub proof fn groups_ascend(small: Size, large: Size) {
  require small <= large
  claim group_of(small) <= group_of(large)
}

proof fn live_grows(groups: [Group], number: Int, count: Int) {
  require 0 <= number < count <= groups.size
  claim live_below(groups, number + 1)
    == live_below(groups, number) + groups[number].settled + groups[number].buffered
  claim live_below(groups, number) >= 0
    and live_below(groups, number + 1) <= live_below(groups, count)
}

// The span of the first `count` groups is within the slack of what their live bytes would be if
// each hole were recorded exactly once.
proof fn span_is_tight(groups: [Group], slack: Slack, count: Int) {
  require are_in_line(groups), buffers_are_sound(groups, slack), 0 <= count <= groups.size
  claim slack.allows(
    span: end_below(groups, count),
    live: live_below(groups, count) + unrecorded(groups, count),
  )

  if count > 0 { span_is_tight(groups, slack, count - 1) }
}

// The groups below a boundary are within the slack of their own live bytes, whatever has changed
// above it.
proof fn boundary_is_tight(before: [Group], after: [Group], slack: Slack, first: Int) {
  require are_in_line(before), buffers_are_sound(before, slack), holes_are_recorded(before)
  require 0 <= first < before.size,
    is_boundary(before, first),
    keeps_groups_below(before, after, first)
  require after[first].start == before[first].start
  claim slack.allows(span: after[first].start, live: live_below(after, first))

  span_is_tight(before, slack, first)

  // The earlier groups haven't changed, so they're as tight as they were.
  prove after[..first] == before[..first]
}

// Whether each group ends before every later one starts, and at or below `top`.
pub spec fn groups_lie_apart(groups: [Group], top: Int) -> Bool {
  every later in 0..groups.size {
    groups[later].end() <= top
      and groups[later].filled <= groups[later].buffer_size
      and every earlier in 0..later { groups[earlier].end() <= groups[later].start }
  }
}

pub proof fn lie_in_region(layout: Layout) {
  groups = layout.groups
  span = groups[groups.size - 1].end()
  claim groups_lie_apart(groups, span) and span <= layout.region_size

  span_is_tight(groups, layout.slack, groups.size)
  layout.slack.span_fits(span, layout.live, layout.capacity, layout.region_size)
}

// Returns the bytes that were handed to blocks by the buffers from group `first` up to `count`.
pub spec fn filled_between(groups: [Group], first: Int, count: Int) -> Int {
  claim result >= 0

  if count <= first or count <= 0 or count > groups.size { return 0 }
  filled_between(groups, first, count - 1) + groups[count - 1].filled
}

// All that the emptied buffers held fits in the region above both the old layout and the new one.
pub proof fn lifted_blocks_fit(before: Layout, after: Layout, rebuild: Rebuild) {
  (first, count) = (rebuild.first, before.groups.size)

  require after.has_settings_of(before)
  require rebuild.leads(before.groups, after.groups)

  claim before.groups[count - 1].end() + filled_between(before.groups, first, count)
    <= after.region_size
  claim after.groups[count - 1].end() + filled_between(before.groups, first, count)
    <= after.region_size
  claim groups_lie_apart(before.groups, before.groups[count - 1].end())
    and groups_lie_apart(after.groups, after.groups[count - 1].end())

  lie_in_region(before)
  lifted = filled_between(before.groups, first, count)
  room_above_old(before.groups, before.slack, first, count)
  before.slack.span_fits(
    before.groups[count - 1].end() + lifted,
    before.live + unrecorded(before.groups, count),
    before.capacity,
    before.region_size,
  )
  room_above_new(before.groups, after.groups, before.slack, rebuild, count)
  before.slack.halves_fit(
    after.groups[count - 1].end() + lifted,
    after.live + unrecorded(after.groups, count),
    before.live + unrecorded(before.groups, count),
    before.capacity,
  )
}

// A buffer's room that went to blocks wasn't needed for holes, so it's left over from the slack.
proof fn room_above_old(groups: [Group], slack: Slack, first: Int, count: Int) {
  require are_in_line(groups), buffers_are_sound(groups, slack), 0 <= count <= groups.size
  claim slack.allows(
    span: end_below(groups, count) + filled_between(groups, first, count),
    live: live_below(groups, count) + unrecorded(groups, count),
  )

  if count > 0 { room_above_old(groups, slack, first, count - 1) }
}

// A fresh buffer takes under half of the new layout's slack, and what the old one held takes under
// half of the old layout's.
proof fn room_above_new(
  before: [Group],
  after: [Group],
  slack: Slack,
  rebuild: Rebuild,
  count: Int,
) {
  require are_in_line(after), buffers_are_sound(before, slack), buffers_are_sound(after, slack)
  require rebuild.leads(before, after), 0 <= count <= after.size
  claim slack.allows_between(
    span: end_below(after, count) + filled_between(before, rebuild.first, count),
    live: live_below(after, count) + unrecorded(after, count),
    other: live_below(before, count) + unrecorded(before, count),
  )

  if count > 0 {
    room_above_new(before, after, slack, rebuild, count - 1)
    add_group(
      slack,
      end_below(after, count - 1) + filled_between(before, rebuild.first, count - 1),
      live_below(after, count - 1) + unrecorded(after, count - 1),
      live_below(before, count - 1) + unrecorded(before, count - 1),
      before[count - 1],
      after[count - 1],
      count > rebuild.first,
    )
  }
}

proof fn add_group(
  slack: Slack,
  span: Int,
  live: Int,
  other: Int,
  was: Group,
  now: Group,
  is_emptied: Bool,
) {
  require slack.allows_between(span, live, other), was.is_sound(slack), now.is_sound(slack)
  require if is_emptied { now.recorded == 0 } else { now.keeps_place(was) }
  claim slack.allows_between(
    span: span + now.payload_size + now.buffer_size + (if is_emptied { was.filled } else { 0 }),
    live: live + now.buffered + now.payload_size - now.recorded,
    other: other + was.buffered + was.payload_size - was.recorded,
  )
}

spec fn end_below(groups: [Group], count: Int) -> Int {
  if 0 < count <= groups.size { groups[count - 1].end() } else { 0 }
}

pub proof fn filled_grows(groups: [Group], first: Int, count: Int, more: Int) {
  require count <= more <= groups.size
  decreases more - count
  claim filled_between(groups, first, count) <= filled_between(groups, first, more)

  if count < more { filled_grows(groups, first, count, more - 1) }
}

// What the buffers before a rebuild take doesn't change where it starts.
proof fn boundary_stays(before: Layout, after: Layout, size: Size) {
  first = before.rebuild_start(size)

  require after.groups.size == before.groups.size
  require every number in first..before.groups.size {
    after.groups[number].lowest == before.groups[number].lowest
  }

  require overflows(after.groups, size.bit_width(), size)

  claim after.groups_spared(size, size) == first

  prove is_boundary(after.groups, first)
  prove is_boundary(before.groups, last_boundary(after.groups, size.bit_width()))
    or last_boundary(after.groups, size.bit_width()) < first
}

// Whether a hole in group `own`'s payload has been recorded in `holder`'s buffer, and no other.
spec fn records_hole(before: [Group], after: [Group], own: Int, holder: Int, size: Int) -> Bool {
  0 <= own <= holder < after.size == before.size and every number, group in after {
    was = before[number]
    group.payload_size == was.payload_size
      and group.settled == was.settled - (if number == own { size } else { 0 })
      and group.recorded == was.recorded + (if number == holder { size } else { 0 })
  }
}

// A buffer that records a hole is tied to the hole's group, so no boundary comes between them.
proof fn hole_is_recorded(before: [Group], after: [Group], own: Int, holder: Int, size: Int) {
  require holes_are_recorded(before), keeps_places(before, after)
  require records_hole(before, after, own, holder, size), after[holder].lowest <= own
  claim holes_are_recorded(after)

  prove every count in 0..=after.size {
    own < count <= holder or unrecorded(after, count) == unrecorded(before, count)
  } by {
    hole_counts_until_recorded(before, after, own, holder, size, count)
  }
}

proof fn hole_counts_until_recorded(
  before: [Group],
  after: [Group],
  own: Int,
  holder: Int,
  size: Int,
  count: Int,
) {
  require records_hole(before, after, own, holder, size), 0 <= count <= after.size
  claim unrecorded(after, count)
    == unrecorded(before, count) + (if own < count <= holder { size } else { 0 })

  if count > 0 {
    hole_counts_until_recorded(before, after, own, holder, size, count - 1)
  }
}

// Whether the groups from `first` up have no holes, and no records of any.
spec fn have_no_holes(groups: [Group], first: Int) -> Bool {
  every number, group in groups {
    number < first or (group.payload_size == group.settled and group.recorded == 0)
  }
}

// A rebuild starts at a boundary, so the holes that it leaves keep their records.
proof fn holes_stay_recorded(before: [Group], after: [Group], first: Int) {
  require holes_are_recorded(before), is_boundary(before, first), 0 <= first < before.size
  require keeps_groups_below(before, after, first), have_no_holes(after, first)
  claim holes_are_recorded(after)

  prove every count in 0..=after.size {
    unrecorded(after, count) == unrecorded(before, min(count, first))
  }
}
