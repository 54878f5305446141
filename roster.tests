import ./blocks { Blocks, LocalHandle }
import ./counts { Counts }
import ./slide { Run }

test "packing plans to move the live blocks, in order" {
  var blocks = Blocks(), roster = Roster(), runs = List<Run>(), counts = [Counts {}; 2]
  for offset in 0..40 {
    handle = blocks.add(offset, 1, :payload(1))
    roster.push(handle)
    if offset % 4 != 0 {
      _ = blocks.remove(handle)
      roster.note_stale(blocks, positions: [])
    }
  }

  expect roster.pack(
    edit blocks,
    0,
    edit runs,
    edit counts,
    proof_only(Stretch { start: 0, end: 40 }),
  ) == 10
  expect runs.map(run => run.from) == [0, 4, 8, 12, 16, 20, 24, 28, 32, 36]
  expect runs.map(run => run.to) == [0, 1, 2, 3, 4, 5, 6, 7, 8, 9]
  expect counts[1] == Counts { moves: 9, bytes_copied: 9 }
  expect roster.handles.size == 10
}

test "freed handles never outnumber live ones" (picks: List<u8?>) {
  var blocks = Blocks(), roster = Roster(), live = List<LocalHandle>()
  for pick in picks {
    if pick is some(number) and not live.is_empty() {
      _ = blocks.remove(live.remove(Int(number) % live.size))
      roster.note_stale(blocks, positions: [])
    } else {
      handle = blocks.add(0, 1, :payload(1))
      live.push(handle)
      roster.push(handle)
    }

    expect roster.handles.size <= 2 * live.size
    expect roster.handles.filter(handle => blocks.has(handle)) == live
  }
}

type Change = add | free(pick: u8) | send_to_back(pick: u8) | swap_rosters(pick: u8)

test "a block that's struck off leaves the others in order" (changes: List<(Bool, Change)>) {
  var blocks = Blocks(), positions: Positions = []
  var rosters = [Roster(), Roster()], live = [List<LocalHandle>(), List<LocalHandle>()]
  for (side, change) in changes {
    ours = Int(side)
    match change {
      :free(pick) if not live[ours].is_empty() => {
        _ = blocks.remove(live[ours].remove(pick % live[ours].size))
        rosters[ours].note_stale(blocks, positions)
      }
      :send_to_back(pick) | :swap_rosters(pick) if not live[ours].is_empty() => {
        handle = live[ours].remove(pick % live[ours].size)

        // It's found by its noted position, and not by a search.
        at = rosters[ours].position_of(handle, blocks, edit positions)
        expect positions[handle.index] == at

        rosters[ours].strike(handle, blocks, edit positions)
        next = if change is :swap_rosters(_) { 1 - ours } else { ours }
        rosters[next].push(handle)
        live[next].push(handle)
      }
      else => {
        handle = blocks.add(0, 1, :payload(1))
        rosters[ours].push(handle)
        live[ours].push(handle)
      }
    }

    for number, roster in rosters {
      expect roster.handles.size <= 2 * live[number].size
      expect roster.handles.filter(handle => blocks.has(handle)) == live[number]
    }
  }
}

test "a block whose position wasn't noted is searched for" {
  var blocks = Blocks(), roster = Roster(), positions: Positions = []
  for _ in 0..3 { roster.push(blocks.add(0, 1, :payload(1))) }
  roster.indexed = 3
  expect roster.position_of(copy roster.handles[2], blocks, edit positions) == 2
}
