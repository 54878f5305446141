import ./blocks { Blocks, Handle }
import ./counts { Counts }
import ./slide { Run }

test "packing plans to move the live blocks, in order" {
  var blocks = Blocks(), roster = Roster(), runs = List<Run>(), counts = [Counts {}; 2]
  for offset in 0..40 {
    handle = blocks.add(offset, 1, none)
    roster.push(handle)
    if offset % 4 != 0 {
      _ = blocks.remove(handle)
      roster.note_freed(blocks)
    }
  }

  expect roster.pack(
    edit blocks,
    0,
    edit runs,
    edit counts,
    proof_only(Stretch { start: 0, end: 40 }),
  ) == 10
  expect runs.map(run => run.from) == [0, 4, 8, 12, 16, 20, 24, 28, 32, 36]
  expect runs.map(run => run.to) == [0, 1, 2, 3, 4, 5, 6, 7, 8, 9]
  expect counts[1] == Counts { moves: 9, bytes_copied: 9 }
  expect roster.handles.size == 10
}

test "freed handles never outnumber live ones" (picks: List<u8?>) {
  var blocks = Blocks(), roster = Roster(), live = List<Handle>()
  for pick in picks {
    if pick is some(number) and not live.is_empty() {
      _ = blocks.remove(live.remove(Int(number) % live.size))
      roster.note_freed(blocks)
    } else {
      handle = blocks.add(0, 1, none)
      live.push(handle)
      roster.push(handle)
    }

    expect roster.handles.size <= 2 * live.size
    expect roster.handles.filter(handle => blocks.has(handle)) == live
  }
}
