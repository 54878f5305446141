import ./blocks { Blocks, Handle }

test "a walk visits the live blocks in order" {
  var blocks = Blocks(), roster = Roster(), offsets = List<Int>()
  for offset in 0..40 {
    handle = blocks.add(offset, 1, none)
    roster.push(handle)
    if offset % 4 != 0 {
      _ = blocks.remove(handle)
      roster.note_freed(edit blocks)
    }
  }

  roster.walk(edit blocks, (_, edit block) => offsets.push(block.offset))
  expect offsets == [0, 4, 8, 12, 16, 20, 24, 28, 32, 36]
  expect roster.handles.size == 10
}

test "freed handles never outnumber live ones" (picks: List<u8?>) {
  var blocks = Blocks(), roster = Roster(), live = List<Handle>()
  for pick in picks {
    if pick is some(number) and not live.is_empty() {
      _ = blocks.remove(live.remove(Int(number) % live.size))
      roster.note_freed(edit blocks)
    } else {
      handle = blocks.add(0, 1, none)
      live.push(handle)
      roster.push(handle)
    }

    expect roster.handles.size <= 2 * live.size
    expect roster.handles.filter(handle => blocks.has(handle)) == live
  }
}
