test "neighbors that go the same distance become one run" {
  var runs = List<Run>()
  add_run(edit runs, Run { from: 5, to: 0, size: 2 })
  add_run(edit runs, Run { from: 7, to: 2, size: 3 })
  add_run(edit runs, Run { from: 11, to: 5, size: 1 })
  add_run(edit runs, Run { from: 12, to: 7, size: 1 })
  expect runs == [
    Run { from: 5, to: 0, size: 5 },
    Run { from: 11, to: 5, size: 1 },
    Run { from: 12, to: 7, size: 1 },
  ]
}

type Few = Int where 0 <= it <= 6
data Stretch { gap_before: Few, gap_after: Few, size: Few }

test "sliding in place gives what copying from a snapshot would" (stretches: List<Stretch>) {
  var runs = List<Run>(), from = 0, to = 0
  for stretch in stretches {
    from += stretch.gap_before
    to += stretch.gap_after
    runs.push(Run { from, to, size: stretch.size })
    from += stretch.size
    to += stretch.size
  }

  snapshot = List.filled_by(max(from, to), at => u8(at % 251))
  var expected = copy snapshot, region = copy snapshot, merged = List<Run>()
  for run in runs {
    for at in 0..run.size { expected[run.to + at] = snapshot[run.from + at] }
    add_run(edit merged, run)
  }

  slide(edit region, merged)
  expect region == expected
}

test "two parts swap places, and each keeps its order" (first: List<u8>, second: List<u8>) {
  var bytes = first + second
  swap_parts(edit bytes, first.size)
  expect bytes == second + first
}
