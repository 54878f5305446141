// Slides stretches of a region to new places, in place, copying each byte once.

must only panic explicitly

pub data Run { from: Size, to: Size, size: Size }

// Adds a stretch to a plan. If it carries on from the last one, the two become a single copy.
pub fn add_run(edit runs: List<Run>, run: Run) {
  proved require are_in_order(runs), end_by(runs, run.from, run.to)
  proved require run.from + run.size <= Size.largest()
  claim are_in_order(runs) and end_by(runs, run.from + run.size, run.to + run.size)
  claim carries(runs, run)
  claim every part: Run {
    if carries(old runs, part) { carries(runs, part) }
  }

  claim every low: Size {
    if land_from(old runs, low) and low <= run.to { land_from(runs, low) }
  }

  if edit runs.last() is some(last)
      and last.from + last.size == run.from
      and last.to + last.size == run.to {
    last.size += run.size
  } else {
    runs.push(run)
  }
}

// Moves each run.
pub fn slide(edit region: [u8], runs: [Run]) {
  proved require are_in_order(runs), end_by(runs, region.size, region.size)
  claim every run in runs { lies_at(run.to, run, old region, region) }

  // Nothing is written but the destinations.
  claim every at in 0..region.size {
    if (every run in runs { not run.to <= at < run.to + run.size }) {
      region[at] == (old region)[at]
    }
  }

  // A run that goes down can only land on those before it that go down too, so they go first.
  for done, run in runs {
    invariant every i, each in runs {
      lies_at(if i < done { min(each.from, each.to) } else { each.from }, each, old region, region)
    }

    if run.to < run.from { region.copy_items(run.from, run.to, run.size) }
  }

  for left, run in reverse runs {
    invariant every i, each in runs {
      lies_at(if i < left { min(each.from, each.to) } else { each.to }, each, old region, region)
    }

    if run.to > run.from { region.copy_items(run.from, run.to, run.size) }
  }
}

// Swaps the first `size` bytes with the rest. It needs no spare room, and copies each part twice:
// once backward where it is, and once more into its new place.
pub fn swap_parts(edit bytes: [u8], size: Size) {
  proved require size <= bytes.size
  claim bytes == (old bytes)[size..] + (old bytes)[..size]

  // This isn't left to `rotate_left`, which doesn't say how often it copies or what it sets aside.
  bytes[..size].reverse()
  bytes[size..].reverse()
  bytes.reverse()
}

// Whether the runs ascend and don't overlap, both before and after they've moved.
pub spec fn are_in_order(runs: [Run]) -> Bool {
  every later in 0..runs.size {
    every earlier in 0..later {
      runs[earlier].from + runs[earlier].size <= runs[later].from
        and runs[earlier].to + runs[earlier].size <= runs[later].to
    }
  }
}

// Whether the bytes that a run had at first are now at `start`.
pub spec fn lies_at(start: Int, run: Run, before: [u8], now: [u8]) -> Bool {
  every at in 0..now.size {
    if start <= at < start + run.size { now[at] == before.get(at - start + run.from) }
  }
}

// Whether no run reads past `from_end`, or writes past `to_end`.
pub spec fn end_by(runs: [Run], from_end: Int, to_end: Int) -> Bool {
  every run in runs {
    run.from + run.size <= from_end and run.to + run.size <= to_end
  }
}

// Whether no run writes below `low`.
pub spec fn land_from(runs: [Run], low: Int) -> Bool {
  every run in runs { low <= run.to }
}

// Whether one of the runs includes the move of `part`.
pub spec fn carries(runs: [Run], part: Run) -> Bool {
  opaque

  any run in runs { run.includes(part) }
}

spec fn Run.includes(self, part: Run) -> Bool {
  @from <= part.from
    and part.from + part.size <= @from + @size
    and part.to - part.from == @to - @from
}

// After a slide, each part of a run has its bytes too.
pub proof fn parts_arrive(runs: [Run], before: [u8], now: [u8]) {
  require before.size == now.size, end_by(runs, now.size, now.size)
  require every run in runs { lies_at(run.to, run, before, now) }
  claim every part: Run {
    if carries(runs, part) {
      part.from + part.size <= now.size
        and part.to + part.size <= now.size
        and now[part.to..part.to + part.size] == before[part.from..part.from + part.size]
    }
  }
}
