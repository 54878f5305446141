// Slides stretches of a region to new places, in place, copying each byte once.

pub data Run { from: Size, to: Size, size: Size }

// Adds a stretch to a plan. If it carries on from the last one, the two become a single copy.
pub fn add_run(edit runs: List<Run>, run: Run) {
  if edit runs.last() is some(last)
      and last.from + last.size == run.from
      and last.to + last.size == run.to {
    last.size += run.size
  } else {
    runs.push(run)
  }
}

// Moves each run, provided that they're in order.
pub fn slide(edit region: [u8], runs: [Run]) {
  claim if are_in_order(runs) {
    every run in runs { lies_at(run.to, run, old region, region) }
  }

  // Nothing is written below the lowest destination.
  claim every at in 0..region.size {
    if (every run in runs { at < run.to }) { region[at] == (old region)[at] }
  }

  // A run that goes down can only land on those before it that go down too, so they go first.
  for done, run in runs {
    invariant if are_in_order(runs) {
      every i, each in runs {
        lies_at(
          if i < done { min(each.from, each.to) } else { each.from },
          each,
          old region,
          region,
        )
      }
    }

    if run.to < run.from { region.copy_items(run.from, run.to, run.size) }
  }

  for left, run in reverse runs {
    invariant if are_in_order(runs) {
      every i, each in runs {
        lies_at(if i < left { min(each.from, each.to) } else { each.to }, each, old region, region)
      }
    }

    if run.to > run.from { region.copy_items(run.from, run.to, run.size) }
  }
}

// Whether the runs ascend and don't overlap, both before and after they've moved.
pub spec fn are_in_order(runs: [Run]) -> Bool {
  every later in 0..runs.size {
    every earlier in 0..later {
      runs[earlier].from + runs[earlier].size <= runs[later].from
        and runs[earlier].to + runs[earlier].size <= runs[later].to
    }
  }
}

// Whether the bytes that a run had at first are now at `start`.
pub spec fn lies_at(start: Int, run: Run, before: [u8], now: [u8]) -> Bool {
  every at in 0..now.size {
    if start <= at < start + run.size { now[at] == before.get(at - start + run.from) }
  }
}
