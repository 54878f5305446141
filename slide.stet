// Slides stretches of a region to new places, in place, copying each byte once.

pub data Run { from: Size, to: Size, size: Size }

// Adds a stretch to a plan. If it carries on from the last one, the two become a single copy.
pub fn add_run(edit runs: List<Run>, run: Run) {
  if edit runs.last() is some(last)
      and last.from + last.size == run.from
      and last.to + last.size == run.to {
    last.size += run.size
  } else {
    runs.push(run)
  }
}

// The runs have to be in ascending order and apart, both before and after they've moved.
pub fn slide(edit region: [u8], runs: [Run]) {
  // A run that goes down can only land on those before it that go down too, so they go first.
  for run in runs {
    if run.to < run.from { region.copy_items(run.from, run.to, run.size) }
  }

  for run in reverse runs {
    if run.to > run.from { region.copy_items(run.from, run.to, run.size) }
  }
}
