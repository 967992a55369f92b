// Pools independent runs of one quantity.

part of errorbars

// A summary of independent runs of one quantity. It doesn't keep the runs themselves.
pub type Pool { within: Within, between: Between }

pub fn Pool.new() -> Pool { Pool { within: Within(), between: Between() } }

// Adds a run as it stands. Add each run once, since a longer copy of it isn't independent of it.
pub fn Pool.add(edit self, run: Run) {
  if run.count() == 0 { return }
  @between.add(run.ladder, run.scale)
  @within.add(run.ladder, run.scale)
}

// Returns the number of runs that have been added, leaving out the empty ones.
pub fn Pool.run_count(self) -> Size { @between.runs }

// Returns the number of samples in all the runs.
pub fn Pool.count(self) -> Size { @between.count }

// Returns the mean of all the samples, or none if there aren't any.
pub fn Pool.mean(self) -> F64? { @between.mean() }

// Returns the number of completed blocks of 1, 2, 4, ... samples. No block spans two runs.
pub fn Pool.block_counts(self) -> List<Size> { @within.tallies.map(tally => tally.blocks) }

// Returns the levels that show the error within the runs. One is used when its blocks, less one for
// each run that has any, number at least 31.
pub fn Pool.levels(self) -> List<Level> {
  var levels = List<Level>()
  for k, tally in @within.tallies {
    if tally.freedom() < min_blocks - 1 { break }
    levels.push(Level {
      block_size: 1 << k,
      blocks: tally.blocks,
      standard_error: @within.standard_error(k),
    })
  }

  levels
}
