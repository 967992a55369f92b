// Pools independent runs of one quantity.

part of errorbars

// With fewer runs, their scatter is too uncertain to stand as the error.
const min_runs = 32

// A run's position counts from 0, in the order that the runs were added, including empty ones.
pub data RunMean { position: Size, mean: F64 }

// The runs with the lowest and highest means, and the earliest of each on a tie.
pub data Extremes { lowest: RunMean, highest: RunMean }

fn Extremes.including(self, run: RunMean) -> Extremes {
  Extremes {
    lowest: if run.mean < @lowest.mean { run } else { @lowest },
    highest: if run.mean > @highest.mean { run } else { @highest },
  }
}

// Why a pool has no honest error bar yet.
pub type NoPoolEstimate = too_short | no_variation | still_growing | disagreeing(Extremes)

NoPoolEstimate is Shown {
  fn text(self) -> Text {
    match self {
      :too_short => "{NoEstimate.too_short}"
      :no_variation => "no run varies within itself, so the error can't be estimated"
      :still_growing => "{NoEstimate.still_growing}"
      :disagreeing(Extremes { lowest, highest }) => {
        "the runs disagree: their means go from {lowest.mean} at position {lowest.position} "
          + "to {highest.mean} at position {highest.position}"
      }
    }
  }
}

// A summary of independent runs of one quantity. It doesn't keep the runs themselves.
pub type Pool {
  within: Within,
  between: Between,
  next_position: Size,
  extremes: Extremes?,
  minimum: Minimum,  // The largest of its runs' minimums, which their samples make up together.
}
  claim @minimum >= 512
  claim @within.count == @between.count
  claim @between.runs == (@within.tallies.first()?.runs else 0)
  claim (@extremes is none) == (@between.runs == 0)

pub fn Pool.new() -> Pool {
  claim result.count() == 0 and result.run_count() == 0 and result.block_counts().is_empty()
  claim result.minimum == 512

  Pool {
    within: Within(),
    between: Between(),
    next_position: 0,
    extremes: none,
    minimum: min_samples,
  }
}

// Adds a run as it stands. Add each run once, since a longer copy of it isn't independent of it.
pub fn Pool.add(edit self, run: Run) {
  claim @count() == (old self).count() + run.count()
  claim @run_count() == (old self).run_count() + min(run.count(), 1)
  claim if run.count() == 0 {
    identical(self, Pool { ..old self, next_position: old @next_position + 1 })
  }

  claim if run.count() > 0 { @minimum == max(old @minimum, run.minimum) }

  // Each level gains the run's completed blocks, and a pool has only the levels of its longest run.
  claim every k, blocks in @block_counts() {
    blocks == ((old self).block_counts().get(k) else 0) + (run.block_counts().get(k) else 0)
  }

  claim @block_counts().size == max((old self).block_counts().size, run.block_counts().size)
  claim every k, tally in @within.tallies {
    gained = if k < run.block_counts().size { 1 } else { 0 }
    tally.runs == ((old @within).tallies.get(k)?.runs else 0) + gained
  }

  position = @next_position
  @next_position += 1
  added = RunMean { position, mean: run.mean() else return }
  @extremes = (@extremes else Extremes { lowest: added, highest: added }).including(added)
  @minimum = max(@minimum, run.minimum)
  @between.add(run.ladder, run.scale)
  @within.add(run.ladder, run.scale)
}

// Returns the number of runs that have been added, leaving out the empty ones.
pub fn Pool.run_count(self) -> Size { @between.runs }

// Returns the number of samples in all the runs.
pub fn Pool.count(self) -> Size { @between.count }

// Returns the mean of all the samples, or none if there aren't any.
pub fn Pool.mean(self) -> F64? {
  claim (result is none) == (@count() == 0)

  @between.mean()
}

// Returns the number of completed blocks of 1, 2, 4, ... samples. No block spans two runs.
pub fn Pool.block_counts(self) -> List<Size> {
  claim result.size == @within.tallies.size

  @within.tallies.map(tally => tally.blocks)
}

// Returns the levels that show the error within the runs. One is used when its blocks, less one for
// each run that has any, number at least 31.
pub fn Pool.levels(self) -> List<Level> {
  claim result.size <= @block_counts().size
  claim every k, level in result {
    level.block_size == 1 << k and level.blocks == @block_counts()[k]
  }

  claim every k, tally in @within.tallies { (k < result.size) == (tally.blocks - tally.runs >= 31) }
  claim if result.size > 0 { @within.varies() == (result[0].standard_error > 0.0) }

  // These are the levels that the estimate goes by.
  claim result.size == @within.levels().size
  claim every k, measured in @within.levels() {
    measured.block_size == result[k].block_size
      and identical(measured.standard_error, result[k].standard_error)
      and measured.freedom == @within.tallies[k].blocks - @within.tallies[k].runs
  }

  List.filled_by(@within.level_count(), k => {
    blocks = @within.tallies[k].blocks
    Level { block_size: 1 << k, blocks, standard_error: @within.error_at(k) }
  })
}

fn Pool.usual_error(self) -> F64 {
  require @count() >= 2

  @between.usual_error(@within.tallies[0].squares, @within.scale)
}

// Returns the mean with its standard error, once the error within the runs has leveled off. If the
// runs disagree, it takes 32 of them.
pub fn Pool.estimate(self) -> Estimate fails NoPoolEstimate {
  spec is_judged = @count() >= @minimum and @within.varies()
  spec has_plateau = any end in 0..@levels().size { @ends_first_plateau(end) }

  claim (fails :too_short) == (@count() < @minimum)
  claim (fails :no_variation) == (@count() >= @minimum and not @within.varies())
  claim (fails :still_growing) == (is_judged and not has_plateau)
  claim (fails :disagreeing(_)) == (is_judged and @run_count() < 32 and @runs_disagree())
  claim if fails :disagreeing(named) { identical(some(named), @extremes) }
  claim if succeeds { identical(some(result.mean), @mean()) }

  // The error has leveled off, and the bar is the widest of the three that it has to cover.
  claim if succeeds {
    any end, level in @levels() {
      widest = widest_error(@within.levels()[..end + 1])
      plateau = Plateau { levels: @within.levels(), end }
      with_offsets = error_with_offsets(@between, @within, plateau)
      level.block_size == result.block_size
        and @ends_first_plateau(end)
        and stops_growing_by(@within.levels(), end)
        and identical(result.standard_error, max(max(widest, with_offsets), @usual_error()))
    }
  }

  // It's never narrower than the usual bar, nor much narrower than any level shows it should be.
  claim if succeeds { not (result.standard_error < @usual_error()) }
  claim if succeeds {
    every level in @levels() { not (level.standard_error / result.standard_error > 1.33) }
  }

  claim if succeeds {
    widening = result.standard_error / @usual_error()
    identical(result.effective_samples, F64(@count()) / (widening * widening))
  }

  @assess().estimate
}

// What a pool's plateau shows. If the runs disagree, there are at least 32 of them.
type Assessment { estimate: Estimate, runs_disagree: Bool }

fn Pool.assess(self) -> Assessment fails NoPoolEstimate {
  claim if succeeds { result.runs_disagree == @runs_disagree() }

  if @count() < @minimum { fail :too_short }
  if not @within.varies() { fail :no_variation }
  plateau = find_plateau(@within.levels(), @run_count()) else fail :still_growing
  runs_disagree = means_disagree(@between, @within, plateau)
  if runs_disagree and @run_count() < min_runs {
    fail :disagreeing(@extremes else panic("a pool with levels has a run"))
  }

  usual = @usual_error()
  with_offsets = error_with_offsets(@between, @within, plateau)
  standard_error = max(max(plateau.error(), with_offsets), usual)
  proof covers_every_level(plateau.levels, plateau.end, standard_error)
  widening = standard_error / usual
  estimate = Estimate {
    mean: @mean() else panic("a pool with levels has a mean"),
    standard_error,
    effective_samples: F64(@count()) / (widening * widening),
    block_size: plateau.last_level().block_size,
  }

  Assessment { estimate, runs_disagree }
}

// Says whether the pool meets the target, and if not, how many more samples or runs it needs.
pub fn Pool.forecast(self, goal: Target) -> PoolForecast {
  claim (result is :met(_)) == (@estimate() returns leveled and is_within(leveled, goal))
  claim if result is :met(reported) { identical(reported, @estimate()) }
  claim if result is :needs(more) | :needs_runs(more) | :unsettled(more) { more >= 1 }
  claim (result is :no_variation) == (@estimate() fails :no_variation)
  claim if @count() < @minimum {
    result is :unsettled(samples) and @count() + samples == @minimum
  }

  claim if @estimate() fails :disagreeing(_) {
    result is :needs_runs(runs) and @run_count() + runs == 32
  }

  // It asks for runs if they disagree, and otherwise for samples.
  claim if @estimate() returns leveled and not is_within(leveled, goal) {
    so_far = if @runs_disagree() { @run_count() } else { @count() }
    length = length_to_meet(goal, so_far, leveled.mean, leveled.standard_error)
    if not (length < int_limit) {
      result is :out_of_reach
    } else if @runs_disagree() {
      result is :needs_runs(runs) and runs == max(Int(length.ceil()) - so_far, 1)
    } else {
      result is :needs(samples) and samples == max(Int(length.ceil()) - so_far, 1)
    }
  }

  claim if (@estimate() fails :still_growing) and @mean() is some(mean) {
    length = length_to_meet(goal, @count(), mean, widest_error(@within.levels()))
    if length < int_limit {
      result is :unsettled(samples) and samples == max(Int(length.ceil()) - @count(), @count())
    } else {
      result is :out_of_reach
    }
  }

  Assessment { estimate, runs_disagree } = @assess() catch reason {
    return match reason {
      :too_short => :unsettled(@minimum - @count())
      :no_variation => :no_variation
      :still_growing => forecast_while_growing(goal, @count(), @mean(), @within.levels()).for_pool()
      :disagreeing(_) => :needs_runs(min_runs - @run_count())
    }
  }

  if not runs_disagree {
    return forecast_from_estimate(goal, @count(), estimate).for_pool()
  }

  // Each run is then one sample of their scatter.
  by_runs = forecast_from_estimate(goal, @run_count(), estimate)
  if by_runs is :needs(more) { :needs_runs(more) } else { by_runs.for_pool() }
}

// Returns true if the pool has an estimate, and its error is within the target.
pub fn Pool.meets(self, goal: Target) -> Bool {
  claim result == (@estimate() returns leveled and is_within(leveled, goal))
  claim if result {
    any end in 0..@levels().size { stops_growing_by(@within.levels(), end) }
  }

  claim if @run_count() < 32 and @runs_disagree() { not result }

  @forecast(goal) is :met(_)
}
