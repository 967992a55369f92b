// One run of a stream: its summary, its estimate and its forecast.

part of errorbars

// A summary of a stream of samples. It doesn't keep the samples themselves.
pub type Run { ladder: Ladder, scale: Scale, minimum: Minimum }
  claim @minimum >= 512

// Starts a run that's too short until it has `minimum` samples, or 512 if that's more. A short run
// can look calmer than its stream is, so choose a minimum that suits your system (see README.md).
pub fn Run.new(minimum: Minimum = 0) -> Run {
  claim result.count() == 0 and result.minimum == max(minimum, 512)

  Run { ladder: Ladder(), scale: Scale(0.0), minimum: max(minimum, min_samples) }
}

// Adds the next sample. Their order matters, so add them as they were produced.
pub fn Run.add(edit self, sample: F64) fails NotFinite {
  claim fails == not sample.is_finite()
  claim if fails NotFinite { value } { identical(value, sample) }
  claim if succeeds { @count() == (old self).count() + 1 } else { identical(self, old self) }
  claim @minimum == old @minimum

  if not sample.is_finite() { fail NotFinite { value: sample } }
  if @ladder.count == 0 { @scale = Scale(sample) }
  if not @scale.covers(sample) { @ladder.halve(@scale.widen(sample)) }
  @ladder.add(@scale.offset_of(sample))
}

// Adds the samples in order. If one is refused, none is added.
pub fn Run.add_all(edit self, samples: [F64]) fails NotFinite {
  claim fails == samples.any(sample => not sample.is_finite())
  claim if succeeds { @count() == (old self).count() + samples.size }
  claim if fails { identical(self, old self) }
  claim @minimum == old @minimum
  claim if fails NotFinite { value } {
    identical(some(value), samples.first_where(sample => not sample.is_finite()))
  }

  if samples.first_where(sample => not sample.is_finite()) is some(value) {
    fail NotFinite { value }
  }

  for sample in samples { @add(sample) }
}

// Returns the number of samples that have been added.
pub fn Run.count(self) -> Size { @ladder.count }

// Returns the mean of all the samples, or none if there aren't any.
pub fn Run.mean(self) -> F64? {
  claim (result is none) == (@count() == 0)

  @ladder.mean().map(offset => @scale.value_at(offset))
}

// Returns the number of completed blocks of 1, 2, 4, ... samples, for every level that is kept.
pub fn Run.block_counts(self) -> List<Size> {
  claim every k, blocks in result { blocks >= 1 and blocks == @count() / (1 << k) }
  claim @count() < 1 << result.size
  claim result.size == @ladder.tallies.size

  proof counts_are_exact(@ladder)
  @ladder.tallies.map(tally => tally.blocks)
}

// Returns the levels that have enough blocks to be used, from blocks of one sample upward. Plot
// their errors to see the estimate grow and level off.
pub fn Run.levels(self) -> List<Level> {
  claim every k, level in result {
    level.block_size == 1 << k and level.blocks == @count() / (1 << k) and level.blocks >= 32
  }

  // No level that has enough blocks is left out.
  claim @count() / (1 << result.size) < 32

  // These are the levels that the estimate goes by.
  claim result.size == @measured_levels().size
  claim every k, measured in @measured_levels() {
    measured.block_size == result[k].block_size
      and identical(measured.standard_error, result[k].standard_error)
      and measured.freedom == result[k].blocks - 1
  }

  proof counts_are_exact(@ladder)
  List.filled_by(@level_count(), k => {
    Level { block_size: 1 << k, blocks: @ladder.tallies[k].blocks, standard_error: @error_at(k) }
  })
}

fn Run.measured_levels(self) -> List<MeasuredLevel> {
  proof counts_are_exact(@ladder)
  List.filled_by(@level_count(), k => {
    freedom = @ladder.tallies[k].blocks - 1
    MeasuredLevel { block_size: 1 << k, freedom, standard_error: @error_at(k) }
  })
}

// Returns the number of levels that have enough blocks to be used.
fn Run.level_count(self) -> Size {
  @ladder.tallies.find_where(tally => tally.blocks < min_blocks) else @ladder.tallies.size
}

fn Run.error_at(self, k: Size) -> F64 {
  require k < @ladder.tallies.size, @ladder.tallies[k].blocks >= 2

  @scale.distance(@ladder.tallies[k].standard_error())
}

// Returns the mean with its standard error, once the error has leveled off.
pub fn Run.estimate(self) -> Estimate fails NoEstimate {
  claim (fails :too_short) == (@count() < @minimum)
  claim (fails :no_variation) == (@count() >= @minimum and not (@levels()[0].standard_error > 0.0))
  claim if fails :still_growing {
    every end in 0..@levels().size { not plateau_ends_at(@measured_levels(), end) }
  }

  claim if succeeds { identical(some(result.mean), @mean()) }
  claim if succeeds {
    any end, level in @levels() {
      level.block_size == result.block_size and stops_growing_by(@measured_levels(), end)
    }
  }

  // The error is the widest up to the end of the first plateau.
  claim if succeeds {
    any end, level in @levels() {
      level.block_size == result.block_size
        and first_plateau_ends_at(@measured_levels(), end)
        and result.standard_error == widest_error(@measured_levels()[..end + 1])
    }
  }

  // The bar is never much narrower than any level shows that it should be.
  claim if succeeds {
    every level in @levels() { not (level.standard_error / result.standard_error > 1.33) }
  }

  // The error is that of a level with enough blocks, and is never narrower than the usual one.
  claim if succeeds {
    any level in @levels() { level.standard_error == result.standard_error }
  }

  claim if succeeds { result.standard_error >= @levels()[0].standard_error > 0.0 }

  // The effective samples shrink by the square of how much wider the bar is than the usual one.
  claim if succeeds {
    widening = result.standard_error / @levels()[0].standard_error
    result.effective_samples == F64(@count()) / (widening * widening)
  }

  // A run that has leveled off is worth at least 80 samples, and never more than it really has.
  claim if succeeds { 80.0 <= result.effective_samples <= F64(@count()) }

  if @count() < @minimum { fail :too_short }
  levels = @measured_levels()
  if not (levels[0].standard_error > 0.0) { fail :no_variation }
  plateau = find_plateau(levels, runs: 1) else fail :still_growing
  proof no_level_is_much_wider(plateau.levels, plateau.end, plateau.error())

  // The run has 32 of the plateau's longest blocks, and each is worth over 2.5 independent samples.
  spec top = plateau.last_level()
  prove @count() >= 32 * top.block_size
  prove F64(top.block_size) >= 8.0 * (plateau.inefficiency() - 1.0)
  prove top.block_size >= 4
  proof bound_effective_samples(@count(), top.block_size, plateau.inefficiency())
  Estimate {
    mean: @mean() else panic("a run with levels has a mean"),
    standard_error: plateau.error(),
    effective_samples: F64(@count()) / plateau.inefficiency(),
    block_size: plateau.last_level().block_size,
  }
}

// Says whether the run is long enough for the target, and if not, how many more samples it needs.
pub fn Run.forecast(self, goal: Target) -> Forecast {
  claim if @estimate() returns leveled {
    (result is :met(_)) == is_within(leveled, goal) and result is not :unsettled(_)
  } else {
    result is not :met(_) and result is not :needs(_)
  }

  claim if result is :met(reported) { identical(reported, @estimate()) }
  claim if result is :needs(samples) | :unsettled(samples) { samples >= 1 }
  claim (result is :no_variation) == (@estimate() fails :no_variation)
  claim if @count() < @minimum {
    result is :unsettled(samples) and @count() + samples == @minimum
  }

  // It asks for just the length that the error needs, and only gives up if an Int can't hold that.
  claim if @estimate() returns leveled and not is_within(leveled, goal) {
    length = length_to_meet(goal, @count(), leveled.mean, leveled.standard_error)
    if length < int_limit {
      result is :needs(samples) and samples == max(Int(length.ceil()) - @count(), 1)
    } else {
      result is :out_of_reach
    }
  }

  // Until the error levels off, it goes by the widest one so far, and at least doubles the run.
  claim if (@estimate() fails :still_growing) and @mean() is some(mean) {
    length = length_to_meet(goal, @count(), mean, widest_error(@measured_levels()))
    if length < int_limit {
      result is :unsettled(samples) and samples == max(Int(length.ceil()) - @count(), @count())
    } else {
      result is :out_of_reach
    }
  }

  estimate = @estimate() catch reason {
    return match reason {
      :too_short => :unsettled(@minimum - @count())
      :no_variation => :no_variation
      :still_growing => forecast_while_growing(goal, @count(), @mean(), @measured_levels())
    }
  }

  forecast_from_estimate(goal, @count(), estimate)
}

// Returns true if the error has leveled off and is within the target. A run that's too short to
// have shown a rare event or a slow drift can pass, so give it a minimum when you start it.
pub fn Run.meets(self, goal: Target) -> Bool {
  claim result == (@estimate() returns leveled and is_within(leveled, goal))
  claim if result { @count() >= @minimum }

  @forecast(goal) is :met(_)
}
