// The terms that the claims of Run and Pool use, the claims that are about more than one call, and
// their lemmas. The terms repeat the code on purpose, so that one slip can't change both.

part of errorbars

spec fn is_within(estimate: Estimate, goal: Target) -> Bool {
  match goal {
    :absolute(error) => estimate.standard_error <= error
    :relative(fraction) => estimate.standard_error <= fraction * estimate.mean.abs()
  }
}

// The length at which a run would meet the target, if its error fell with the square root of that.
spec fn length_to_meet(goal: Target, count: Size, mean: F64, error: F64) -> F64 {
  excess = match goal {
    :absolute(allowed) => error / allowed
    :relative(fraction) => error / (fraction * mean.abs())
  }

  F64(count) * excess * excess
}

spec fn Pool.ends_first_plateau(self, end: Int) -> Bool {
  first_pooled_plateau_ends_at(@within.levels(), @run_count(), end)
}

// Until the error has leveled off, there's nothing to judge the runs' scatter by.
spec fn Pool.runs_disagree(self) -> Bool {
  any end in 0..@levels().size { @ends_first_plateau(end) and @scatters_beyond(end) }
}

// The test as README.md defines it, for the plateau that ends at this level.
spec fn Pool.scatters_beyond(self, end: Int) -> Bool {
  if @run_count() < 2 or not (0 <= end < @levels().size) { return false }
  tally = @within.tallies[end]
  deviation = (0.5 / F64(@run_count() - 1) + 0.5 / F64(tally.blocks - tally.runs)).sqrt()
  error = widest_error(@within.levels()[..end + 1])
  @between.scatter() / error / leeway(@between, @within) > 1.06 + 2.5 * deviation
}

// A run holds nothing else, so only the number of levels makes it grow.
pub proof fn Run.holds_only_its_summary(self) {
  claim identical(self, Run { ladder: @ladder, scale: @scale, minimum: @minimum })
}

// Only the number of levels makes a pool grow.
pub proof fn Pool.holds_only_its_summary(self) {
  claim identical(self, Pool {
    within: @within,
    between: @between,
    next_position: @next_position,
    extremes: if @extremes is some(Extremes { lowest, highest }) {
      Extremes {
        lowest: RunMean { position: lowest.position, mean: lowest.mean },
        highest: RunMean { position: highest.position, mean: highest.mean },
      }
    } else {
      none
    },
    minimum: @minimum,
  })
}

spec fn Run.without_minimum(self) -> Run { Run { ..self, minimum: 512 } }

// Only claims use this, since they can't make a call that edits.
fn Run.with_sample(self, sample: F64) -> Run? {
  var run = self
  run.add(sample) catch _ { return none }
  run
}

// A minimum has no effect on what a run keeps of its samples.
pub proof fn Run.adds_as_without_minimum(self, sample: F64) {
  claim if @with_sample(sample) is some(run)
      and @without_minimum().with_sample(sample) is some(without) {
    identical(run.without_minimum(), without)
  }
}

// A minimum holds back the estimate until the run has reached it, and changes no other answer.
pub proof fn Run.answers_as_without_minimum(self, goal: Target) {
  spec without = @without_minimum()

  claim @count() == without.count() and identical(@mean(), without.mean())
  claim identical(@block_counts(), without.block_counts())
    and identical(@levels(), without.levels())
  claim if @count() >= @minimum {
    (@estimate() fails :no_variation) == (without.estimate() fails :no_variation)
      and (@estimate() fails :still_growing) == (without.estimate() fails :still_growing)
      and if without.estimate() returns leveled { identical(@estimate(), leveled) }
  }

  claim if @count() >= @minimum {
    identical(@forecast(goal), without.forecast(goal)) and @meets(goal) == without.meets(goal)
  }
}

// Nobody is told to give up on a target that's within a factor of 1,000 of their error.
pub proof fn Run.keeps_near_targets_in_reach(self, allowed: Tolerance) {
  require @count() <= 1_000_000_000_000

  claim if @estimate() returns leveled and leveled.standard_error / allowed <= 1000.0 {
    @forecast(:absolute(allowed)) is :met(_) | :needs(_)
  }

  if @estimate() returns leveled and leveled.standard_error / allowed <= 1000.0 {
    near_target_fits(@count(), leveled.standard_error, allowed)
  }
}

proof fn near_target_fits(count: Size, error: F64, allowed: Tolerance) {
  require count <= 1_000_000_000_000, error > 0.0, error / allowed <= 1000.0

  claim length_to_meet(:absolute(allowed), count, 0.0, error) < int_limit
}

proof fn bound_effective_samples(count: Size, block_size: Int, worth: F64) {
  require block_size >= 4, count >= 32 * block_size
  require not (worth < 1.0), F64(block_size) >= 8.0 * (worth - 1.0)

  claim 80.0 <= F64(count) / worth <= F64(count)
}

proof fn covers_every_level(levels: [MeasuredLevel], end: Int, bar: F64) {
  require stops_growing_by(levels, end), levels[0].standard_error > 0.0
  require not (bar < widest_error(levels[..end + 1]))

  claim every level in levels { not (level.standard_error / bar > 1.33) }

  if not bar.is_nan() { no_level_is_much_wider(levels, end, bar) }
}
