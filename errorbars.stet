// Gives an honest standard error for the mean of a correlated stream, by averaging it in doubling
// blocks, and says when a run is long enough.

pub module

import ./ladder { Ladder, counts_are_exact }
import ./plateau {
  inefficiency, min_blocks, min_samples, stops_growing_by, up_to_plateau, widest_error,
}
import ./scale { Scale }

pub type Level = plateau.Level

// A NaN or an infinity would spoil every later answer, so it's refused.
pub data NotFinite { value: F64 }

NotFinite is Shown {
  fn text(self) -> Text { "a sample has to be finite, and {@value} isn't" }
}

pub data Estimate {
  mean: F64,
  standard_error: F64,
  effective_samples: F64,  // This many independent samples would give the same error.
  block_size: Int,         // The size of the longest blocks that the error was taken from.
}

Estimate is Shown {
  fn text(self) -> Text { "{@mean} ± {@standard_error}" }
}

// Why a run has no honest error bar yet.
pub type NoEstimate = too_short | no_variation | still_growing

NoEstimate is Shown {
  fn text(self) -> Text {
    match self {
      :too_short => "it takes at least {min_samples} samples to see the error level off"
      :no_variation => "the samples don't vary, so their error can't be estimated"
      :still_growing => "the error estimate hasn't leveled off yet"
    }
  }
}

// A summary of a stream of samples. It doesn't keep the samples themselves.
pub type Run { ladder: Ladder, scale: Scale }

pub fn Run.new() -> Run {
  claim result.count() == 0

  Run { ladder: Ladder(), scale: Scale(0.0) }
}

// Adds the next sample. Their order matters, so add them as they were produced.
pub fn Run.add(edit self, sample: F64) fails NotFinite {
  claim fails == not sample.is_finite()
  claim if succeeds { @count() == (old self).count() + 1 } else { identical(self, old self) }

  if not sample.is_finite() { fail NotFinite { value: sample } }
  if @ladder.count == 0 { @scale = Scale(sample) }
  if not @scale.covers(sample) { @ladder.halve(@scale.widen(sample)) }
  @ladder.add(@scale.offset_of(sample))
}

// Adds the samples in order. If one is refused, none is added.
pub fn Run.add_all(edit self, samples: [F64]) fails NotFinite {
  claim fails == samples.any(sample => not sample.is_finite())
  claim if succeeds { @count() == (old self).count() + samples.size }
  claim if fails { identical(self, old self) }

  if samples.first_where(sample => not sample.is_finite()) is some(value) {
    fail NotFinite { value }
  }

  for sample in samples { @add(sample) }
}

// Returns the number of samples that have been added.
pub fn Run.count(self) -> Size { @ladder.count }

// Returns the mean of all the samples, or none if there aren't any.
pub fn Run.mean(self) -> F64? {
  claim (result is none) == (@count() == 0)

  @ladder.tallies.first().map(tally => @scale.value_at(tally.mean))
}

// Returns the number of completed blocks of 1, 2, 4, ... samples, for every level that is kept.
pub fn Run.block_counts(self) -> List<Size> {
  claim every k, blocks in result { blocks >= 1 and blocks == @count() / (1 << k) }
  claim @count() < 1 << result.size
  claim result.size == @ladder.tallies.size

  proof counts_are_exact(@ladder)
  @ladder.tallies.map(tally => tally.blocks)
}

// Returns the levels that have enough blocks to be used, from blocks of one sample upward. Plot
// their errors to see the estimate grow and level off.
pub fn Run.levels(self) -> List<Level> {
  claim every k, level in result {
    level.block_size == 1 << k and level.blocks == @count() / (1 << k) and level.blocks >= 32
  }

  // No level that has enough blocks is left out.
  claim @count() / (1 << result.size) < 32

  proof counts_are_exact(@ladder)
  var levels = List<Level>()
  for k, tally in @ladder.tallies {
    if tally.blocks < min_blocks { break }
    levels.push(Level {
      block_size: 1 << k,
      blocks: tally.blocks,
      standard_error: @scale.distance(tally.standard_error()),
    })
  }

  levels
}

// Returns the mean with its standard error, once the error has leveled off.
pub fn Run.estimate(self) -> Estimate fails NoEstimate {
  claim (fails :too_short) == (@count() < 512)
  claim if succeeds { identical(some(result.mean), @mean()) }
  claim if succeeds {
    any end, level in @levels() {
      level.block_size == result.block_size and stops_growing_by(@levels(), end)
    }
  }

  // The error is that of a level with enough blocks, and is never narrower than the usual one.
  claim if succeeds {
    any level in @levels() { level.standard_error == result.standard_error }
  }

  claim if succeeds { result.standard_error >= @levels()[0].standard_error > 0.0 }

  if @count() < min_samples { fail :too_short }
  levels = @levels()
  if not (levels[0].standard_error > 0.0) { fail :no_variation }
  used = up_to_plateau(levels) else fail :still_growing
  Estimate {
    mean: @mean() else panic("a run with levels has a mean"),
    standard_error: widest_error(used),
    effective_samples: F64(@count()) / inefficiency(used),
    block_size: used[used.size - 1].block_size,
  }
}
