// Gives an honest standard error for the mean of a correlated stream, by averaging it in doubling
// blocks, and says when a run is long enough.

pub module

import ./ladder { Ladder, counts_are_exact }
import ./plateau { min_blocks }
import ./scale { Scale }

pub type Level = plateau.Level

// A NaN or an infinity would spoil every later answer, so it's refused.
pub data NotFinite { value: F64 }

NotFinite is Shown {
  fn text(self) -> Text { "a sample has to be finite, and {@value} isn't" }
}

// A summary of a stream of samples. It doesn't keep the samples themselves.
pub type Run { ladder: Ladder, scale: Scale }

pub fn Run.new() -> Run {
  claim result.count() == 0

  Run { ladder: Ladder(), scale: Scale(0.0) }
}

// Adds the next sample. Their order matters, so add them as they were produced.
pub fn Run.add(edit self, sample: F64) fails NotFinite {
  claim fails == not sample.is_finite()
  claim if succeeds { @count() == (old self).count() + 1 } else { identical(self, old self) }

  if not sample.is_finite() { fail NotFinite { value: sample } }
  if @ladder.count == 0 { @scale = Scale(sample) }
  if not @scale.covers(sample) { @ladder.halve(@scale.widen(sample)) }
  @ladder.add(@scale.offset_of(sample))
}

// Adds the samples in order. If one is refused, none is added.
pub fn Run.add_all(edit self, samples: [F64]) fails NotFinite {
  claim fails == samples.any(sample => not sample.is_finite())
  claim if succeeds { @count() == (old self).count() + samples.size }
  claim if fails { identical(self, old self) }

  if samples.first_where(sample => not sample.is_finite()) is some(value) {
    fail NotFinite { value }
  }

  for sample in samples { @add(sample) }
}

// Returns the number of samples that have been added.
pub fn Run.count(self) -> Size { @ladder.count }

// Returns the mean of all the samples, or none if there aren't any.
pub fn Run.mean(self) -> F64? {
  claim (result is none) == (@count() == 0)

  @ladder.tallies.first().map(tally => @scale.value_at(tally.mean))
}

// Returns the number of completed blocks of 1, 2, 4, ... samples, for every level that is kept.
pub fn Run.block_counts(self) -> List<Size> {
  claim every k, blocks in result { blocks >= 1 and blocks == @count() / (1 << k) }
  claim @count() < 1 << result.size
  claim result.size == @ladder.tallies.size

  proof counts_are_exact(@ladder)
  @ladder.tallies.map(tally => tally.blocks)
}

// Returns the levels that have enough blocks to be used, from blocks of one sample upward. Plot
// their errors to see the estimate grow and level off.
pub fn Run.levels(self) -> List<Level> {
  claim every k, level in result {
    level.block_size == 1 << k and level.blocks == @count() / (1 << k) and level.blocks >= 32
  }

  // No level that has enough blocks is left out.
  claim @count() / (1 << result.size) < 32

  proof counts_are_exact(@ladder)
  var levels = List<Level>()
  for k, tally in @ladder.tallies {
    if tally.blocks < min_blocks { break }
    levels.push(Level {
      block_size: 1 << k,
      blocks: tally.blocks,
      standard_error: @scale.distance(tally.standard_error()),
    })
  }

  levels
}
