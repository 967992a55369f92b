// Gives an honest standard error for the mean of a correlated stream, by averaging it in doubling
// blocks, and says when a run is long enough.

pub module

// This file has the types that a run and a pool share, and these have the rest.
part run, pool, forecast, claims

// A panic would cost the caller a long run.
must only panic explicitly

import ./between { Between }
import ./disagreement { leeway, means_disagree }
import ./ladder { Ladder, counts_are_exact }
import ./offsets { error_with_offsets }
import ./plateau {
  MeasuredLevel, Plateau, find_plateau, first_plateau_ends_at, first_pooled_plateau_ends_at,
  min_blocks, min_samples, no_level_is_much_wider, plateau_ends_at, stops_growing_by, widest_error,
}
import ./scale { Scale }
import ./target { int_limit, more_needed }
import ./within { Within }

pub type Target = target.Target
pub type Tolerance = target.Tolerance

// The number of samples that a run has to have before its error is trusted.
pub type Minimum = Int where it >= 0

// A NaN or an infinity would spoil every later answer, so it's refused.
pub data NotFinite { value: F64 }

NotFinite is Shown {
  fn text(self) -> Text { "a sample has to be finite, and {@value} isn't" }
}

// The standard error that the mean would have if blocks of this size were independent.
pub data Level { block_size: Int, blocks: Size, standard_error: F64 } where blocks >= min_blocks

pub data Estimate {
  mean: F64,
  standard_error: F64,
  effective_samples: F64,  // This many independent samples would give the same error.
  block_size: Int,         // The size of the longest blocks that the error was taken from.
}

Estimate is Shown {
  fn text(self) -> Text { "{@mean} ± {@standard_error}" }
}

// Why a run has no honest error bar yet.
pub type NoEstimate = too_short | no_variation | still_growing

NoEstimate is Shown {
  fn text(self) -> Text {
    match self {
      :too_short => "there are too few samples so far to trust the error"
      :no_variation => "the samples don't vary, so their error can't be estimated"
      :still_growing => "the error estimate hasn't leveled off yet"
    }
  }
}
