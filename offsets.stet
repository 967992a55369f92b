// Works out a pool's error from the scatter of its runs' means.
//
// The scatter that the variation within the runs doesn't explain is taken as an offset that each
// run has, however long it is. So it's only averaged over the runs, and a run that outweighs the
// others keeps most of its own. This is DerSimonian and Laird's estimate.

import ./between { Between }
import ./plateau { MeasuredLevel, Plateau, chance_growth, widest_error }
import ./scale { Scale }
import ./within { Within }

// Returns the standard error of the pool's mean, allowing for an offset in each run.
pub fn error_with_offsets(between: Between, within: Within, plateau: Plateau) -> F64 {
  if between.runs < 2 { return 0.0 }
  lasting = lasting_errors(plateau)
  expected = expected_variances(within, lasting, plateau.error(), between.scale)
  lasting_fraction = (lasting[0] / plateau.levels[0].standard_error).powi(2)
  explained = expected.between_runs + rare_event_variance(between, within, lasting_fraction)
  unexplained = between.variance() - explained
  variance = expected.of_mean + unexplained * (between.pairs.same_run / between.pairs.cross_run)
  if variance > 0.0 { between.scale.distance(variance.sqrt()) } else { 0.0 }
}

// The variances that the levels imply for runs that have no offsets.
type ExpectedVariances {
  of_mean: F64,       // That of the pool's mean.
  between_runs: F64,  // That of the runs' means around it, weighing each by its length.
}

// A run that's shorter than the plateau's blocks has only felt part of the correlation, so its mean
// scatters less than the plateau's error implies. So does one in which a pattern has canceled. Each
// run's variance is read off a straight line between the levels on either side of its length.
fn expected_variances(
  within: Within,
  lasting: [F64],
  plateau_error: F64,
  scale: Scale,
) -> ExpectedVariances {
  require not lasting.is_empty()

  // The sums are in units of the plateau's variance, so a run that has all of it counts exactly 1.
  unit = scale.units(plateau_error).powi(2)
  by_level = lasting.map(error => (error / plateau_error).powi(2))
  last = by_level.size - 1
  var total = 0.0, mean_by_length = 0.0
  for k, tally in within.tallies {
    // These are the runs whose top level is k.
    runs = F64(tally.runs - (within.tallies.get(k + 1)?.runs else 0))
    below = by_level[min(k, last)]
    rise = by_level[min(k + 1, last)] - below
    total += below * runs + rise * (tally.lengths.ldexp(-k) - runs)
    by_length = below * tally.lengths + rise * (tally.squared_lengths.ldexp(-k) - tally.lengths)
    mean_by_length += by_length / F64(within.count)
  }

  ExpectedVariances {
    of_mean: mean_by_length * unit,
    between_runs: (total - mean_by_length) * unit,
  }
}

// Returns the variance between the runs that rare events explain. One that lands in a short run
// throws its mean off, but also makes it vary more within itself, at every level, than the pool's
// samples do. Only the fraction of the samples' variance that lasts is counted.
fn rare_event_variance(between: Between, within: Within, lasting_fraction: F64) -> F64 {
  (runs, count) = (F64(between.runs), F64(between.count))
  excess = max(within.variances.least - runs * within.variances.by_length / count, 0.0)
  lasting_fraction * between.scale.convert_squares(excess, within.scale) / count
}

// Returns the error that's sure to be in a run of 1, 2, 4, ... samples, up to the size of the
// blocks at the plateau's end. It's the widest up to that length, less what longer blocks show to
// cancel.
pub fn lasting_errors(plateau: Plateau) -> List<F64> {
  claim result.size == plateau.end + 1

  Plateau { levels, end } = plateau
  var errors = List.filled_by(end + 1, k => widest_error(levels[..k + 1]))
  for k, later in levels {
    for base in levels[..k] {
      left = error_left_after_fall(base, later) else continue
      for edit error in errors[..min(k, end) + 1] { error = min(error, left) }
    }
  }

  errors
}

// Returns none unless the error falls by more than chance explains. The later level may still hold
// some of the pattern that's canceling. But a pattern adds no more to a long block's sum than to a
// short one's, so what lasts is the rate at which the variance of that sum grows.
fn error_left_after_fall(base: MeasuredLevel, later: MeasuredLevel) -> F64? {
  ratio = later.standard_error / base.standard_error
  if not (ratio < 1.0 - chance_growth(base, later)) { return none }
  (short, long) = (F64(base.block_size), F64(later.block_size))
  base.standard_error * max((ratio * ratio * long - short) / (long - short), 0.0).sqrt()
}
