// When a pool's runs disagree, and which of them it names.
import errorbars { Extremes, RunMean }
import random
import ./support/helpers { extremes, pool_of }
import ./support/model
import ./support/pools { Length, low_empty_high_low, lows_and_highs, ramps, shifted_runs }
import ./support/streams { alternating, correlated, samples_of }

test "a small pool that disagrees names its lowest and highest runs" {
  pool = pool_of(low_empty_high_low())
  expect pool.mean() is some(mean) and mean.is_near(13.33, 0.005)
  expect pool.estimate() fails :disagreeing(named) and named == extremes((0, 10.0), (2, 20.0))
}

test "31 runs are too few to measure their scatter, and empty ones don't count" {
  pool = pool_of(List.filled(2, List<F64>()) + lows_and_highs(16, 15))
  expect pool.estimate() fails :disagreeing(named) and named == extremes((2, 10.0), (18, 20.0))
}

test "two runs disagree from about 2.8 times the plateau's error" {
  // The error is 0.0221, and the scatter implies half the difference.
  expect pool_of([alternating(10.0), alternating(10.125)]).estimate().standard_error == 0.0625
  expect pool_of([alternating(10.0), alternating(10.126)]).estimate() fails :disagreeing(_)
}

test "one stuck run among good ones is named" {
  stuck = each(3.0, 1e300)
  runs = shifted_runs(1, List.filled(9, 1000), 0.0) + [List.filled(1000, stuck)]
  expect pool_of(runs).estimate() fails :disagreeing(Extremes { highest, .. })
    and highest == RunMean { position: 9, mean: stuck }
}

test "a rare pause that lands in a short run is no disagreement, and no offset" {
  (count, length) = each((20, 10), (4, 100))
  var runs = List.filled_by(count, seed => correlated(seed, length, 0.0).map(x => 100.0 + 2.0 * x))
  runs[0][3] += 5000.0
  estimate = pool_of(runs + [samples_of(:rare_pauses, 1, 65_536)]).estimate()
  expect estimate.mean.is_near(105.0, 1.5) and estimate.standard_error.is_near(0.6, 0.1)
}

test "a single sample far from a long run widens the bar, and doesn't disagree" {
  pool = pool_of([alternating(10.0, 65_536), [14.0]])
  estimate = pool.estimate()
  expect estimate.mean.is_near(10.00006, 0.000005)
  expect estimate.standard_error.is_near(2.8284, 0.00005)
}

test "a hundred samples as far from a long run disagree" {
  pool = pool_of([alternating(10.0, 65_536), alternating(14.0, 100)])
  expect pool.estimate() fails :disagreeing(named) and named == extremes((0, 10.0), (1, 14.0))
  expect pool.forecast(:absolute(0.01)) == :needs_runs(30)
}

// From 32 runs on, an estimate shows where the plateau ends, and the forecast gives the verdict.
fn expect_verdict(runs: [List<F64>], leeway: F64) {
  pool = pool_of(runs)
  estimate = pool.estimate() catch _ { return }
  plateau = model.pool_levels(runs).filter(level => level.block_size <= estimate.block_size)
  expect (pool.forecast(:absolute(estimate.standard_error / 2.0)) is :needs_runs(_))
    == model.runs_disagree(runs, plateau, leeway)
}

test "runs of equal length get no leeway, however skewed they are" (seed: u32, n: Length) {
  deviation = each(0.0, 0.05, 0.1, 0.2)
  runs = shifted_runs(seed, List.filled(32, n + 1), deviation)
  expect_verdict(runs.map(run => run.map(sample => (2.0 * sample).exp())), leeway: 1.0)
}

test "for any lengths, the verdict agrees with the model" (seed: u32, short: u8) {
  lengths = List.filled_by(31, i => 1 + (Int(short) + i) % 40) + [4000]
  runs = shifted_runs(seed, lengths, each(0.0, 0.5, 1.0, 2.0))
    .map(run => run.map(sample => sample.exp()))
  expect_verdict(runs, model.leeway_of(runs))
}

test "a run that's far from the others disagrees, however short it is" (seed: u32, n: Length) {
  // One sample could be a rare event, unless it's far enough off to move the pool's mean.
  distance = if n < 100 { 1000.0 } else { 10.0 }
  others = shifted_runs(seed, [8000] + List.filled(each(0, 5, 29), 100), 0.0)
  pool = pool_of(others + [correlated(seed, n + 1, 0.5).map(sample => sample + distance)])
  if pool.estimate() fails :still_growing { return }
  expect pool.estimate() fails :disagreeing(_)
}

test "the other reasons come before disagreement" {
  expect pool_of([alternating(10.0, 255), alternating(20.0, 255)]).estimate() fails :too_short
  expect pool_of([ramps()[0], ramps()[0].map(x => x + 1e6)]).estimate() fails :still_growing
}
