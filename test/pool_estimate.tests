// When a pool has an estimate, and how wide its bar is.
import errorbars { NoPoolEstimate, Pool, Run }
import ./support/helpers { extremes, is_close, pool_of, run_of }
import ./support/model
import ./support/pools { Length, Lengths, Shapes, lows_and_highs, ramps, shaped_runs, shifted_runs }
import ./support/streams { alternating, correlated }

test "a pool needs 512 samples in all for an estimate" {
  runs = List.filled_by(8, seed => correlated(seed, 64, 0.0))
  expect Pool().estimate() fails :too_short
  expect pool_of([List.filled(511, 5.0)]).estimate() fails :too_short
  expect pool_of(runs[1..] + [correlated(0, 63, 0.0)]).estimate() fails :too_short
  expect pool_of(runs).estimate() succeeds
}

test "a pool has no variation unless a run varies within itself" {
  pool = pool_of([List.filled(600, 5.0), List.filled(600, 7.0)])
  expect pool.mean() == 6.0 and pool.estimate() fails :no_variation
  singles = List.filled_by(600, i => List.filled(1, F64(i)))
  expect pool_of(singles).estimate() fails :no_variation

  // This varies, though it has no level to show it.
  pair: List<F64> = [1.0, 2.0]
  expect pool_of(singles + [pair]).estimate() fails :still_growing
}

test "a run counts even if it never varies" {
  frozen = List.filled(1024, 10.0)
  pool = pool_of([alternating(10.0)] + List.filled(7, frozen))
  estimate = pool.estimate()
  expect pool.run_count() == 8 and estimate.mean == 10.0
  expect estimate.standard_error.is_near(0.0039, 0.00005)
  expect run_of(frozen).estimate() fails :no_variation
}

// README.md shows this.
fn is_frozen(run: Run) -> Bool {
  run.levels().first() is some(level) and level.standard_error == 0.0
}

test "a frozen run can be found before it's pooled, even if it's under its minimum" {
  (length, minimum) = (each(32, 511, 1024), each(0, 65_536))
  expect is_frozen(run_of(List.filled(length, 0.1), minimum))
  expect not is_frozen(run_of(List.filled(length - 1, 0.1) + [0.2], minimum))
}

test "runs that share a trend are still growing, although their means are equal" {
  ramp = run_of(ramps()[0])
  var pool = Pool()
  for _ in 0..each(40, 1000, 100_000) { pool.add(ramp) }
  expect pool.estimate() fails :still_growing
  expect not pool.meets(:absolute(1000.0))
}

test "many runs are still growing if they share a trend that's faint beside their noise" {
  // It adds about a tenth to the last level's error, which chance would explain in 32 runs.
  runs = List.filled_by(3000, seed => {
    noise = correlated(seed, 256, 0.0)
    List.filled_by(256, i => noise[i] + 0.13 * F64(i) / 256.0)
  })

  expect pool_of(runs).estimate() fails :still_growing
}

test "one long, quiet run hides a trend in the others" {
  pool = pool_of(ramps() + [alternating(511.5, 300_000)])
  estimate = pool.estimate()
  expect estimate.mean == 511.5 and estimate.standard_error.is_near(3.5545, 0.00005)
  expect estimate.block_size == 4096 and pool.meets(:absolute(5.0))
}

test "runs with equal means get the plateau's error" {
  estimate = pool_of(lows_and_highs(2, 0)).estimate()
  expect estimate.mean == 10.0 and estimate.standard_error.is_near(0.0221, 0.00005)
  expect estimate.effective_samples.is_near(2047.0, 0.01) and estimate.block_size == 4
}

test "32 runs get the scatter of their means, at any scale" {
  factor = each(1.0, 1e200, 1e-200)
  runs = lows_and_highs(16, 16).map(samples => samples.map(sample => sample * factor))
  estimate = pool_of(runs).estimate()
  expect is_close(estimate.mean, 15.0 * factor)
  expect (estimate.standard_error / factor).is_near(0.8980, 0.00005)
  expect estimate.effective_samples.is_near(32.2, 0.05)
}

type RunCount = Int where 1 <= it <= 40

test "for equal lengths, the bar is the widest of three" (seed: u32, count: RunCount, n: Length) {
  runs = shifted_runs(seed, List.filled(count, n), each(0.0, 0.05, 0.5))
  estimate = pool_of(runs).estimate() catch _ { return }
  levels = model.pool_levels(runs).filter(level => level.block_size <= estimate.block_size)
  usual = model.usual_error(runs)
  var errors = levels.map(level => level.standard_error) + [usual]
  if count > 1 {
    errors.push(
      (model.sum_of_squares(runs.map(run => model.mean(run))) / F64(count * (count - 1))).sqrt()
    )
  }

  widest = errors.max() else panic("there's a usual error")
  expect is_close(estimate.standard_error, widest)
  expect is_close(estimate.effective_samples, F64(count * n) * (usual / widest).powi(2))
}

test "for any lengths, the bar agrees with the model" (seed: u32, lengths: Lengths) {
  // A pause comes often enough to cancel, or just once in each run.
  (pause, period) = each((0.0, 1), (10.0, 5), (30.0, 10_000))
  runs = shifted_runs(seed, [each(1000, 8000)] + copy lengths, each(0.0, 0.05, 0.5))
    .map(run => List.filled_by(run.size, i => run[i] + if i % period == 0 { pause } else { 0.0 }))
  estimate = pool_of(runs).estimate() catch _ { return }
  levels = model.pool_levels(runs).filter(level => level.block_size <= estimate.block_size)
  errors = levels.map(level => level.standard_error)
    + [model.usual_error(runs), model.error_with_offsets(runs, estimate.block_size)]
  expect errors.max() is some(widest) and is_close(estimate.standard_error, widest)
}

test "the bar is never narrower than the usual one of all the samples" (seed: u32, shapes: Shapes) {
  runs = shaped_runs(seed, shapes) + lows_and_highs(32, 0)
  estimate = pool_of(runs).estimate() catch _ { return }
  expect estimate.standard_error >= model.usual_error(runs) * (1.0 - 1e-9)
}

test "a run that outweighs the rest keeps its share of their scatter" {
  // The long run has half of the samples, so the mean has half of its offset.
  long = List.filled(32, alternating(15.0)).flat_map(samples => samples)
  estimate = pool_of(lows_and_highs(16, 16) + [long]).estimate()
  expect estimate.standard_error.is_near(5.0 / 2.0, 0.5)
}

test "samples that alternate widely don't hide the scatter beside a long run" {
  swing = each(1.0, 48.0)
  swings = List.filled_by(1 << 20, i => if i % 2 == 0 { -swing } else { swing })
  var pool = pool_of([swings.map(sample => 101.0 + sample)])
  for i in 0..39 {
    center = if i % 2 == 0 { 99.0 } else { 101.0 }
    pool.add(run_of(swings[..1024].map(sample => center + sample)))
  }

  estimate = pool.estimate()
  expect estimate.mean.is_near(100.9624, 0.00005) and 0.9 <= estimate.standard_error <= 1.1
  expect not pool.meets(:absolute(0.05))
}

type Pattern = List<i8> where 2 <= it.size <= 64

test "a pattern that cancels within each run doesn't narrow the bar" (seed: u32, pattern: Pattern) {
  // Every run has whole cycles, so the pattern shifts their means alike.
  short = 128.round_up(pattern.size)
  runs = shifted_runs(seed, [64 * short] + List.filled(31, short), each(1.0, 5.0))
  patterned =
    runs.map(run => List.filled_by(run.size, i => run[i] + F64(pattern[i % pattern.size])))
  unpatterned = pool_of(runs).estimate() catch _ { return }
  estimate = pool_of(patterned).estimate() catch _ { return }
  expect estimate.standard_error >= 0.9 * unpatterned.standard_error
}

test "a pattern that only the short runs have doesn't narrow the bar" {
  runs = shifted_runs(1, [50_000] + List.filled(31, 16), 1.0)
  swing = each(2.0, 4.0, 48.0)
  patterned = runs[1..].map(run => {
    List.filled_by(run.size, i => run[i] + if i % 2 == 0 { -swing } else { swing })
  })

  estimate = pool_of(patterned + [runs[0]]).estimate()
  expect estimate.standard_error >= 0.9 * pool_of(runs).estimate().standard_error
}

test "a small scatter around a large value keeps its digits" {
  // Floats near 1e15 are an eighth apart, which is more than these runs' means are.
  runs =
    shifted_runs(1, List.filled(32, 1000), 0.1).map(run => run.map(x => (x * 8.0).round() / 8.0))
  estimate = pool_of(runs.map(samples => samples.map(sample => 1e15 + sample))).estimate()
  expect is_close(estimate.standard_error, pool_of(runs).estimate().standard_error)
}

test "the largest floats don't overflow" {
  largest = F64.max_value()
  runs = lows_and_highs(16, 16).map(run => run.map(sample => (sample - 15.0) / 6.0 * largest))
  expect (pool_of(runs).estimate().standard_error / largest).is_near(0.8980 / 6.0, 0.00001)
}

test "a pool's refusals can be shown" {
  expect "{NoPoolEstimate.too_short}" == "there are too few samples so far to trust the error"
  expect "{NoPoolEstimate.no_variation}"
    == "no run varies within itself, so the error can't be estimated"
  expect "{NoPoolEstimate.still_growing}" == "the error estimate hasn't leveled off yet"
  expect "{NoPoolEstimate.disagreeing(extremes((0, 10.0), (2, 20.5)))}"
    == "the runs disagree: their means go from 10 at position 0 to 20.5 at position 2"
}
