import errorbars { Extremes, Level, Minimum, NoPoolEstimate, Pool, Run, RunMean, Target }
import random
import sim
import ./support/helpers { expect_same_levels, is_close, pool_of, run_of }
import ./support/model
import ./support/streams { alternating, correlated }

test "a pool with no runs has no mean" {
  pool = pool_of(List.filled(each(0, 3), List<F64>()))
  expect pool.run_count() == 0 and pool.count() == 0 and pool.mean() is none
  expect pool.block_counts().is_empty()
}

test "a pool covers every sample, and takes each run as it stands" {
  var first = run_of([1.0, 2.0, 3.0]), pool = Pool()
  pool.add(first)
  pool.add(Run())
  pool.add(run_of([10.0, 20.0, 30.0, 40.0, 50.0]))
  expect first == run_of([1.0, 2.0, 3.0])
  first.add(4.0)
  expect pool.run_count() == 2 and pool.count() == 8 and pool.mean() == 19.5
  expect pool.block_counts() == [8, 3, 1]
}

test "the mean of a constant is exactly that constant" {
  constant = each(0.0, 0.1, 5e-324, -1e-310, F64.max_value(), F64.min_value())
  expect pool_of([1, 100, 7].map(count => List.filled(count, constant))).mean() == constant
}

test "a pool's mean is never outside its samples" (values: [List<F64>]) {
  runs = values.map(samples => samples.filter(value => value.is_finite()))
  all = runs.flat_map(samples => samples)
  mean = pool_of(runs).mean() else return
  expect all.any(sample => sample <= mean) and all.any(sample => sample >= mean)
}

test "rounding doesn't build up in the mean of many runs" {
  var pool = pool_of([[0.0]])
  run = run_of([0.1])
  for _ in 1..100_000 { pool.add(run) }
  expect pool.mean() is some(mean) and mean.is_near(0.099_999, 0.2 * F64.epsilon())
}

test "a pool takes memory only for the binary digits of its longest run" {
  runs = [1000, 0, 1, 512, 1023].map(count => run_of(correlated(count, count, 0.5)))
  var pool = Pool()
  expect sim.bytes_allocated(() => pool.add(runs[0])) <= 4 * 40 * 10
  allocated = sim.bytes_allocated(() => {
    for i in 0..10_000 { pool.add(runs[i % 5]) }
  })

  expect allocated == 0 and pool.run_count() == 8001 and pool.block_counts().size == 10
}

test "a level is used when its blocks, less one for each run that has any, number 31" {
  (runs, length, used) =
    each((30, 2, 0), (31, 2, 1), (1000, 1, 0), (2, 33, 1), (2, 34, 2), (31, 16, 4))
  samples = List.filled_by(runs, seed => correlated(seed, length, 0.0))
  expect pool_of(samples).levels().size == used

  // These have no block of two, and add nothing to the first level once their means are taken.
  expect pool_of(samples + List.filled_by(50, seed => correlated(seed, 1, 0.0))).levels().size
    == used
}

test "neither the runs' means nor their leftover samples count as growth" {
  // A quarter of these samples complete no block of 32.
  runs = List.filled_by(2000, seed => correlated(seed, 85, 0.0).map(sample => sample + F64(seed)))
  levels = pool_of(runs).levels()
  expect levels.size == 6
  expect levels.all(level => (level.standard_error * 170_000.0.sqrt()).is_near(1.0, 0.05))
}

type Length = Int where 0 <= it <= 700
type Doublings = Int where -20 <= it <= 20
type Shape { length: Length, center: i8, size: Doublings }
type Shapes = List<Shape> where it.size <= 40

fn runs_of(seed: Int, shapes: [Shape]) -> List<List<F64>> {
  List.filled_by(shapes.size, i => {
    Shape { length, center, size } = shapes[i]
    correlated(seed + i, length, 0.5).map(sample => (F64(center) + sample).ldexp(size))
  })
}

test "a pool's levels agree with a model that keeps every sample" (seed: u32, shapes: Shapes) {
  runs = runs_of(seed, shapes)
  pool = pool_of(runs)
  expect_same_levels(pool.levels(), model.pool_levels(runs))
  for k, blocks in pool.block_counts() { expect blocks == runs.sum(run => run.size >> k) }
}

test "a huge run that never varies doesn't hide the error within a tiny one" {
  tiny = correlated(1, 600, 0.5).map(sample => sample.ldexp(-700))
  runs = [List.filled(600, 1e300), tiny]
  error = pool_of(each(runs, runs.reversed())).levels()[0].standard_error
  expect is_close(error, run_of(tiny).levels()[0].standard_error / 2.0)
}

fn lows_and_highs(lows: Size, highs: Size) -> List<List<F64>> {
  List.filled(lows, alternating(10.0)) + List.filled(highs, alternating(20.0))
}

fn ramps() -> List<List<F64>> { List.filled(40, List.filled_by(1024, i => F64(i))) }

test "a pool needs 512 samples in all for an estimate" {
  runs = List.filled_by(8, seed => correlated(seed, 64, 0.0))
  expect Pool().estimate() fails :too_short
  expect pool_of([List.filled(511, 5.0)]).estimate() fails :too_short
  expect pool_of(runs[1..] + [correlated(0, 63, 0.0)]).estimate() fails :too_short
  expect pool_of(runs).estimate() succeeds
}

test "a pool has no variation unless a run varies within itself" {
  pool = pool_of([List.filled(600, 5.0), List.filled(600, 7.0)])
  expect pool.mean() == 6.0 and pool.estimate() fails :no_variation
  singles = List.filled_by(600, i => List.filled(1, F64(i)))
  expect pool_of(singles).estimate() fails :no_variation

  // This varies, though it has no level to show it.
  pair: List<F64> = [1.0, 2.0]
  expect pool_of(singles + [pair]).estimate() fails :still_growing
}

test "a run counts even if it never varies" {
  frozen = List.filled(1024, 10.0)
  pool = pool_of([alternating(10.0)] + List.filled(7, frozen))
  estimate = pool.estimate()
  expect pool.run_count() == 8 and estimate.mean == 10.0
  expect estimate.standard_error.is_near(0.0039, 0.00005)
  expect run_of(frozen).estimate() fails :no_variation
}

// README.md shows this.
fn is_frozen(run: Run) -> Bool {
  run.levels().first() is some(level) and level.standard_error == 0.0
}

test "a frozen run can be found before it's pooled, even if it's under its minimum" {
  (length, minimum) = (each(32, 511, 1024), each(0, 65_536))
  expect is_frozen(run_of(List.filled(length, 0.1), minimum))
  expect not is_frozen(run_of(List.filled(length - 1, 0.1) + [0.2], minimum))
}

test "runs that share a trend are still growing, although their means are equal" {
  ramp = run_of(ramps()[0])
  var pool = Pool()
  for _ in 0..each(40, 1000, 100_000) { pool.add(ramp) }
  expect pool.estimate() fails :still_growing
  expect not pool.meets(:absolute(1000.0))
}

test "many runs are still growing if they share a trend that's faint beside their noise" {
  // It adds about a tenth to the last level's error, which chance would explain in 32 runs.
  runs = List.filled_by(3000, seed => {
    noise = correlated(seed, 256, 0.0)
    List.filled_by(256, i => noise[i] + 0.13 * F64(i) / 256.0)
  })

  expect pool_of(runs).estimate() fails :still_growing
}

test "runs with equal means get the plateau's error" {
  estimate = pool_of(lows_and_highs(2, 0)).estimate()
  expect estimate.mean == 10.0 and estimate.standard_error.is_near(0.0221, 0.00005)
  expect estimate.effective_samples.is_near(2047.0, 0.01) and estimate.block_size == 4
}

test "32 runs get the scatter of their means, at any scale" {
  factor = each(1.0, 1e200, 1e-200)
  runs = lows_and_highs(16, 16).map(samples => samples.map(sample => sample * factor))
  estimate = pool_of(runs).estimate()
  expect is_close(estimate.mean, 15.0 * factor)
  expect (estimate.standard_error / factor).is_near(0.8980, 0.00005)
  expect estimate.effective_samples.is_near(32.2, 0.05)
}

// Each run of a bell-shaped stream is shifted by its own offset, which has this deviation.
fn shifted_runs(seed: Int, lengths: [Int], deviation: F64) -> List<List<F64>> {
  offsets = correlated(seed, lengths.size, 0.0)
  List.filled_by(lengths.size, i => {
    correlated(seed + 1 + i, lengths[i], 0.5).map(sample => sample + deviation * offsets[i])
  })
}

type RunCount = Int where 1 <= it <= 40

test "for equal lengths, the bar is the widest of three" (seed: u32, count: RunCount, n: Length) {
  runs = shifted_runs(seed, List.filled(count, n), each(0.0, 0.05, 0.5))
  estimate = pool_of(runs).estimate() catch _ { return }
  levels = model.pool_levels(runs).filter(level => level.block_size <= estimate.block_size)
  usual = model.usual_error(runs)
  var errors = levels.map(level => level.standard_error) + [usual]
  if count > 1 {
    errors.push(
      (model.sum_of_squares(runs.map(run => model.mean(run))) / F64(count * (count - 1))).sqrt()
    )
  }

  widest = errors.max() else panic("there's a usual error")
  expect is_close(estimate.standard_error, widest)
  expect is_close(estimate.effective_samples, F64(count * n) * (usual / widest).powi(2))
}

type Lengths = List<Length> where it.size <= 40

test "for any lengths, the bar agrees with the model" (seed: u32, lengths: Lengths) {
  // A pause comes often enough to cancel, or just once in each run.
  (pause, period) = each((0.0, 1), (10.0, 5), (30.0, 10_000))
  runs = shifted_runs(seed, [each(1000, 8000)] + copy lengths, each(0.0, 0.05, 0.5))
    .map(run => List.filled_by(run.size, i => run[i] + if i % period == 0 { pause } else { 0.0 }))
  estimate = pool_of(runs).estimate() catch _ { return }
  levels = model.pool_levels(runs).filter(level => level.block_size <= estimate.block_size)
  errors = levels.map(level => level.standard_error)
    + [model.usual_error(runs), model.scatter_error(runs, estimate.block_size)]
  expect errors.max() is some(widest) and is_close(estimate.standard_error, widest)
}

test "the bar is never narrower than the usual one of all the samples" (seed: u32, shapes: Shapes) {
  runs = runs_of(seed, shapes) + lows_and_highs(32, 0)
  estimate = pool_of(runs).estimate() catch _ { return }
  expect estimate.standard_error >= model.usual_error(runs) * (1.0 - 1e-9)
}

test "a run that outweighs the rest keeps its share of their scatter" {
  // The long run has half of the samples, so the mean has half of its offset.
  long = List.filled(32, alternating(15.0)).flat_map(samples => samples)
  estimate = pool_of(lows_and_highs(16, 16) + [long]).estimate()
  expect estimate.standard_error.is_near(5.0 / 2.0, 0.5)
}

test "samples that alternate widely don't hide the scatter beside a long run" {
  swing = each(1.0, 48.0)
  swings = List.filled_by(1 << 20, i => if i % 2 == 0 { -swing } else { swing })
  var pool = pool_of([swings.map(sample => 101.0 + sample)])
  for i in 0..39 {
    center = if i % 2 == 0 { 99.0 } else { 101.0 }
    pool.add(run_of(swings[..1024].map(sample => center + sample)))
  }

  estimate = pool.estimate()
  expect estimate.mean.is_near(100.9624, 0.00005) and 0.9 <= estimate.standard_error <= 1.1
  expect not pool.meets(:absolute(0.05))
}

type Pattern = List<i8> where 2 <= it.size <= 64

test "a pattern that cancels within each run doesn't narrow the bar" (seed: u32, pattern: Pattern) {
  // Every run has whole cycles, so the pattern shifts their means alike.
  short = 128.round_up(pattern.size)
  runs = shifted_runs(seed, [64 * short] + List.filled(31, short), each(1.0, 5.0))
  patterned =
    runs.map(run => List.filled_by(run.size, i => run[i] + F64(pattern[i % pattern.size])))
  unpatterned = pool_of(runs).estimate() catch _ { return }
  estimate = pool_of(patterned).estimate() catch _ { return }
  expect estimate.standard_error >= 0.9 * unpatterned.standard_error
}

test "a pattern that only the short runs have doesn't narrow the bar" {
  runs = shifted_runs(1, [50_000] + List.filled(31, 16), 1.0)
  swing = each(2.0, 4.0, 48.0)
  patterned = runs[1..].map(run => {
    List.filled_by(run.size, i => run[i] + if i % 2 == 0 { -swing } else { swing })
  })

  estimate = pool_of(patterned + [runs[0]]).estimate()
  expect estimate.standard_error >= 0.9 * pool_of(runs).estimate().standard_error
}

test "a small scatter around a large value keeps its digits" {
  // Floats near 1e15 are an eighth apart, which is more than these runs' means are.
  runs =
    shifted_runs(1, List.filled(32, 1000), 0.1).map(run => run.map(x => (x * 8.0).round() / 8.0))
  estimate = pool_of(runs.map(samples => samples.map(sample => 1e15 + sample))).estimate()
  expect is_close(estimate.standard_error, pool_of(runs).estimate().standard_error)
}

test "the largest floats don't overflow" {
  largest = F64.max_value()
  runs = lows_and_highs(16, 16).map(run => run.map(sample => (sample - 15.0) / 6.0 * largest))
  expect (pool_of(runs).estimate().standard_error / largest).is_near(0.8980 / 6.0, 0.00001)
}

fn extremes(lowest: (Size, F64), highest: (Size, F64)) -> Extremes {
  Extremes {
    lowest: RunMean { position: lowest.0, mean: lowest.1 },
    highest: RunMean { position: highest.0, mean: highest.1 },
  }
}

fn low_empty_high_low() -> Pool {
  pool_of([alternating(10.0), [], alternating(20.0), alternating(10.0)])
}

test "a small pool that disagrees names its lowest and highest runs" {
  pool = low_empty_high_low()
  expect pool.mean() is some(mean) and mean.is_near(13.33, 0.005)
  expect pool.estimate() fails :disagreeing(named) and named == extremes((0, 10.0), (2, 20.0))
}

test "31 runs are too few to measure their scatter, and empty ones don't count" {
  pool = pool_of(List.filled(2, List<F64>()) + lows_and_highs(16, 15))
  expect pool.estimate() fails :disagreeing(named) and named == extremes((2, 10.0), (18, 20.0))
}

test "two runs disagree from about 2.8 times the plateau's error" {
  // The error is 0.0221, and the scatter implies half the difference.
  expect pool_of([alternating(10.0), alternating(10.125)]).estimate().standard_error == 0.0625
  expect pool_of([alternating(10.0), alternating(10.126)]).estimate() fails :disagreeing(_)
}

test "one stuck run among good ones is named" {
  stuck = each(3.0, 1e300)
  runs = shifted_runs(1, List.filled(9, 1000), 0.0) + [List.filled(1000, stuck)]
  expect pool_of(runs).estimate() fails :disagreeing(Extremes { highest, .. })
    and highest == RunMean { position: 9, mean: stuck }
}

// Returns timings of 100 ± 2, with a pause of 5,000 in one sample of a thousand, at random.
fn timings(seed: Int, count: Size) -> List<F64> {
  var rng = random.new(seed)
  List.filled_by(
    count,
    _ => 100.0 + 2.0 * rng.normal() + if rng.chance(0.001) { 5000.0 } else { 0.0 },
  )
}

test "a rare pause that lands in a short run is no disagreement, and no offset" {
  (count, length) = each((20, 10), (4, 100))
  var runs = List.filled_by(count, seed => correlated(seed, length, 0.0).map(x => 100.0 + 2.0 * x))
  runs[0][3] += 5000.0
  estimate = pool_of(runs + [timings(1, 65_536)]).estimate()
  expect estimate.mean.is_near(105.0, 1.5) and estimate.standard_error.is_near(0.6, 0.1)
}

// From 32 runs on, an estimate shows where the plateau ends, and the forecast gives the verdict.
fn expect_verdict(runs: [List<F64>], leeway: F64) {
  pool = pool_of(runs)
  estimate = pool.estimate() catch _ { return }
  plateau = model.pool_levels(runs).filter(level => level.block_size <= estimate.block_size)
  expect (pool.forecast(:absolute(estimate.standard_error / 2.0)) is :needs_runs(_))
    == model.runs_disagree(runs, plateau, leeway)
}

test "runs of equal length get no leeway, however skewed they are" (seed: u32, n: Length) {
  deviation = each(0.0, 0.05, 0.1, 0.2)
  runs = shifted_runs(seed, List.filled(32, n + 1), deviation)
  expect_verdict(runs.map(run => run.map(sample => (2.0 * sample).exp())), leeway: 1.0)
}

test "for any lengths, the verdict agrees with the model" (seed: u32, short: u8) {
  lengths = List.filled_by(31, i => 1 + (Int(short) + i) % 40) + [4000]
  runs = shifted_runs(seed, lengths, each(0.0, 0.5, 1.0, 2.0))
    .map(run => run.map(sample => sample.exp()))
  expect_verdict(runs, model.leeway_of(runs))
}

test "a run that's far from the others disagrees, however short it is" (seed: u32, n: Length) {
  // One sample could be a rare event, unless it's far enough off to move the pool's mean.
  distance = if n < 100 { 1000.0 } else { 10.0 }
  others = shifted_runs(seed, [8000] + List.filled(each(0, 5, 29), 100), 0.0)
  pool = pool_of(others + [correlated(seed, n + 1, 0.5).map(sample => sample + distance)])
  if pool.estimate() fails :still_growing { return }
  expect pool.estimate() fails :disagreeing(_)
}

test "the other reasons come before disagreement" {
  expect pool_of([alternating(10.0, 255), alternating(20.0, 255)]).estimate() fails :too_short
  expect pool_of([ramps()[0], ramps()[0].map(x => x + 1e6)]).estimate() fails :still_growing
}

test "a pool's refusals can be shown" {
  expect "{NoPoolEstimate.too_short}" == "there are too few samples so far to trust the error"
  expect "{NoPoolEstimate.no_variation}"
    == "no run varies within itself, so the error can't be estimated"
  expect "{NoPoolEstimate.still_growing}" == "the error estimate hasn't leveled off yet"
  expect "{NoPoolEstimate.disagreeing(extremes((0, 10.0), (2, 20.5)))}"
    == "the runs disagree: their means go from 10 at position 0 to 20.5 at position 2"
}

test "the order of the runs changes only positions and rounding" (seed: u32, lengths: Lengths) {
  runs = shifted_runs(seed, lengths, each(0.0, 0.5))
  var shuffled = copy runs, rng = random.new(seed)
  rng.shuffle(edit shuffled)
  pool = pool_of(runs)
  other = pool_of(shuffled)
  expect other.block_counts() == pool.block_counts()
  expect_same_levels(other.levels(), pool.levels())
  estimate = pool.estimate() catch reason {
    if reason is :disagreeing(Extremes { lowest, highest }) {
      expect other.estimate() fails :disagreeing(named)
        and shuffled[named.lowest.position] == runs[lowest.position]
        and shuffled[named.highest.position] == runs[highest.position]
    } else {
      expect other.estimate() fails same and same == reason
    }

    return
  }

  expect other.estimate().mean.is_near(estimate.mean, 1e-12)
  expect is_close(other.estimate().standard_error, estimate.standard_error)
}

test "a pool that's too short asks for the rest of 512 samples" {
  expect Pool().forecast(:absolute(1.0)) == :unsettled(512)
  pool = pool_of([[1.0, 2.0, 3.0], [], [10.0, 20.0, 30.0, 40.0, 50.0]])
  expect pool.estimate() fails :too_short
  expect pool.forecast(:absolute(1.0)) == :unsettled(504)
}

test "runs that agree are asked for samples" {
  pool = pool_of(lows_and_highs(2, 0))
  expect pool.meets(:absolute(0.03)) and pool.meets(:relative(0.003))
  expect pool.forecast(:absolute(0.01)) == :needs(7962)
  expect pool_of(lows_and_highs(32, 0)).forecast(:absolute(0.001)) is :needs(_)
}

test "a small pool that disagrees meets no target, and asks for the rest of 32 runs" {
  goal = Target.absolute(each(1000.0, F64.max_value(), 1e-300))
  expect not low_empty_high_low().meets(goal)
  expect low_empty_high_low().forecast(goal) == :needs_runs(29)
  expect pool_of(lows_and_highs(16, 15)).forecast(goal) == :needs_runs(1)
}

test "32 runs that disagree can meet a target, and otherwise ask for more runs" {
  pool = pool_of(lows_and_highs(16, 16))
  estimate = pool.estimate()
  expect pool.meets(:absolute(1.0))
  expect pool.forecast(:absolute(0.5)) == :needs_runs(72)
  expect pool.forecast(:absolute(estimate.standard_error)) == :met(estimate)
  expect pool.forecast(:absolute(estimate.standard_error.nextafter(0.0))) == :needs_runs(1)
  expect pool.forecast(:absolute(1e-300)) == :out_of_reach
}

test "adding the runs that the forecast asks for keeps the estimate" {
  offsets = correlated(0, 1000, 0.0)
  runs = List.filled_by(1000, i => correlated(i + 1, 1000, 0.9).map(x => x + 0.5 * offsets[i]))
  :needs_runs(more) = pool_of(runs[..40]).forecast(:absolute(0.02)) else panic("they disagree")
  expect pool_of(runs[..40 + more]).estimate().standard_error.is_near(0.02, 0.004)
}

test "a pool meets no target before its error levels off" {
  growing = pool_of(ramps())
  expect not growing.meets(:absolute(F64.max_value()))
  expect growing.forecast(:absolute(1000.0)) == :unsettled(40_960)
  widest = growing.levels()[9].standard_error
  expect growing.forecast(:absolute(widest / 2.0)) == :unsettled(3 * 40_960)
  constants = pool_of([List.filled(600, 5.0), List.filled(600, 7.0)])
  expect constants.forecast(:absolute(1000.0)) == :no_variation
}

test "a pool needs the largest of its runs' minimums, from all of their samples together" {
  minimums = each([3000, 2500], [2500, 3000], [0, 3000], [3000, 0])
  var pool = Pool()
  for minimum in minimums { pool.add(run_of(alternating(10.0), minimum)) }
  expect pool.estimate() fails :too_short
  expect not pool.meets(:absolute(1000.0)) and pool.forecast(:absolute(1000.0)) == :unsettled(952)
  pool.add(run_of(alternating(10.0, 951)))
  expect pool.forecast(:absolute(1000.0)) == :unsettled(1)
  pool.add(run_of([11.0]))
  expect pool.estimate()
    == pool_of(lows_and_highs(2, 0) + [alternating(10.0, 951), [11.0]]).estimate()
}

test "a run with a larger minimum makes a pool too short again, unless it's empty" {
  var pool = pool_of(lows_and_highs(2, 0))
  pool.add(Run(minimum: 5000))
  expect pool.meets(:absolute(0.03))
  pool.add(run_of(alternating(20.0), minimum: 5000))
  expect pool.forecast(:absolute(0.03)) == :unsettled(1928)
}

fn expect_answers_as_its_run(samples: [F64], minimum: Minimum = 0) {
  run = run_of(samples, minimum)
  var pool = Pool()
  for added in [Run(), run, Run()] { pool.add(added) }
  expect pool.count() == run.count() and pool.mean() == run.mean()
  expect pool.block_counts() == run.block_counts() and pool.levels() == run.levels()
  expect (pool.estimate().text() catch reason {
    "{reason is :too_short} {reason is :no_variation}"
  }) == (run.estimate().text() catch reason { "{reason is :too_short} {reason is :no_variation}" })

  for size in [F64.max_value(), 1.0, 0.01, 1e-300] {
    for goal in [Target.absolute(size), Target.relative(size)] {
      expect pool.meets(goal) == run.meets(goal)
      forecast = pool.forecast(goal)
      match run.forecast(goal) {
        :met(estimate) => expect forecast == :met(estimate)
        :needs(more) => expect forecast == :needs(more)
        :unsettled(more) => expect forecast == :unsettled(more)
        :no_variation => expect forecast == :no_variation
        :out_of_reach => expect forecast == :out_of_reach
      }
    }
  }
}

test "a pool of one run gives exactly its answers" (seed: u32, length: Length, memory: u8) {
  (center, size) = each((0.0, 1.0), (1e15, 1.0), (0.0, 1e300), (0.0, 1e-322), (0.1, 0.0))
  samples = correlated(seed, 5 * length, F64(memory) / 128.0 - 1.0)
  expect_answers_as_its_run(samples.map(sample => center + size * sample))
}

test "a pool of one run keeps to that run's minimum" (seed: u32, length: Length, other: Minimum) {
  size = each(1.0, 0.0)
  samples = correlated(seed, 5 * length + 1, 0.0).map(sample => size * sample)
  expect_answers_as_its_run(samples, minimum: each(other, samples.size, samples.size + 1))
}

test "a pool of one run of any finite samples gives its answers" (values: [F64], repeats: u8) {
  finite = values.filter(value => value.is_finite())
  expect_answers_as_its_run(List.filled(repeats, finite).flat_map(samples => samples))
}

test "any finite runs give a bar that's a number, or a reason" (values: [List<F64>], repeats: u8) {
  var pool = Pool()
  for samples in values {
    finite = samples.filter(value => value.is_finite())
    run = run_of(List.filled(repeats, finite).flat_map(part => part))
    for _ in 0..32 { pool.add(run) }
  }

  expect pool.levels().all(level => level.standard_error.is_finite())
  expect pool.forecast(:absolute(1.0)) is not :needs(0) | :needs_runs(0) | :unsettled(0)
  estimate = pool.estimate() catch _ { return }
  expect estimate.mean.is_finite() and estimate.standard_error > 0.0
  expect 0.0 <= estimate.effective_samples <= F64(pool.count())
}
