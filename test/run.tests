import errorbars { Estimate, Level, NoEstimate, NotFinite, Run, Target }
import math { tau }
import sim
import ./support/helpers { expect_same_levels, run_of }
import ./support/model
import ./support/streams { alternating, correlated }

test "an empty run has no mean and no levels" {
  expect Run().count() == 0 and Run().mean() is none and Run().block_counts().is_empty()
}

test "the mean includes samples that complete no block" {
  run = run_of([1.0, 3.0, 5.0, 7.0, 34.0])
  expect run.mean() == 10.0
  expect run.block_counts() == [5, 2, 1]
}

test "a level appears with its first completed block" {
  expect run_of(List.filled(63, 1.0)).block_counts() == [63, 31, 15, 7, 3, 1]
  expect run_of(List.filled(64, 1.0)).block_counts() == [64, 32, 16, 8, 4, 2, 1]
}

test "a sample that isn't finite is refused, and so is its whole batch" {
  bad = each(F64.nan(), F64.infinity(), -F64.infinity())
  var run = run_of([1.0, 2.0])
  expect run.add(bad) fails NotFinite { .. }
  expect run.add_all([9.0, bad, 9.0]) fails NotFinite { .. }
  expect run.count() == 2 and run.mean() == 1.5
}

expect "{NotFinite { value: F64.nan() }}" == "a sample has to be finite, and NaN isn't"

// These streams keep the unit, keep widening it, and never vary.
fn stream_of_each_kind(count: Size) -> List<F64> {
  match each(0, 1, 2) {
    0 => correlated(13, count, 0.9)
    1 => List.filled_by(count, i => 1.0.ldexp(2000 * i / count - 1000))
    else => List.filled(count, 0.1)
  }
}

test "a whole run takes a few bytes for each binary digit of its length" {
  digits = each(1, 5, 10, 17)
  samples = stream_of_each_kind((1 << digits) - 1)
  var run = Run()

  // A level is 32 bytes. A list that doubles asks for under four times its final size in all.
  expect sim.bytes_allocated(() => run.add_all(samples)) <= 4 * 32 * digits
  expect run.block_counts().size == digits
}

test "a run takes no more memory until its length has doubled" {
  samples = stream_of_each_kind((1 << 16) - 1)
  var run = run_of(samples[..1 << 15])
  allocated = sim.bytes_allocated(() => {
    for sample in samples[1 << 15..3 << 14] {
      run.add(sample)
      run.add(F64.nan()) catch _ {}  // An `expect` would allocate.
    }

    for batch in samples[3 << 14..].chunks(100) { run.add_all(batch) }
  })

  expect allocated == 0 and run.count() == samples.size
}

test "a level is used from its 32nd block" {
  (count, used) = each((0, 0), (31, 0), (32, 1), (63, 1), (64, 2), (1023, 5), (1024, 6))
  expect run_of(correlated(1, count, 0.0)).levels().size == used
}

test "pairs that cancel leave no error at the next level" {
  levels = run_of(List.filled_by(64, i => if i % 2 == 0 { 1.0 } else { -1.0 })).levels()
  expect levels[0].standard_error.is_near((1.0 / 63.0).sqrt(), 1e-15)
  expect levels[1] == Level { block_size: 2, blocks: 32, standard_error: 0.0 }
}

type Length = Int where 1 <= it <= 3000

test "a run agrees with a model that keeps every sample" (seed: u32, count: Length, memory: u8) {
  samples = correlated(seed, count, F64(memory) / 128.0 - 1.0)
  run = run_of(samples)
  expect run.mean() is some(mean) and mean.is_near(model.mean(samples), 1e-12)
  expect_same_levels(run.levels(), model.run_levels(samples))
}

fn expect_agrees_with_model(samples: [F64]) {
  run = run_of(samples)
  size = model.mean(samples.map(sample => sample.abs()))
  expect run.mean() is some(mean) and mean.is_near(model.mean(samples), size * 1e-12)
  expect_same_levels(run.levels(), model.run_levels(samples))
}

type Doublings = Int where 1 <= it <= 400

// The unit changes while any of the levels has a block that's waiting for its partner.
test "a sudden, much larger sample agrees with the model" (seed: u32, at: Length, jump: Doublings) {
  var samples = correlated(seed, 3001, 0.5)
  samples[at] = samples[at].ldexp(jump)
  expect_agrees_with_model(samples)
}

test "a long run agrees with the model at every level, even after a late outlier" {
  var samples = correlated(14, 300_001, 0.99)
  samples[250_001] = 1e4
  expect run_of(samples).levels().size == 14
  expect_agrees_with_model(samples)
}

// Whole numbers can be summed exactly. Rounding that builds up with the length would pass the error
// bar in a long enough run, as that shrinks.
test "the mean is right to its last digits" (seed: u32, first: i32, center: i32, spread: u16) {
  count = each(3, 1000, 50_001)
  noise = correlated(seed, count - 1, 0.5)
  samples = [F64(first)] + noise.map(sample => (F64(center) + F64(spread) * sample).round())
  largest = samples.map(sample => sample.abs()).max() else panic("there are samples")
  expect run_of(samples).mean() is some(mean)
    and mean.is_near(model.mean(samples), 4.0 * F64.epsilon() * largest)
}

test "it makes no difference how samples are split into batches" (seed: u32, cut: u8) {
  samples = correlated(seed, 300, 0.5)
  var run = Run()
  for sample in samples[..cut] { run.add(sample) }
  run.add_all([])
  run.add_all(samples[cut..])
  expect run == run_of(samples)
}

test "huge and tiny samples have the same errors as ordinary ones, to scale" {
  exponent = each(-1000, -600, 600, 1020)
  samples = [0.0, 0.0] + correlated(2, 600, 0.5)
  run = run_of(samples.map(sample => sample.ldexp(exponent)))
  expect run.mean() is some(mean) and mean.ldexp(-exponent).is_near(model.mean(samples), 1e-12)
  expect_same_levels(
    run.levels(),
    model.run_levels(samples).map(level => {
      Level { ..level, standard_error: level.standard_error.ldexp(exponent) }
    }),
  )
}

test "a small spread around a large value keeps its digits" {
  // Floats near 1e15 are an eighth apart, so the samples are exact and their means wouldn't be.
  spread = correlated(3, 2000, 0.5).map(sample => (sample * 8.0).round() / 8.0)
  run = run_of(spread.map(sample => 1e15 + sample))
  expect run.mean() == 1e15 + model.mean(spread)
  expect_same_levels(run.levels(), model.run_levels(spread))
}

test "samples that keep growing agree with the model" {
  samples = List.filled_by(700, i => (-1.1).powi(i))
  expect_same_levels(run_of(samples).levels(), model.run_levels(samples))
}

test "the largest floats don't overflow" {
  largest = F64.max_value()
  run = run_of(List.filled_by(64, i => if i < 32 { largest } else { -largest }))
  expect run.mean() is some(mean) and mean.abs() < largest * 1e-15
  expect run.levels()[1].standard_error.is_near(largest / 31.0.sqrt(), largest * 1e-15)
}

test "the mean of a constant is exactly that constant" {
  constant = each(0.0, 0.1, 5e-324, -1e-310, F64.max_value(), F64.min_value())
  run = run_of(List.filled(100, constant))
  expect run.mean() == constant and run.levels().all(level => level.standard_error == 0.0)
}

test "any finite samples have a finite mean and finite errors" (values: [F64], stretch: u8) {
  samples = values.filter(value => value.is_finite()).flat_map(value => List.filled(stretch, value))
  run = run_of(samples)
  expect run.mean().map(mean => mean.is_finite()) else samples.is_empty()
  expect run.levels().all(level => level.standard_error.is_finite() and level.standard_error >= 0.0)
}

test "the mean is never outside the samples" (values: [F64], stretch: u8) {
  samples = values.filter(value => value.is_finite()).flat_map(value => List.filled(stretch, value))
  mean = run_of(samples).mean() else return
  expect samples.any(sample => sample <= mean) and samples.any(sample => sample >= mean)
}

test "a run needs 512 samples for an estimate" {
  samples = correlated(4, 512, 0.0)
  expect Run().estimate() fails :too_short
  expect run_of(samples[..511]).estimate() fails :too_short
  expect run_of(samples).estimate() succeeds
}

test "the estimate is near the true error" {
  memory = each(0.0, 0.5, 0.9)
  samples = correlated(5, 100_000, memory)
  effective_samples = 100_000.0 * (1.0 - memory) / (1.0 + memory)
  estimate = run_of(samples).estimate()
  expect estimate.mean.is_near(model.mean(samples), 1e-12)
  expect (estimate.standard_error * effective_samples.sqrt()).is_near(1.0, 0.1)
  expect (estimate.effective_samples / effective_samples).is_near(1.0, 0.2)
}

test "repeating each sample adds no effective samples" {
  estimate = run_of(correlated(6, 4096, 0.0).flat_map(x => List.filled(8, x))).estimate()
  expect estimate.effective_samples.is_near(4096.0, 600.0) and estimate.block_size == 64
}

test "a run that's short for its correlation has no estimate" (seed: u32) {
  expect run_of(correlated(seed, 2000, 0.99)).estimate() fails :still_growing
}

test "a trend, a jump and a random walk never level off" {
  count = each(512, 1023, 20_000)
  noise = correlated(7, count, 0.0)
  trend = List.filled_by(count, i => noise[i] + F64(i) / 100.0)
  jump = List.filled_by(count, i => noise[i] + if i < count / 2 { 0.0 } else { 3.0 })
  var walk = copy noise
  for i in 1..count { walk[i] += walk[i - 1] }
  for samples in [trend, jump, walk] { expect run_of(samples).estimate() fails :still_growing }
}

test "a trend doesn't level off just because its samples alternate" {
  run = run_of(List.filled_by(65_536, i => (if i % 2 == 0 { 90.0 } else { 110.0 }) + F64(i) / 1e5))

  // The error drops at the second level, and then grows at every one, almost back to the first's.
  errors = run.levels().map(level => level.standard_error)
  expect errors[1..].is_sorted() and errors[11] > 30.0 * errors[1] and errors[11] < errors[0]
  expect run.estimate() fails :still_growing
  expect not run.meets(:absolute(1.0))
}

// These are antithetic pairs, the gaps between jittery timestamps, and three jobs taking turns.
fn canceling_noise(seed: Int, count: Size) -> List<F64> {
  noise = correlated(seed, count + 1, 0.0)
  match each(0, 1, 2) {
    0 => List.filled_by(count, i => if i % 2 == 0 { noise[i] } else { -noise[i - 1] })
    1 => List.filled_by(count, i => noise[i + 1] - noise[i])
    else => List.filled_by(count, i => F64(i % 3))
  }
}

// These are a trend, a jump and a signal that's too slow for the run.
fn drift_of_each_kind(seed: Int, count: Size) -> List<F64> {
  match each(0, 1, 2) {
    0 => List.filled_by(count, i => F64(i))
    1 => List.filled_by(count, i => F64(2 * i / count))
    else => correlated(seed, count, 0.9999)
  }
}

type Percent = Int where 50 <= it <= 200

test "noise that cancels doesn't hide a drift" (seed: u32, extra: Length, percent: Percent) {
  count = 4096 + extra
  noise = canceling_noise(seed, count)
  drift = drift_of_each_kind(Int(seed) + 1, count)

  // The drift's error at the top level is this percentage of the noise's usual error.
  wanted = F64(percent) / 100.0 * model.run_levels(noise)[0].standard_error
  weight = wanted / model.run_levels(drift)[7].standard_error
  run = run_of(List.filled_by(count, i => noise[i] + weight * drift[i]))
  expect run.estimate() fails :still_growing
}

test "noise that cancels levels off when there's no drift" (seed: u32, extra: Length) {
  run = run_of(canceling_noise(seed, 512 + extra))
  expect run.estimate().standard_error == run.levels()[0].standard_error
}

test "samples that never vary have no estimate" {
  expect run_of(List.filled(5000, each(0.0, 0.1))).estimate() fails :no_variation
}

test "one sample that differs in its last digit counts as variation" {
  constant = each(0.1, -1e-290, 1e300, F64.max_value())
  var samples = List.filled(1001, constant)
  samples[each(0, 1, 500, 1000)] = constant.nextafter(0.0)
  expect run_of(samples).estimate().standard_error > 0.0
}

test "one sample that differs is enough to meet a target" {
  run = run_of([0.0] + List.filled(1000, 5.0))
  estimate = run.estimate()
  expect estimate.mean.is_near(4.9950, 0.00005) and estimate.standard_error.is_near(0.0050, 0.00005)
  expect run.meets(:relative(0.01))
}

test "an error that's too small for a float meets no target" {
  run = run_of(List.filled_by(1000, i => if i % 2 == 0 { 0.0 } else { 5e-324 }))
  expect run.forecast(:absolute(1.0)) == :no_variation
}

test "samples that alternate get the usual error, and not zero" {
  run = run_of(List.filled_by(1001, i => F64(i % 2)))
  expect run.estimate().standard_error == run.levels()[0].standard_error
  expect run.estimate().effective_samples == 1001.0
}

test "a cycle makes the bar too wide, and one mean for each cycle mends it" {
  day = 1440
  noise = correlated(1, 1000 * day, 0.0)
  samples = List.filled_by(noise.size, i => 100.0 + (tau * F64(i) / F64(day)).sin() + noise[i])
  expect run_of(samples).estimate().standard_error.is_near(0.011, 0.0005)
  daily_means = samples.chunks(day).map(cycle => model.mean(cycle))
  expect run_of(daily_means).estimate().standard_error.is_near(0.00085, 0.00005)
}

test "an outlier widens the error before it completes a block" {
  estimate = run_of(correlated(8, 1024, 0.0) + [1e6]).estimate()
  expect estimate.standard_error.is_near(1e6 / 1025.0, 1.0)
}

test "estimates and refusals can be shown" {
  estimate = Estimate { mean: 2.5, standard_error: 0.25, effective_samples: 9.0, block_size: 4 }
  expect "{estimate}" == "2.5 ± 0.25"
  expect NoEstimate.all.map(reason => "{reason}") == [
    "there are too few samples so far to trust the error",
    "the samples don't vary, so their error can't be estimated",
    "the error estimate hasn't leveled off yet",
  ]
}

test "a target is met by an error that equals it, and missed by one just above" {
  run = run_of(correlated(9, 5000, 0.5))
  estimate = run.estimate()
  expect run.forecast(:absolute(estimate.standard_error)) == :met(estimate)
  expect run.forecast(:absolute(estimate.standard_error.nextafter(0.0))) == :needs(1)
}

test "half the error takes four times the samples" {
  run = run_of(correlated(9, 5000, 0.5))
  expect run.forecast(:absolute(run.estimate().standard_error / 2.0)) == :needs(15_000)
}

test "a relative target is a fraction of the mean's size" {
  center = each(100.0, -100.0)
  run = run_of(correlated(10, 10_000, 0.0).map(sample => center + sample))
  expect run.meets(:relative(1.2e-4)) and not run.meets(:relative(0.8e-4))
}

test "no target is met before the error levels off, however loose" {
  loose: Target = each(Target.absolute(F64.max_value()), Target.relative(1e9))
  expect Run().forecast(loose) == :unsettled(512)
  expect run_of(correlated(11, 511, 0.0)).forecast(loose) == :unsettled(1)
  expect run_of(correlated(11, 2000, 0.99)).forecast(loose) == :unsettled(2000)
  expect run_of(List.filled(2000, 3.0)).forecast(loose) == :no_variation
}

test "an unsettled run asks for what its widest error so far would need" {
  run = run_of(correlated(11, 2000, 0.99))
  expect run.forecast(:absolute(run.levels()[5].standard_error / 4.0)) == :unsettled(30_000)
}

test "a hopeless target is out of reach" {
  expect run_of(correlated(11, 2000, each(0.0, 0.99))).forecast(:absolute(1e-300)) == :out_of_reach
  expect run_of([1.0, -1.0] + List.filled(1022, 0.0)).forecast(:relative(0.1)) == :out_of_reach
}

test "one more sample can bring a relative target into reach" {
  var run = run_of(alternating(0.0, 512))
  expect run.forecast(:relative(0.07)) == :out_of_reach
  run.add(1.0)
  expect run.mean() is some(mean) and mean.is_near(1.0 / 513.0, 1e-15)
  expect run.forecast(:relative(0.07)) == :needs(53_812_141)
}

test "the forecast is near the number that it really takes" {
  // An error of 0.01 takes 10,000 independent samples, which is 90,000 of these.
  samples = correlated(12, 130_000, 0.8)
  var run = run_of(samples[..20_000])
  expect run.forecast(:absolute(0.01)) is :needs(more) and 55_000 < more < 85_000
  for batch in samples[20_000..].chunks(1000) {
    if not run.meets(:absolute(0.01)) { run.add_all(batch) }
  }

  expect 80_000 < run.count() < 100_000
}
