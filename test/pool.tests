// A pool's counts, mean and levels, and what holds of all its answers.
import errorbars { Extremes, Minimum, Pool, Run, Target }
import random
import sim
import ./support/helpers { expect_same_levels, is_close, pool_of, run_of }
import ./support/model
import ./support/pools { Length, Lengths, Shapes, shaped_runs, shifted_runs }
import ./support/streams { correlated }

test "a pool with no runs has no mean" {
  pool = pool_of(List.filled(each(0, 3), List<F64>()))
  expect pool.run_count() == 0 and pool.count() == 0 and pool.mean() is none
  expect pool.block_counts().is_empty()
}

test "a pool covers every sample, and takes each run as it stands" {
  var first = run_of([1.0, 2.0, 3.0]), pool = Pool()
  pool.add(first)
  pool.add(Run())
  pool.add(run_of([10.0, 20.0, 30.0, 40.0, 50.0]))
  expect first == run_of([1.0, 2.0, 3.0])
  first.add(4.0)
  expect pool.run_count() == 2 and pool.count() == 8 and pool.mean() == 19.5
  expect pool.block_counts() == [8, 3, 1]
}

test "the mean of a constant is exactly that constant" {
  constant = each(0.0, 0.1, 5e-324, -1e-310, F64.max_value(), F64.min_value())
  expect pool_of([1, 100, 7].map(count => List.filled(count, constant))).mean() == constant
}

test "a pool's mean is never outside its samples" (values: [List<F64>]) {
  runs = values.map(samples => samples.filter(value => value.is_finite()))
  all = runs.flat_map(samples => samples)
  mean = pool_of(runs).mean() else return
  expect all.any(sample => sample <= mean) and all.any(sample => sample >= mean)
}

test "rounding doesn't build up in the mean of many runs" {
  var pool = pool_of([[0.0]])
  run = run_of([0.1])
  for _ in 1..100_000 { pool.add(run) }
  expect pool.mean() is some(mean) and mean.is_near(0.099_999, 0.2 * F64.epsilon())
}

test "a pool takes memory only for the binary digits of its longest run" {
  runs = [1000, 0, 1, 512, 1023].map(count => run_of(correlated(count, count, 0.5)))
  var pool = Pool()
  expect sim.bytes_allocated(() => pool.add(runs[0])) <= 4 * 40 * 10
  allocated = sim.bytes_allocated(() => {
    for i in 0..10_000 { pool.add(runs[i % 5]) }
  })

  expect allocated == 0 and pool.run_count() == 8001 and pool.block_counts().size == 10
}

test "a level is used when its blocks, less one for each run that has any, number 31" {
  (runs, length, used) =
    each((30, 2, 0), (31, 2, 1), (1000, 1, 0), (2, 33, 1), (2, 34, 2), (31, 16, 4))
  samples = List.filled_by(runs, seed => correlated(seed, length, 0.0))
  expect pool_of(samples).levels().size == used

  // These have no block of two, and add nothing to the first level once their means are taken.
  expect pool_of(samples + List.filled_by(50, seed => correlated(seed, 1, 0.0))).levels().size
    == used
}

test "neither the runs' means nor their leftover samples count as growth" {
  // A quarter of these samples complete no block of 32.
  runs = List.filled_by(2000, seed => correlated(seed, 85, 0.0).map(sample => sample + F64(seed)))
  levels = pool_of(runs).levels()
  expect levels.size == 6
  expect levels.all(level => (level.standard_error * 170_000.0.sqrt()).is_near(1.0, 0.05))
}

test "a pool's levels agree with a model that keeps every sample" (seed: u32, shapes: Shapes) {
  runs = shaped_runs(seed, shapes)
  pool = pool_of(runs)
  expect_same_levels(pool.levels(), model.pool_levels(runs))
  for k, blocks in pool.block_counts() { expect blocks == runs.sum(run => run.size >> k) }
}

test "a huge run that never varies doesn't hide the error within a tiny one" {
  tiny = correlated(1, 600, 0.5).map(sample => sample.ldexp(-700))
  runs = [List.filled(600, 1e300), tiny]
  error = pool_of(each(runs, runs.reversed())).levels()[0].standard_error
  expect is_close(error, run_of(tiny).levels()[0].standard_error / 2.0)
}

test "the order of the runs changes only positions and rounding" (seed: u32, lengths: Lengths) {
  runs = shifted_runs(seed, lengths, each(0.0, 0.5))
  var shuffled = copy runs, rng = random.new(seed)
  rng.shuffle(edit shuffled)
  pool = pool_of(runs)
  other = pool_of(shuffled)
  expect other.block_counts() == pool.block_counts()
  expect_same_levels(other.levels(), pool.levels())
  estimate = pool.estimate() catch reason {
    if reason is :disagreeing(Extremes { lowest, highest }) {
      expect other.estimate() fails :disagreeing(named)
        and shuffled[named.lowest.position] == runs[lowest.position]
        and shuffled[named.highest.position] == runs[highest.position]
    } else {
      expect other.estimate() fails same and same == reason
    }

    return
  }

  expect other.estimate().mean.is_near(estimate.mean, 1e-12)
  expect is_close(other.estimate().standard_error, estimate.standard_error)
}

fn expect_answers_as_its_run(samples: [F64], minimum: Minimum = 0) {
  run = run_of(samples, minimum)
  var pool = Pool()
  for added in [Run(), run, Run()] { pool.add(added) }
  expect pool.count() == run.count() and pool.mean() == run.mean()
  expect pool.block_counts() == run.block_counts() and pool.levels() == run.levels()
  expect (pool.estimate().text() catch reason {
    "{reason is :too_short} {reason is :no_variation}"
  }) == (run.estimate().text() catch reason { "{reason is :too_short} {reason is :no_variation}" })

  for size in [F64.max_value(), 1.0, 0.01, 1e-300] {
    for goal in [Target.absolute(size), Target.relative(size)] {
      expect pool.meets(goal) == run.meets(goal)
      forecast = pool.forecast(goal)
      match run.forecast(goal) {
        :met(estimate) => expect forecast == :met(estimate)
        :needs(more) => expect forecast == :needs(more)
        :unsettled(more) => expect forecast == :unsettled(more)
        :no_variation => expect forecast == :no_variation
        :out_of_reach => expect forecast == :out_of_reach
      }
    }
  }
}

test "a pool of one run gives exactly its answers" (seed: u32, length: Length, memory: u8) {
  (center, size) = each((0.0, 1.0), (1e15, 1.0), (0.0, 1e300), (0.0, 1e-322), (0.1, 0.0))
  samples = correlated(seed, 5 * length, F64(memory) / 128.0 - 1.0)
  expect_answers_as_its_run(samples.map(sample => center + size * sample))
}

test "a pool of one run keeps to that run's minimum" (seed: u32, length: Length, other: Minimum) {
  size = each(1.0, 0.0)
  samples = correlated(seed, 5 * length + 1, 0.0).map(sample => size * sample)
  expect_answers_as_its_run(samples, minimum: each(other, samples.size, samples.size + 1))
}

test "a pool of one run of any finite samples gives its answers" (values: [F64], repeats: u8) {
  finite = values.filter(value => value.is_finite())
  expect_answers_as_its_run(List.filled(repeats, finite).flat_map(samples => samples))
}

test "any finite runs give a bar that's a number, or a reason" (values: [List<F64>], repeats: u8) {
  var pool = Pool()
  for samples in values {
    finite = samples.filter(value => value.is_finite())
    run = run_of(List.filled(repeats, finite).flat_map(part => part))
    for _ in 0..32 { pool.add(run) }
  }

  expect pool.levels().all(level => level.standard_error.is_finite())
  expect pool.forecast(:absolute(1.0)) is not :needs(0) | :needs_runs(0) | :unsettled(0)
  estimate = pool.estimate() catch _ { return }
  expect estimate.mean.is_finite() and estimate.standard_error > 0.0
  expect 0.0 <= estimate.effective_samples <= F64(pool.count())
}
