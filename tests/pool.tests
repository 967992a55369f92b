import errorbars { Level, Pool, Run }
import sim
import ../streams { correlated }

fn run_of(samples: [F64]) -> Run {
  var run = Run()
  run.add_all(samples)
  run
}

fn pool_of(runs: [List<F64>]) -> Pool {
  var pool = Pool()
  for samples in runs { pool.add(run_of(samples)) }
  pool
}

test "a pool with no runs has no mean" {
  pool = pool_of(List.filled(each(0, 3), List<F64>()))
  expect pool.run_count() == 0 and pool.count() == 0 and pool.mean() is none
  expect pool.block_counts().is_empty()
}

test "a pool covers every sample, and takes each run as it stands" {
  var first = run_of([1.0, 2.0, 3.0]), pool = Pool()
  pool.add(first)
  pool.add(Run())
  pool.add(run_of([10.0, 20.0, 30.0, 40.0, 50.0]))
  expect first == run_of([1.0, 2.0, 3.0])
  first.add(4.0)
  expect pool.run_count() == 2 and pool.count() == 8 and pool.mean() == 19.5
  expect pool.block_counts() == [8, 3, 1]
}

test "the mean of a constant is exactly that constant" {
  constant = each(0.0, 0.1, 5e-324, -1e-310, F64.max_value(), F64.min_value())
  expect pool_of([1, 100, 7].map(count => List.filled(count, constant))).mean() == constant
}

test "a pool's mean is never outside its samples" (values: [List<F64>]) {
  runs = values.map(samples => samples.filter(value => value.is_finite()))
  all = runs.flat_map(samples => samples)
  mean = pool_of(runs).mean() else return
  expect all.any(sample => sample <= mean) and all.any(sample => sample >= mean)
}

test "rounding doesn't build up in the mean of many runs" {
  var pool = pool_of([[0.0]])
  run = run_of([0.1])
  for _ in 1..100_000 { pool.add(run) }
  expect pool.mean() is some(mean) and mean.is_near(0.099_999, 0.2 * F64.epsilon())
}

test "a pool takes memory only for the binary digits of its longest run" {
  runs = [1000, 0, 1, 512, 1023].map(count => run_of(correlated(count, count, 0.5)))
  var pool = Pool()
  expect sim.bytes_allocated(() => pool.add(runs[0])) <= 4 * 32 * 10
  allocated = sim.bytes_allocated(() => {
    for i in 0..10_000 { pool.add(runs[i % 5]) }
  })

  expect allocated == 0 and pool.run_count() == 8001 and pool.block_counts().size == 10
}

test "a level is used when its blocks, less one for each run that has any, number 31" {
  (runs, length, used) =
    each((30, 2, 0), (31, 2, 1), (1000, 1, 0), (2, 33, 1), (2, 34, 2), (31, 16, 4))
  samples = List.filled_by(runs, seed => correlated(seed, length, 0.0))
  expect pool_of(samples).levels().size == used

  // These have no block of two, and add nothing to the first level once their means are taken.
  expect pool_of(samples + List.filled_by(50, seed => correlated(seed, 1, 0.0))).levels().size
    == used
}

test "neither the runs' means nor their leftover samples count as growth" {
  // A quarter of these samples complete no block of 32.
  runs = List.filled_by(2000, seed => correlated(seed, 85, 0.0).map(sample => sample + F64(seed)))
  levels = pool_of(runs).levels()
  expect levels.size == 6
  expect levels.all(level => (level.standard_error * 170_000.0.sqrt()).is_near(1.0, 0.05))
}

// The model keeps every sample, and works out each answer directly from them.
fn plain_mean(values: [F64]) -> F64 { values.sum() / F64(values.size) }

fn plain_squares(values: [F64]) -> F64 {
  center = plain_mean(values)
  values.sum(value => (value - center) * (value - center))
}

fn block_means(samples: [F64], size: Size) -> List<F64> {
  List.filled_by(samples.size / size, i => plain_mean(samples[i * size..(i + 1) * size]))
}

fn plain_levels(runs: [List<F64>]) -> List<Level> {
  count = runs.sum(samples => samples.size)
  var levels = List<Level>(), block_size = 1
  loop {
    means = runs.map(samples => block_means(samples, block_size)).filter(run => not run.is_empty())
    blocks = means.sum(run => run.size)
    if blocks - means.size < 31 { return levels }
    variance = means.sum(run => plain_squares(run)) / F64(blocks - means.size)
    standard_error = (variance / F64(count / block_size)).sqrt()
    levels.push(Level { block_size, blocks, standard_error })
    block_size *= 2
  }
}

fn is_close(actual: F64, expected: F64) -> Bool { actual.is_near(expected, 1e-9 * expected.abs()) }

fn expect_same_levels(actual: [Level], expected: [Level]) {
  expect actual.size == expected.size
  for k, level in expected {
    expect actual[k].block_size == level.block_size and actual[k].blocks == level.blocks
    expect is_close(actual[k].standard_error, level.standard_error)
  }
}

type Length = Int where 0 <= it <= 700
type Doublings = Int where -20 <= it <= 20
type Shape { length: Length, center: i8, size: Doublings }
type Shapes = List<Shape> where it.size <= 40

fn runs_of(seed: Int, shapes: [Shape]) -> List<List<F64>> {
  List.filled_by(shapes.size, i => {
    Shape { length, center, size } = shapes[i]
    correlated(seed + i, length, 0.5).map(sample => (F64(center) + sample).ldexp(size))
  })
}

test "a pool's levels agree with a model that keeps every sample" (seed: u32, shapes: Shapes) {
  runs = runs_of(seed, shapes)
  pool = pool_of(runs)
  expect_same_levels(pool.levels(), plain_levels(runs))
  for k, blocks in pool.block_counts() { expect blocks == runs.sum(run => run.size >> k) }
}

test "a huge run that never varies doesn't hide the error within a tiny one" {
  tiny = correlated(1, 600, 0.5).map(sample => sample.ldexp(-700))
  runs = [List.filled(600, 1e300), tiny]
  error = pool_of(each(runs, runs.reversed())).levels()[0].standard_error
  expect is_close(error, run_of(tiny).levels()[0].standard_error / 2.0)
}
