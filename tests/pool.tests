import errorbars { Pool, Run }
import sim
import ../streams { correlated }

fn run_of(samples: [F64]) -> Run {
  var run = Run()
  run.add_all(samples)
  run
}

fn pool_of(runs: [List<F64>]) -> Pool {
  var pool = Pool()
  for samples in runs { pool.add(run_of(samples)) }
  pool
}

test "a pool with no runs has no mean" {
  pool = pool_of(List.filled(each(0, 3), List<F64>()))
  expect pool.run_count() == 0 and pool.count() == 0 and pool.mean() is none
  expect pool.block_counts().is_empty()
}

test "a pool covers every sample, and takes each run as it stands" {
  var first = run_of([1.0, 2.0, 3.0]), pool = Pool()
  pool.add(first)
  pool.add(Run())
  pool.add(run_of([10.0, 20.0, 30.0, 40.0, 50.0]))
  expect first == run_of([1.0, 2.0, 3.0])
  first.add(4.0)
  expect pool.run_count() == 2 and pool.count() == 8 and pool.mean() == 19.5
  expect pool.block_counts() == [8, 3, 1]
}

test "the mean of a constant is exactly that constant" {
  constant = each(0.0, 0.1, 5e-324, -1e-310, F64.max_value(), F64.min_value())
  expect pool_of([1, 100, 7].map(count => List.filled(count, constant))).mean() == constant
}

test "a pool's mean is never outside its samples" (values: [List<F64>]) {
  runs = values.map(samples => samples.filter(value => value.is_finite()))
  all = runs.flat_map(samples => samples)
  mean = pool_of(runs).mean() else return
  expect all.any(sample => sample <= mean) and all.any(sample => sample >= mean)
}

test "rounding doesn't build up in the mean of many runs" {
  var pool = pool_of([[0.0]])
  run = run_of([0.1])
  for _ in 1..100_000 { pool.add(run) }
  expect pool.mean() is some(mean) and mean.is_near(0.099_999, 0.2 * F64.epsilon())
}

test "a pool takes memory only for the binary digits of its longest run" {
  runs = [1000, 0, 1, 512, 1023].map(count => run_of(correlated(count, count, 0.5)))
  var pool = Pool()
  expect sim.bytes_allocated(() => pool.add(runs[0])) <= 4 * 32 * 10
  allocated = sim.bytes_allocated(() => {
    for i in 0..10_000 { pool.add(runs[i % 5]) }
  })

  expect allocated == 0 and pool.run_count() == 8001 and pool.block_counts().size == 10
}
