// Builds runs and pools for the tests, and compares their answers.
import errorbars { Extremes, Level, Minimum, Pool, Run, RunMean }

pub fn run_of(samples: [F64], minimum: Minimum = 0) -> Run {
  var run = Run(minimum)
  run.add_all(samples)
  run
}

pub fn pool_of(runs: [List<F64>]) -> Pool {
  var pool = Pool()
  for samples in runs { pool.add(run_of(samples)) }
  pool
}

// Each pair is a run's position and its mean.
pub fn extremes(lowest: (Size, F64), highest: (Size, F64)) -> Extremes {
  Extremes {
    lowest: RunMean { position: lowest.0, mean: lowest.1 },
    highest: RunMean { position: highest.0, mean: highest.1 },
  }
}

pub fn is_close(actual: F64, expected: F64) -> Bool {
  actual.is_near(expected, 1e-9 * expected.abs())
}

pub fn expect_same_levels(actual: [Level], expected: [Level]) {
  expect actual.size == expected.size
  for k, level in expected {
    expect actual[k].block_size == level.block_size and actual[k].blocks == level.blocks
    expect actual[k].standard_error.is_near(level.standard_error, level.standard_error * 1e-10)
  }
}
