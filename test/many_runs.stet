// Pools more runs than a test could keep, and checks the memory, the counts and the estimate.
import errorbars { Pool, Run }
import random
import tasks

const runs = 5_000_000
const length = 16

// The summary takes under 1 KB. Keeping one number for each 500 runs would go over this.
const memory_limit = 64 << 10

fn large_pool() -> Pool {
  var rng = random.new(1), pool = Pool()
  for _ in 0..runs {
    var run = Run()
    offset = rng.float() - 0.5
    for _ in 0..length { run.add(1e9 + offset + (rng.float() - 0.5)) }
    pool.add(run)
  }

  pool
}

fn main() -> u8 {
  pool = tasks.isolated(limits: tasks.Limits { memory: memory_limit }, () => large_pool())

  // The offsets and the samples each have variance 1/12.
  true_error = ((1.0 + 1.0 / F64(length)) / (12.0 * F64(runs))).sqrt()
  estimate = pool.estimate()
  Console.print("{estimate}, where the true error is {true_error}")
  is_right = pool.run_count() == runs
    and pool.block_counts() == List.filled_by(5, k => runs * (length >> k))
    and estimate.standard_error.is_near(true_error, 0.01 * true_error)
    and estimate.mean.is_near(1e9, 4.0 * true_error)
    and pool.forecast(:absolute(estimate.standard_error / 2.0)) == :needs_runs(3 * runs)

  if is_right { 0 } else { 1 }
}
