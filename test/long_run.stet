// Streams more samples than a test could keep, and checks the memory, the counts and the estimate.
import errorbars { Run }
import random
import tasks

const count = 200_000_000

// The summary takes about 1 KB. Keeping one sample in 10,000 would go over this.
const memory_limit = 64 << 10

fn long_run() -> Run {
  var rng = random.new(1), run = Run(), signal = 0.0
  for _ in 0..count {
    signal = 0.999 * signal + (rng.float() - 0.5)
    run.add(1e9 + signal)
  }

  run
}

fn main() -> u8 {
  run = tasks.isolated(limits: tasks.Limits { memory: memory_limit }, () => long_run())

  // Each step has variance 1/12, and adds 1000 times itself to the total as it fades.
  true_error = 1000.0 / (12.0 * F64(count)).sqrt()
  estimate = run.estimate()
  Console.print("{estimate}, where the true error is {true_error}")
  is_right = run.block_counts() == List.filled_by(28, k => count >> k)
    and estimate.standard_error.is_near(true_error, 0.05 * true_error)
    and estimate.mean.is_near(1e9, 4.0 * true_error)

  if is_right { 0 } else { 1 }
}
