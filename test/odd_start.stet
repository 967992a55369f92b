// Checks that the mean of a very long run still follows its samples, when the first one is unlike
// the rest and each new one moves the mean by less than a float's last digit.
import errorbars { Run }

const count = 1_000_000_000

fn main() -> u8 {
  // The first trial fails, and all the others succeed.
  var run = Run()
  run.add(0.0)
  for _ in 1..count { run.add(1.0) }

  true_mean = F64(count - 1) / F64(count)
  estimate = run.estimate()
  Console.print("{estimate}, where the samples' mean is {true_mean}")
  is_right = estimate.mean.is_near(true_mean, 1e-15)
    and estimate.standard_error.is_near(1.0 / F64(count), 1e-15)

  if is_right { 0 } else { 1 }
}
