// Estimates the mean of x² under a bell curve, which is exactly 1, by a Metropolis random walk. Its
// steps are small, so each sample is much like the one before.
import errorbars { Run, Target }
import random { Rng }

const target: Target = :relative(0.01)
const budget = 10_000_000

fn step(x: F64, edit rng: Rng) -> F64 {
  proposed = x + (2.0 * rng.float() - 1.0)
  if rng.chance(((x * x - proposed * proposed) / 2.0).exp()) { proposed } else { x }
}

fn print_report(run: Run) {
  Console.print("\nblock size   blocks   error")
  for level in run.levels() {
    bar = "#".repeat((level.standard_error * 3000.0).to_int_clamped(0, 50))
    sizes = "{level.block_size}".pad_start(10) + "{level.blocks}".pad_start(9)
    Console.print("{sizes}   {level.standard_error.to_fixed(4)} {bar}")
  }

  estimate = run.estimate()
  effective = estimate.effective_samples.to_fixed(0)
  Console.print("\nmean of x²: {estimate.mean.to_fixed(4)} ± {estimate.standard_error.to_fixed(4)}")
  Console.print("{run.count()} samples were worth {effective} independent ones")
}

fn main() -> u8 {
  var rng = random.new(1), x = 0.0, run = Run()
  while run.count() < budget {
    more = match run.forecast(target) {
      :met(_) => {
        print_report(run)
        return 0
      }
      :needs(more) => {
        Console.print("after {run.count()}: leveled off, and needs about {more} more")
        more
      }
      :unsettled(more) => {
        Console.print("after {run.count()}: hasn't leveled off")
        more
      }
      :no_variation | :out_of_reach => break
    }

    // An early forecast is rough, so ask again before the run has more than doubled.
    for _ in 0..more.clamp(1000, max(run.count(), 1000)) {
      x = step(x, edit rng)
      run.add(x * x)
    }
  }

  Log.line("gave up after {run.count()} samples")
  1
}
