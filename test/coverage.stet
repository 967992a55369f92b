// Checks that the error bars are honest, on many streams whose true mean and error are known. An
// honest bar has the true mean within 1.96 standard errors in 95% of runs.
import errorbars { Run }
import random

const trials = 1000

// Each sample is a signal with variance 1, which keeps the fraction `memory` of its previous value,
// plus independent noise of this standard deviation. The true mean is 0.
type Source { memory: F64, noise: F64 = 0.0 }

fn Source.true_error(self, count: Size) -> F64 {
  (((1.0 + @memory) / (1.0 - @memory) + @noise * @noise) / F64(count)).sqrt()
}

// Samples until `is_done`, which is asked after every 32 samples.
fn Source.sample(self, trial: Int, is_done: fn(Run) -> Bool) -> Run {
  var rng = random.stream(1, trial), run = Run()
  var signal = rng.normal()
  while not is_done(run) {
    for _ in 0..32 {
      signal = @memory * signal + (1.0 - @memory * @memory).sqrt() * rng.normal()
      run.add(signal + @noise * rng.normal()) catch e { panic("{e}") }
    }
  }

  run
}

// Prints how the error bars did, and returns true if they did well enough.
fn is_honest(name: Str, source: Source, least_coverage: F64, is_done: fn(Run) -> Bool) -> Bool {
  var answered = 0.0, covered = 0.0, covered_usually = 0.0, widths = 0.0
  for trial in 0..trials {
    run = source.sample(trial, is_done)
    estimate = run.estimate() catch _ { continue }
    answered += 1.0
    widths += estimate.standard_error / source.true_error(run.count())
    if estimate.mean.abs() <= 1.96 * estimate.standard_error { covered += 1.0 }
    if estimate.mean.abs() <= 1.96 * run.levels()[0].standard_error { covered_usually += 1.0 }
  }

  coverage = covered / answered
  width = widths / answered
  Console.print(
    "{name}, memory {source.memory}, noise {source.noise}: {answered} answered, "
      + "{coverage.to_fixed(3)} covered ({(covered_usually / answered).to_fixed(3)} by the usual bar), "
      + "{width.to_fixed(2)} of the true width"
  )

  answered >= 0.97 * F64(trials) and coverage >= least_coverage and width.is_near(1.0, 0.2)
}

fn main() -> u8 {
  var results = List<Bool>()
  for memory in [0.0, 0.3, 0.6, 0.9] {
    source = Source { memory }
    results.push(is_honest("fixed length", source, 0.93, run => run.count() >= 32_768))

    // Stopping at the first chance favors runs whose error happens to look small.
    results.push(is_honest("earliest stop", source, 0.91, run => run.meets(:absolute(1e9))))
  }

  // A slow signal under louder noise is the hardest case, since the lowest levels look flat.
  masked = Source { memory: 0.95, noise: 2.0 }
  results.push(is_honest("fixed length", masked, 0.93, run => run.count() >= 65_536))
  results.push(is_honest("earliest stop", masked, 0.85, run => run.meets(:absolute(1e9))))
  if results.has(false) { 1 } else { 0 }
}
