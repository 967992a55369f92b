// Checks that the error bars are honest, on many streams whose true mean and error are known. An
// honest bar has the true mean within 1.96 standard errors in 95% of runs.
import errorbars { Run }
import random
import ./support/streams { NoisyBell, Source, Stream, load, pause, pause_chance }

const trials = 1000

// A run that's still going at this length counts as it stands, so that a bug can't hang the script.
const budget = 1 << 20

// By this length, the bar is honest for every stream here.
const long_enough = 65_536

fn true_error(source: Source, count: Size) -> F64 {
  long_run_variance = match source {
    :noisy_bell(NoisyBell { memory, noise }) => (1.0 + memory) / (1.0 - memory) + noise * noise
    // This is Daley's formula, which comes to 1,976.
    :queue_waits =>
      load * (2.0 + 5.0 * load - 4.0 * load.powi(2) + load.powi(3)) / (1.0 - load).powi(4)
    :rare_pauses => 4.0 + pause * pause * pause_chance * (1.0 - pause_chance)
    else => panic("the true error of {source} hasn't been worked out")
  }

  (long_run_variance / F64(count)).sqrt()
}

// Samples until `is_done`, which is asked after every 32 samples.
fn sample(source: Source, trial: Int, is_done: fn(Run) -> Bool) -> Run {
  var rng = random.stream(1, trial), run = Run()
  var stream = Stream(source, edit rng)
  while run.count() < budget and not is_done(run) { stream.add_to(edit run, 32, edit rng) }

  run
}

// The share of runs that had an estimate, and how well those estimates did.
type Score { answered: F64, coverage: F64, width: F64 }

// Prints how the error bars did, and returns that.
fn score(name: Str, source: Source, is_done: fn(Run) -> Bool) -> Score {
  var answered = 0.0, covered = 0.0, covered_usually = 0.0, widths = 0.0
  for trial in 0..trials {
    run = sample(source, trial, is_done)
    estimate = run.estimate() catch _ { continue }
    answered += 1.0
    widths += estimate.standard_error / true_error(source, run.count())
    miss = (estimate.mean - source.true_mean()).abs()
    if miss <= 1.96 * estimate.standard_error { covered += 1.0 }
    if miss <= 1.96 * run.levels()[0].standard_error { covered_usually += 1.0 }
  }

  coverage = covered / answered
  width = widths / answered
  Console.print(
    "{name}, {source}: {answered} answered, "
      + "{coverage.to_fixed(3)} covered ({(covered_usually / answered).to_fixed(3)} by the usual bar), "
      + "{width.to_fixed(2)} of the true width"
  )

  Score { answered: answered / F64(trials), coverage, width }
}

fn is_honest(name: Str, source: Source, least_coverage: F64, is_done: fn(Run) -> Bool) -> Bool {
  Score { answered, coverage, width } = score(name, source, is_done)
  answered >= 0.97 and coverage >= least_coverage and width.is_near(1.0, 0.2)
}

// README.md has a table of how often the first estimate is right, if the caller starts to ask at
// each of these lengths. Returns true if this row of it is still true.
fn is_as_documented(source: Source, percents: [F64; 3]) -> Bool {
  var is_right = true
  for column, shortest in [512, 4096, long_enough] {
    Score { answered, coverage, width } = score("from {shortest}", source, run => {
      run.count() >= shortest and run.meets(:absolute(1e9))
    })

    if answered < 1.0 or not (100.0 * coverage).is_near(percents[column], 1.0) { is_right = false }
    if shortest == long_enough and not width.is_near(1.0, 0.1) { is_right = false }
  }

  is_right
}

// Adds just what the forecast asks for, until the run meets a 1% target.
fn follow_forecast(source: Source, trial: Int) -> Run {
  var rng = random.stream(1, trial), run = Run(minimum: long_enough)
  var stream = Stream(source, edit rng)
  while run.forecast(:relative(0.01)) is :needs(more) | :unsettled(more)
      and more <= budget - run.count() {
    stream.add_to(edit run, more, edit rng)
  }

  run
}

// With no minimum, most of these runs would stop at 512 samples, before their first pause.
fn minimum_outlasts_pauses() -> Bool {
  var stopped_well = 0, covered = 0
  for trial in 0..trials {
    run = follow_forecast(:rare_pauses, trial)
    :met(estimate) = run.forecast(:relative(0.01)) else continue
    if run.count() >= long_enough { stopped_well += 1 }
    if estimate.mean.is_near(Source.rare_pauses.true_mean(), 1.96 * estimate.standard_error) {
      covered += 1
    }
  }

  Console.print("by forecast, pauses: {stopped_well} met it past the minimum, {covered} covered")
  stopped_well == trials and 100 * covered >= 90 * trials
}

fn main() -> u8 {
  var results = List<Bool>()
  for memory in [0.0, 0.3, 0.6, 0.9] {
    source = Source.noisy_bell(NoisyBell { memory, noise: 0.0 })
    results.push(is_honest("fixed length", source, 0.93, run => run.count() >= 32_768))

    // Stopping at the first chance favors runs whose error happens to look small.
    results.push(is_honest("earliest stop", source, 0.91, run => run.meets(:absolute(1e9))))
  }

  // A slow signal under louder noise is a hard case, since the lowest levels look flat.
  masked = Source.noisy_bell(NoisyBell { memory: 0.95, noise: 2.0 })
  results.push(is_honest("fixed length", masked, 0.93, run => run.count() >= 65_536))
  results.push(is_honest("earliest stop", masked, 0.85, run => run.meets(:absolute(1e9))))

  // A short run of these looks calmer than the stream is, and gets a bar that's too narrow.
  results.push(is_as_documented(:queue_waits, [88.0, 88.0, 93.0]))
  results.push(is_as_documented(:noisy_bell(NoisyBell { memory: 0.99, noise: 5.0 }), [
    59.0, 89.0, 93.0,
  ]))
  results.push(is_as_documented(:rare_pauses, [39.0, 91.0, 95.0]))
  results.push(minimum_outlasts_pauses())
  if results.has(false) { 1 } else { 0 }
}
