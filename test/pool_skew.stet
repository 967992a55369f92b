// Checks that runs of one steady, skewed stream seldom disagree, whatever their lengths.
import errorbars { Pool }
import random { Rng }
import ./support/streams { Source }

const trials = 4000
const skewed: List<Source> = [:rare_pauses, :rare_failures, :log_normal, :slow_spells, :queue_waits]

// Draws up to 3 long runs, and up to 28 short ones of 1 to 1,024 samples.
fn draw_lengths(edit rng: Rng) -> List<Int> {
  short = 2.0.pow(10.0 * rng.float()).round().to_int() else panic("it's at most 1,024")
  List.filled(1 + rng.below(3), 32_768) + List.filled(1 + rng.below(28), short)
}

// Prints the percentage of pools that disagree, and returns it.
fn disagreements(source: Source) -> F64 {
  var disagreed = 0
  for trial in 0..trials {
    var rng = random.stream(1, trial), pool = Pool()
    for length in draw_lengths(edit rng) { pool.add(source.run(length, edit rng)) }

    if pool.forecast(:absolute(1e-6)) is :needs_runs(_) { disagreed += 1 }
  }

  percent = 100.0 * F64(disagreed) / F64(trials)
  Console.print("{source}: {percent}% disagree")
  percent
}

fn main() -> u8 {
  results = skewed.map(source => disagreements(source))
  if results.all(percent => percent <= 1.0) { 0 } else { 1 }
}
