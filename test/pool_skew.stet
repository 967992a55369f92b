// Checks that runs of one steady, skewed stream seldom disagree, whatever their lengths.
import errorbars { Pool, Run }
import random { Rng }

const trials = 4000

type Stream = rare_pauses | rare_failures | log_normal | slow_spells | queue_waits

fn exponential(edit rng: Rng) -> F64 { -(1.0 - rng.float()).ln() }

// Returns a sample from the stream's steady state.
fn Stream.first(self, edit rng: Rng) -> F64 {
  match self {
    :slow_spells => rng.normal() + if rng.chance(0.01) { 50.0 } else { 0.0 }
    :queue_waits => if rng.chance(0.8) { 5.0 * exponential(edit rng) } else { 0.0 }
    :rare_pauses | :rare_failures | :log_normal => @next(0.0, edit rng)
  }
}

fn Stream.next(self, previous: F64, edit rng: Rng) -> F64 {
  match self {
    :rare_pauses => 100.0 + 2.0 * rng.normal() + if rng.chance(0.001) { 5000.0 } else { 0.0 }
    :rare_failures => if rng.chance(0.01) { 1.0 } else { 0.0 }
    :log_normal => rng.normal().exp()

    // A spell lasts about 10 samples, and spells take up a hundredth of the time.
    :slow_spells => {
      is_slow = rng.chance(if previous > 25.0 { 0.9 } else { 0.1 / 99.0 })
      rng.normal() + if is_slow { 50.0 } else { 0.0 }
    }

    // This is an M/M/1 queue at 80% load.
    :queue_waits => max(previous + exponential(edit rng) - exponential(edit rng) / 0.8, 0.0)
  }
}

// Draws up to 3 long runs, and up to 28 short ones of 1 to 1,024 samples.
fn draw_lengths(edit rng: Rng) -> List<Int> {
  short = 2.0.pow(10.0 * rng.float()).round().to_int() else panic("it's at most 1,024")
  List.filled(1 + rng.below(3), 32_768) + List.filled(1 + rng.below(28), short)
}

// Prints the percentage of pools that disagree, and returns it.
fn disagreements(stream: Stream) -> F64 {
  var disagreed = 0
  for trial in 0..trials {
    var rng = random.stream(1, trial), pool = Pool()
    for length in draw_lengths(edit rng) {
      var run = Run(), sample = stream.first(edit rng)
      for _ in 0..length {
        run.add(sample) catch e { panic("{e}") }
        sample = stream.next(sample, edit rng)
      }

      pool.add(run)
    }

    if pool.forecast(:absolute(1e-6)) is :needs_runs(_) { disagreed += 1 }
  }

  percent = 100.0 * F64(disagreed) / F64(trials)
  Console.print("{stream}: {percent}% disagree")
  percent
}

fn main() -> u8 {
  results = Stream.all.map(stream => disagreements(stream))
  if results.all(percent => percent <= 1.0) { 0 } else { 1 }
}
