// Checks pools of unequal runs of a benchmark that pauses now and then.
import errorbars { Pool }
import random { Rng }
import ./support/streams { Source }

data Runs { count: Size, length: Size }

// Each run is shifted by its own bell-shaped offset.
data Setup { source: Source, long: Runs, short: Runs, offset: F64 = 0.0, trials: Size = 1000 }

fn runs(count: Size, length: Size) -> Runs { Runs { count, length } }

fn Setup.pool(self, edit rng: Rng) -> Pool {
  var pool = Pool()
  for Runs { count, length } in [@long, @short] {
    for _ in 0..count {
      offset = @offset * rng.normal()
      pool.add(@source.run(length, edit rng, offset))
    }
  }

  pool
}

// These are percentages of the trials, except that `covered` is one of those that were answered.
data Score {
  answered: F64,
  disagreed: F64,
  covered: F64,
  met_a_tenth: F64,
  under_two: F64,
  average_bar: F64,
}

fn percent(part: Int, whole: Int) -> F64 { (100.0 * F64(part) / F64(whole)).round_to(2) }

// Prints how the pools did, and returns that.
fn score(setup: Setup) -> Score {
  var bars = List<F64>(), disagreed = 0, covered = 0
  for trial in 0..setup.trials {
    var rng = random.stream(1, trial)
    pool = setup.pool(edit rng)
    if pool.forecast(:absolute(1e-6)) is :needs_runs(_) { disagreed += 1 }
    estimate = pool.estimate() catch _ { continue }
    bars.push(estimate.standard_error)
    miss = (estimate.mean - setup.source.true_mean()).abs()
    if miss <= 1.96 * estimate.standard_error { covered += 1 }
  }

  measured = Score {
    answered: percent(bars.size, setup.trials),
    disagreed: percent(disagreed, setup.trials),
    covered: percent(covered, bars.size),
    met_a_tenth: percent(bars.count(bar => bar <= 0.1), setup.trials),
    under_two: percent(bars.count(bar => bar < 2.0), setup.trials),
    average_bar: (bars.sum() / F64(bars.size)).round_to(3),
  }

  Console.print("{setup}: {measured}")
  measured
}

// A regular pause shifts every run's mean alike, so the offsets still set the bar.
fn covers_offsets_under_regular_pauses() -> Bool {
  setup = Setup {
    source: :regular_pauses,
    long: runs(1, 50_000),
    short: runs(39, 1000),
    offset: 0.5,
  }

  Score { answered, covered, met_a_tenth, average_bar, .. } = score(setup)
  several_long = score(Setup { ..setup, long: runs(8, 10_000), short: runs(32, 1000) })
  answered >= 90.0
    and covered >= 90.0
    and met_a_tenth < 5.0
    and 0.2 <= average_bar <= 0.35
    and several_long.covered >= 88.0
}

// A pause at random can throw a short run's mean far off, though the stream is steady.
fn is_steady_under_rare_pauses(short: Runs) -> Bool {
  setup = Setup { source: :rare_pauses, long: runs(1, 65_536), short, trials: 2000 }
  Score { disagreed, covered, under_two, .. } = score(setup)
  disagreed <= 1.5 and covered >= 90.0 and under_two >= 75.0
}

fn finds_offsets_under_rare_pauses() -> Bool {
  setup = Setup {
    source: :rare_pauses,
    long: runs(1, 65_536),
    short: runs(7, 10_000),
    offset: 20.0,
  }

  score(setup).disagreed >= 90.0
}

fn main() -> u8 {
  results = [
    covers_offsets_under_regular_pauses(),
    is_steady_under_rare_pauses(runs(20, 100)),
    is_steady_under_rare_pauses(runs(20, 10)),
    is_steady_under_rare_pauses(runs(4, 100)),
    finds_offsets_under_rare_pauses(),
  ]

  if results.has(false) { 1 } else { 0 }
}
