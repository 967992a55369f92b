// Draws many pools of a known stream, and scores their answers.
import errorbars { Pool }
import random { Rng }
import ./streams { Source }

// Runs of one source, each shifted by its own bell-shaped offset, which has this deviation.
pub data Setup {
  source: Source = :bell(0.5),
  runs: Size,
  length: Size = 1000,
  long: LongRuns = LongRuns { count: 0, length: 0 },
  offset: F64 = 0.0,
  trials: Size = 1000,
}

// This many of a pool's first runs have a length of their own.
pub data LongRuns { count: Size = 1, length: Size }

fn Setup.draw_pool(self, edit rng: Rng) -> Pool {
  var pool = Pool()
  for i in 0..@runs {
    offset = @offset * rng.normal()
    length = if i < @long.count { @long.length } else { @length }
    pool.add(@source.run(length, edit rng, offset))
  }

  pool
}

pub data Score {
  // These are percentages of the trials, except that `covered` is one of those that were answered.
  answered: F64,
  disagreed: F64,
  covered: F64,
  met_a_tenth: F64,
  under_two: F64,
  // The typical bar over the real scatter of the mean, each as a root mean square.
  width: F64,
  average_bar: F64,
}

pub fn score(setup: Setup) -> Score {
  score_pools(
    "{setup}",
    setup.trials,
    setup.source.true_mean(),
    (edit rng) => setup.draw_pool(edit rng),
  )
}

// Prints how the pools did, and returns that.
pub fn score_pools(name: Str, trials: Size, true_mean: F64, draw: fn(edit Rng) -> Pool) -> Score {
  var bars = List<F64>(), disagreed = 0, covered = 0, squared_misses = 0.0
  for trial in 0..trials {
    var rng = random.stream(1, trial)
    pool = draw(edit rng)
    if runs_disagree(pool) { disagreed += 1 }
    estimate = pool.estimate() catch _ { continue }
    bars.push(estimate.standard_error)
    miss = (estimate.mean - true_mean).abs()
    if miss <= 1.96 * estimate.standard_error { covered += 1 }
    squared_misses += miss * miss
  }

  measured = Score {
    answered: percent(bars.size, trials),
    disagreed: percent(disagreed, trials),
    covered: percent(covered, bars.size),
    met_a_tenth: percent(bars.count(bar => bar <= 0.1), trials),
    under_two: percent(bars.count(bar => bar < 2.0), trials),
    width: (bars.sum(bar => bar * bar) / squared_misses).sqrt().round_to(2),
    average_bar: (bars.sum() / F64(bars.size)).round_to(4),
  }

  Console.print("{name}: {measured}")
  measured
}

// From 32 runs on, `estimate` doesn't say whether they disagree. The forecast does, by asking for
// runs, but only if the target is missed. Every pool here misses this one, and has it in reach.
fn runs_disagree(pool: Pool) -> Bool { pool.forecast(:absolute(1e-6)) is :needs_runs(_) }

fn percent(part: Int, whole: Int) -> F64 { (100.0 * F64(part) / F64(whole)).round_to(2) }
