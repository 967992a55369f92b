// Checks that a pool's bar is honest, and that runs of one steady stream seldom disagree, on
// bell-shaped streams.
import ./support/trials { LongRuns, Score, Setup, score }

const one_long = LongRuns { length: 50_000 }

// Of pools of one steady stream, at most one in a hundred may disagree.
fn is_steady(setup: Setup) -> Bool {
  Score { answered, disagreed, covered, width, .. } = score(setup)
  answered >= 90.0 and disagreed <= 1.0 and 92.0 <= covered <= 99.0 and 0.9 <= width <= 1.3
}

fn covers_offsets(setup: Setup) -> Bool {
  Score { answered, covered, width, .. } = score(setup)
  answered >= 90.0 and covered >= 90.0 and width.is_near(1.0, 0.2)
}

// Each of these pools has runs that level off in a pool of 40.
fn keeps_its_estimate(setup: Setup) -> Bool {
  Score { answered, covered, .. } = score(setup)
  answered >= 90.0 and covered.is_near(95.0, 3.0)
}

// Returns true if this row of README.md's table is still true, to within a point.
fn is_as_documented(setup: Setup, answered: F64, disagreed: F64, covered: F64?) -> Bool {
  measured = score(setup)
  measured.answered.is_near(answered, 1.0)
    and measured.disagreed.is_near(disagreed, 1.0)
    and if covered is some(percent) {
      measured.covered.is_near(percent, 1.0)
    } else {
      measured.answered == 0.0
    }
}

fn main() -> u8 {
  var results = [2, 4, 20, 100].map(runs => is_steady(Setup { runs }))

  // The plateau's error is least certain in the smallest pools.
  for runs in [2, 8, 31] {
    results.push(is_steady(Setup { runs, length: 512 / runs + 1, source: :bell(0.0) }))
  }

  // With many runs, chance explains so little that a slightly narrow plateau would show.
  results.push(is_steady(Setup { runs: 1000, length: 400 }))

  for runs in [200, 640] {
    results.push(keeps_its_estimate(Setup { runs, source: :bell(0.9), offset: 0.5, trials: 400 }))
  }

  for runs in [1000, 5000] {
    results.push(keeps_its_estimate(Setup { runs, length: 200, trials: 400 }))
  }

  results.push(score(Setup { runs: 8, offset: 0.5 }).disagreed >= 90.0)
  results.push(covers_offsets(Setup { runs: 40, offset: 0.5 }))
  results.push(covers_offsets(Setup { runs: 40, long: one_long, offset: 0.5 }))

  // This offset is too mild to be seen as disagreement in most pools, but it's most of the error.
  results.push(covers_offsets(Setup { runs: 40, long: one_long, offset: 0.03 }))

  // Without offsets, the levels explain the short runs' scatter, so it hardly widens the bar.
  results.push(score(Setup { runs: 40, long: one_long }).average_bar < 0.012)

  // These short runs scatter less than the plateau's error implies, even with their offsets.
  for length in [10, 15] {
    setup = Setup { runs: 100, length, long: one_long, source: :bell(0.9), offset: 0.5 }
    results.push(covers_offsets(setup))
  }

  results += [
    is_as_documented(Setup { runs: 4 }, 98.0, 0.3, 97.0),
    is_as_documented(Setup { runs: 20 }, 99.0, 0.3, 95.0),
    is_as_documented(Setup { runs: 100 }, 100.0, 0.1, 95.0),
    is_as_documented(Setup { runs: 8, offset: 0.5 }, 0.0, 99.0, none),
    is_as_documented(Setup { runs: 40, offset: 0.5 }, 100.0, 100.0, 94.0),
    is_as_documented(Setup { runs: 40, long: one_long, offset: 0.5 }, 99.0, 99.0, 100.0),
    is_as_documented(Setup { runs: 4, offset: 0.1 }, 62.0, 36.0, 82.0),
    is_as_documented(
      Setup { runs: 40, length: 100, long: one_long, offset: 0.03 },
      99.0,
      0.4,
      75.0,
    ),
  ]

  // README.md warns that a very short run can widen a long one's bar this much.
  results.push(score(Setup { runs: 2, length: 10, long: one_long }).width.is_near(32.0, 3.0))
  if results.has(false) { 1 } else { 0 }
}
