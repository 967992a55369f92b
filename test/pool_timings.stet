// Checks pools of unequal runs of a benchmark that pauses now and then.
import ./support/trials { LongRuns, Score, Setup, score }

// A regular pause shifts every run's mean alike, so the offsets still set the bar.
fn covers_offsets_under_regular_pauses() -> Bool {
  setup = Setup {
    source: :regular_pauses,
    runs: 40,
    long: LongRuns { length: 50_000 },
    offset: 0.5,
  }

  Score { answered, covered, met_a_tenth, average_bar, .. } = score(setup)
  several_long = score(Setup { ..setup, long: LongRuns { count: 8, length: 10_000 } })
  answered >= 90.0
    and covered >= 90.0
    and met_a_tenth < 5.0
    and 0.2 <= average_bar <= 0.35
    and several_long.covered >= 88.0
}

// Returns one long run with rare pauses, and this many short ones.
fn with_rare_pauses(short_runs: Size, length: Size) -> Setup {
  Setup { source: :rare_pauses, runs: 1 + short_runs, length, long: LongRuns { length: 65_536 } }
}

// A pause at random can throw a short run's mean far off, though the stream is steady.
fn is_steady_under_rare_pauses(short_runs: Size, length: Size) -> Bool {
  setup = Setup { ..with_rare_pauses(short_runs, length), trials: 2000 }
  Score { disagreed, covered, under_two, .. } = score(setup)
  disagreed <= 1.5 and covered >= 90.0 and under_two >= 75.0
}

fn finds_offsets_under_rare_pauses() -> Bool {
  score(Setup { ..with_rare_pauses(7, length: 10_000), offset: 20.0 }).disagreed >= 90.0
}

fn main() -> u8 {
  results = [
    covers_offsets_under_regular_pauses(),
    is_steady_under_rare_pauses(20, length: 100),
    is_steady_under_rare_pauses(20, length: 10),
    is_steady_under_rare_pauses(4, length: 100),
    finds_offsets_under_rare_pauses(),
  ]

  if results.has(false) { 1 } else { 0 }
}
