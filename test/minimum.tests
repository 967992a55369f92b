import errorbars { Minimum, NotFinite, Run, Target }
import ./support/helpers { run_of }
import ./support/streams { alternating, correlated }

const goals: List<Target> = [
  :absolute(F64.max_value()),
  :absolute(1000.0),
  :absolute(0.01),
  :absolute(1e-300),
  :relative(0.01),
]

fn expect_too_short(run: Run, missing: Int) {
  expect run.estimate() fails :too_short
  for goal in goals {
    expect not run.meets(goal) and run.forecast(goal) == :unsettled(missing)
  }
}

test "a run is too short before its minimum, but has its counts, mean and levels" {
  var run = Run(minimum: 2048)
  expect run.mean() is none
  expect_too_short(run, missing: 2048)
  run.add_all(alternating(10.0, 1024))
  expect run.mean() == 10.0 and run.levels().size == 6
  expect run.block_counts() == [1024, 512, 256, 128, 64, 32, 16, 8, 4, 2, 1]
  expect_too_short(run, missing: 1024)
}

test "a run has an estimate from the sample that completes its minimum" {
  var run = run_of(alternating(10.0, 2047), minimum: 2048)
  expect_too_short(run, missing: 1)
  expect run.add(F64.nan()) fails NotFinite { .. }
  expect_too_short(run, missing: 1)
  run.add(11.0)
  estimate = run.estimate()
  expect estimate.mean == 10.0 and estimate.standard_error.is_near(0.0221, 0.00005)
  expect estimate.effective_samples == 2048.0
  expect run.meets(:absolute(0.03)) and run.forecast(:absolute(0.01)) == :needs(7957)
}

test "being under the minimum comes before having no variation" {
  var run = run_of(List.filled(600, 5.0), minimum: 1000)
  expect_too_short(run, missing: 400)
  run.add_all(List.filled(400, 5.0))
  expect run.estimate() fails :no_variation
}

test "a run that's past its minimum still has to level off" {
  run = run_of(List.filled_by(1024, i => F64(i)), minimum: 1000)
  expect run.estimate() fails :still_growing
  expect goals.all(goal => not run.meets(goal))
  expect run.forecast(:absolute(1000.0)) == :unsettled(1024)
}

test "a minimum of up to 512 changes nothing" {
  var run = run_of(alternating(10.0, 511), minimum: each(0, 100, 512))
  expect_too_short(run, missing: 1)
  run.add(11.0)
  estimate = run.estimate()
  expect estimate.mean == 10.0 and estimate.standard_error.is_near(0.0442, 0.00005)
  expect estimate == run_of(alternating(10.0, 512)).estimate()
}

test "a minimum of 513 takes one more sample" {
  expect_too_short(run_of(alternating(10.0, 512), minimum: 513), missing: 1)
}

test "a minimum can be as large as any Int" {
  run = run_of(alternating(10.0, 1000), minimum: 1_000_000_000_000)
  expect run.mean() == 10.0
  expect_too_short(run, missing: 999_999_999_000)
  expect_too_short(Run(minimum: Int.max_value()), missing: Int.max_value())
}

expect Minimum.of(-1) is none and Minimum.of(0) == 0

type Length = Int where 0 <= it <= 3000

test "a minimum only holds back the estimate" (
  seed: u32,
  count: Length,
  other: Length,
  memory: u8,
) {
  minimum = each(other, count, count + 1)
  size = each(1.0, 0.0)
  samples = correlated(seed, count, F64(memory) / 128.0 - 1.0).map(sample => size * sample)
  run = run_of(samples, minimum)
  without = run_of(samples)
  expect run.count() == without.count() and run.mean() == without.mean()
  expect run.block_counts() == without.block_counts() and run.levels() == without.levels()
  if count < minimum {
    expect_too_short(run, missing: max(minimum, 512) - count)
    return
  }

  for goal in goals {
    expect run.forecast(goal) == without.forecast(goal) and run.meets(goal) == without.meets(goal)
  }

  expect (run.estimate().text() catch reason { reason.name })
    == (without.estimate().text() catch reason { reason.name })
}
