fn run_of(samples: [F64]) -> Run {
  var run = Run()
  run.add_all(samples)
  run
}

test "an empty run has no mean and no levels" {
  expect Run().count() == 0 and Run().mean() is none and Run().block_counts().is_empty()
}

test "the mean includes samples that complete no block" {
  run = run_of([1.0, 3.0, 5.0, 7.0, 34.0])
  expect run.mean() == 10.0
  expect run.block_counts() == [5, 2, 1]
}

test "a level appears with its first completed block" {
  expect run_of(List.filled(63, 1.0)).block_counts() == [63, 31, 15, 7, 3, 1]
  expect run_of(List.filled(64, 1.0)).block_counts() == [64, 32, 16, 8, 4, 2, 1]
}

test "a sample that isn't finite is refused, and so is its whole batch" {
  bad = each(F64.nan(), F64.infinity(), -F64.infinity())
  var run = run_of([1.0, 2.0])
  expect run.add(bad) fails NotFinite { .. }
  expect run.add_all([9.0, bad, 9.0]) fails NotFinite { .. }
  expect run.count() == 2 and run.mean() == 1.5
}

expect "{NotFinite { value: F64.nan() }}" == "a sample has to be finite, and NaN isn't"
