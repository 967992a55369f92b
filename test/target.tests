import ../target { Tolerance, more_needed }

test more_needed {
  1000, 2.0, 1.0, 1     => 3000
  1000, 1.0001, 1.0, 1  => 1
  1000, 1e300, 1e299, 1 => 99_000
  1000, 0.5, 1.0, 1000  => 1000
  1000, 1.0, 1e-8, 1    => none
  1000, 1.0, 0.0, 1     => none
}

test "a tolerance is positive and finite" {
  expect Tolerance.of(each(0.0, -1.0, F64.nan(), F64.infinity())) is none
}
