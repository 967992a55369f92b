// Precision targets, and the number of samples or runs that it takes to reach one.

pub type Tolerance = F64 where it > 0.0 and it.is_finite()

// The largest standard error that's good enough, in the samples' units or as a fraction of the
// mean.
pub type Target = absolute(Tolerance) | relative(Tolerance)

pub fn Target.allowed_error(self, mean: F64) -> F64 {
  match self {
    :absolute(error) => error
    :relative(fraction) => fraction * mean.abs()
  }
}

// The first float that's too large for an Int, which is 2^63. Only claims use it.
pub const int_limit = 9_223_372_036_854_775_808.0

// Returns how much a count of samples or runs has to grow to shrink the error to the allowed one,
// and at least `fewest`. Returns none if that's too many for an Int.
pub fn more_needed(count: Size, error: F64, allowed: F64, fewest: Size) -> Int? {
  spec length = F64(count) * (error / allowed) * (error / allowed)

  claim (result is not none) == (length < int_limit)
  claim if result is some(more) {
    more >= fewest and more == max(Int(length.ceil()) - count, fewest)
  }

  // An error falls with the square root of the count.
  ratio = error / allowed
  total = try (F64(count) * ratio * ratio).ceil().to_int(low: 0)
  max(total - count, fewest)
}
