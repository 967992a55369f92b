// Precision targets, and the number of samples that it takes to reach one.

pub type Tolerance = F64 where it > 0.0 and it.is_finite()

// The largest standard error that's good enough, in the samples' units or as a fraction of the
// mean.
pub type Target = absolute(Tolerance) | relative(Tolerance)

pub fn Target.allowed_error(self, mean: F64) -> F64 {
  match self {
    :absolute(error) => error
    :relative(fraction) => fraction * mean.abs()
  }
}

// Returns how many more samples would shrink the error to the allowed one, and at least `fewest`.
// Returns none if that's too many for an Int.
pub fn more_samples(count: Size, error: F64, allowed: F64, fewest: Size) -> Int? {
  claim if result is some(more) { more >= fewest }

  // An error falls with the square root of the count.
  ratio = error / allowed
  total = try (F64(count) * ratio * ratio).ceil().to_int(low: 0)
  max(total - count, fewest)
}
