// Streams for the tests, whose true errors are known.
import random

// Returns samples with mean 0 and variance 1, each of which keeps the fraction `memory` of the one
// before. It takes (1 + memory) / (1 - memory) of them to be worth one independent sample.
pub fn correlated(seed: Int, count: Size, memory: F64) -> List<F64> {
  var rng = random.new(seed), samples = List<F64>()
  var sample = rng.normal()
  for _ in 0..count {
    sample = memory * sample + (1.0 - memory * memory).sqrt() * rng.normal()
    samples.push(sample)
  }

  samples
}

// Returns samples that are 1 below the center and 1 above it in turn, starting low.
pub fn alternating(center: F64, count: Size = 1024) -> List<F64> {
  List.filled_by(count, i => if i % 2 == 0 { center - 1.0 } else { center + 1.0 })
}
