// Lists of samples, for the tests.
import random

pub fn samples_of(source: Source, seed: Int, count: Size) -> List<F64> {
  var rng = random.new(seed)
  var stream = Stream(source, edit rng)
  List.filled_by(count, _ => stream.next(edit rng))
}

// Returns samples with mean 0 and variance 1, each of which keeps the fraction `memory` of the one
// before. It takes (1 + memory) / (1 - memory) of them to be worth one independent sample.
pub fn correlated(seed: Int, count: Size, memory: F64) -> List<F64> {
  samples_of(:bell(memory), seed, count)
}

// Returns samples that are 1 below the center and 1 above it in turn, starting low.
pub fn alternating(center: F64, count: Size = 1024) -> List<F64> {
  List.filled_by(count, i => if i % 2 == 0 { center - 1.0 } else { center + 1.0 })
}
