// The samples of several runs, for the tests of pools.
import ./streams { alternating, correlated }

pub fn lows_and_highs(lows: Size, highs: Size) -> List<List<F64>> {
  List.filled(lows, alternating(10.0)) + List.filled(highs, alternating(20.0))
}

pub fn low_empty_high_low() -> List<List<F64>> {
  [alternating(10.0), [], alternating(20.0), alternating(10.0)]
}

pub fn ramps() -> List<List<F64>> { List.filled(40, List.filled_by(1024, i => F64(i))) }

// Each run of a bell-shaped stream is shifted by its own offset, which has this deviation.
pub fn shifted_runs(seed: Int, lengths: [Int], deviation: F64) -> List<List<F64>> {
  offsets = correlated(seed, lengths.size, 0.0)
  List.filled_by(lengths.size, i => {
    correlated(seed + 1 + i, lengths[i], 0.5).map(sample => sample + deviation * offsets[i])
  })
}

pub type Length = Int where 0 <= it <= 700
pub type Lengths = List<Length> where it.size <= 40
pub type Doublings = Int where -20 <= it <= 20
pub data Shape { length: Length, center: i8, size: Doublings }
pub type Shapes = List<Shape> where it.size <= 40

pub fn shaped_runs(seed: Int, shapes: [Shape]) -> List<List<F64>> {
  List.filled_by(shapes.size, i => {
    Shape { length, center, size } = shapes[i]
    correlated(seed + i, length, 0.5).map(sample => (F64(center) + sample).ldexp(size))
  })
}
