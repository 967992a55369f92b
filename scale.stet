// Converts samples to small numbers near zero, which are safe to sum and square.
//
// Measuring from the first sample keeps the digits of a small spread around a large value. A unit
// that follows the largest sample keeps squares from overflowing, and from rounding to zero, which
// would look like a perfect result. The unit is a power of two, so that changing it is exact.

// The unit starts out as small as it can while its inverse is still finite.
type Exponent = Int where -1023 <= it <= 1100

// The unit is 2^exponent.
pub type Scale { pub readonly origin: F64, exponent: Exponent, inverse_unit: F64 }

pub fn Scale.new(origin: F64) -> Scale {
  Scale { origin, exponent: -1023, inverse_unit: 1.0.ldexp(1023) }
}

pub fn Scale.covers(self, sample: F64) -> Bool { (sample * @inverse_unit).abs() < 1.0 }

// Makes the unit larger than the sample, and returns how many times it was doubled.
pub fn Scale.widen(edit self, sample: F64) -> Size { @raise_to(max(sample.frexp().1, @exponent)) }

// Makes the unit at least as large as the other's, and returns how many times it was doubled.
pub fn Scale.widen_to(edit self, other: Scale) -> Size { @raise_to(max(other.exponent, @exponent)) }

fn Scale.raise_to(edit self, exponent: Exponent) -> Size {
  require exponent >= @exponent

  @inverse_unit = 1.0.ldexp(-exponent)
  exponent - replace(edit @exponent, exponent)
}

// Converts a distance from the other's unit to this one.
pub fn Scale.convert(self, units: F64, other: Scale) -> F64 {
  units.ldexp(other.exponent - @exponent)
}

pub fn Scale.convert_squares(self, squares: F64, other: Scale) -> F64 {
  squares.ldexp(2 * (other.exponent - @exponent))
}

// Each is converted before the subtraction, which could overflow otherwise.
pub fn Scale.offset_of(self, sample: F64) -> F64 {
  sample * @inverse_unit - @origin * @inverse_unit
}

pub fn Scale.value_at(self, offset: F64) -> F64 { @distance(@origin * @inverse_unit + offset) }

pub fn Scale.distance(self, units: F64) -> F64 { units.ldexp(@exponent) }

pub fn Scale.units(self, distance: F64) -> F64 { distance * @inverse_unit }

// A scale holds nothing but three numbers.
pub proof fn holds_three_numbers(scale: Scale) {
  claim identical(scale, Scale {
    origin: scale.origin,
    exponent: scale.exponent,
    inverse_unit: scale.inverse_unit,
  })
}
