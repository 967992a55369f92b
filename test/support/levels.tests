// Made-up levels, for the tests of the private modules.
import ../../plateau { MeasuredLevel }

// Returns levels with these errors, of which the last has 32 blocks.
pub fn levels_of(errors: [F64]) -> List<MeasuredLevel> {
  List.filled_by(errors.size, k => {
    blocks = 32 << (errors.size - 1 - k)
    MeasuredLevel { block_size: 1 << k, freedom: blocks - 1, standard_error: errors[k] }
  })
}
