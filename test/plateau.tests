import ../plateau { MeasuredLevel, find_plateau }
import ./support/levels { levels_of }

fn plateau_error(errors: [F64]) -> F64? { find_plateau(levels_of(errors), runs: 1)?.error() }

test "a plateau takes three levels" {
  expect plateau_error([]) is none and plateau_error([1.0, 1.0]) is none
  expect plateau_error([1.0, 1.0, 1.0]) == 1.0
  expect plateau_error([1.0, 1.0, 1.0, 1.0, 1.0, 1.0, 1.5, 1.5]) is none
  expect plateau_error([1.0, 1.0, 1.0, 1.0, 1.0, 1.5, 1.5, 1.5]) == 1.5
}

test "growth that resumes cancels an earlier plateau" {
  expect plateau_error([1.0, 1.0, 1.0, 1.0, 1.0, 1.0, 1.4]) is none
}

test "growth out of a dip counts, until it levels off too" {
  expect plateau_error([1.0, 0.25, 0.35, 0.5, 0.7]) is none
  expect plateau_error([1.0, 0.25, 0.35, 0.5, 0.5, 0.5]) == 1.0
  expect plateau_error([1.0, 0.5, 0.5, 0.6, 0.66]) == 1.0
  expect plateau_error([1.0, 0.5, 0.5, 0.6, 0.67]) is none
}

test "growth doesn't count while it's within an eighth of the usual error" {
  expect plateau_error([1.0, 0.0, 0.01, 0.05, 0.125]) == 1.0
  expect plateau_error([1.0, 0.0, 0.01, 0.05, 0.126]) is none
}

test "a level may be above the plateau by as much as chance explains" {
  // From 128 blocks to 32, that's 27.6%.
  expect plateau_error([1.0, 1.0, 1.0, 1.0, 1.27]) == 1.0
  expect plateau_error([1.0, 1.0, 1.0, 1.0, 1.31]) is none
  expect plateau_error([1.0, 1.1, 1.1, 1.1, 1.1 * 1.27]) == 1.1
}

test "the error is the widest up to the plateau's end" {
  expect plateau_error([1.0, 1.05, 1.02, 1.1, 1.1]) == 1.05
  expect plateau_error([1.0, 0.5, 0.25, 0.0, 0.0]) == 1.0
}

test "flat levels don't count until their blocks outlast the correlation" {
  // Four samples are worth one here, so blocks have to be at least 24 long.
  expect plateau_error([1.0, 1.4, 2.0, 2.0, 2.0]) is none
  expect plateau_error([1.0, 1.4, 2.0, 2.0, 2.0, 2.0]) == 2.0
}

// Returns the levels that this many runs are expected to have, if the top level has 3 blocks in
// each. `variance` gives the variance of a block's mean times its size.
fn pooled_levels(runs: Size, top: Size, variance: fn(F64) -> F64) -> List<MeasuredLevel> {
  List.filled_by(top + 1, k => {
    freedom = runs * ((3 << (top - k)) - 1)
    MeasuredLevel { block_size: 1 << k, freedom, standard_error: variance(F64(1 << k)).sqrt() }
  })
}

fn correlated_variance(memory: F64, size: F64) -> F64 {
  (1.0 + memory) / (1.0 - memory)
    - 2.0 * memory * (1.0 - memory.pow(size)) / (size * (1.0 - memory).powi(2))
}

type Top = Int where 2 <= it <= 12

test "runs that level off in a pool of 40 do in any larger one" (memory: u8, top: Top, more: u32) {
  variance = correlated_variance(F64(memory) / 256.0, _)
  if find_plateau(pooled_levels(40, top, variance), 40) is none { return }
  runs = 40 + Int(more)
  expect find_plateau(pooled_levels(runs, top, variance), runs) is not none
}

// Says whether a pool levels off, if its errors are 1 at first, and these at its last four levels.
fn levels_off(runs: Size, last: [F64]) -> Bool {
  errors = List.filled(6, 1.0) + copy last
  levels = pooled_levels(runs, 9, size => errors[size.frexp().1 - 1].powi(2))
  find_plateau(levels, runs) is not none
}

test "many runs may grow by as much as chance would explain in 32" {
  // That's 10% for the middle level, and 20% for the last.
  runs = each(33, 1000, 1_000_000)
  expect levels_off(runs, [1.0, 1.5, 1.6, 1.5 * 1.199])
  expect not levels_off(runs, [1.0, 1.5, 1.6, 1.5 * 1.201])
}

test "many runs may not grow faster than they did" {
  expect levels_off(1_000_000, [1.0, 1.03, 1.06, 1.09])
  expect not levels_off(1_000_000, [1.0, 1.03, 1.06, 1.1])
}

test "however many runs there are, no level may be over a third above the plateau's first" {
  // Only one run is long enough for these levels, so chance would explain anything in 32.
  for (last, is_plateau) in [(1.32, true), (1.34, false)] {
    levels = levels_of([1.0, 1.0, 1.0, 1.0, 1.0, 1.5, 1.8, 1.5 * last])
    expect (find_plateau(levels, 1_000_000) is not none) == is_plateau
    expect find_plateau(levels, 32) is none
  }
}
