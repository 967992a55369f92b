import ../offsets { lasting_errors }
import ../plateau { Plateau }
import ./support/levels { levels_of }

fn lasting(errors: [F64], end: Size) -> List<F64> {
  lasting_errors(Plateau { levels: levels_of(errors), end })
}

test "an error lasts unless it falls by more than chance explains" {
  expect lasting([1.0, 1.2, 1.1, 1.1, 0.9], end: 2) == [1.0, 1.2, 1.2]
  expect lasting([1.0, 0.0, 0.0, 0.0, 0.0], end: 2) == [0.0, 0.0, 0.0]
}

test "what's left of a pattern in the longest blocks doesn't last" {
  // Each variance is 1, plus a part that halves at each level.
  errors = [17.0, 9.0, 5.0, 3.0, 2.0].map(variance => variance.sqrt())
  expect lasting(errors, end: 2).all(error => error.is_near(1.0, 1e-9))
}

test "a dip lowers the error only of runs that are no longer than its blocks" {
  expect lasting([1.0, 0.5, 0.8, 1.0, 1.0, 1.0], end: 5)[3..] == [1.0, 1.0, 1.0]
  expect lasting([1.0, 0.5, 0.8, 1.0, 1.0, 1.0], end: 5)[..2] == [0.0, 0.0]
}
