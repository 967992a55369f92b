// Summarizes the means and lengths of a pool's runs.

import ./ladder { Ladder }
import ./scale { Scale }

// Neumaier's compensated sum, in which rounding doesn't build up.
type Sum { rounded: F64 = 0.0, lost: F64 = 0.0 }

fn Sum.add(edit self, term: F64) {
  sum = @rounded + term
  @lost += if @rounded.abs() >= term.abs() {
    (@rounded - sum) + term
  } else {
    (term - sum) + @rounded
  }

  @rounded = sum
}

fn Sum.halve(edit self, times: Size) {
  @rounded = @rounded.ldexp(-times)
  @lost = @lost.ldexp(-times)
}

fn Sum.value(self) -> F64 { @rounded + @lost }

// The mean of the runs' means, and the sum of their squared distances from it. Each run counts
// once, however long it is.
pub data Unweighted { mean: F64 = 0.0, squares: F64 = 0.0 }

// `runs` includes the one that's being added.
fn Unweighted.add(edit self, run_mean: F64, runs: Int) {
  step = run_mean - @mean
  @mean += step / F64(runs)
  @squares += step * (run_mean - @mean)
}

fn Unweighted.halve(edit self, times: Size) {
  @mean = @mean.ldexp(-times)
  @squares = @squares.ldexp(-2 * times)
}

// Counts the ordered pairs of samples, of which there are count², by whether they share a run.
pub data Pairs { same_run: F64 = 0.0, cross_run: F64 = 0.0 }

fn Pairs.add(edit self, length: F64, count_before: F64) {
  @same_run += length * length
  @cross_run += 2.0 * length * count_before
}

// Each mean is measured from the pool's first sample without being rounded to a float of its own,
// which keeps the digits of a small scatter around a large value.
pub type Between {
  pub readonly runs: Size = 0,
  pub readonly count: Size = 0,
  pub readonly scale: Scale = Scale(0.0),
  pub readonly pairs: Pairs = Pairs {},
  // Each run's squared distance from the pool's mean, times its length, summed.
  pub readonly squares: F64 = 0.0,
  pub readonly unweighted: Unweighted = Unweighted {},
  total: Sum = Sum {},
}

pub fn Between.new() -> Between { Between {} }

pub fn Between.add(edit self, ladder: Ladder, scale: Scale) {
  require ladder.count > 0

  if @runs == 0 { @scale = scale }
  @halve(@scale.widen_to(scale))
  length = F64(ladder.count)
  before = F64(@count)
  total = length * @scale.offset_of(scale.origin) + @scale.convert(ladder.total(), scale)
  if @runs > 0 {
    distance = total / length - @scaled_mean()
    @squares += distance * distance * (length * before / (length + before))
  }

  @total.add(total)
  @unweighted.add(total / length, @runs + 1)
  @pairs.add(length, before)
  @runs += 1
  @count = Size.of(@count + ladder.count) else panic("a pool's count can't pass 2^56")
}

fn Between.halve(edit self, times: Size) {
  if times == 0 { return }
  @total.halve(times)
  @squares = @squares.ldexp(-2 * times)
  @unweighted.halve(times)
}

pub fn Between.scaled_mean(self) -> F64 { @total.value() / F64(@count) }

pub fn Between.mean(self) -> F64? {
  if @count == 0 { none } else { @scale.value_at(@scaled_mean()) }
}

// Returns the error that the mean would have if all the samples were independent, given the sum of
// their squared distances from their own runs' means.
pub fn Between.usual_error(self, squares_within: F64, scale: Scale) -> F64 {
  squares = @scale.convert_squares(squares_within, scale) + @squares
  @scale.distance((squares / F64(@count - 1) / F64(@count)).sqrt())
}

// Returns the variance of the runs' means around the pool's, weighing each by its length.
pub fn Between.variance(self) -> F64 { @squares / F64(@count) }

// Returns README.md's scatter, s. It's the error that the runs' means imply if they have no
// offsets. For equal lengths, that's their standard deviation over the square root of their number.
pub fn Between.scatter(self) -> F64 {
  require @runs >= 2

  @scale.distance((@squares / F64(@runs - 1) / F64(@count)).sqrt())
}

// It holds nothing but its scale and nine numbers, however many runs there are.
pub proof fn holds_nine_numbers(between: Between) {
  claim identical(between, Between {
    runs: between.runs,
    count: between.count,
    scale: between.scale,
    pairs: Pairs { same_run: between.pairs.same_run, cross_run: between.pairs.cross_run },
    total: Sum { rounded: between.total.rounded, lost: between.total.lost },
    squares: between.squares,
    unweighted: Unweighted { mean: between.unweighted.mean, squares: between.unweighted.squares },
  })
}
