// Summarizes the means of a pool's runs, and works out the error that their scatter implies.

import ./ladder { Ladder }
import ./plateau { Plateau }
import ./scale { Scale }
import ./within { Shares }

// Each mean is measured from the pool's first sample without being rounded to a float of its own,
// which keeps the digits of a small scatter around a large value.
pub type Between {
  pub readonly runs: Size = 0,
  pub readonly count: Size = 0,
  scale: Scale = Scale(0.0),
  total: F64 = 0.0,
  lost: F64 = 0.0,     // What rounding has left out of the total, so that it doesn't build up.
  squares: F64 = 0.0,  // Each run's squared distance from the mean, times its length, summed.
  // These count the ordered pairs of samples, of which there are count².
  same_run_pairs: F64 = 0.0,
  cross_run_pairs: F64 = 0.0,
  // In these, each run counts once, however long it is.
  plain_mean: F64 = 0.0,
  plain_squares: F64 = 0.0,  // The sum of the means' squared distances from `plain_mean`.
  variances: F64 = 0.0,      // The sum of each run's own variance, which is 0 for one sample.
  // The same sum, with each variance times its run's length.
  variances_by_length: F64 = 0.0,
  least_variances: F64 = 0.0,  // The sum of each run's least variance at any level.
}

pub fn Between.new() -> Between { Between {} }

pub fn Between.add(edit self, ladder: Ladder, scale: Scale) {
  require ladder.count > 0

  if @runs == 0 { @scale = scale }
  @halve(@scale.widen_to(scale))
  length = F64(ladder.count)
  before = F64(@count)
  total = length * @scale.offset_of(scale.origin) + @scale.convert(ladder.total(), scale)
  if @runs > 0 {
    distance = total / length - @mean_offset()
    @squares += distance * distance * (length * before / (length + before))
  }

  step = total / length - @plain_mean
  @plain_mean += step / F64(@runs + 1)
  @plain_squares += step * (total / length - @plain_mean)
  if ladder.count > 1 {
    variance = @scale.convert_squares(ladder.tallies[0].squares, scale) / (length - 1.0)
    @variances += variance
    @variances_by_length += length * variance
    @least_variances += @scale.convert_squares(ladder.least_variance(), scale)
  }

  @add_to_total(total)
  @same_run_pairs += length * length
  @cross_run_pairs += 2.0 * length * before
  @runs += 1
  @count = Size.of(@count + ladder.count) else panic("a pool's count can't pass 2^56")
}

fn Between.halve(edit self, times: Size) {
  @total = @total.ldexp(-times)
  @lost = @lost.ldexp(-times)
  @squares = @squares.ldexp(-2 * times)
  @plain_mean = @plain_mean.ldexp(-times)
  @plain_squares = @plain_squares.ldexp(-2 * times)
  @variances = @variances.ldexp(-2 * times)
  @variances_by_length = @variances_by_length.ldexp(-2 * times)
  @least_variances = @least_variances.ldexp(-2 * times)
}

// This is Neumaier's compensated sum.
fn Between.add_to_total(edit self, term: F64) {
  sum = @total + term
  @lost += if @total.abs() >= term.abs() { (@total - sum) + term } else { (term - sum) + @total }
  @total = sum
}

fn Between.mean_offset(self) -> F64 { (@total + @lost) / F64(@count) }

pub fn Between.mean(self) -> F64? {
  if @count == 0 { none } else { @scale.value_at(@mean_offset()) }
}

// Returns the error that the mean would have if all the samples were independent, given the sum of
// their squared distances from their own runs' means.
pub fn Between.usual_error(self, squares_within: F64, scale: Scale) -> F64 {
  squares = @scale.convert_squares(squares_within, scale) + @squares
  @scale.distance((squares / F64(@count - 1) / F64(@count)).sqrt())
}

// Returns the error of the mean, going by the scatter of the runs' means. What the error within the
// runs doesn't explain is taken as an offset that each run has, however long it is. So it's only
// averaged over the runs, and a run that outweighs the others keeps most of its own. This is
// DerSimonian and Laird's estimate.
pub fn Between.scatter_error(self, error_within: F64, shares: Shares) -> F64 {
  if @runs < 2 { return 0.0 }
  within = @scale.units(error_within).powi(2)
  explained = (shares.total - shares.mean_by_length) * within
    + shares.uncanceled * @excess_variance() / F64(@count)
  unexplained = @squares / F64(@count) - explained
  variance = shares.mean_by_length * within + unexplained * (@same_run_pairs / @cross_run_pairs)
  if variance > 0.0 { @scale.distance(variance.sqrt()) } else { 0.0 }
}

// Returns how much more the shorter runs vary within themselves, at every level, than the pool's
// samples do. A rare event that lands in one adds as much to this as to `squares`, so it isn't
// taken for an offset.
fn Between.excess_variance(self) -> F64 {
  max(@least_variances - F64(@runs) * @variances_by_length / F64(@count), 0.0)
}

// Returns the error that the scatter of the runs' means implies, if they're all of one steady
// stream. For equal lengths, it's their standard deviation over the square root of their number.
pub fn Between.steady_error(self) -> F64 {
  require @runs >= 2

  @scale.distance((@squares / F64(@runs - 1) / F64(@count)).sqrt())
}

// Returns how many times farther the runs' means may scatter, because the shorter runs' samples lie
// farther from the pool's mean than the others do. In a skewed stream, a rare event can land in a
// short run, and throw its mean far off. An offset moves all of a run's samples, so it moves the
// mean by much more than this allows. For equal lengths, it's 1.
pub fn Between.leeway(self) -> F64 {
  claim result >= 1.0

  runs = F64(@runs)
  spreads = @variances + @plain_squares + runs * (@plain_mean - @mean_offset()).powi(2)
  pool_spread = (@variances_by_length + @squares) / F64(@count)
  ratio = (spreads / pool_spread - 1.0) / (runs - 1.0)
  if ratio > 1.0 { ratio.sqrt() } else { 1.0 }
}

// Returns true if the runs' means scatter more than the plateau's error explains. That error can be
// 6% too narrow, and both errors are uncertain, so 2.5 standard deviations are allowed on top.
pub fn Between.disagrees_with(self, plateau: Plateau) -> Bool {
  // Scatter that the plateau's error covers is never called disagreement, and three times it always
  // is, once the leeway is allowed for.
  claim if result { @runs >= 2 and @steady_error() / plateau.error() > 1.06 }

  claim if @runs >= 2 and @steady_error() / plateau.error() / @leeway() >= 3.0 { result }

  if @runs < 2 { return false }
  deviation = (0.5 / F64(@runs - 1) + 0.5 / F64(plateau.last_level().freedom)).sqrt()
  @steady_error() / plateau.error() / @leeway() > 1.06 + 2.5 * deviation
}

// It holds nothing but its scale and twelve numbers, however many runs there are.
pub proof fn holds_twelve_numbers(between: Between) {
  claim identical(between, Between {
    runs: between.runs,
    count: between.count,
    scale: between.scale,
    total: between.total,
    lost: between.lost,
    squares: between.squares,
    same_run_pairs: between.same_run_pairs,
    cross_run_pairs: between.cross_run_pairs,
    plain_mean: between.plain_mean,
    plain_squares: between.plain_squares,
    variances: between.variances,
    variances_by_length: between.variances_by_length,
    least_variances: between.least_variances,
  })
}
