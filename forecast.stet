// Forecasts what a run or a pool needs to meet a target.

part of errorbars

// How far a run is from a target.
pub type Forecast =
  | met(Estimate)
  | needs(Int)  // The error has leveled off, and about this many more samples will meet the target.
  | unsettled(Int)  // It hasn't leveled off. Add this many, which may not be enough, and ask again.
  | no_variation  // The samples are all the same, so there's nothing to forecast from.
  | out_of_reach  // As things stand, it would take more samples than an Int can count.

// How far a pool is from a target. Samples are to be spread over the runs that it already has.
pub type PoolForecast =
  | met(Estimate)
  | needs(Int)  // The error has leveled off, and about this many more samples will meet the target.
  | needs_runs(Int)  // The runs disagree, which longer ones won't cure. Add this many more runs.
  | unsettled(Int)  // It hasn't leveled off. Add this many samples, and ask again.
  | no_variation  // No run varies within itself, so there's nothing to forecast from.
  | out_of_reach  // As things stand, it would take more samples or runs than an Int can count.

fn Forecast.for_pool(self) -> PoolForecast {
  match self {
    :met(estimate) => :met(estimate)
    :needs(more) => :needs(more)
    :unsettled(more) => :unsettled(more)
    :no_variation => :no_variation
    :out_of_reach => :out_of_reach
  }
}

// `so_far` counts either samples or runs, and the forecast asks for more of the same.
fn forecast_from_estimate(goal: Target, so_far: Size, estimate: Estimate) -> Forecast {
  allowed = goal.allowed_error(estimate.mean)
  if estimate.standard_error <= allowed { return :met(estimate) }
  more = more_needed(so_far, estimate.standard_error, allowed, fewest: 1)
  :needs(more else return :out_of_reach)
}

// Asks for at least as many samples again. The true error is probably wider than any so far, and it
// takes twice the samples to be sure of another level.
fn forecast_while_growing(
  goal: Target,
  count: Size,
  mean: F64?,
  levels: [MeasuredLevel],
) -> Forecast {
  allowed = goal.allowed_error(mean else panic("samples that vary have a mean"))
  more = more_needed(count, widest_error(levels), allowed, fewest: count)
  :unsettled(more else return :out_of_reach)
}
