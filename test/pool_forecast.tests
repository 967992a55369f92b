// When a pool meets a target, and what it asks for until then.
import errorbars { Pool, Run, Target }
import ./support/helpers { extremes, pool_of, run_of }
import ./support/pools { low_empty_high_low, lows_and_highs, ramps }
import ./support/streams { alternating, correlated }

test "a pool that's too short asks for the rest of 512 samples" {
  expect Pool().forecast(:absolute(1.0)) == :unsettled(512)
  pool = pool_of([[1.0, 2.0, 3.0], [], [10.0, 20.0, 30.0, 40.0, 50.0]])
  expect pool.estimate() fails :too_short
  expect pool.forecast(:absolute(1.0)) == :unsettled(504)
}

test "runs that agree are asked for samples" {
  pool = pool_of(lows_and_highs(2, 0))
  expect pool.meets(:absolute(0.03)) and pool.meets(:relative(0.003))
  expect pool.forecast(:absolute(0.01)) == :needs(7962)
  expect pool_of(lows_and_highs(32, 0)).forecast(:absolute(0.001)) is :needs(_)
}

test "runs that don't disagree are asked for samples, even if their scatter sets the bar" {
  pool = pool_of([alternating(10.0), alternating(10.125)])
  expect pool.estimate().standard_error == 0.0625
  expect pool.forecast(:absolute(0.03)) == :needs(6841)
}

test "copies of one run pass for independent runs" {
  (copies, error, is_met) = each((1, 0.03127, false), (40, 0.00494, true))
  pool = pool_of(List.filled(copies, alternating(10.0)))
  estimate = pool.estimate()
  expect estimate.mean == 10.0 and estimate.standard_error.is_near(error, 0.000005)
  expect pool.meets(:absolute(0.005)) == is_met
}

test "a small pool that disagrees meets no target, and asks for the rest of 32 runs" {
  goal = Target.absolute(each(1000.0, F64.max_value(), 1e-300))
  expect not pool_of(low_empty_high_low()).meets(goal)
  expect pool_of(low_empty_high_low()).forecast(goal) == :needs_runs(29)
  expect pool_of(lows_and_highs(16, 15)).forecast(goal) == :needs_runs(1)
}

test "32 runs that disagree can meet a target, and otherwise ask for more runs" {
  pool = pool_of(lows_and_highs(16, 16))
  estimate = pool.estimate()
  expect pool.meets(:absolute(1.0))
  expect pool.forecast(:absolute(0.5)) == :needs_runs(72)
  expect pool.forecast(:absolute(estimate.standard_error)) == :met(estimate)
  expect pool.forecast(:absolute(estimate.standard_error.nextafter(0.0))) == :needs_runs(1)
  expect pool.forecast(:absolute(1e-300)) == :out_of_reach
}

test "runs of a single sample count toward the 32" {
  single: List<F64> = [15.0]
  var pool = pool_of(lows_and_highs(1, 1) + List.filled(29, single))
  expect pool.estimate() fails :disagreeing(named) and named == extremes((0, 10.0), (1, 20.0))
  expect pool.forecast(:absolute(1.0)) == :needs_runs(1)
  pool.add(run_of(single))
  estimate = pool.estimate()
  expect estimate.mean == 15.0 and estimate.standard_error.is_near(4.8235, 0.00005)
  expect pool.forecast(:absolute(1.0)) == :needs_runs(713)
}

test "adding the runs that the forecast asks for keeps the estimate" {
  offsets = correlated(0, 1000, 0.0)
  runs = List.filled_by(1000, i => correlated(i + 1, 1000, 0.9).map(x => x + 0.5 * offsets[i]))
  :needs_runs(more) = pool_of(runs[..40]).forecast(:absolute(0.02)) else panic("they disagree")
  expect pool_of(runs[..40 + more]).estimate().standard_error.is_near(0.02, 0.004)
}

test "a pool meets no target before its error levels off" {
  growing = pool_of(ramps())
  expect not growing.meets(:absolute(F64.max_value()))
  expect growing.forecast(:absolute(1000.0)) == :unsettled(40_960)
  widest = growing.levels()[9].standard_error
  expect growing.forecast(:absolute(widest / 2.0)) == :unsettled(3 * 40_960)
  constants = pool_of([List.filled(600, 5.0), List.filled(600, 7.0)])
  expect constants.forecast(:absolute(1000.0)) == :no_variation
}

test "a pool that varies but has no levels is asked to double" {
  var pool = pool_of(List.filled_by(600, i => List.filled(1, F64(i))))
  pool.add(run_of([1.0, 2.0]))
  expect pool.levels().is_empty() and pool.estimate() fails :still_growing
  expect pool.forecast(:absolute(0.001)) == :unsettled(602)
}

test "a pool needs the largest of its runs' minimums, from all of their samples together" {
  minimums = each([3000, 2500], [2500, 3000], [0, 3000], [3000, 0])
  var pool = Pool()
  for minimum in minimums { pool.add(run_of(alternating(10.0), minimum)) }
  expect pool.estimate() fails :too_short
  expect not pool.meets(:absolute(1000.0)) and pool.forecast(:absolute(1000.0)) == :unsettled(952)
  pool.add(run_of(alternating(10.0, 951)))
  expect pool.forecast(:absolute(1000.0)) == :unsettled(1)
  pool.add(run_of([11.0]))
  expect pool.estimate()
    == pool_of(lows_and_highs(2, 0) + [alternating(10.0, 951), [11.0]]).estimate()
}

test "a run with a larger minimum makes a pool too short again, unless it's empty" {
  var pool = pool_of(lows_and_highs(2, 0))
  pool.add(Run(minimum: 5000))
  expect pool.meets(:absolute(0.03))
  pool.add(run_of(alternating(20.0), minimum: 5000))
  expect pool.forecast(:absolute(0.03)) == :unsettled(1928)
}
