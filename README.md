# errorbars
Gives an honest standard error for the mean of a correlated stream, and says when a run is long enough. It can also pool independent runs.

Successive results from a simulation or a benchmark resemble each other, so the usual error bar is far too narrow. This package averages them in pairs, then in pairs of pairs, and looks for the level where the error estimate stops growing. It keeps four numbers for each level, and none of your stream.

## Using it
Add it to your project with `stet add DIR local/errorbars`, where DIR is this folder.

```stet
import local/errorbars { Run }
import random

fn main() {
  var rng = random.new(1), x = 0.0

  // A short run can look calmer than its stream is, so set a minimum that suits your system.
  var run = Run(minimum: 65_536)

  // Some streams never level off, so set a budget too.
  budget = 10_000_000
  while run.count() < budget and not run.meets(:absolute(0.02)) {
    for _ in 0..1000 {
      x = 0.9 * x + rng.normal()  // Your simulation's next result goes here.
      run.add(x)
    }
  }

  estimate = run.estimate()  // This fails if the error hasn't leveled off.
  Console.print("{estimate}, from {estimate.effective_samples.round()} effective samples")
  if run.forecast(:absolute(0.01)) is :needs(more) {
    Console.print("an error of 0.01 would take about {more} more")
  }
}
```

demo/main.stet lets the forecast steer a Metropolis sampler, and draws the error at each level. Build it with `stet build demo/main.stet -o tmp/demo`.

| Call | What it does |
|-|-|
| `Run()`, `Run(minimum: n)` | Start a run. It's `:too_short` until it has its minimum, which stays fixed, and from then on it answers as it would with none. Every run needs 512 samples, so a minimum from 0 to 512 changes nothing. |
| `add(sample)`, `add_all(samples)` | Adds samples, in the order they were produced. A NaN or an infinity fails with `NotFinite`, and nothing is added. |
| `count()`, `mean()` | Give the number of samples and their mean, which is none for an empty run. |
| `estimate()` | Gives the `mean`, `standard_error`, `effective_samples` and the `block_size` it took. It fails with `:too_short`, `:no_variation` or `:still_growing`. |
| `meets(target)` | Says whether the error has leveled off and is within the target. |
| `forecast(target)` | Says how many more samples the target needs, as below. |
| `levels()` | Gives the `block_size`, `blocks` and `standard_error` of each level that has at least 32 blocks. |
| `block_counts()` | Gives the number of completed blocks at every level. |

A target is `:absolute(error)`, or `:relative(fraction)` of the mean's size. It limits one standard error, so for a 95% interval of ±w, ask for w / 1.96. The number has to be positive and finite, or the program panics, so check one from outside with `Tolerance.of(number)`. The same goes for a negative minimum, which `Minimum.of(number)` checks for.

| Forecast | Meaning |
|-|-|
| `:met(estimate)` | The run is long enough. |
| `:needs(more)` | The error has leveled off, and about this many more samples will meet the target. |
| `:unsettled(more)` | It's too short, or hasn't leveled off. Add this many, which may not be enough, and ask again. |
| `:no_variation` | The samples are all the same, so there's nothing to forecast from. |
| `:out_of_reach` | As things stand, it would take more samples than an Int can count, as a relative target does when the mean is 0. |

Adding a sample takes about 10 ns. The other calls look at every level, so ask between batches.

## When the error has leveled off
Only levels with at least 32 blocks are used, and a run needs at least 512 samples, or its minimum if that's more. The plateau is the first three levels in a row for which all of these hold:
- No later level's error, however far up, is above the first one's by more than chance explains (2.5 standard deviations).
- The error doesn't dip and climb again: from the first one on, no level's is more than a third above an earlier one's. An error of at most an eighth of the usual one is too small to count as a climb. Rounding alone can make such an error grow, but so can the start of a slow drift, which a short run then misses.
- The third one's blocks are at least 8 × (g − 1) samples long, where g samples are worth one independent sample.

The standard error is the widest of any level up to the plateau's end. Expect to need some 300 to 500 effective samples.

Leave out warm-up samples, since they count toward the mean. The bar doesn't cover rounding the mean to a float, so subtract a large offset first if the error would be under about 1e-15 of the mean.

## A short run can get a bar that's far too narrow
An honest bar has the true mean within 1.96 errors in 95% of runs. But the package only knows the samples that it has seen. If they happen to be calmer than the stream is, they level off too soon, and `meets` says yes. This is how often the first estimate had the true mean within 1.96 errors, in 1,000 runs of each stream, by the length at which the caller started to ask:

| Stream | From 512 | From 4,096 | From 65,536 |
|-|-:|-:|-:|
| Waits in an M/M/1 queue at 80% load | 88% | 88% | 93% |
| A slow signal (memory 0.99, size 1) under noise of 5 | 59% | 89% | 93% |
| Timings of 100 ± 2, with a pause of 5,000 in one sample of a thousand, at random | 39% | 91% | 95% |

**These aren't worst cases, and no length is safe for every stream.** A rarer pause or a slower signal does as badly in a longer run. A tight target is no protection either: until their first pause, those timings give about 100 ± 0.09 from 512 samples, and their true mean is 105.

So choose a minimum length from what you know of your system, and start the run with it. With `Run(minimum: 65_536)`, following the forecast to a 1% target for those timings ends with the true mean within 1.96 errors in 95% of trials. In the table, 65,536 samples hold about 65 pauses, or 650 times the 100 samples that the slow signal takes to fade. Take most care with skewed data, such as latencies and waits, where a few large values make up much of the mean. With very heavy tails, or drift at every time scale, no minimum is enough.

Bell-shaped streams with one plain correlation (memory 0 to 0.9) do well from the start: 92% to 95% at the first estimate, and 94% to 95% in long runs, where the usual bar managed as little as 37%. A milder signal under noise (memory 0.95, noise 2) gave 89% and 94%.

## A cycle can make the bar far too wide
Whole cycles add nothing to the mean's error, but blocks that hold part of one differ a lot, and the bar is the widest of any level up to the plateau's end. A thousand days of a daily cycle (amplitude 1, noise 1), sampled each minute, get a bar of 0.011, though the real error is 0.00083. The forecast then asks for over a hundred times too many samples, and a pool of such runs does no better.

So if you know the period, add one mean for each whole cycle, in place of its samples. Those 1,000 daily means get a bar of about 0.00085. Each counts as one sample, so it takes at least 512 cycles.

## Pooling independent runs
One run can't show that it's stuck, or that the next launch will differ. So run several chains, or launch the benchmark many times, and give each run to a `Pool`. Don't join them end to end.

```stet
import local/errorbars { Pool, Run }
import random { Rng }

// One launch of your benchmark goes here. Each of these is a little faster or slower throughout.
fn launch(edit rng: Rng) -> Run {
  var run = Run()
  typical = 100.0 + 0.5 * rng.normal()
  for _ in 0..1000 { run.add(typical + rng.normal()) }
  run
}

fn main() {
  var rng = random.new(1), pool = Pool()

  // A few runs can hide a mild disagreement, so set a minimum. Set a budget too.
  minimum = 8
  budget = 1000
  while pool.run_count() < minimum
      or (pool.run_count() < budget and not pool.meets(:absolute(0.05))) {
    pool.add(launch(edit rng))
  }

  estimate = pool.estimate()  // This fails if it hasn't leveled off, or if a few runs disagree.
  Console.print("{estimate}, from {pool.run_count()} runs")
  match pool.forecast(:absolute(0.02)) {
    :needs_runs(runs) => Console.print("an error of 0.02 would take about {runs} more runs")
    :needs(samples) => Console.print("an error of 0.02 would take about {samples} more samples")
    else => {}
  }
}
```

`add(run)` takes a run of any length as it stands, and leaves it unchanged. So after lengthening runs, put them in a new pool. An empty run counts for nothing, but keeps its position. A pool keeps five numbers for each level of its longest run, and none of the runs.

A pool's minimum is the largest of its runs' minimums, leaving out the empty runs, and at least 512. All of its samples count toward that, so a run doesn't have to reach its own first.

| Call | What it does for a pool |
|-|-|
| `run_count()` | Gives the number of runs, leaving out the empty ones. |
| `count()`, `mean()` | Cover every sample, so a longer run weighs more. |
| `block_counts()` | Adds up the runs' completed blocks. No block spans two runs. |
| `levels()` | Shows the error within the runs, judged together. A level is used when its blocks, less one for each run that has any, number at least 31. The test for a plateau is a run's, and goes by that number for what chance explains. Over 32 runs have a second way to pass, as below. |
| `estimate()` | Fails with the first of `:too_short` (fewer samples in all than the pool's minimum), `:no_variation` (no run varies within itself), `:still_growing` and `:disagreeing(extremes)`. The last gives the `position` and `mean` of the `lowest` and `highest` runs, and the earliest on a tie. Positions count from 0. |
| `meets(target)` | Says whether there's an estimate, and its error is within the target. |
| `forecast(target)` | Has a run's cases, which count samples to spread over the existing runs. But if the runs disagree and the target isn't met, it's `:needs_runs(more)`: the rest of 32, or from 32 on, enough to reach runs × (error / allowed error)². |

**With over 32 runs,** chance explains so little that the last of a fading correlation would count as growth. So if such a pool has no plateau by a run's test, its last three levels are one if they meet that test's other two conditions, and the error of each of the last two is above the first one's by no more than any of these:
- What chance would explain in 32 runs, which is √(runs / 32) times what it explains in this pool.
- What chance explains, plus twice the fraction by which the error grew from the level before the first, if there is one. A trend's growth speeds up, so it fails this.
- A third.

So runs of 1,000 samples with memory 0.9 level off in a pool of 640, as they do in one of 40.

**The bar** is the widest of the plateau's error, the usual bar of all the samples, and the error that the scatter of the runs' means implies. For equal lengths, that's the means' standard deviation over the square root of their number. For unequal ones, the scatter that the levels don't explain is taken as an offset in each run, which a longer run doesn't average away (DerSimonian and Laird's estimate). A rare event that lands in a short run isn't an offset, so if the shorter runs vary more within themselves, at every block size, than the pool's samples do, that explains as much of their scatter.

A pattern that cancels in longer blocks, such as a regular pause, explains none of that scatter. So where the error falls from one level to a later one by more than chance explains, only the part that lasts is counted: the rate at which the variance of a block's sum grows between the two. With one run of 50,000 timings and 39 of 1,000 (noise 1, offsets 0.5), the bar averages 0.27, with or without a pause of 250 in every hundredth.

**Runs disagree** if s > e × L × (1.06 + 2.5 × √(0.5 / (runs − 1) + 0.5 / d)), where e is the plateau's error, and d is the blocks of its last level, less one for each run that has any. s² is the sum of each run's length times its mean's squared distance from the pool's, divided by (runs − 1) × count. For equal lengths L is 1, so s has to be about 2.8 times e for 2 runs, and 1.4 times for 31. Under 32 runs are too few to measure their scatter, so such a pool has no estimate. From 32 runs on, it gets its bar.

L is leeway for skewed streams, where one rare event can throw a short run's mean far off. A run's spread is its own variance (0 for one sample), plus its mean's squared distance from the pool's. L² is the average spread, weighing each run by the samples that aren't in it, over the average that weighs each by its length, and at least 1. Of the timings with rare pauses above, one run of 65,536 and 20 of 100 disagree in 0.3% of trials, and 86% get a bar under 2, where the real error is 0.6.

### How honest a pool's bar is
These are 1,000 trials each, with runs of 1,000 bell-shaped samples (memory 0.5, size 1). Only about half of such runs level off alone. Each run is shifted by its own bell-shaped offset, with the deviation shown.

| Runs | Offsets | Get an estimate | Disagree | Estimates with the true mean within 1.96 errors |
|-|-:|-:|-:|-:|
| 4 | 0 | 98% | 0.3% | 97% |
| 20 | 0 | 99% | 0.3% | 95% |
| 100 | 0 | 100% | 0.1% | 95% |
| 8 | 0.5 | 0% | 99% | |
| 40 | 0.5 | 100% | 100% | 94% |
| 40, one of them of 50,000 | 0.5 | 99% | 99% | 100% |
| 4 | 0.1 | 62% | 36% | 82% |
| 39 of 100, and one of 50,000 | 0.03 | 99% | 0.4% | 75% |

- **Pooling doesn't shrink a warm-up bias that the runs share.** It only narrows the bar around the biased mean, so leave out each run's warm-up. A trend that's too faint to show in 32 runs can pass for a fading correlation in any number.
- **A few runs can hide a mild disagreement,** as the 4 runs with offsets of 0.1 show. So can short runs beside a long one, as in the last row. A run that's worth only a few independent samples looks like one rare event, so beside a long one it can be far off and not disagree. It then widens the bar instead.
- **Keep the lengths alike if you can.** If one run has nearly all the samples, the bar depends on how well the others measure its offset. By chance it can then be far too wide: a run of 10 beside one of 50,000, of one steady stream, makes it 32 times too wide, as a root mean square.
- **A pattern has to show that it cancels.** That takes a run that's some 50 cycles long, or shorter ones that each hold several cycles. Otherwise it passes for noise, and can hide offsets that are smaller than it beside a longer run. Equal lengths are safe.
- **The runs still have to outlast the correlation,** since no block spans two. More short runs seldom cure `:still_growing`, but longer ones will. More runs can still bring it on, if they reveal a faint trend that the runs share, or a faint signal that's about as slow as a run is long. If a slow signal doesn't show within the runs, it shows between them, and they disagree although the stream is steady. Short runs can make up a minimum together, so it's no protection against that.
- A single run's limits hold too: rare events that no run has seen, heavy tails, endless drift and the rounding of the mean.

### A frozen run counts as evidence
A chain that never left its start looks just like a pass/fail run with no failures, so a run counts even if it never varies. A pool is `:no_variation` only if none does. Frozen runs pull the mean toward their start and narrow the bar, and nothing warns you unless that makes the runs disagree. One run of 1,024 that alternates 9, 11 gives 10 ± 0.031, and with seven more of nothing but tens, 10 ± 0.0039.

So if your runs ought to vary, check each one before you add it, and find out why it froze:

```stet
fn is_frozen(run: Run) -> Bool {
  run.levels().first() is some(level) and level.standard_error == 0.0
}
```

That works from 32 samples on. The run's own `estimate()` fails with `:no_variation` too, but only once it has 512 samples and its minimum.

## What's proved
The proofs cover the counts, and what's decided from the mean and the errors. That those numbers are right for your samples is only tested: the mean, each level's error, and a pool's scatter, leeway and usual bar. Nor is it proved that a plateau gives the true error, that runs which disagree really differ, or that a forecast comes true. The formulas are in floats, with rounding.

**Counts and memory**
- Each level counts exactly its completed blocks: after n samples, level k has n / 2^k, rounded down.
- Only levels that have a block are kept, so there's one for each binary digit of n. A run has four fields for each level, five for itself, and no others.
- A sample is refused exactly when it isn't finite. The refusal names it, and leaves the run as it was.

**The minimum**
- A run's minimum is the one that it was started with, or 512 if that's more, and adding samples never changes it.
- Before its minimum, a run has no estimate and meets no target.
- From its minimum on, its estimate or reason, its forecasts and the targets that it meets are exactly those that it would have with none. Its count, mean, block counts and levels always are.

**The estimate**
- `levels()` has exactly the levels with 32 blocks or more.
- There's an estimate exactly when the run has its minimum, its first level's error is above 0, and its levels have a plateau as defined above. Otherwise the failure names the first of those that's missing.
- The estimate's error is the widest of any level up to the end of the first plateau, and its `block_size` is that of the plateau's last level.
- That error is at least the first level's, which is the usual bar, and no level in `levels()` has an error more than a third above it.
- When there's an estimate, no level after the plateau's first has an error more than a third above that one's. From there on, the error never climbs by more than a third out of a dip either, unless it stays within an eighth of the usual bar.
- A run's effective samples are the count, divided by the square of how many times wider the bar is than the usual one. They're at least 80, and at most the count.

**Targets and forecasts**
- A target is met exactly when there's an estimate and its error is within the target.
- A run that has leveled off and misses its target is asked to reach a length of count × (error / allowed error)², rounded up. One that's still growing is asked for the same by its widest error so far, or to double if that's more. One that's too short is asked for the rest of its minimum.
- A forecast that asks for more samples asks for at least one.
- A forecast is `:no_variation` exactly when `estimate()` fails for that reason, and `:out_of_reach` exactly when the length that it would ask for doesn't fit in an Int. So for a run of up to 10^12 samples, an absolute target of a thousandth of its estimate's error or more is in reach.

**Pools**
- Adding a run adds its samples to the count, and its completed blocks to each level's. It raises the pool's minimum, which starts at 512, to the run's if that's more. An empty one only takes up a position.
- A pool keeps just the levels that its longest run has. It has five fields for each level, a fixed set for itself, and no others.
- `levels()` has exactly the levels whose blocks, less one for each run that has any, number at least 31.
- There's an estimate exactly when the pool's samples, in all, reach its minimum, its error within the runs is above 0, its levels have a plateau (by a run's test or, with over 32 runs, by the second one), and its runs either don't disagree or number at least 32. Otherwise the failure names the first of those that's missing. No single run has to reach its minimum, or level off.
- When there's an estimate, however many runs there are, no level after the plateau's first has an error more than a third above that one's.
- The bar is the widest of the first plateau's error, the scatter's and the usual bar, and no level in `levels()` has an error more than a third above it.
- A pool's effective samples come from the same formula as a run's, but they can be far fewer than 80.
- In a pool that has a plateau, two or more runs disagree exactly when the formula under "Runs disagree" says so. They never do if their scatter, s, is at most 1.06 times the plateau's error, and always do if it's at least 3 times that error times the leeway, L, which is at least 1.
- A target is met exactly when there's an estimate and its error is within the target. So it's met only after the pool's error has leveled off, and never by under 32 runs that disagree.
- If the runs' disagreement is why there's no estimate, the forecast asks for the rest of 32 runs. If 32 or more disagree and their estimate misses the target, it asks for enough to reach runs × (error / allowed error)², or is `:out_of_reach`. Otherwise it follows a run's rules. It never asks for less than one sample or run.

## What's only tested
- The values of the mean and of each level's error, against a model that keeps every sample. That includes huge, tiny and nearly equal samples, sudden outliers, and a run of 300,001.
- That rounding doesn't build up in the mean. test/odd_start.stet checks it after a billion samples.
- That `add_all` gives the same run as `add`, and that the first level's error is above 0 when the samples vary (NOTES.md has the exception).
- That steady streams reach a plateau, that trends, jumps and random walks don't, that noise which cancels doesn't hide a drift that shows in the levels, and that a forecast is near what it really takes.
- How honest the bars are. test/coverage.stet measures the figures above, on eight streams whose true mean and error are known, and fails if one in the table moves by more than a point. It also fails if following the forecast with a minimum covers under 90%.
- The bytes that a whole run takes. It allocates at most 128 for each level, and test/long_run.stet adds 200 million samples under a limit of 64 KB.
- That a pool of one run gives exactly that run's answers, and that the order of the runs changes only positions and rounding.
- The values of a pool's mean, levels and bar, and whether its runs disagree, against a model that keeps every sample. That includes that equal lengths get no leeway, and which runs it names as lowest and highest.
- How honest a pool's bar is, and that runs of one steady stream disagree in under one pool in a hundred. test/pool_coverage.stet measures both on bell-shaped streams, and fails if a figure in its table moves by more than a point. test/pool_skew.stet measures the disagreement on five skewed streams, with drawn lengths.
- That a pattern which cancels within each run doesn't narrow a pool's bar, on drawn patterns. test/pool_timings.stet measures the bar under regular pauses, and under rare ones.
- That runs which level off in a pool of 40 do in a larger one, if they have one plain correlation, and that many runs which share a trend don't.
- The bytes that a pool takes. test/many_runs.stet pools 5 million runs under a limit of 64 KB.

## What's checked at run time
- A target's number has to be positive and finite, and a minimum can't be negative, as above.
- A run or a pool panics if its count would pass 2^56.
