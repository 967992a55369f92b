# errorbars
This package gives an honest standard error for the mean of a correlated stream, and says when a run is long enough. It can also pool independent runs.

Successive results from a simulation or a benchmark resemble each other, so the *usual bar*, which takes them as independent, is far too narrow. This package averages them in blocks of 1, 2, 4 and so on, and estimates the error at each of those *levels*. It gives you a bar only once that error has leveled off on a *plateau*. It keeps a few numbers for each level, and none of your stream.

Add it to your project with `stet add DIR local/errorbars`, where DIR is this folder. Read [Limits](#limits) before you rely on a bar.

## Using a run
Add your samples to a `Run` in the order that they were produced, until it meets your target. Leave out warm-up samples, which would bias the mean.

```stet
import local/errorbars { Run }
import random

fn main() {
  var rng = random.new(1), x = 0.0

  // A short run can look calmer than its stream is, so set a minimum that suits your system.
  var run = Run(minimum: 65_536)

  // Some streams never level off, so set a budget too.
  budget = 10_000_000
  while run.count() < budget and not run.meets(:absolute(0.02)) {
    for _ in 0..1000 {
      x = 0.9 * x + rng.normal()  // Your simulation's next result goes here.
      run.add(x)
    }
  }

  estimate = run.estimate()  // This fails if the error hasn't leveled off.
  Console.print("{estimate}, from {estimate.effective_samples.round()} effective samples")
  if run.forecast(:absolute(0.01)) is :needs(more) {
    Console.print("an error of 0.01 would take about {more} more")
  }
}
```

It prints:

```text
0.01289278756297324 ± 0.019839216202773343, from 13341 effective samples
an error of 0.01 would take about 692884 more
```

The *effective samples* are how many independent ones would give the same error. Expect to need some 300 to 500 before a run levels off.

| Call | What it does |
|-|-|
| `Run()`, `Run(minimum: n)` | These start a run, which has no estimate before its minimum. Every run needs 512 samples, so a minimum from 0 to 512 changes nothing. |
| `add(sample)`, `add_all(samples)` | These add samples. A NaN or an infinity fails with `NotFinite`, and nothing is added. |
| `count()`, `mean()` | These give the number of samples and their mean, which is none for an empty run. |
| `estimate()` | It gives the `mean`, `standard_error`, `effective_samples` and the `block_size` it took. It fails with `:too_short`, `:no_variation` or `:still_growing`. |
| `meets(target)` | It says whether there's an estimate whose error is within the target. |
| `forecast(target)` | It says how many more samples the target needs, as below. |
| `levels()` | It gives the `block_size`, `blocks` and `standard_error` of each level that has enough blocks to be used. |
| `block_counts()` | It gives the number of completed blocks at every level. |

A target is `:absolute(error)`, or `:relative(fraction)` of the mean's size. It limits one standard error, so for a 95% interval of ±w, ask for w / 1.96. The number has to be positive and finite, or the program panics, so check one from outside with `Tolerance.of(number)`. The same goes for a negative minimum, which `Minimum.of(number)` checks for.

| Forecast | Meaning |
|-|-|
| `:met(estimate)` | The run is long enough. |
| `:needs(more)` | The error has leveled off, and about this many more samples will meet the target. |
| `:unsettled(more)` | It's too short, or hasn't leveled off. Add this many, which may not be enough, and ask again. |
| `:no_variation` | The samples are all the same, so there's nothing to forecast from. |
| `:out_of_reach` | As things stand, it would take more samples than an Int can count. |

Adding a sample takes about 10 ns. The other calls look at every level, so ask between batches.

demo/main.stet lets the forecast steer a Metropolis sampler, and draws the error at each level. Build it with `stet build demo/main.stet -o tmp/demo`.

## Using a pool
One run can't show that it's stuck, or that the next launch will differ. So run several chains, or launch the benchmark many times, and give each run to a `Pool`. Don't join them end to end.

```stet
import local/errorbars { Pool, Run }
import random { Rng }

// One launch of your benchmark goes here. Each of these is a little faster or slower throughout.
fn launch(edit rng: Rng) -> Run {
  var run = Run()
  typical = 100.0 + 0.5 * rng.normal()
  for _ in 0..1000 { run.add(typical + rng.normal()) }
  run
}

fn main() {
  var rng = random.new(1), pool = Pool()

  // A few runs can hide a mild disagreement, so set a minimum. Set a budget too.
  minimum = 8
  budget = 1000
  while pool.run_count() < minimum
      or (pool.run_count() < budget and not pool.meets(:absolute(0.05))) {
    pool.add(launch(edit rng))
  }

  estimate = pool.estimate()  // This fails if it hasn't leveled off, or if a few runs disagree.
  Console.print("{estimate}, from {pool.run_count()} runs")
  match pool.forecast(:absolute(0.02)) {
    :needs_runs(runs) => Console.print("an error of 0.02 would take about {runs} more runs")
    :needs(samples) => Console.print("an error of 0.02 would take about {samples} more samples")
    else => {}
  }
}
```

It prints:

```text
100.00855142300631 ± 0.04992021232024471, from 68 runs
an error of 0.02 would take about 356 more runs
```

Runs *disagree* if their means scatter more than the error within them explains. Under 32 runs are too few to measure that scatter, so such a pool has no estimate. From 32 runs on, it gets a bar that covers the scatter.

| Call | What it does for a pool |
|-|-|
| `add(run)` | It takes a run of any length as it stands, and leaves it unchanged. So after lengthening runs, put them in a new pool. An empty run counts for nothing, but keeps its position. |
| `run_count()` | It gives the number of runs, leaving out the empty ones. |
| `count()`, `mean()` | These cover every sample, so a longer run weighs more. |
| `estimate()`, `meets(target)` | These work as a run's do, but `:no_variation` means that no run varies within itself. The estimate can also fail with `:disagreeing(extremes)`, which gives the `position` and `mean` of the `lowest` and `highest` runs. Positions count from 0, and a tie goes to the earliest. |
| `forecast(target)` | It has a run's cases, which count samples to spread over the existing runs. But if the runs disagree and the target isn't met, it's `:needs_runs(more)`. |
| `levels()`, `block_counts()` | These give the error within the runs, judged together, and the totals of their completed blocks. No block spans two runs. |

A pool's minimum is the largest of its runs' minimums, and at least 512. All of its samples count toward that, so no run has to reach its own minimum, or level off alone.

## Limits
An honest bar has the true mean within 1.96 errors in 95% of runs. But the package only knows the samples that it has seen.

### For runs and pools
- **A short run can get a bar that's far too narrow.** If its samples happen to be calmer than the stream is, they level off too soon, and can meet even a tight target. No length is safe for every stream, so choose a minimum that outlasts your system's rare events and its slowest drift many times over. Take most care with skewed data, such as latencies and waits, where a few large values make up much of the mean. With very heavy tails, or drift at every time scale, no minimum is enough.
- **Noise that cancels can hide the start of a slow drift.** A short run misses the drift while its error is within an eighth of the usual bar.
- **A cycle can make the bar over ten times too wide,** and the forecast over a hundred times too long. Whole cycles add nothing to the mean's error, but blocks that hold part of one differ a lot. If you know the period, add one mean for each whole cycle, in place of its samples. That takes at least 512 cycles.
- **A relative target is `:out_of_reach` if the mean is 0,** even by chance. More samples can change that.
- **The bar doesn't cover rounding the mean to a float.** Subtract a large constant first if the error would be under about 1e-15 of the mean.
- **The count can't pass 2^56.** A run or a pool panics if it would.

### For pools
- **Pooling doesn't shrink a warm-up bias that the runs share.** It only narrows the bar around the biased mean, so leave out each run's warm-up.
- **A shared trend can be missed.** A faint one can pass for a fading correlation in a pool of any size, and one long, quiet run can hide a trend in all the others.
- **Launches that share a seed aren't noticed.** They count as independent, so the bar is too narrow.
- **A few runs can hide a mild disagreement,** and a forecast of samples then seldom comes true. Short runs beside a long one can hide one too. A run that's worth only a few independent samples looks like one rare event, so beside a long one it can be far off and not disagree. It widens the bar instead.
- **Tiny runs count toward the 32,** so they can get two long runs that disagree a bar that's too narrow.
- **Unequal lengths can make the bar far too wide,** so keep them alike if you can. If one run has nearly all the samples, the bar depends on how well the others measure its offset. A run of 10 beside one of 50,000 makes it 32 times too wide, as a root mean square.
- **A pattern, such as a regular pause, is allowed for only once the levels show it canceling.** That takes a run that's some 50 cycles long, or shorter ones that each hold several cycles. Otherwise it passes for noise, and beside a longer run it can hide offsets that are smaller than it. Equal lengths are safe.
- **The runs still have to outlast the correlation,** since no block spans two. More short runs seldom cure `:still_growing`, but longer ones will. More runs can even bring it on, if they reveal a faint shared trend, or a faint signal that's about as slow as a run is long. If a slow signal doesn't show within the runs, they disagree although the stream is steady. Short runs can make up a minimum together, so it's no protection against that.
- **A tie for the lowest or highest run goes by the means as rounded.** The same samples in another order may not tie.
- **A frozen run counts as evidence,** since a chain that never left its start looks just like a pass/fail run with no failures. Frozen runs pull the mean toward their start and narrow the bar, and nothing warns you unless that makes the runs disagree.

If your runs ought to vary, check each one before you add it, and find out why it froze. This check works from 32 samples on, while the run's own `:no_variation` waits for its minimum:

```stet
fn is_frozen(run: Run) -> Bool {
  run.levels().first() is some(level) and level.standard_error == 0.0
}
```

## What's proved
The proofs cover the counts, and what's decided from the mean and the errors. They don't show that those numbers are right for your samples, that a plateau gives the true error, that runs which disagree really differ, or that a forecast comes true. [The rules](#the-exact-rules) are worked in floats, with rounding.

- Each level counts exactly its completed blocks: after n samples, level k has n / 2^k, rounded down. A pool adds up its runs' samples and blocks, and an empty run only takes up a position.
- A run keeps one level for each binary digit of its length, and a pool keeps just those of its longest run. A run has four fields for each level and a pool has five, besides a fixed set of their own.
- A sample is refused exactly when it isn't finite. The refusal names it, and leaves the run as it was.
- A run's minimum is the one that it was started with, or 512 if that's more, and adding samples never changes it. A pool's starts at 512, and rises to that of any run it takes that isn't empty.
- From its minimum on, a run's estimate or failure, its forecasts and the targets that it meets are exactly those that it would have with none. Its count, mean, block counts and levels always are.
- `levels()` has exactly the levels that have enough blocks, and the search for a plateau uses just those.
- There's an estimate exactly when the rules say so, and a failure names the first thing that's missing. In a pool that has a plateau, the runs disagree exactly when the rules' formula says so. They never do if their scatter is at most 1.06 times the plateau's error, and always do if it's at least 3 times that error times their leeway.
- An estimate's bar is the widest of the errors that the rules name, so it's never narrower than the usual one. Its block size and effective samples follow the rules too. A run has at least 80 effective samples, and at most its count. A pool can have far fewer than 80.
- When there's an estimate, no level in `levels()` has an error more than a third above the bar, and none after the plateau's first is more than a third above that one. From there on, the error never climbs by more than a third out of a dip either, unless it stays within an eighth of the bottom level's.
- A target is met exactly when there's an estimate and its error is within the target. So it's never met before the minimum, before the error has leveled off, or by under 32 runs that disagree.
- A forecast is just what the rules say, and never asks for less than one sample or run. For a run of up to 10^12 samples, an absolute target of a thousandth of its estimate's error or more is in reach.

## What's only tested
- A model that keeps every sample checks the values of the mean and each level's error, even for huge, tiny and nearly equal samples. It also checks a pool's usual bar and its error with offsets, and the verdict that its scatter and leeway give, including that equal lengths get no leeway.
- `add_all` gives the same run as `add`, and the bottom level's error is above 0 when the samples vary (NOTES.md has the exception).
- Steady streams reach a plateau, while trends, jumps and random walks don't. Noise that cancels doesn't hide a drift that shows in the levels, and a forecast is near what it really takes.
- A pool of one run gives exactly that run's answers. A pool names the right runs as lowest and highest, and their order changes only positions and rounding.
- A pattern that cancels within each run doesn't narrow a pool's bar. Runs with one plain correlation that level off in a pool of 40 do in a larger one, and many runs that share a trend don't.
- The bars are as honest as the tables under [Measurements](#measurements) say, to within a point. Following the forecast from a suitable minimum covers the true mean in at least 90% of trials. Runs of one steady stream, bell-shaped or skewed, disagree in at most one pool in a hundred.
- Rounding doesn't build up in the mean, even after a billion samples.
- A run allocates at most 128 bytes for each level. A run of 200 million samples stays under a limit of 64 KB, and so does a pool of 5 million runs.

## The exact rules

### Levels and the plateau
A level is used when its blocks, less one for each run that has any, number at least 31. For a single run, that's 32 blocks. What chance explains goes by the same number, and is 2.5 standard deviations.

The plateau is the first three levels in a row for which all of these hold:
- No later level's error, however far up, is above the first one's by more than chance explains.
- The error doesn't dip and climb again: from the first one on, no level's is more than a third above an earlier one's. An error of at most an eighth of the bottom level's is too small to count as a climb, since rounding alone can make it grow.
- The third one's blocks are at least 8 × (g − 1) samples long, where g samples are worth one independent sample.

A pool of over 32 runs may show the last of a fading correlation. If it has no plateau by that test, its last three levels are one if they meet the other two conditions, and the error of each of the last two is above the first one's by no more than any of these:
- What chance would explain in 32 runs, which is √(runs / 32) times what it explains in this pool.
- What chance explains, plus twice the fraction by which the error grew from the level before the first, if there is one.
- A third.

The plateau's error is the widest of any level up to its end.

### The estimate
There's an estimate unless one of these holds, and the failure names the first that does:
1. `:too_short`: there are fewer samples in all than the minimum.
2. `:no_variation`: the error at the bottom level, whose blocks are single samples, isn't above 0.
3. `:still_growing`: the levels have no plateau.
4. `:disagreeing`: a pool's runs disagree, and number under 32.

A run's bar is the plateau's error, and its usual bar is the bottom level's. A pool's bar is the widest of the plateau's error, the usual bar of all its samples, and its error with offsets. The `block_size` is that of the plateau's last level. The effective samples are the count, divided by the square of how many times wider the bar is than the usual one.

### A pool's error with offsets
This is the error that the scatter of the runs' means implies. For equal lengths, it's their standard deviation over the square root of their number. For unequal ones, the scatter that the levels don't explain is taken as an offset in each run, which a longer run doesn't average away (DerSimonian and Laird's estimate).

A rare event that lands in a short run isn't an offset. So if the shorter runs vary more within themselves, at every block size, than the pool's samples do, that explains as much of their scatter.

A pattern that cancels in longer blocks explains none of the scatter. So where the error falls from one level to a later one by more than chance explains, only the part that lasts is counted: the rate at which the variance of a block's sum grows between the two.

### Disagreement
Two or more runs disagree if s > e × L × (1.06 + 2.5 × √(0.5 / (runs − 1) + 0.5 / d)).
- e is the plateau's error, and d is the blocks of its last level, less one for each run that has any.
- s is the scatter. s² is the sum of each run's length times its mean's squared distance from the pool's, divided by (runs − 1) × count.
- L is leeway for skewed streams, where one rare event can throw a short run's mean far off. A run's spread is its own variance (0 for one sample), plus its mean's squared distance from the pool's. L² is the average spread, weighing each run by the samples that aren't in it, over the average that weighs each by its length, and at least 1.

For equal lengths L is 1, so s has to be about 2.8 times e for 2 runs, and 1.4 times for 31.

### The forecast
- A run or a pool that's too short is asked for the rest of its minimum. One with no variation gets `:no_variation`.
- One whose estimate misses the target is asked to reach count × (error / allowed error)² samples, rounded up. That holds for any pool whose runs don't disagree, even if their scatter sets the bar.
- One that's still growing is asked for the same by its widest error so far, or to double if that's more.
- Under 32 runs that disagree are asked for the rest of 32. If 32 or more disagree and miss the target, they're asked to reach runs × (error / allowed error)² runs, rounded up.
- The forecast is `:out_of_reach` exactly when the number to reach doesn't fit in an Int.

## Measurements
A stream's *memory* is the fraction of its previous value that it keeps, and its *size* is its standard deviation.

This is how often the first estimate had the true mean within 1.96 errors, in 1,000 runs of each stream, by the length at which the caller started to ask:

| Stream | From 512 | From 4,096 | From 65,536 |
|-|-:|-:|-:|
| Waits in an M/M/1 queue at 80% load | 88% | 88% | 93% |
| A slow signal (memory 0.99, size 1) under noise of 5 | 59% | 89% | 93% |
| Timings of 100 ± 2, with a pause of 5,000 in one sample of a thousand, at random | 39% | 91% | 95% |

These aren't worst cases, since a rarer pause or a slower signal does as badly in a longer run. Here 65,536 samples hold about 65 pauses, or 650 times what the slow signal takes to fade.

Bell-shaped streams with one plain correlation (memory 0 to 0.9) gave 92% to 95% at the first estimate, and 94% to 95% in long runs, where the usual bar managed as little as 37%.

These are 1,000 trials each, with runs of 1,000 bell-shaped samples (memory 0.5, size 1). Each run is shifted by its own bell-shaped offset, with the deviation shown.

| Runs | Offsets | Get an estimate | Disagree | Estimates with the true mean within 1.96 errors |
|-|-:|-:|-:|-:|
| 4 | 0 | 98% | 0.3% | 97% |
| 20 | 0 | 99% | 0.3% | 95% |
| 100 | 0 | 100% | 0.1% | 95% |
| 8 | 0.5 | 0% | 99% | |
| 40 | 0.5 | 100% | 100% | 94% |
| 40, one of them of 50,000 | 0.5 | 99% | 99% | 100% |
| 4 | 0.1 | 62% | 36% | 82% |
| 39 of 100, and one of 50,000 | 0.03 | 99% | 0.4% | 75% |
