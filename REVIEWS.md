# Reviews

## 2027-01-07, at 9e0884b
I called the package from a separate project. I tried README.md's examples, the demo, a caller written before minimums, the largest minimum, the largest and smallest floats, late steps, stuck runs, ties and reordered runs. I also tried pools of up to 100,000 runs, of equal and unequal lengths, on bell-shaped, skewed and pass/fail streams with a known mean. I found two bugs, both in pools, and none in a run's minimum.

### Bugs
**1. Runs of one steady, skewed stream disagree far too often if their lengths differ.**
- Input: README.md's timings, `100.0 + 2.0 * rng.normal() + if rng.chance(0.001) { 5000.0 } else { 0.0 }`, with `rng = random.stream(1, trial)`. Pool one run of 65,536, and then 20 runs of 100.
- Right answer: an estimate near 105. The ticket for pools (38cf15a) allows any lengths, and says that runs of one steady stream disagree "in about one pool in a hundred, or fewer". The settled limits don't cover this: the samples are independent, so there's no slow signal, and the pool has seen about 65 pauses.
- What it did: 155 of trials 0 to 1,999 (8%) were refused as `:disagreeing`. Trial 3 says that the means go from 99.56 to 199.85, and asks for 11 more runs. Beside the same long run, 20 runs of 10 gave 18%, 4 of 100 gave 4.5%, and 4 of 1,000 gave 1.7%. With no pauses, or with 20 equal runs of 4,096, it was at most 0.3%.

**2. A tie for the lowest run can name a later run.** This one is minor.
- Input: three runs of 1,000 samples. The first repeats 0, 0, 0, 0, 1, the second repeats 1, 0, 0, 0, 0, and the third repeats 0, 1.
- Right answer: the lowest is at position 0. The first two hold the same samples, both means are exactly 200 / 1,000, and README.md promises the earliest on a tie. NOTES.md lets means that differ tie, but not equal ones differ.
- What it did: "their means go from 0.19999999999999996 at position 1 to 0.5 at position 2". In random pools of pass/fail runs, 200 of 1,154 exact ties named a later run.

### For the owner to decide
These follow the rules as they're written, but could hurt a user.
- **Adding the runs that the forecast asks for can take the estimate away.** I pooled 40 runs of 1,000 samples (memory 0.9, size 1, offsets 0.5). In 177 of 200 trials there was an estimate, and a target of 0.02 asked for some 600 more runs. With those added, 173 of the 177 were `:still_growing`. Runs four times as long mostly cure it, but by then a benchmark's launches have ended. Steady runs of 200 (memory 0.5) do the same: 98% of pools of 40 get an estimate, 30% of 1,000, and none of 5,000. README.md says that more runs won't cure `:still_growing`, but not that they can bring it on.
- **A forecast of samples seldom comes true if a few runs hide a disagreement** (NOTES.md has the rule). Of 1,000 pools of README.md's 4 runs with offsets of 0.1, 598 were asked for samples to reach 0.01. Given those, 5 met it, and 537 were asked for runs instead.
- **One long, quiet run can hide a trend in all the others.** Forty runs that count from 0 to 1,023 are `:still_growing`. With one more, of 300,000 samples of 511.5 ± 1, the pool has leveled off, at 511.5 ± 3.6.
- **Short runs can make up a minimum together** (NOTES.md's open question). With a minimum of 65,536 and a slow signal (memory 0.999, noise 5), 98% of pools of 1,024 runs of 64 got an estimate, where one run of 65,536 never did. Their bars were honest (96% held the true mean), but my runs each began in the steady state.

## 2027-01-07, at 08fabb7
I looked where the review above didn't, again from a separate project. I tried 18 steady streams with a known mean, alone and in equal and unequal pools. They included regular pauses, noisy cycles, oscillators, a coarse timer, neighbors that cancel, bursts and noise whose size wanders. I also tried copies of one run, frozen chains, a diverging run, and pools that reach 32 runs by tiny ones. In 600 random pools of mixed sizes (2^-900 to 2^900), the counts, means and levels matched exact arithmetic, to within rounding.

I found two more bugs, both on streams with a repeating pattern. The two above are still open.

### Bugs
**1. A regular pause makes the bar of an unequal pool far too narrow, so it meets a target that it shouldn't.**
- Input: pool one run of 50,000, and then 39 of 1,000, with `rng = random.stream(1, trial)`. Each run draws `typical = 100.0 + 0.5 * rng.normal()`, as in README.md's example. Its sample i is `typical + rng.normal() + if i % 100 == 0 { 250.0 } else { 0.0 }`, like a benchmark that flushes at every hundredth call.
- Right answer: a bar of about 0.27, which is the real scatter of the pool's mean, and the average bar without the pause. The pause adds exactly 2.5 to every run's mean, so it can't make the pool's more certain. NOTES.md's rule 5 has no exception for this, and the ticket for pools (38cf15a) says that the bar covers the scatter of the runs' means, "however unequal their lengths". README.md's limit is for a mild disagreement, but these offsets are 16 times a short run's real error.
- What it did, in trials 0 to 999: the bar averaged 0.095. The true mean, 102.5, was within 1.96 errors in 48% of them, and over 5 errors away in 55. A target of 0.1 was met in 915, and in none without the pause. Trial 36 gives 102.96 ± 0.083, and 100.46 ± 0.32 without it. With 8 runs of 10,000 and 32 of 1,000, the pause took coverage from 92% to 81%. Equal lengths were safe.
- With no random numbers: take a run of 2^20 around 101, and 39 of 1,024 around 99 and 101 in turn. If the samples alternate 1 below and 1 above, the bar is 0.975. If they alternate by 48, every run's mean is the same as before, but the bar is 0.046, and meets 0.05.

**2. A cycle makes a run's bar over ten times too wide, and its forecast over a hundred times too long.** This one errs on the safe side.
- Input: 1,440,000 samples, of which sample i is `100.0 + (tau * F64(i) / 1440.0).sin() + rng.normal()`, with `rng = random.stream(1, 0)`. That's a daily cycle, sampled each minute. The target is `:absolute(0.001)`.
- Right answer: a bar of about 0.001. Whole cycles add nothing to the mean, so its real error is 0.00083, and the usual bar is 0.00102. Rule 5 says that the bar is "about as wide as the real scatter of the mean". NOTES.md lets a run's bar be too wide only where it's "still the usual one".
- What it did: 100.0008 ± 0.0108, and `:needs(165315367)`. Without the cycle, the same mean meets the target at once. Length doesn't cure it: I followed the forecast to 167 million samples, where the top six levels were flat at 0.00008 to 0.00009, and the bar was 0.001. With a period of 100 and noise of 0.1, the bar was 34 times too wide.
- README.md's "widest of any level up to the plateau's end" does give this answer, so that sentence and rule 5 conflict here. If the owner wants it this wide, rule 5 needs the exception.

### For the owner to decide
These follow the rules as they're written, but could hurt a user.
- **Tiny runs count toward the 32.** Two runs of 10,000 (noise 1, offsets 0.5) disagreed in 949 of 1,000 trials, and asked for 30 more. Thirty runs of one sample each then got all 949 a bar. It held the true mean in 73%, and was over 5 errors off in 8%. README.md warns of a hidden disagreement, but this one had been found.
- **Frozen chains count as evidence.** I pooled one run of 10,000 (memory 0.5, size 1, true mean 0) with seven as long that never left their start of 0.02. There was an estimate in 580 of 1,000 trials, and none held the true mean. One such run with 31 frozen at 5 got one in 594. A pool is `:no_variation` only if every run is frozen.
- **Launches that share a seed aren't noticed.** Forty copies of one run of 1,000 independent samples got an estimate in 656 of 1,000 trials, with a bar six times too narrow (30% held the true mean). README.md does ask for independent runs, but it's an easy slip, and their means are all exactly equal.
- **`:out_of_reach` can be a passing accident.** With samples of ±1, of which 52% are +1, a relative target of 10% takes about 62,000. At 512 samples, 237 of 10,000 trials had a mean of exactly 0, and were `:out_of_reach`. A loop like the demo's gives up there.
