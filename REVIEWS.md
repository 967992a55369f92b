# Reviews

## 2027-01-07, at 9e0884b
I called the package from a separate project. I tried README.md's examples, the demo, a caller written before minimums, the largest minimum, the largest and smallest floats, late steps, stuck runs, ties and reordered runs. I also tried pools of up to 100,000 runs, of equal and unequal lengths, on bell-shaped, skewed and pass/fail streams with a known mean. I found two bugs, both in pools, and none in a run's minimum.

### Bugs
**1. Runs of one steady, skewed stream disagree far too often if their lengths differ.**
- Input: README.md's timings, `100.0 + 2.0 * rng.normal() + if rng.chance(0.001) { 5000.0 } else { 0.0 }`, with `rng = random.stream(1, trial)`. Pool one run of 65,536, and then 20 runs of 100.
- Right answer: an estimate near 105. The ticket for pools (38cf15a) allows any lengths, and says that runs of one steady stream disagree "in about one pool in a hundred, or fewer". The settled limits don't cover this: the samples are independent, so there's no slow signal, and the pool has seen about 65 pauses.
- What it did: 155 of trials 0 to 1,999 (8%) were refused as `:disagreeing`. Trial 3 says that the means go from 99.56 to 199.85, and asks for 11 more runs. Beside the same long run, 20 runs of 10 gave 18%, 4 of 100 gave 4.5%, and 4 of 1,000 gave 1.7%. With no pauses, or with 20 equal runs of 4,096, it was at most 0.3%.

**2. A tie for the lowest run can name a later run.** This one is minor.
- Input: three runs of 1,000 samples. The first repeats 0, 0, 0, 0, 1, the second repeats 1, 0, 0, 0, 0, and the third repeats 0, 1.
- Right answer: the lowest is at position 0. The first two hold the same samples, both means are exactly 200 / 1,000, and README.md promises the earliest on a tie. NOTES.md lets means that differ tie, but not equal ones differ.
- What it did: "their means go from 0.19999999999999996 at position 1 to 0.5 at position 2". In random pools of pass/fail runs, 200 of 1,154 exact ties named a later run.

### For the owner to decide
These follow the rules as they're written, but could hurt a user.
- **Adding the runs that the forecast asks for can take the estimate away.** I pooled 40 runs of 1,000 samples (memory 0.9, size 1, offsets 0.5). In 177 of 200 trials there was an estimate, and a target of 0.02 asked for some 600 more runs. With those added, 173 of the 177 were `:still_growing`. Runs four times as long mostly cure it, but by then a benchmark's launches have ended. Steady runs of 200 (memory 0.5) do the same: 98% of pools of 40 get an estimate, 30% of 1,000, and none of 5,000. README.md says that more runs won't cure `:still_growing`, but not that they can bring it on.
- **A forecast of samples seldom comes true if a few runs hide a disagreement** (NOTES.md has the rule). Of 1,000 pools of README.md's 4 runs with offsets of 0.1, 598 were asked for samples to reach 0.01. Given those, 5 met it, and 537 were asked for runs instead.
- **One long, quiet run can hide a trend in all the others.** Forty runs that count from 0 to 1,023 are `:still_growing`. With one more, of 300,000 samples of 511.5 ± 1, the pool has leveled off, at 511.5 ± 3.6.
- **Short runs can make up a minimum together** (NOTES.md's open question). With a minimum of 65,536 and a slow signal (memory 0.999, noise 5), 98% of pools of 1,024 runs of 64 got an estimate, where one run of 65,536 never did. Their bars were honest (96% held the true mean), but my runs each began in the steady state.
