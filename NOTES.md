# Notes

## Open questions about the spec
- **Should a short run get an error bar at all?** Rule 5 doesn't hold for a run that's too short to have shown its stream's rare events or slowest drift, and README.md has the figures. The samples can't reveal that, and a higher minimum than 512 would only move the problem to rarer events, while making every cheap stream wait. So we kept 512, and README.md tells callers to set their own minimum. The owner may prefer `Run` to require one.
- **What about streams for which no length is enough?** Rule 5 also fails for very heavy tails, and for drift at every time scale. At 65,536 samples, Pareto samples with index 1.5 nearly always get a bar, which is right in 79% of runs. A mix of 24 ever slower signals gets one in a fifth of runs, and half of those are right. We only warn of this. Refusing them would take a second test, which would refuse some good streams too.
- **Has a stream that never varies leveled off?** Its error is 0 at every level, but a stuck sampler, a coarse timer and a rare event that hasn't happened yet all look like that. We took the safer reading: it gets no error bar and meets no target, and the caller is told why. But one sample that differs is enough: a 0 and then a thousand 5s meets a 1% target, though it may be a sampler that moved once and stuck. Should it take more?
- **How few blocks are too few, and what is "stops growing"?** The spec gives no numbers. We chose 32 blocks and the test that README.md describes, by trying streams whose true error is known. So no run of under 512 samples gets an error bar.
- **Does growth count while it's far below the usual error?** When neighbors cancel, the upper levels can grow from almost nothing, by rounding alone. We ignore growth up to an eighth of the usual error, since the bar covers all the drift that such a run has shown. Counting it refused about 40% of runs of exact antithetic pairs. But it can also be the first sign of a slow drift: 512 antithetic samples over a signal with memory 0.9999 and a tenth of their size get a bar that's right in 63% of runs.
- **May the error bar be narrower than the usual one?** When neighbors alternate, the true error is smaller than that of independent samples. We never report less than the usual error, so unless it also drifts, such a stream gets a bar that's too wide, and at most as many effective samples as real ones.
- **Should the bar cover the rounding of the mean?** It doesn't. Samples of 1e15 + 0.05, with noise of 1, give 1e15 ± 0.004, since floats there are an eighth apart. The alternative is a bar that's never narrower than that gap, so that tighter targets are never met.

## Rules that must always hold
1. Each level counts exactly its completed blocks.
2. Memory grows only with the logarithm of the stream's length.
3. A level with too few blocks is never used.
4. I'm told that my target is met only after the error estimate has leveled off, and only if the error is within the target.
5. The error bar is honest: it's about as wide as the real scatter of the mean, and never narrower than the usual one.
6. A NaN or an infinity is refused, and leaves my run as it was.
7. If my target isn't met, I'm never told that I need no more samples.

## Other rules that a user would notice
- The mean includes every sample, while a level's error comes from its completed blocks alone.
- A run that has leveled off can go back to `:still_growing`, and a met target can become unmet, as more samples arrive.
- A stream that repeats a cycle, with little noise, can be `:still_growing` at some lengths, since blocks that don't fit the cycle look like a drift.
- A run of under 512 samples is `:too_short` even if it doesn't vary, and its forecast asks for the rest of the 512.
- While the error is still growing, the forecast asks to double the run, or for what the widest error so far would need, if that's more.
- Any finite sample is accepted. An error that's too small for a float, or under about 1e-160 of the largest sample, reads as 0. If that happens to the usual error, the run is `:no_variation`, even though its samples differ.
- Samples are measured from the first one, to about 16 digits. If that one is vastly larger than the rest, their differences are lost, though they're then far inside the bar.
