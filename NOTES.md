# Notes

## Rules that must always hold
1. Each level counts exactly its completed blocks.
2. Memory grows only with the logarithm of a run's length. For a pool that's its longest run, however many runs it takes.
3. A level with too few blocks is never used.
4. I get an estimate only once my run or pool has its minimum and its error has leveled off, and never from under 32 runs that disagree. I'm told that my target is met only if there's an estimate, and its error is within the target.
5. The error bar is honest: it's about as wide as the real scatter of the mean, and never narrower than the usual one. It can be too narrow for a run that's too short to have shown its stream's rare events or slowest drift, for very heavy tails, for drift at every time scale and for a pool with frozen runs, since a run counts even if it never varies. It can be far too wide for a stream that repeats a cycle, and it doesn't cover the rounding of the mean. README.md gives the other limits.
6. A NaN or an infinity is refused, and leaves my run as it was.
7. If my target isn't met, I'm never told that I need no more samples, or no more runs.
8. A pool of one run gives that run's answers.
9. From its minimum on, a run answers exactly as it would have with none.
10. Once the levels show a pattern canceling in longer blocks, it doesn't hide the differences between my runs from the bar.

## Other rules that a user would notice
- The mean includes every sample, while a level's error comes from its completed blocks alone.
- An estimate can be lost, and a met target can become unmet. A run can go back to `:still_growing` as more samples arrive, and a pool goes back to `:too_short` if it takes a run whose minimum is more than all its samples.
- A stream that repeats a cycle, with little noise, can be `:still_growing` at some lengths, since blocks that don't fit the cycle look like a drift.
- A minimum has no upper limit, so one over 2^56, which no run can reach, leaves a run `:too_short` for good.
- The text of `:too_short` names no number, for a run or a pool. The forecast has that.
- One sample that differs is variation, so a 0 and then a thousand 5s meets a 1% target.
- When neighbors cancel, the bar is still the usual one, so it's too wide. In a pool of unequal runs it can be wider still, since less of their scatter is put down to chance.
- An error that's too small for a float, or under about 1e-160 of the largest sample, reads as 0. If that happens to the usual error, the run is `:no_variation`, even though its samples differ.
- Samples are measured from the first one, to about 16 digits. If that one is vastly larger than the rest, their differences are lost, though they're then far inside the bar.
- A pool whose runs vary, but are too short to give three levels, is `:still_growing`.
- A pool that's still growing is asked for samples, however far apart its runs are, since there's no plateau to judge them by.
- A pool's bar that's too wide for a float reads as infinity. That takes means near both ends of the floats, and unequal lengths.
