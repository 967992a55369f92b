# Notes

## Open questions about the spec
- **Should a pool allow for a pattern that its levels are too short to show canceling?** Rule 13 has no exception, but one pause in each of 39 runs of 1,000, beside a run of 10,000, gives the same levels as a pause at random. Only blocks that rule 3 forbids could tell them apart. We keep rule 3, so offsets that are smaller than such a pause can still be missed, and README.md gives the limit. The other choice is to take all of an unequal pool's scatter as offsets, which makes a steady pool's bar several times too wide.
- **How faint a shared trend should a large pool refuse?** Runs that level off in a pool of 40 should level off in a larger one, and a trend that they share has to be refused. A trend that's too faint for 40 runs to show comes under both. We refuse it once there are enough runs to show that the growth speeds up, so more runs can still take that estimate away. A faint signal that's about as slow as a run is long looks the same. But if a correlation's growth is larger, it hides such a trend in a pool of any size.

## Rules that must always hold
1. Each level counts exactly its completed blocks.
2. Memory grows only with the logarithm of the stream's length.
3. A level with too few blocks is never used.
4. I'm told that my target is met only after the error estimate has leveled off, and only if the error is within the target.
5. The error bar is honest: it's about as wide as the real scatter of the mean, and never narrower than the usual one. It can be too narrow for a run that's too short to have shown its stream's rare events or slowest drift, for very heavy tails, for drift at every time scale and for a pool with frozen runs, since a run counts even if it never varies. It can be far too wide for a stream that repeats a cycle, and it doesn't cover the rounding of the mean.
6. A NaN or an infinity is refused, and leaves my run as it was.
7. If my target isn't met, I'm never told that I need no more samples, or no more runs.
8. A pool meets a target only after its error has leveled off, and never while it has under 32 runs and they disagree.
9. A pool's memory grows only with the logarithm of its longest run, however many runs it takes.
10. A pool of one run gives that run's answers.
11. A run never gives an estimate, or meets a target, before it has its minimum.
12. From its minimum on, a run answers exactly as it would have with none.
13. A pattern that cancels in longer blocks doesn't hide the differences between my runs from the bar.

## Other rules that a user would notice
- The mean includes every sample, while a level's error comes from its completed blocks alone.
- A run that has leveled off can go back to `:still_growing`, and a met target can become unmet, as more samples arrive.
- A stream that repeats a cycle, with little noise, can be `:still_growing` at some lengths, since blocks that don't fit the cycle look like a drift.
- A run that's under its minimum, or under 512 samples, is `:too_short` even if it doesn't vary. Its forecast asks for the rest of the larger of those, whatever the target.
- A minimum has no upper limit, so one over 2^56, which no run can reach, leaves a run `:too_short` for good.
- The text of `:too_short` names no number, for a run or a pool. The forecast has that.
- One sample that differs is variation, so a 0 and then a thousand 5s meets a 1% target.
- When neighbors cancel, the bar is still the usual one. It's then too wide, and there are at most as many effective samples as real ones. In a pool of unequal runs it can be wider still, since less of their scatter is put down to chance.
- While the error is still growing, the forecast asks to double the run, or for what the widest error so far would need, if that's more.
- Any finite sample is accepted. An error that's too small for a float, or under about 1e-160 of the largest sample, reads as 0. If that happens to the usual error, the run is `:no_variation`, even though its samples differ.
- Samples are measured from the first one, to about 16 digits. If that one is vastly larger than the rest, their differences are lost, though they're then far inside the bar.
- An empty run counts for nothing in a pool, and nor does its minimum. So a pool of only empty runs has no runs, and asks for 512 samples.
- A pool that has an estimate goes back to `:too_short` if it takes a run whose minimum is more than all its samples.
- A pool whose runs vary, but are too short to give three levels, is `:still_growing`.
- A pool that's still growing is asked for samples, however far apart its runs are, since there's no plateau to judge them by.
- A pool's forecast counts samples whenever its runs don't disagree, even if their scatter sets the bar.
- A pool's lowest and highest runs go by their means as floats, so runs that differ by less than a float's last digit tie.
- A pool's bar that's too wide for a float reads as infinity. That takes means near both ends of the floats, and unequal lengths.
