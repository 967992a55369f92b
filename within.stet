// Adds up how a pool's runs vary within themselves. Each block is measured from its own run's mean,
// so the differences between runs don't show here.

import ./ladder { Ladder, counts_are_exact }
import ./plateau { MeasuredLevel, min_freedom }
import ./scale { Scale }

// A summary of one level's completed blocks, in all the runs.
pub data PooledTally {
  blocks: Size = 0,
  runs: Size = 0,  // Only those that have a block here are counted.
  squares: F64 = 0.0,
  // These are sums over the runs for which this is the top level.
  lengths: F64 = 0.0,
  squared_lengths: F64 = 0.0,
}

// Returns the degrees of freedom. Each run's own mean uses up one of its blocks.
pub fn PooledTally.freedom(self) -> Int { @blocks - @runs }

// Sums over the runs of the variance of each one's samples, which is 0 for a single sample.
pub data RunVariances {
  unweighted: F64 = 0.0,
  by_length: F64 = 0.0,  // Each variance is multiplied by its run's length.
  least: F64 = 0.0,      // Each is the least that any of its run's levels implies.
}

// Adds a run whose ladder is in the unit of `from`, to sums that are in the unit of `to`.
fn RunVariances.add(edit self, ladder: Ladder, from: Scale, to: Scale) {
  if ladder.count < 2 { return }
  length = F64(ladder.count)
  variance = to.convert_squares(ladder.tallies[0].squares, from) / (length - 1.0)
  @unweighted += variance
  @by_length += length * variance
  @least += to.convert_squares(least_variance(ladder), from)
}

fn RunVariances.halve(edit self, times: Size) {
  @unweighted = @unweighted.ldexp(-2 * times)
  @by_length = @by_length.ldexp(-2 * times)
  @least = @least.ldexp(-2 * times)
}

// Returns the least variance that any level implies for one sample. A single outlier adds alike to
// every level that has it, while a pattern that cancels drops out.
fn least_variance(ladder: Ladder) -> F64 {
  require ladder.count >= 2

  var least = F64.infinity()
  for k, tally in ladder.tallies {
    if tally.blocks >= 2 {
      least = min(least, tally.squares.ldexp(k) / F64(tally.blocks - 1))
    }
  }

  least
}

pub type Within {
  pub readonly count: Size = 0,
  pub readonly tallies: List<PooledTally> = [],
  pub readonly variances: RunVariances = RunVariances {},
  pub readonly scale: Scale = Scale(0.0),  // Only its unit is used.
}
  claim @count == (@tallies.first()?.blocks else 0) and @tallies.size <= 57
  claim every tally in @tallies { 1 <= tally.runs <= tally.blocks <= @count }
  claim every k in 1..@tallies.size { @tallies[k].freedom() <= @tallies[k - 1].freedom() }

pub fn Within.new() -> Within { Within {} }

pub fn Within.add(edit self, ladder: Ladder, scale: Scale) {
  require ladder.count > 0

  claim @count == old @count + ladder.count
  claim @tallies.size == max((old @tallies).size, ladder.tallies.size)
  claim every k, pooled in @tallies {
    pooled.blocks == ((old @tallies).get(k)?.blocks else 0) + (ladder.tallies.get(k)?.blocks else 0)
      and pooled.runs
        == ((old @tallies).get(k)?.runs else 0) + if k < ladder.tallies.size { 1 } else { 0 }
  }

  proof counts_are_exact(ladder)

  // A huge run that never varies mustn't set the unit, or the others' squares would round to zero.
  times = if ladder.tallies[0].squares > 0.0 { @scale.widen_to(scale) } else { 0 }
  for edit pooled in @tallies { pooled.squares = pooled.squares.ldexp(-2 * times) }
  @variances.halve(times)
  @variances.add(ladder, from: scale, to: @scale)
  @count = Size.of(@count + ladder.count) else panic("a pool's count can't pass 2^56")
  @tallies.grow_to(ladder.tallies.size, PooledTally {})
  spec before = @tallies
  for k, tally in ladder.tallies {
    // The levels below k have taken the run, and the rest are as they were.
    invariant every j, pooled in @tallies {
      pooled.blocks == before[j].blocks + (if j < k { ladder.tallies[j].blocks } else { 0 })
        and pooled.runs == before[j].runs + (if j < k { 1 } else { 0 })
    }

    edit pooled = @tallies[k]
    pooled.blocks += tally.blocks
    pooled.runs += 1
    pooled.squares += @scale.convert_squares(tally.squares, scale)
  }

  edit top = @tallies[ladder.tallies.size - 1]
  top.lengths += F64(ladder.count)
  top.squared_lengths += F64(ladder.count).powi(2)
}

// Returns the number of levels that have enough degrees of freedom to be used.
pub fn Within.level_count(self) -> Size {
  @tallies.find_where(tally => tally.freedom() < min_freedom) else @tallies.size
}

pub fn Within.levels(self) -> List<MeasuredLevel> {
  List.filled_by(@level_count(), k => {
    freedom = @tallies[k].freedom()
    MeasuredLevel { block_size: 1 << k, freedom, standard_error: @error_at(k) }
  })
}

// Returns the standard error that the mean would have if level k's blocks were independent. It goes
// by the blocks that all the samples would fill, or those left over at the end of each run would
// look like growth.
pub fn Within.error_at(self, k: Size) -> F64 {
  require k < @tallies.size, @tallies[k].freedom() >= 1

  variance = @tallies[k].squares / F64(@tallies[k].freedom())
  @scale.distance((variance / F64(@count >> k)).sqrt())
}

// Returns true if any run varies within itself. That can show before any level has enough blocks.
pub fn Within.varies(self) -> Bool {
  @tallies.first() is some(tally) and tally.freedom() >= 1 and @error_at(0) > 0.0
}

// It holds nothing but its count, its scale, three sums, and five numbers for each level.
pub proof fn holds_five_numbers_a_level(within: Within) {
  claim identical(within, Within {
    count: within.count,
    tallies: within.tallies,
    variances: RunVariances {
      unweighted: within.variances.unweighted,
      by_length: within.variances.by_length,
      least: within.variances.least,
    },
    scale: within.scale,
  })

  claim every tally in within.tallies {
    identical(tally, PooledTally {
      blocks: tally.blocks,
      runs: tally.runs,
      squares: tally.squares,
      lengths: tally.lengths,
      squared_lengths: tally.squared_lengths,
    })
  }
}
