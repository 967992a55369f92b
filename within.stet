// Adds up the levels of a pool's runs. Each block is measured from its own run's mean, so the
// differences between runs don't show here.

import ./ladder { Ladder, counts_are_exact }
import ./plateau { MeasuredLevel, Plateau, lasting_errors, min_freedom }
import ./scale { Scale }

// A summary of one level's completed blocks, in all the runs.
pub data PooledTally {
  blocks: Size = 0,
  runs: Size = 0,  // Only those that have a block here are counted.
  squares: F64 = 0.0,
  // These are sums over the runs for which this is the top level.
  lengths: F64 = 0.0,
  squared_lengths: F64 = 0.0,
}

// Returns the degrees of freedom. Each run's own mean uses up one of its blocks.
pub fn PooledTally.freedom(self) -> Int { @blocks - @runs }

pub type Within {
  pub readonly count: Size = 0,
  pub readonly tallies: List<PooledTally> = [],
  pub readonly scale: Scale = Scale(0.0),  // Only its unit is used.
}
  claim @count == (@tallies.first()?.blocks else 0) and @tallies.size <= 57
  claim every tally in @tallies { 1 <= tally.runs <= tally.blocks <= @count }
  claim every k in 1..@tallies.size { @tallies[k].freedom() <= @tallies[k - 1].freedom() }

pub fn Within.new() -> Within { Within {} }

pub fn Within.add(edit self, ladder: Ladder, scale: Scale) {
  require ladder.count > 0

  claim @count == old @count + ladder.count
  claim @tallies.size == max((old @tallies).size, ladder.tallies.size)
  claim every k, pooled in @tallies {
    pooled.blocks == ((old @tallies).get(k)?.blocks else 0) + (ladder.tallies.get(k)?.blocks else 0)
      and pooled.runs
        == ((old @tallies).get(k)?.runs else 0) + if k < ladder.tallies.size { 1 } else { 0 }
  }

  proof counts_are_exact(ladder)

  // A huge run that never varies mustn't set the unit, or the others' squares would round to zero.
  times = if ladder.tallies[0].squares > 0.0 { @scale.widen_to(scale) } else { 0 }
  for edit pooled in @tallies { pooled.squares = pooled.squares.ldexp(-2 * times) }
  @count = Size.of(@count + ladder.count) else panic("a pool's count can't pass 2^56")
  @tallies.grow_to(ladder.tallies.size, PooledTally {})
  spec before = @tallies
  for k, tally in ladder.tallies {
    invariant every j, pooled in @tallies {
      pooled.blocks == before[j].blocks + (if j < k { ladder.tallies[j].blocks } else { 0 })
        and pooled.runs == before[j].runs + (if j < k { 1 } else { 0 })
    }

    edit pooled = @tallies[k]
    pooled.blocks += tally.blocks
    pooled.runs += 1
    pooled.squares += @scale.convert_squares(tally.squares, scale)
  }

  edit top = @tallies[ladder.tallies.size - 1]
  top.lengths += F64(ladder.count)
  top.squared_lengths += F64(ladder.count).powi(2)
}

// Returns the number of levels that have enough degrees of freedom to be used.
pub fn Within.level_count(self) -> Size {
  @tallies.find_where(tally => tally.freedom() < min_freedom) else @tallies.size
}

pub fn Within.levels(self) -> List<MeasuredLevel> {
  List.filled_by(@level_count(), k => {
    freedom = @tallies[k].freedom()
    MeasuredLevel { block_size: 1 << k, freedom, standard_error: @error_at(k) }
  })
}

// Returns the standard error that the mean would have if level k's blocks were independent. It goes
// by the blocks that all the samples would fill, or those left over at the end of each run would
// look like growth.
pub fn Within.error_at(self, k: Size) -> F64 {
  require k < @tallies.size, @tallies[k].freedom() >= 1

  variance = @tallies[k].squares / F64(@tallies[k].freedom())
  @scale.distance((variance / F64(@count >> k)).sqrt())
}

// Returns true if any run varies within itself. That can show before any level has enough blocks.
pub fn Within.varies(self) -> Bool {
  @tallies.first() is some(tally) and tally.freedom() >= 1 and @error_at(0) > 0.0
}

// A run that's shorter than the plateau's blocks has only felt part of the correlation, so its mean
// scatters less than the plateau's error implies. So does one in which a pattern has canceled. Each
// run has a share of that variance, up to 1.
pub data Shares {
  total: F64 = 0.0,
  mean_by_length: F64 = 0.0,
  uncanceled: F64,  // The share of the samples' own variance that lasts.
}

// A run's share is read off a straight line between the levels on either side of its length.
pub fn Within.shares_of(self, plateau: Plateau) -> Shares {
  plateau_error = plateau.error()
  lasting = lasting_errors(plateau)
  by_level = lasting.map(error => (error / plateau_error).powi(2))
  var shares = Shares { uncanceled: (lasting[0] / plateau.levels[0].standard_error).powi(2) }
  for k, tally in @tallies {
    runs = F64(tally.runs - (@tallies.get(k + 1)?.runs else 0))
    share = by_level[min(k, plateau.end)]
    rise = by_level[min(k + 1, plateau.end)] - share
    shares.total += share * runs + rise * (tally.lengths.ldexp(-k) - runs)
    by_length = share * tally.lengths + rise * (tally.squared_lengths.ldexp(-k) - tally.lengths)
    shares.mean_by_length += by_length / F64(@count)
  }

  shares
}

// It holds nothing but its count, its scale, and five numbers for each level.
pub proof fn holds_five_numbers_a_level(within: Within) {
  claim identical(within, Within {
    count: within.count,
    tallies: within.tallies,
    scale: within.scale,
  })

  claim every tally in within.tallies {
    identical(tally, PooledTally {
      blocks: tally.blocks,
      runs: tally.runs,
      squares: tally.squares,
      lengths: tally.lengths,
      squared_lengths: tally.squared_lengths,
    })
  }
}
