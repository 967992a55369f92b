// Adds up the levels of a pool's runs. Each block is measured from its own run's mean, so the
// differences between runs don't show here.

import ./ladder { Ladder }
import ./scale { Scale }

// A summary of one level's completed blocks, in all the runs.
pub data PooledTally {
  blocks: Size = 0,
  runs: Size = 0,  // Only those that have a block here are counted.
  squares: F64 = 0.0,
}

// Returns the degrees of freedom. Each run's own mean uses up one of its blocks.
pub fn PooledTally.freedom(self) -> Int { @blocks - @runs }

pub type Within {
  pub readonly count: Size = 0,
  pub readonly tallies: List<PooledTally> = [],
  pub readonly scale: Scale = Scale(0.0),  // Only its unit is used.
}

pub fn Within.new() -> Within { Within {} }

pub fn Within.add(edit self, ladder: Ladder, scale: Scale) {
  require ladder.count > 0

  // A huge run that never varies mustn't set the unit, or the others' squares would round to zero.
  times = if ladder.tallies[0].squares > 0.0 { @scale.widen_to(scale) } else { 0 }
  for edit pooled in @tallies { pooled.squares = pooled.squares.ldexp(-2 * times) }
  @count = Size.of(@count + ladder.count) else panic("a pool's count can't pass 2^56")
  @tallies.grow_to(ladder.tallies.size, PooledTally {})
  for k, tally in ladder.tallies {
    edit pooled = @tallies[k]
    pooled.blocks += tally.blocks
    pooled.runs += 1
    pooled.squares += @scale.convert_squares(tally.squares, scale)
  }
}

// Returns the standard error that the mean would have if level k's blocks were independent. It goes
// by the blocks that all the samples would fill, or those left over at the end of each run would
// look like growth.
pub fn Within.standard_error(self, k: Size) -> F64 {
  require k < @tallies.size, @tallies[k].freedom() >= 1

  variance = @tallies[k].squares / F64(@tallies[k].freedom())
  @scale.distance((variance / F64(@count >> k)).sqrt())
}

// Returns true if any run varies within itself. That can show before any level has enough blocks.
pub fn Within.varies(self) -> Bool {
  @tallies.first() is some(tally) and tally.freedom() >= 1 and @standard_error(0) > 0.0
}
