// Adds up the levels of a pool's runs.

import ./ladder { Ladder }

// A summary of one level's completed blocks, in all the runs.
pub data PooledTally { blocks: Size = 0 }

pub type Within { pub readonly tallies: List<PooledTally> = [] }

pub fn Within.new() -> Within { Within {} }

pub fn Within.add(edit self, ladder: Ladder) {
  @tallies.grow_to(ladder.tallies.size, PooledTally {})
  for k, tally in ladder.tallies { @tallies[k].blocks += tally.blocks }
}
