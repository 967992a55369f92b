// Averages a stream in pairs, then in pairs of pairs, and keeps a summary of each level. Level k
// sees the means of blocks of 2^k values.

// A summary of one level's completed blocks.
pub type Tally {
  pub readonly blocks: Size = 0,
  mean: F64 = 0.0,  // Its rounding builds up, which is too little to matter for `squares`.
  pub readonly squares: F64 = 0.0,  // The sum of the blocks' squared distances from the mean.
  latest: F64 = 0.0,  // While the count is odd, this block is waiting for its partner.
}

// Adds a block's mean by Welford's method, which never subtracts one large sum from another.
// Returns the mean of the pair that it completes, if it does.
fn Tally.add(edit self, block: F64) -> F64? {
  @blocks += 1
  distance = block - @mean
  @mean += distance * (1.0 / F64(@blocks))  // This way, no division waits for the previous mean.
  @squares += distance * (block - @mean)
  partner = replace(edit @latest, block)
  if @blocks % 2 == 0 { (partner + block) / 2.0 } else { none }
}

// Returns the standard error that the mean would have if the blocks were independent.
pub fn Tally.standard_error(self) -> F64 {
  require @blocks >= 2

  (@squares / F64(@blocks - 1) / F64(@blocks)).sqrt()
}

pub type Ladder { pub readonly count: Size = 0, pub readonly tallies: List<Tally> = [] }
  // Each level has one block for each completed pair below it, and the top level has no pair yet.
  claim @count == (@tallies.first()?.blocks else 0)
  claim every k in 1..@tallies.size { @tallies[k].blocks == @tallies[k - 1].blocks / 2 }
  claim if @tallies.last() is some(top) { top.blocks == 1 }

pub fn Ladder.new() -> Ladder { Ladder {} }

pub fn Ladder.add(edit self, value: F64) {
  claim @count == old @count + 1

  @count += 1
  var block = value
  for k in 0..@tallies.size {
    invariant every j, tally in old @tallies {
      if j < k {
        tally.blocks % 2 == 1 and @tallies[j].blocks == tally.blocks + 1
      } else {
        @tallies[j].blocks == tally.blocks
      }
    }

    block = @tallies[k].add(block) else return
  }

  @tallies.push(Tally { blocks: 1, mean: block, latest: block })
}

pub fn Ladder.mean(self) -> F64? {
  claim (result is none) == (@count == 0)

  if @count == 0 { return none }
  @total() / F64(@count)
}

// Each value is in just one of the blocks that are waiting for a partner. Those were averaged in
// pairs, so their rounding doesn't build up with the count, as a running mean's does.
pub fn Ladder.total(self) -> F64 {
  var total = 0.0
  for k, tally in @tallies {
    if tally.blocks % 2 == 1 { total += tally.latest.ldexp(k) }
  }

  total
}

// Makes it as if every value so far had been halved this many times.
pub fn Ladder.halve(edit self, times: Size) {
  claim @count == old @count

  for edit tally in @tallies {
    tally.mean = tally.mean.ldexp(-times)
    tally.squares = tally.squares.ldexp(-2 * times)
    tally.latest = tally.latest.ldexp(-times)
  }
}

// Each level counts exactly its completed blocks, and only levels that have one are kept.
pub proof fn counts_are_exact(ladder: Ladder) {
  claim every k, tally in ladder.tallies {
    tally.blocks >= 1 and tally.blocks == ladder.count / (1 << k)
  }

  claim ladder.count < 1 << ladder.tallies.size

  prove every k, tally in ladder.tallies {
    tally.blocks >= 1 and tally.blocks == ladder.count / (1 << k)
  } by {
    count_is_exact(ladder, k)
    has_a_block(ladder, k)
  }
}

// A ladder holds nothing but its count, and four numbers for each level.
pub proof fn holds_four_numbers_a_level(ladder: Ladder) {
  claim identical(ladder, Ladder { count: ladder.count, tallies: ladder.tallies })
  claim every tally in ladder.tallies {
    identical(tally, Tally {
      blocks: tally.blocks,
      mean: tally.mean,
      squares: tally.squares,
      latest: tally.latest,
    })
  }
}

proof fn count_is_exact(ladder: Ladder, k: Int) {
  require 0 <= k < ladder.tallies.size

  claim ladder.tallies[k].blocks == ladder.count / (1 << k)

  if k > 0 { count_is_exact(ladder, k - 1) }
}

proof fn has_a_block(ladder: Ladder, k: Int) {
  require 0 <= k < ladder.tallies.size

  claim ladder.tallies[k].blocks >= 1
  decreases ladder.tallies.size - k

  if k + 1 < ladder.tallies.size { has_a_block(ladder, k + 1) }
}
