// Looks for the level where the error estimate stops growing.

// An error that's estimated from 32 blocks is itself uncertain by about 13%. With fewer, chance
// would too often look like a plateau.
pub const min_blocks = 32

// The standard error that the mean would have if blocks of this size were independent.
pub data Level { block_size: Int, blocks: Size, standard_error: F64 } where blocks >= min_blocks
