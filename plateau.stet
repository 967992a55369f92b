// Looks for the level where the error estimate stops growing.

// An error that's estimated from 32 blocks is itself uncertain by about 13%. With fewer, chance
// would too often look like a plateau.
pub const min_blocks = 32
pub const min_freedom = min_blocks - 1

// A level's error, with the degrees of freedom that it was measured by. Those are its blocks, less
// one for each run that has any.
pub data MeasuredLevel { block_size: Int, freedom: Size, standard_error: F64 }
  where freedom >= min_freedom

// A plateau is a level and the two above it.
const plateau_width = 3

// In a shorter run, blocks are too short for a slow drift to show through fast noise.
pub const min_samples = 16 * min_blocks

// How many standard deviations of chance growth a plateau may have.
const allowed_deviations = 2.5

// More than chance explains at any level, and less than the 41% that a drift adds at each one.
const steep_growth = 1.33

// In a pool of more runs than this, a plateau may have the last of a fading correlation.
const many_runs = 32

// All the levels of a run or a pool that has leveled off, and the one at which its plateau ends.
pub data Plateau { levels: List<MeasuredLevel>, end: Size } where end < levels.size

pub fn Plateau.last_level(self) -> MeasuredLevel { @levels[@end] }

// A plateau's error is the widest of any level up to its end.
pub fn Plateau.error(self) -> F64 { widest_error(@levels[..@end + 1]) }

pub fn Plateau.inefficiency(self) -> F64 { inefficiency(@levels[..@end + 1]) }

// Returns the first plateau in the levels of this many runs, or none if they're still growing.
pub fn find_plateau(take levels: List<MeasuredLevel>, runs: Size) -> Plateau? {
  claim (result is none)
    == every end in 0..levels.size { not first_pooled_plateau_ends_at(levels, runs, end) }
  claim if result is some(found) { first_pooled_plateau_ends_at(levels, runs, found.end) }
  claim if result is some(found) {
    stops_growing_by(levels, found.end) and identical(found.levels, levels)
  }

  // Up to 32 runs have only a single run's test.
  claim if runs <= 32 {
    (result is none) == every end in 0..levels.size { not plateau_ends_at(levels, end) }
  }

  claim if runs <= 32 and result is some(found) { first_plateau_ends_at(levels, found.end) }

  for start in 0..levels.size {
    if is_flat_from(levels, start) { return Plateau { levels, end: start + plateau_width - 1 } }
  }

  if not ends_by_fading(levels, runs) { return none }
  end = levels.size - 1
  Plateau { levels, end }
}

// Returns the fraction by which chance alone could put the later level's error above the base's.
// The later level is made of the base's blocks, so the noise that they share cancels.
pub fn chance_growth(base: MeasuredLevel, later: MeasuredLevel) -> F64 {
  allowed_deviations * (0.5 / F64(later.freedom) - 0.5 / F64(base.freedom)).sqrt()
}

fn is_level_with(base: MeasuredLevel, later: MeasuredLevel) -> Bool {
  claim if result { is_at_most_a_third_above(base, later) }

  if later.standard_error <= base.standard_error { return true }
  base.standard_error > 0.0
    and later.standard_error / base.standard_error <= 1.0 + chance_growth(base, later)
}

pub fn widest_error(levels: [MeasuredLevel]) -> F64 {
  claim result >= 0.0 and every level in levels { not (level.standard_error > result) }
  claim result == 0.0 or any level in levels { level.standard_error == result }

  var widest = 0.0
  for level in levels {
    if level.standard_error > widest { widest = level.standard_error }
  }

  widest
}

// Returns how many samples are worth one independent sample, if the true error is the widest here.
fn inefficiency(levels: [MeasuredLevel]) -> F64 {
  require not levels.is_empty()

  claim if levels[0].standard_error > 0.0 { not (result < 1.0) }

  ratio = widest_error(levels) / levels[0].standard_error
  ratio * ratio
}

// With few blocks, real growth can pass for chance. So the last level's blocks also have to outlast
// the correlation seen so far. If that fades exponentially, they then miss at most about 6% of the
// error.
fn outlasts_correlation(levels: [MeasuredLevel]) -> Bool {
  require not levels.is_empty()

  F64(levels[levels.size - 1].block_size) >= 8.0 * (inefficiency(levels) - 1.0)
}

// If neighbors cancel, the error falls at first, and a drift can then make it grow for many levels
// without passing the plateau's first.
fn climbs_from(levels: [MeasuredLevel], start: Size) -> Bool {
  require start < levels.size

  claim result == not never_climbs_from(levels, start)

  // The top level has under 64 blocks, so even if they all moved together, the usual bar would
  // cover an error this small. Below it, rounding alone can make the error grow.
  negligible = levels[0].standard_error / 8.0
  for k in start..levels.size {
    if levels[k].standard_error <= negligible { continue }
    if levels[start..k].any(earlier => grows_steeply(earlier, levels[k])) { return true }
  }

  false
}

fn grows_steeply(base: MeasuredLevel, later: MeasuredLevel) -> Bool {
  if later.standard_error <= base.standard_error { return false }
  not (base.standard_error > 0.0 and later.standard_error / base.standard_error <= steep_growth)
}

// Says whether a plateau starts at this level, given a test of each later level's growth from it.
// All of them are compared, since a slower correlation can start the growth again.
fn starts_plateau(
  levels: [MeasuredLevel],
  start: Size,
  is_allowed: fn(MeasuredLevel) -> Bool,
) -> Bool {
  start + plateau_width <= levels.size
    and levels[start + 1..].all(later => is_allowed(later))
    and not climbs_from(levels, start)
    and outlasts_correlation(levels[..start + plateau_width])
}

fn is_flat_from(levels: [MeasuredLevel], start: Size) -> Bool {
  require start < levels.size

  claim result == plateau_ends_at(levels, start + 2)

  starts_plateau(levels, start, later => is_level_with(levels[start], later))
}

// With many runs, chance explains so little that the last of a fading correlation counts as growth,
// and more runs would take the plateau away. So the last levels may grow by as much as chance would
// explain in 32 runs, so long as the growth isn't speeding up, as a trend's does.
fn ends_by_fading(levels: [MeasuredLevel], runs: Size) -> Bool {
  claim result == fades_by_last_level(levels, runs)
  claim if result { stops_growing_by(levels, levels.size - 1) }

  if runs <= many_runs or levels.size < plateau_width { return false }
  start = levels.size - plateau_width
  starts_plateau(levels, start, later => is_fading(levels, start, later, runs))
}

fn is_fading(levels: [MeasuredLevel], start: Size, later: MeasuredLevel, runs: Size) -> Bool {
  require start < levels.size

  base = levels[start]
  if grows_steeply(base, later) { return false }
  growth = later.standard_error / base.standard_error - 1.0
  chance = chance_growth(base, later)
  if not (growth <= chance * (F64(runs) / F64(many_runs)).sqrt()) { return false }

  // Each of the plateau's two steps may be as large as the one before them, if there is one.
  start == 0
    or growth <= chance + 2.0 * (base.standard_error / levels[start - 1].standard_error - 1.0)
}

// The plateau as README.md defines it. The numbers are written out, so that a change to one of the
// constants above can't change the claims too.
pub spec fn plateau_ends_at(levels: [MeasuredLevel], end: Int) -> Bool {
  if not (2 <= end < levels.size) { return false }
  growth = widest_error(levels[..end + 1]) / levels[0].standard_error
  every k in end - 1..levels.size { is_within_chance(levels[end - 2], levels[k]) }
    and never_climbs_from(levels, end - 2)
    and F64(levels[end].block_size) >= 8.0 * (growth * growth - 1.0)
}

pub spec fn first_plateau_ends_at(levels: [MeasuredLevel], end: Int) -> Bool {
  plateau_ends_at(levels, end) and every earlier in 0..end { not plateau_ends_at(levels, earlier) }
}

// A pool's plateau is a run's, or else its last three levels, if it has over 32 runs and they fade.
pub spec fn first_pooled_plateau_ends_at(levels: [MeasuredLevel], runs: Size, end: Int) -> Bool {
  (plateau_ends_at(levels, end) or (end == levels.size - 1 and fades_by_last_level(levels, runs)))
    and every earlier in 0..end { not plateau_ends_at(levels, earlier) }
}

spec fn fades_by_last_level(levels: [MeasuredLevel], runs: Size) -> Bool {
  end = levels.size - 1
  if runs <= 32 or end < 2 { return false }
  widening = widest_error(levels) / levels[0].standard_error
  every k in end - 1..levels.size { is_within_fading(levels, end - 2, levels[k], runs) }
    and never_climbs_from(levels, end - 2)
    and F64(levels[end].block_size) >= 8.0 * (widening * widening - 1.0)
}

spec fn is_within_fading(
  levels: [MeasuredLevel],
  start: Size,
  later: MeasuredLevel,
  runs: Size,
) -> Bool {
  if start >= levels.size { return false }
  base = levels[start]
  growth = later.standard_error / base.standard_error - 1.0
  chance = 2.5 * (0.5 / F64(later.freedom) - 0.5 / F64(base.freedom)).sqrt()
  is_at_most_a_third_above(base, later)
    and growth <= chance * (F64(runs) / 32.0).sqrt()
    and (start == 0
      or growth <= chance + 2.0 * (base.standard_error / levels[start - 1].standard_error - 1.0))
}

spec fn is_within_chance(base: MeasuredLevel, later: MeasuredLevel) -> Bool {
  deviation = (0.5 / F64(later.freedom) - 0.5 / F64(base.freedom)).sqrt()
  later.standard_error <= base.standard_error
    or (base.standard_error > 0.0
      and later.standard_error / base.standard_error <= 1.0 + 2.5 * deviation)
}

// What a user may take "leveled off" to mean, whatever the test above allows for chance: no level
// has an error more than a third above that of the level two below `end`, from that one onward.
// Nor is it that far above any level in between, unless it's at most an eighth of the usual error.
pub spec fn stops_growing_by(levels: [MeasuredLevel], end: Int) -> Bool {
  2 <= end < levels.size
    and every k in end - 1..levels.size { is_at_most_a_third_above(levels[end - 2], levels[k]) }
    and never_climbs_from(levels, end - 2)
}

spec fn never_climbs_from(levels: [MeasuredLevel], start: Size) -> Bool {
  every k in start..levels.size {
    levels[k].standard_error <= levels[0].standard_error / 8.0
      or every earlier in start..k { is_at_most_a_third_above(levels[earlier], levels[k]) }
  }
}

spec fn is_at_most_a_third_above(base: MeasuredLevel, later: MeasuredLevel) -> Bool {
  later.standard_error <= base.standard_error
    or (base.standard_error > 0.0 and later.standard_error / base.standard_error <= 1.33)
}

// Once the error has stopped growing, no level is much above the widest error up to there.
pub proof fn no_level_is_much_wider(levels: [MeasuredLevel], end: Int, widest: F64) {
  require stops_growing_by(levels, end), widest > 0.0
  require every k in 0..=end { not (levels[k].standard_error > widest) }

  claim every level in levels { not (level.standard_error / widest > 1.33) }

  prove every k, level in levels { not (level.standard_error / widest > 1.33) } by {
    cases k <= end
  }
}
