// Decides whether a pool's runs disagree. README.md gives the formula.

import ./between { Between }
import ./plateau { Plateau }
import ./within { Within }

// Returns true if the runs' means scatter more than the plateau's error explains. That error can be
// 6% too narrow, and both errors are uncertain, so 2.5 standard deviations are allowed on top.
pub fn means_disagree(between: Between, within: Within, plateau: Plateau) -> Bool {
  // Scatter that the plateau's error covers is never called disagreement, and three times it always
  // is, once the leeway is allowed for.
  claim if result {
    between.runs >= 2 and between.scatter() / plateau.error() > 1.06
  }

  claim if between.runs >= 2
      and between.scatter() / plateau.error() / leeway(between, within) >= 3.0 {
    result
  }

  if between.runs < 2 { return false }
  deviation = (0.5 / F64(between.runs - 1) + 0.5 / F64(plateau.last_level().freedom)).sqrt()
  between.scatter() / plateau.error() / leeway(between, within) > 1.06 + 2.5 * deviation
}

// Returns how many times farther the runs' means may scatter, because the shorter runs' samples lie
// farther from the pool's mean than the others do. In a skewed stream, a rare event can land in a
// short run, and throw its mean far off. An offset moves all of a run's samples, so it moves the
// mean by much more than this allows. For equal lengths, it's 1.
pub fn leeway(between: Between, within: Within) -> F64 {
  claim result >= 1.0

  runs = F64(between.runs)
  variances = between.scale.convert_squares(within.variances.unweighted, within.scale)
  variances_by_length = between.scale.convert_squares(within.variances.by_length, within.scale)

  // A run's spread is its own variance, plus its mean's squared distance from the pool's.
  shift = between.unweighted.mean - between.scaled_mean()
  spreads = variances + between.unweighted.squares + runs * shift.powi(2)
  pool_spread = (variances_by_length + between.squares) / F64(between.count)
  ratio = (spreads / pool_spread - 1.0) / (runs - 1.0)
  if ratio > 1.0 { ratio.sqrt() } else { 1.0 }
}
