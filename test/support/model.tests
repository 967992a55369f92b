// A slow model that keeps every sample, and works out each answer directly from them. It calls none
// of the package's code, so that one slip can't change both.
import errorbars { Level }

pub fn mean(values: [F64]) -> F64 { values.sum() / F64(values.size) }

pub fn sum_of_squares(values: [F64]) -> F64 {
  center = mean(values)
  values.sum(value => (value - center) * (value - center))
}

fn block_means(samples: [F64], size: Size) -> List<F64> {
  List.filled_by(samples.size / size, i => mean(samples[i * size..(i + 1) * size]))
}

pub fn run_levels(samples: [F64]) -> List<Level> {
  var levels = List<Level>(), block_size = 1
  while samples.size >= 32 * block_size {
    blocks = samples.size / block_size
    means = List.filled_by(blocks, i => mean(samples[i * block_size..(i + 1) * block_size]))
    center = mean(means)
    variance = means.sum(block => (block - center) * (block - center)) / F64(blocks - 1)
    levels.push(Level { block_size, blocks, standard_error: (variance / F64(blocks)).sqrt() })
    block_size *= 2
  }

  levels
}

pub fn pool_levels(runs: [List<F64>]) -> List<Level> {
  count = runs.sum(samples => samples.size)
  var levels = List<Level>(), block_size = 1
  loop {
    means = runs.map(samples => block_means(samples, block_size)).filter(run => not run.is_empty())
    blocks = means.sum(run => run.size)
    if blocks - means.size < 31 { return levels }
    variance = means.sum(run => sum_of_squares(run)) / F64(blocks - means.size)
    standard_error = (variance / F64(count / block_size)).sqrt()
    levels.push(Level { block_size, blocks, standard_error })
    block_size *= 2
  }
}

pub fn usual_error(runs: [List<F64>]) -> F64 {
  all = runs.flat_map(samples => samples)
  (sum_of_squares(all) / F64(all.size - 1) / F64(all.size)).sqrt()
}

// Finds the variance of the runs' offsets that would give the scatter that their means have.
pub fn error_with_offsets(runs: [List<F64>], block_size: Int) -> F64 {
  levels = pool_levels(runs)
  all = runs.flat_map(samples => samples)
  center = mean(all)
  var unexplained = 0.0, per_offset = 0.0, own = 0.0, kept = 0.0
  typical = runs.sum(run => F64(run.size) * own_variance(run)) / F64(all.size)
  var excess = 0.0
  for run in runs.filter(run => not run.is_empty()) {
    excess += least_variance(run) - typical
    weight = F64(run.size) / F64(all.size)
    variance = variance_of_mean(runs, levels, block_size, run.size)
    unexplained += weight * ((mean(run) - center).powi(2) - (1.0 - weight) * variance)
    per_offset += weight * (1.0 - weight)
    own += weight * weight * variance
    kept += weight * weight
  }

  uncanceled = lasting_variance(runs, levels, 1) / levels[0].standard_error.powi(2)
  unexplained -= uncanceled * max(excess, 0.0) / F64(all.size)
  if per_offset == 0.0 { 0.0 } else { max(own + kept * unexplained / per_offset, 0.0).sqrt() }
}

// Returns the variance that the levels give to the mean of one run of this length.
fn variance_of_mean(runs: [List<F64>], levels: [Level], block_size: Int, length: Size) -> F64 {
  var size = 1
  while 2 * size <= length { size *= 2 }
  below = lasting_variance(runs, levels, min(size, block_size))
  above = lasting_variance(runs, levels, min(2 * size, block_size))
  toward_above = F64(length) / F64(size) - 1.0
  count = runs.sum(run => run.size)
  ((1.0 - toward_above) * below + toward_above * above) * F64(count) / F64(length)
}

// Returns the squared error that the levels give to runs whose length is `size`, a power of two.
fn lasting_variance(runs: [List<F64>], levels: [Level], size: Int) -> F64 {
  squared = levels.map(level => level.standard_error.powi(2))
  sums = levels.map(level => level.standard_error.powi(2) * F64(level.block_size))
  freedom = levels.map(level => F64(level.blocks - runs.count(run => run.size >= level.block_size)))
  var lasting = squared[..levels.count(level => level.block_size <= size)].max() else panic("none")
  for j, later in levels {
    for i, base in levels[..j] {
      chance = 2.5 * (0.5 / freedom[j] - 0.5 / freedom[i]).sqrt()
      if later.block_size >= size and later.standard_error < (1.0 - chance) * base.standard_error {
        lasting = min(lasting, (sums[j] - sums[i]) / F64(later.block_size - base.block_size))
      }
    }
  }

  max(lasting, 0.0)
}

fn own_variance(run: [F64]) -> F64 { sum_of_squares(run) / F64(max(run.size - 1, 1)) }

fn least_variance(run: [F64]) -> F64 {
  var least = own_variance(run), size = 2
  while run.size / size >= 2 {
    least = min(least, F64(size) * own_variance(block_means(run, size)))
    size *= 2
  }

  least
}

// Says whether the runs disagree, for a plateau that ends at the last of these levels.
pub fn runs_disagree(runs: [List<F64>], plateau: [Level], leeway: F64) -> Bool {
  all = runs.flat_map(samples => samples)
  center = mean(all)
  squares = runs.sum(run => F64(run.size) * (mean(run) - center).powi(2))
  scatter = (squares / F64((runs.size - 1) * all.size)).sqrt()
  error = plateau.map(level => level.standard_error).max() else panic("there are levels")
  last = plateau[plateau.size - 1]
  freedom = last.blocks - runs.count(run => run.size >= last.block_size)
  scatter > leeway * error * (1.06 + 2.5 * (0.5 / F64(runs.size - 1) + 0.5 / F64(freedom)).sqrt())
}

pub fn leeway_of(runs: [List<F64>]) -> F64 {
  all = runs.flat_map(samples => samples)
  center = mean(all)
  var by_length = 0.0, by_rest = 0.0
  for run in runs {
    weight = F64(run.size) / F64(all.size)
    spread = own_variance(run) + (mean(run) - center).powi(2)
    by_length += weight * spread
    by_rest += (1.0 - weight) * spread / F64(runs.size - 1)
  }

  max(by_rest / by_length, 1.0).sqrt()
}
