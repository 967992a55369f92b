// Checks that runs of one steady, skewed stream seldom disagree, whatever their lengths.
import errorbars { Pool }
import random { Rng }
import ./support/streams { Source }
import ./support/trials { score_pools }

const trial_count = 4000
const skewed: List<Source> = [:rare_pauses, :rare_failures, :log_normal, :slow_spells, :queue_waits]

// Draws up to 3 long runs, and up to 28 short ones of 1 to 1,024 samples.
fn draw_pool(source: Source, edit rng: Rng) -> Pool {
  short = 2.0.pow(10.0 * rng.float()).round().to_int() else panic("it's at most 1,024")
  lengths = List.filled(1 + rng.below(3), 32_768) + List.filled(1 + rng.below(28), short)
  var pool = Pool()
  for length in lengths { pool.add(source.run(length, edit rng)) }
  pool
}

fn seldom_disagrees(source: Source) -> Bool {
  score = score_pools(
    "{source}",
    trial_count,
    source.true_mean(),
    (edit rng) => draw_pool(source, edit rng),
  )
  score.disagreed <= 1.0
}

fn main() -> u8 {
  results = skewed.map(source => seldom_disagrees(source))
  if results.has(false) { 1 } else { 0 }
}
