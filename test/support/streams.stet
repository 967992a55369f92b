// Steady streams whose true means are known, for the tests and the scripts.
import errorbars { Run }
import random { Rng }

pub type Source =
  // A bell-shaped signal with variance 1, which keeps this fraction of its previous value.
  | bell(F64)
  | noisy_bell(NoisyBell)
  // The waits in an M/M/1 queue at 80% load, whose jobs take 1 on average.
  | queue_waits
  // Timings of 100 ± 2, with a pause of 5,000 in one of a thousand, at random.
  | rare_pauses
  // Timings of 100 ± 1, with a pause of 250 in every hundredth.
  | regular_pauses
  // One trial in a hundred fails, and gives a 1.
  | rare_failures
  | log_normal
  // A spell adds 50 for about 10 samples, and spells take up a hundredth of the time.
  | slow_spells

// A bell-shaped signal with this memory, plus independent noise of this standard deviation.
pub data NoisyBell { memory: F64, noise: F64 }

pub const load = 0.8
pub const pause = 5000.0
pub const pause_chance = 0.001

pub fn Source.true_mean(self) -> F64 {
  match self {
    :bell(_) | :noisy_bell(_) => 0.0
    :queue_waits => load / (1.0 - load)
    :rare_pauses => 100.0 + pause * pause_chance
    :regular_pauses => 102.5
    :rare_failures => 0.01
    :log_normal => 0.5.exp()
    :slow_spells => 0.5
  }
}

// `state` is what a correlated source carries from one sample to the next.
pub type Stream { source: Source, state: F64, position: Size = 0 }

// A stream starts in its steady state, so that no miss is due to warming up.
pub fn Stream.new(source: Source, edit rng: Rng) -> Stream {
  state = match source {
    :bell(_) | :noisy_bell(_) => rng.normal()
    :queue_waits => if rng.chance(load) { exponential(edit rng, 1.0 - load) } else { 0.0 }
    :slow_spells => rng.normal() + if rng.chance(0.01) { 50.0 } else { 0.0 }
    :rare_pauses | :regular_pauses | :rare_failures | :log_normal => 0.0
  }

  Stream { source, state }
}

pub fn Stream.next(edit self, edit rng: Rng) -> F64 {
  @state = match @source {
    :bell(memory) | :noisy_bell(NoisyBell { memory, .. }) => {
      memory * @state + (1.0 - memory * memory).sqrt() * rng.normal()
    }
    :queue_waits => max(@state + exponential(edit rng, 1.0) - exponential(edit rng, load), 0.0)
    :rare_pauses => 100.0 + 2.0 * rng.normal() + if rng.chance(pause_chance) { pause } else { 0.0 }
    :regular_pauses => 100.0 + rng.normal() + if @position % 100 == 0 { 250.0 } else { 0.0 }
    :rare_failures => if rng.chance(0.01) { 1.0 } else { 0.0 }
    :log_normal => rng.normal().exp()
    :slow_spells => {
      is_slow = rng.chance(if @state > 25.0 { 0.9 } else { 0.1 / 99.0 })
      rng.normal() + if is_slow { 50.0 } else { 0.0 }
    }
  }

  @position += 1
  if @source is :noisy_bell(signal) { @state + signal.noise * rng.normal() } else { @state }
}

// Adds the stream's next samples to a run, shifted by the offset.
pub fn Stream.add_to(edit self, edit run: Run, count: Int, edit rng: Rng, offset: F64 = 0.0) {
  for _ in 0..count {
    run.add(offset + @next(edit rng)) catch e { panic("{e}") }
  }
}

pub fn Source.run(self, length: Int, edit rng: Rng, offset: F64 = 0.0) -> Run {
  var run = Run(), stream = Stream(self, edit rng)
  stream.add_to(edit run, length, edit rng, offset)
  run
}

fn exponential(edit rng: Rng, rate: F64) -> F64 { -(1.0 - rng.float()).ln() / rate }
