// Summarizes the means of a pool's runs.

import ./ladder { Ladder }
import ./scale { Scale }

// Each mean is measured from the pool's first sample without being rounded to a float of its own,
// which keeps the digits of a small scatter around a large value.
pub type Between {
  pub readonly runs: Size = 0,
  pub readonly count: Size = 0,
  scale: Scale = Scale(0.0),
  total: F64 = 0.0,
  lost: F64 = 0.0,  // What rounding has left out of the total, so that it doesn't build up.
}

pub fn Between.new() -> Between { Between {} }

pub fn Between.add(edit self, ladder: Ladder, scale: Scale) {
  require ladder.count > 0

  if @runs == 0 { @scale = scale }
  @halve(@scale.widen_to(scale))
  length = F64(ladder.count)
  @add_to_total(length * @scale.offset_of(scale.origin) + @scale.convert(ladder.total(), scale))
  @runs += 1
  @count = Size.of(@count + ladder.count) else panic("a pool's count can't pass 2^56")
}

fn Between.halve(edit self, times: Size) {
  @total = @total.ldexp(-times)
  @lost = @lost.ldexp(-times)
}

// This is Neumaier's compensated sum.
fn Between.add_to_total(edit self, term: F64) {
  sum = @total + term
  @lost += if @total.abs() >= term.abs() { (@total - sum) + term } else { (term - sum) + @total }
  @total = sum
}

fn Between.mean_offset(self) -> F64 { (@total + @lost) / F64(@count) }

pub fn Between.mean(self) -> F64? {
  if @count == 0 { none } else { @scale.value_at(@mean_offset()) }
}
