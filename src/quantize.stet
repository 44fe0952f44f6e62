// Turns one phase's weights into fixed-point taps that sum to exactly one.
//
// A weight's *scaled value* is weight * unity / (the sum of the weights). All of the arithmetic is
// on integers, so those values sum to unity exactly, which they wouldn't as floats.

pub const fraction_bits = 14
pub const unity = 1 << fraction_bits

// Only the proportions between a phase's weights matter.
pub type Weight = Int

pub type Phase { pub readonly taps: List<i16> }
  claim @taps.sum() == 16384

// For code that moves units between the taps that `quantize` gave.
pub fn Phase.new(take taps: List<i16>) -> Phase {
  proved require taps.sum() == 16384
  claim result.taps == taps

  Phase { taps }
}

// A scaled value, which is `floor` plus `remainder` divided by the sum of the weights.
data Scaled { floor: i16, remainder: i128 }

// Whether the weights have a positive sum, and every scaled value is in a 16-bit tap's range.
spec fn is_representable(weights: [Weight]) -> Bool {
  total = weights.sum()
  total > 0 and every weight in weights { -32768 * total <= weight * 16384 <= 32767 * total }
}

// How far a tap is above its scaled value, multiplied by the sum of the weights.
pub spec fn error_of(taps: [i16], weights: [Weight], at: Int) -> Int {
  taps[at] * weights.sum() - weights[at] * 16384
}

// Returns none if the weights can't be scaled to unity in 16 bits.
pub fn quantize(weights: [Weight]) -> Phase? {
  claim (result is not none) == is_representable(weights)

  // Each tap is less than one unit from its scaled value.
  claim if result is some(phase) {
    phase.taps.size == weights.size
      and every i in 0..weights.size { error_of(phase.taps, weights, i).abs() < weights.sum() }
  }

  // No unit could be moved to another tap to make the error smaller, or to an earlier tap without
  // making it larger.
  claim if result is some(phase) {
    every i in 0..weights.size {
      every j in 0..weights.size {
        gap = error_of(phase.taps, weights, i) - error_of(phase.taps, weights, j)
        gap < weights.sum() or (gap == weights.sum() and i < j)
      }
    }
  }

  total = weights.sum(weight => i128(weight))
  if total <= 0 { return none }

  var values = List<Scaled>()
  for at, weight in weights {
    invariant values.size == at
    invariant every i in 0..at { values[i].is_scaled_from(weights[i], total) }
    invariant values.sum(value => value.floor) * total + values.sum(value => value.remainder)
      == weights[..at].sum() * unity

    values.push(try scale(weight, total))
  }

  Phase { taps: redistribute(values, total) }
}

spec fn Scaled.is_valid(self, total: Int) -> Bool {
  0 <= @remainder < total and (@floor < 32767 or @remainder == 0)
}

spec fn Scaled.is_scaled_from(self, weight: Int, total: Int) -> Bool {
  @is_valid(total) and @floor * total + @remainder == weight * 16384
}

fn scale(weight: Weight, total: i128) -> Scaled? {
  require total > 0
  claim (result is not none) == (-32768 * total <= weight * 16384 <= 32767 * total)
  claim if result is some(value) { value.is_scaled_from(weight, total) }

  scaled = i128(weight) * unity
  floor = try i16.of(scaled.floor_div(total))
  remainder = scaled.floor_mod(total)
  if floor == i16.max_value() and remainder > 0 { return none }  // It couldn't be rounded up.
  Scaled { floor, remainder }
}

spec fn goes_before(values: [Scaled], a: Int, b: Int) -> Bool {
  values[a].remainder > values[b].remainder
    or (values[a].remainder == values[b].remainder and a < b)
}

// Starts from the floors, and gives the units that they lost to the taps with the largest
// remainders, one each. Among equal remainders, the earlier tap goes first.
fn redistribute(values: [Scaled], total: i128) -> List<i16> {
  proved require total > 0 and every value in values { value.is_valid(total) }
  proved require values.sum(value => value.floor) * total + values.sum(value => value.remainder)
    == unity * total
  claim result.sum() == 16384
  claim result.size == values.size and every i, value in values {
    result[i] == value.floor or (value.remainder > 0 and result[i] == value.floor + 1)
  }

  claim every i in 0..values.size {
    every j in 0..values.size {
      if result[i] > values[i].floor and result[j] == values[j].floor { goes_before(values, i, j) }
    }
  }

  var taps = values.map(value => value.floor)
  shortfall = unity - taps.sum(tap => Int(tap))

  var inexact = List<Size>()
  for at, value in values {
    invariant every i in inexact { i < at and values[i].remainder > 0 }
    invariant every a in 0..inexact.size {
      every b in 0..a { inexact[b] < inexact[a] }
    }

    invariant every i in 0..at { values[i].remainder == 0 or inexact.has(i) }

    // Each inexact tap lost less than one unit, and the others lost nothing.
    invariant 0 <= values[..at].sum(each => each.remainder) <= inexact.size * total

    if value.remainder > 0 { inexact.push(at) }
  }

  // The remainders add up to the shortfall, so no tap has to take two units.
  prove 0 <= shortfall <= inexact.size
  inexact.sort_with((a, b) => values[a].remainder > values[b].remainder)
  prove every a in 0..inexact.size {
    every b in 0..a { goes_before(values, inexact[b], inexact[a]) }
  }

  prove every i in 0..values.size { values[i].remainder == 0 or inexact.has(i) }

  for rank in 0..shortfall {
    invariant taps.size == values.size and taps.sum() == unity - shortfall + rank
    invariant every earlier in 0..rank {
      taps[inexact[earlier]] == values[inexact[earlier]].floor + 1
    }

    invariant every later in rank..inexact.size {
      taps[inexact[later]] == values[inexact[later]].floor
    }

    invariant every i, value in values {
      taps[i] == value.floor or (value.remainder > 0 and taps[i] == value.floor + 1)
    }

    taps[inexact[rank]] += 1
  }

  taps
}
