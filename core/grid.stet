// Rounds samples to a grid through zero. This works in integers, since multiplying floats would
// make ties that aren't there, and would overflow.

import ./measure { Gauge }
import ./patch { Point, by_axis }
import ./recipe { Influence }

// How many steps a grid has to a unit.
pub type Steps = Int where it >= 1

pub data Grid { steps: Steps }

// Rounds a finite blend of the gauge's parts, which has these influences.
pub fn Grid.rounded(self, gauge: Gauge, blend: Point, influences: [Influence]) -> Point {
  by_axis(axis => {
    coordinate = (shared_coordinate(gauge.parts, influences, axis) else blend.component(axis))
    nearest_step(coordinate, @steps, gauge.is_f32)
  })
}

// This is how far a coordinate is moved from a tie.
pub fn Grid.half_step(self) -> F64 { 0.5 / F64(@steps) }

// Returns the coordinate that every point with weight has, if there is one. Their blend may be off
// in its last bits, which beside a tie would send a level line now to one step and now to the next.
fn shared_coordinate(parts: [Point], influences: [Influence], axis: Int) -> F64? {
  first = try influences.first_where(share => share.weight != 0.0)
  coordinate = parts[first.point].component(axis)
  is_shared = influences.all(share => {
    share.weight == 0.0 or parts[share.point].component(axis) == coordinate
  })

  if is_shared { coordinate } else { none }
}

// An F64 has this many bits of digits, and a quotient is worked out to a few more.
const digit_bits = 53
const spare_bits = 4

// With more bits than this after its point, a number is under half a step of any grid.
const most_fraction_bits = digit_bits + 64

// Returns the F64, or the F32, that's nearest to the nearest whole number of steps. A tie between
// two steps goes away from zero, and the result is never negative zero.
pub fn nearest_step(coordinate: F64, steps: Steps, is_f32: Bool) -> F64 {
  require coordinate.is_finite()

  // The coordinate is `digits / 2^fraction_bits` from zero.
  (fraction, exponent) = coordinate.abs().frexp()
  digits = fraction.ldexp(digit_bits).to_int() else panic("a fraction is under one")
  fraction_bits = digit_bits - exponent
  if fraction_bits <= 0 { return coordinate }
  if fraction_bits > most_fraction_bits { return 0.0 }

  count = nearest_whole(i128(digits) * steps, i128(1) << fraction_bits)
  if count == 0 { return 0.0 }

  bits = fraction_bits + spare_bits
  quotient = sticky_quotient(count << bits, steps)
  rounded = if is_f32 { F64(F32(quotient)) } else { F64(quotient) }
  rounded.ldexp(-bits).copysign(coordinate)
}

fn nearest_whole(numerator: i128, denominator: i128) -> i128 {
  require numerator >= 0, denominator > 0

  // It's within a half, and a tie goes up.
  claim -denominator < 2 * (result * denominator - numerator) <= denominator

  (2 * numerator + denominator) / (2 * denominator)
}

// The last bit is set if there's a remainder, so this rounds to a float as the exact one would.
fn sticky_quotient(numerator: i128, denominator: Steps) -> Int {
  Int(numerator / denominator) | if numerator % denominator == 0 { 0 } else { 1 }
}
