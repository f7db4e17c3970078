import big { Integer }
import random { Rng }

fn expect_step(coordinate: F64, steps: Steps, expected: F64) {
  expect nearest_step(coordinate, steps, false).bits() == expected.bits()
  expect nearest_step(-coordinate, steps, false).bits() == (0.0 - expected).bits()
}

test "three steps of a tenth is the float that's written 0.3" {
  expect_step(0.26, 10, 0.3)
  expect nearest_step(F64(F32(0.26)), 10, true) == F64(F32(0.3))
}

test "an exact tie goes away from zero" {
  expect_step(0.5, 1, 1.0)
  expect_step(2.5, 1, 3.0)
  expect_step(0.25, 10, 0.3)
  expect_step(4_503_599_627_370_494.5, 1, 4_503_599_627_370_495.0)
  expect_step(1.0.ldexp(-63), 1 << 62, 1.0.ldexp(-62))
}

test "a float that only looks like a tie goes to its nearer step" {
  expect_step(0.35, 10, 0.3)
  expect_step(0.45, 10, 0.5)
  expect_step(0.5.nextafter(0.0), 1, 0.0)
}

test "what rounds to zero isn't negative" {
  expect_step(each(0.0, 1e-20, 1.0.ldexp(-64), 1.0.ldexp(-1074)), each(1, Int.max_value()), 0.0)
  expect_step(0.25, 1, 0.0)
}

test "a grid that's finer than the floats moves nothing" {
  coordinate = each(0.1, 1e15 + 0.125, 1e16, 1e300, F64.max_value())
  expect_step(coordinate, Int.max_value(), coordinate)
}

// Every F64 is a whole number of these parts of a unit.
const part_bits = 1074

fn in_parts(number: F64) -> Integer {
  (fraction, exponent) = number.frexp()
  digits = Integer.from_float(fraction.ldexp(53)) else panic("it's finite")
  digits.shl(exponent + 2 * part_bits).shr(part_bits + 53)
}

// How far a number is from so many steps, in parts of a step.
fn gap(number: F64, count: Integer, steps: Steps) -> Integer {
  in_parts(number).mul_int(steps).sub(count.shl(part_bits)).abs()
}

fn neighbors(number: F64, is_f32: Bool) -> List<F64> {
  [F64.min_value(), F64.max_value()].map(toward => {
    if is_f32 { F64(F32(number).nextafter(F32(toward))) } else { number.nextafter(toward) }
  })
}

fn expect_nearest(coordinate: F64, steps: Steps, is_f32: Bool) {
  unit = Integer.from_int(1).shl(part_bits)
  count = in_parts(coordinate).mul_int(steps).div_rounded(unit, :half_up) else panic("unit > 0")
  found = nearest_step(coordinate, steps, is_f32)
  expect found.bits() != (-0.0).bits()
  expect not is_f32 or F64(F32(found)) == found
  for other in neighbors(found, is_f32) {
    expect gap(found, count, steps).compare(gap(other, count, steps)) <= 0
  }

  // Whichever step is nearest, it's no further than half a step and the gap to the next float.
  spacing = neighbors(found, is_f32).map(other => (other - found).abs()).max() else panic("two")
  moved = in_parts(found).sub(in_parts(coordinate)).abs().sub(in_parts(spacing))
  expect moved.mul_int(2).mul_int(steps).compare(unit) <= 0
}

fn any_steps(edit rng: Rng) -> Steps { 1 + rng.below(Int.max_value() >> rng.below(63)) }

test "any coordinate goes where exact arithmetic puts it" (seed: u64, is_f32: Bool) {
  var rng = random.new(seed)
  for _ in 0..50 {
    steps = any_steps(edit rng)
    anywhere = (rng.float() - 0.5).ldexp(rng.between(-4, 60)) / F64(steps)
    near_a_tie = ((anywhere * F64(steps)).floor() + 0.5) / F64(steps)
    for wide in [anywhere, near_a_tie] {
      coordinate = if is_f32 { F64(F32(wide)) } else { wide }
      for it in neighbors(coordinate, is_f32) + [coordinate] { expect_nearest(it, steps, is_f32) }
    }
  }
}

// As an F64, one step of this grid is exactly halfway between two F32s, and would go the wrong way.
test "an F32 is rounded just once" {
  steps = 943_201_287
  expect_nearest(F64(F32(1.0 / F64(steps))), steps, true)
  expect nearest_step(F64(F32(1.0 / F64(steps))), steps, true) != F64(F32(1.0 / F64(steps)))
}
