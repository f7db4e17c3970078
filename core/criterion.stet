// What counts as a proof of smoothness, in exact arithmetic. The claims are written in these terms,
// and none of this is compiled. A mask is a list of numerators, which share one denominator.

import big { Integer }
import ./fraction { Fraction }

pub spec fn exact(numbers: [Integer]) -> [Int] { numbers.map(number => number.value()) }

// A mask is zero beyond its ends.
pub spec fn term(mask: [Int], at: Int) -> Int {
  if 0 <= at < mask.size { mask[at] } else { 0 }
}

// The fractions' numerators over another denominator, and whether those are whole numbers.
pub spec fn over(fractions: [Fraction], denominator: Int) -> [Int] {
  fractions.map(fraction => denominator * fraction.numerator / fraction.denominator)
}

pub spec fn is_common(fractions: [Fraction], denominator: Int) -> Bool {
  every fraction in fractions { denominator * fraction.numerator % fraction.denominator == 0 }
}

// A pass of `mask`, followed by taking differences and scaling them, is the same as taking
// differences followed by a pass of `derived`.
pub spec fn is_derived(derived: [Int], mask: [Int], arity: Int, scale: Int) -> Bool {
  derived.size + arity - 1 == mask.size and every at in 0..=mask.size {
    (term(mask, at) - term(mask, at - 1)) * scale == term(derived, at) - term(derived, at - arity)
  }
}

// What the first `count` values give to the new point `at` in one pass.
pub spec fn gathered(values: [Int], mask: [Int], arity: Int, at: Int, count: Int) -> Int {
  if count <= 0 { return 0 }
  point = count - 1
  gathered(values, mask, arity, at, point) + term(values, point) * term(mask, at - arity * point)
}

pub spec fn after_pass(values: [Int], mask: [Int], arity: Int) -> [Int] {
  size = arity * (values.size - 1) + mask.size
  range_list(0, size).map(at => gathered(values, mask, arity, at, values.size))
}

// The one mask that does the work of so many passes.
pub spec fn after_passes(mask: [Int], arity: Int, passes: Int) -> [Int] {
  if passes <= 1 {
    mask
  } else {
    after_pass(after_passes(mask, arity, passes - 1), mask, arity)
  }
}

// The sum of the weights that are in one row, among the first `count`, with their signs ignored.
pub spec fn row_gain(mask: [Int], rows: Int, row: Int, count: Int) -> Int {
  if count <= 0 or rows <= 0 { return 0 }
  weight = if (count - 1) % rows == row { term(mask, count - 1) } else { 0 }
  row_gain(mask, rows, row, count - 1) + max(weight, -weight)
}

// In the table for so many passes, each row's weights sum to less than one, even without signs.
pub spec fn shrinks(mask: [Int], denominator: Int, arity: Int, passes: Int) -> Bool {
  opaque

  repeated = after_passes(mask, arity, passes)
  passes >= 1 and every row in 0..arity.power(passes) {
    row_gain(repeated, arity.power(passes), row, repeated.size) < denominator.power(passes)
  }
}
