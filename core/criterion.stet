// What counts as a proof of smoothness or of joining, in exact arithmetic. The claims are written
// in these terms, and none of this is compiled. A mask is a list of numerators, which share one
// denominator.

import big { Integer }
import ./fraction { Fraction }
import ./joining { Side }

pub spec fn exact(numbers: [Integer]) -> [Int] { numbers.map(number => number.value()) }

// A mask is zero beyond its ends.
pub spec fn term(mask: [Int], at: Int) -> Int {
  if 0 <= at < mask.size { mask[at] } else { 0 }
}

// The fractions' numerators over another denominator, and whether those are whole numbers.
pub spec fn over(fractions: [Fraction], denominator: Int) -> [Int] {
  fractions.map(fraction => denominator * fraction.numerator / fraction.denominator)
}

pub spec fn is_common(fractions: [Fraction], denominator: Int) -> Bool {
  every fraction in fractions { denominator * fraction.numerator % fraction.denominator == 0 }
}

// A pass of `mask`, followed by taking differences and scaling them, is the same as taking
// differences followed by a pass of `derived`.
pub spec fn is_derived(derived: [Int], mask: [Int], arity: Int, scale: Int) -> Bool {
  derived.size + arity - 1 == mask.size and every at in 0..=mask.size {
    (term(mask, at) - term(mask, at - 1)) * scale == term(derived, at) - term(derived, at - arity)
  }
}

// What the first `count` values give to the new point `at` in one pass.
pub spec fn gathered(values: [Int], mask: [Int], arity: Int, at: Int, count: Int) -> Int {
  if count <= 0 { return 0 }
  point = count - 1
  gathered(values, mask, arity, at, point) + term(values, point) * term(mask, at - arity * point)
}

pub spec fn after_pass(values: [Int], mask: [Int], arity: Int) -> [Int] {
  size = arity * (values.size - 1) + mask.size
  range_list(0, size).map(at => gathered(values, mask, arity, at, values.size))
}

// The one mask that does the work of so many passes.
pub spec fn after_passes(mask: [Int], arity: Int, passes: Int) -> [Int] {
  if passes <= 1 {
    mask
  } else {
    after_pass(after_passes(mask, arity, passes - 1), mask, arity)
  }
}

// The sum of the weights that are in one row, among the first `count`, with their signs ignored.
pub spec fn row_gain(mask: [Int], rows: Int, row: Int, count: Int) -> Int {
  if count <= 0 or rows <= 0 { return 0 }
  weight = if (count - 1) % rows == row { term(mask, count - 1) } else { 0 }
  row_gain(mask, rows, row, count - 1) + max(weight, -weight)
}

// In the table for so many passes, each row's weights sum to less than one, even without signs.
pub spec fn shrinks(mask: [Int], denominator: Int, arity: Int, passes: Int) -> Bool {
  opaque

  repeated = after_passes(mask, arity, passes)
  passes >= 1 and every row in 0..arity.power(passes) {
    row_gain(repeated, arity.power(passes), row, repeated.size) < denominator.power(passes)
  }
}

// The numbers of passes that a caller's limit lets the search try.
pub spec fn is_allowed(passes: Int, arity: Int, max_rows: Int) -> Bool {
  passes == 1 or (passes > 1 and arity.power(passes) <= max_rows)
}

// The places beside a corner are all even, all odd, or each by turns.
pub spec fn spacing(side: Side) -> Int {
  if side.center % 2 == 1 and side.arity % 2 == 1 { 1 } else { 2 }
}

pub spec fn place_of(side: Side, gap: Int) -> Int { 2 - side.center % 2 + spacing(side) * gap }

// The old point's weight in a new one that's `distance` half steps further from the corner.
pub spec fn weight_at(side: Side, distance: Int) -> Int {
  doubled = side.center + if side.direction is :before { -distance } else { distance }
  if doubled % 2 == 0 { term(exact(side.mask), doubled / 2) } else { 0 }
}

// How far the new point at `to` moves when the old one at `from` does, and its image moves back.
pub spec fn response(side: Side, to: Int, from: Int) -> Int {
  if to <= 0 { return 0 }
  weight_at(side, to - side.arity * from) - weight_at(side, to + side.arity * from)
}

// How much a new gap widens when an old one does, which moves each point from there outward.
pub spec fn gap_weight(side: Side, gap: Int, earlier: Int) -> Int {
  decreases side.gap_count - earlier

  if earlier >= side.gap_count { return 0 }
  (to, from) = (place_of(side, gap), place_of(side, earlier))
  further = gap_weight(side, gap, earlier + if spacing(side) == 1 { 2 } else { 1 })
  response(side, to, from) - response(side, to - 2, from) + further
}

// What the gap `earlier` gives to a blend of the next pass's first `count` gaps.
pub spec fn handed_on(side: Side, weights: [Int], earlier: Int, count: Int) -> Int {
  if count <= 0 { return 0 }
  gap = count - 1
  handed_on(side, weights, earlier, gap) + term(weights, gap) * gap_weight(side, gap, earlier)
}

pub spec fn pass_earlier(side: Side, weights: [Int]) -> [Int] {
  range_list(0, side.gap_count).map(earlier => handed_on(side, weights, earlier, side.gap_count))
}

// What each gap gives to this one, so many passes later.
pub spec fn gap_weights(side: Side, gap: Int, passes: Int) -> [Int] {
  if passes <= 1 {
    range_list(0, side.gap_count).map(earlier => gap_weight(side, gap, earlier))
  } else {
    pass_earlier(side, gap_weights(side, gap, passes - 1))
  }
}

// The widest that the first `count` gaps can make a blend, if none is wider than its half steps.
pub spec fn widest(side: Side, weights: [Int], count: Int) -> Int {
  if count <= 0 { return 0 }
  size = max(term(weights, count - 1), -term(weights, count - 1))
  widest(side, weights, count - 1) + if place_of(side, count - 1) == 1 { size } else { 2 * size }
}

// After so many passes, each gap is then narrower than its half steps.
pub spec fn narrows(side: Side, passes: Int) -> Bool {
  opaque

  whole = side.denominator.value().power(passes)
  every gap in 0..side.gap_count {
    widest(side, gap_weights(side, gap, passes), side.gap_count)
      < if place_of(side, gap) == 1 { whole } else { 2 * whole }
  }
}

pub spec fn narrows_within(side: Side, max_rows: Int) -> Bool {
  any passes: Int {
    is_allowed(passes, side.arity, max_rows) and narrows(side, passes)
  }
}

// The side's points take nothing from any point further out, or from its image.
pub spec fn is_closed(side: Side) -> Bool {
  last = place_of(side, side.gap_count - 1)
  side.gap_count >= 2 and every to in 1..=last {
    every from: Int {
      if from > last {
        weight_at(side, to - side.arity * from) == 0
          and weight_at(side, to + side.arity * from) == 0
      }
    }
  }
}
