// Whether a rule's examination can be trusted at ends and corners.

import random { Rng }
import subdivide { Curve, Fraction, Rule }

// Says whether the examination gives a user no warning about the rule's ends and corners.
fn joins(rule: Rule, max_rows: Size = 4096) -> Bool {
  rule.examine(max_rows).convergence() == :converges
}

test "a smooth rule that's torn from its first end isn't said to join it" {
  rule = Rule.parse("-3/4 7/8 3/4 1/8; -3/8 -1/8 9/8 3/8")
  (passes, beside) = each((10, 1.01), (40, 1.78))
  expect (Curve<F64>.open([0.0, 1.0, 0.0, 0.0], rule, passes).at(1).value - beside).abs() < 0.005
  expect rule.examine().smoothness() is :smooth(_) and not joins(rule)
}

test "a convergent rule that's torn from its last end isn't said to join it" {
  rule = Rule.parse("1/4 3/4 0; 1/2 -1/4 3/4")
  curve = Curve<F64>.open([0.0, 1.0, 1.0, 0.0], rule, 30)
  expect curve.at(curve.size() - 2).value.round() == -92.0
  expect rule.examine().convergence() == :converges and not joins(rule)
}

// Draws small tables, with zeros and negative weights anywhere, until one converges.
fn convergent_rule(edit rng: Rng) -> Rule {
  loop {
    (width, denominator) = (rng.between(2, 5), rng.between(4, 9))
    rule = Rule(List.filled_by(rng.between(2, 4), _ => {
      var row = List.filled_by(width - 1, _ => if rng.chance(0.3) { 0 } else { rng.between(-3, 6) })
      row.insert(rng.below(width), denominator - row.sum())
      row.map(numerator => Fraction { numerator, denominator })
    }))

    if rule.examine(max_rows: 16).convergence() == :converges { return rule }
  }
}

// The furthest that the points beside an end or a corner get from it, for any of these numbers of
// passes, and on any chain whose other points are within 1 of it.
fn widest_gap(rule: Rule, from: Size, to: Size) -> F64 {
  var widest = 0.0
  for passes in from..to {
    curve = Curve.open(List.filled(7, 0.0), rule, passes, corners: [5])
    for corner in [0, 5, 6] {
      index = curve.index_of(corner)
      for sample in curve.portion(max(index - 3, 0), min(index + 4, curve.size())) {
        others = sample.influences.filter(share => share.point != corner)
        widest = max(widest, others.sum(share => share.weight.abs()))
      }
    }
  }

  widest
}

// How much of the gap is left after a third of the most passes that a curve can have. A gap may
// swing as it closes, so each measure takes in many passes.
fn gap_left(rule: Rule) -> F64 {
  third = [17, 11, 8][rule.rows.size - 2]
  before = widest_gap(rule, third, 2 * third)
  if before < 1e-12 { 0.0 } else { widest_gap(rule, 2 * third, 3 * third) / before }
}

test "a rule that's said to join closes in on each end and corner, from both sides" (seed: u64) {
  var rng = random.new(seed)
  rule = convergent_rule(edit rng)
  if joins(rule, max_rows: 16) { expect gap_left(rule) < 0.999 }
}
