// Whether a rule's examination can be trusted at ends and corners.

import random { Rng }
import subdivide { Curve, Fraction, Rule }
import ./samples { Known }

fn joins(rule: Rule, max_rows: Size = 4096) -> Bool { rule.examine(max_rows).joining() == :joins }

test "a smooth rule that's torn from its first end isn't said to join it" {
  rule = Rule.parse("-3/4 7/8 3/4 1/8; -3/8 -1/8 9/8 3/8")
  (passes, beside) = each((10, 1.01), (40, 1.78))
  expect (Curve<F64>.open([0.0, 1.0, 0.0, 0.0], rule, passes).at(1).value - beside).abs() < 0.005
  expect rule.examine().smoothness() is :smooth(_) and not joins(rule)
}

test "a convergent rule that's torn from its last end isn't said to join it" {
  rule = Rule.parse("1/4 3/4 0; 1/2 -1/4 3/4")
  curve = Curve<F64>.open([0.0, 1.0, 1.0, 0.0], rule, 30)
  expect curve.at(curve.size() - 2).value.round() == -92.0
  expect rule.examine().convergence() == :converges and not joins(rule)
}

test "rules that leave a gap stay undecided in a long search, and keep their other verdicts" {
  (text, orders) = each(
    ("-3/4 7/8 3/4 1/8; -3/8 -1/8 9/8 3/8", 2),
    ("1/4 3/4 0; 1/2 -1/4 3/4", 1),
    ("7/9 0 0 2/9; 5/7 0 0 2/7", 1),
    ("1/3 2/3; -1/3 4/3; -2/3 5/3", 1),
    ("1; 1", 0),
  )
  found = Rule.parse(text).examine(max_rows: each(4096, 65_536))
  expect found.joining() == :undecided and found.evidence.size == orders
}

test "well-known rules join" { expect joins(each(Known.all).rule()) }

test "a fractal joins, and so do ordinary lopsided rules" {
  text = each(
    "0 1 0 0; -1/4 3/4 3/4 -1/4",
    "1 0; 1/3 2/3",
    "0 1 0; -1/8 3/4 3/8",
    "0 1 0; -2/5 1 2/5",
    "2/3 1/3; 1/4 3/4",
    "19/20 1/20; 17/20 3/20",
    "74/100 26/100 1/100 -1/100; 24/100 76/100 1/100 -1/100",
  )
  expect joins(Rule.parse(text))
}

test "a rule that meets just one of its ends is undecided, and its curves are still returned" {
  (rule, mirrored) = (Rule.parse("0 1 0; -1/2 1 1/2"), Rule.parse("1/2 1 -1/2; 0 1 0"))
  expect rule.examine().convergence() == :converges and not joins(rule)
  expect mirrored.examine().convergence() == :converges and not joins(mirrored)

  passes = each(10, 20, 30)
  curve = Curve<F64>.open([0.0, 1.0, 1.0, 0.0], rule, passes)
  expect curve.at(1).value == 1.0
  expect curve.at(curve.size() - 2).value.abs() <= 0.5.powi(passes / 2)
}

// The point beside the first end keeps twice the outer weight of its gap, with each pass.
test "a gap is judged exactly, where floats would see it stay the same" {
  (half, whole) = (1 << 61, 1 << 62)
  expect joins(Rule.parse("0 1 0; -{half - 1}/{whole} 1 {half - 1}/{whole}"), max_rows: 16)
  expect not joins(Rule.parse("0 1 0; -{half + 1}/{whole} 1 {half + 1}/{whole}"), max_rows: 16)
}

test "two examinations can be compared" {
  expect Rule.cubic().examine() == Rule.cubic().examine()
  expect Rule.cubic().examine() != Rule.chaikin().examine()
}

// Draws small tables, with zeros and negative weights anywhere, until one converges.
fn convergent_rule(edit rng: Rng) -> Rule {
  loop {
    (width, denominator) = (rng.between(2, 5), rng.between(4, 9))
    rule = Rule(List.filled_by(rng.between(2, 4), _ => {
      var row = List.filled_by(width - 1, _ => if rng.chance(0.3) { 0 } else { rng.between(-3, 6) })
      row.insert(rng.below(width), denominator - row.sum())
      row.map(numerator => Fraction { numerator, denominator })
    }))

    if rule.examine(max_rows: 16).convergence() == :converges { return rule }
  }
}

// The furthest that the points beside an end or a corner get from it, for any of these numbers of
// passes, and on any chain whose other points are within 1 of it.
fn widest_gap(rule: Rule, from: Size, to: Size) -> F64 {
  var widest = 0.0
  for passes in from..to {
    curve = Curve.open(List.filled(7, 0.0), rule, passes, corners: [5])
    for corner in [0, 5, 6] {
      index = curve.index_of(corner)
      for sample in curve.portion(max(index - 3, 0), min(index + 4, curve.size())) {
        others = sample.influences.filter(share => share.point != corner)
        widest = max(widest, others.sum(share => share.weight.abs()))
      }
    }
  }

  widest
}

// How much of the gap is left after a third of the most passes that a curve can have. A gap may
// swing as it closes, so each measure takes in many passes.
fn gap_left(rule: Rule) -> F64 {
  third = [17, 11, 8][rule.rows.size - 2]
  before = widest_gap(rule, third, 2 * third)
  if before < 1e-12 { 0.0 } else { widest_gap(rule, 2 * third, 3 * third) / before }
}

test "a rule that's said to join closes in on each end and corner, from both sides" (seed: u64) {
  var rng = random.new(seed)
  rule = convergent_rule(edit rng)
  if joins(rule, max_rows: 16) { expect gap_left(rule) < 0.999 }
}
