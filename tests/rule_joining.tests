// Whether a rule's examination can be trusted at ends and corners.

import random { Rng }
import subdivide { Curve, Fraction, Rule }
import ./support/rules { Known, convergent_rule }

fn joins(rule: Rule, max_rows: Size = 4096) -> Bool { rule.examine(max_rows).joining() == :joins }

test "a smooth rule that's torn from its first end isn't said to join it" {
  rule = Rule.parse("-3/4 7/8 3/4 1/8; -3/8 -1/8 9/8 3/8")
  (passes, beside) = each((10, 1.01), (40, 1.78))
  expect (Curve<F64>.open([0.0, 1.0, 0.0, 0.0], rule, passes).at(1).value - beside).abs() < 0.005
  expect rule.examine().smoothness() is :smooth(_) and not joins(rule)
}

test "a convergent rule that's torn from its last end isn't said to join it" {
  rule = Rule.parse("1/4 3/4 0; 1/2 -1/4 3/4")
  curve = Curve<F64>.open([0.0, 1.0, 1.0, 0.0], rule, 30)
  expect curve.at(curve.size() - 2).value.round() == -92.0
  expect rule.examine().convergence() == :converges and not joins(rule)
}

test "rules that leave a gap stay undecided in a long search, and keep their other verdicts" {
  (text, orders) = each(
    ("-3/4 7/8 3/4 1/8; -3/8 -1/8 9/8 3/8", 2),
    ("1/4 3/4 0; 1/2 -1/4 3/4", 1),
    ("7/9 0 0 2/9; 5/7 0 0 2/7", 1),
    ("1/3 2/3; -1/3 4/3; -2/3 5/3", 1),
    ("1; 1", 0),
  )
  found = Rule.parse(text).examine(max_rows: each(4096, 65_536))
  expect found.joining() == :undecided and found.evidence.size == orders
}

test "well-known rules join" { expect joins(each(Known.all).rule()) }

test "a fractal joins, and so do ordinary lopsided rules" {
  text = each(
    "0 1 0 0; -1/4 3/4 3/4 -1/4",
    "1 0; 1/3 2/3",
    "0 1 0; -1/8 3/4 3/8",
    "0 1 0; -2/5 1 2/5",
    "2/3 1/3; 1/4 3/4",
    "19/20 1/20; 17/20 3/20",
    "74/100 26/100 1/100 -1/100; 24/100 76/100 1/100 -1/100",
  )
  expect joins(Rule.parse(text))
}

test "a rule that meets just one of its ends is undecided, and its curves are still returned" {
  (rule, mirrored) = (Rule.parse("0 1 0; -1/2 1 1/2"), Rule.parse("1/2 1 -1/2; 0 1 0"))
  expect rule.examine().convergence() == :converges and not joins(rule)
  expect mirrored.examine().convergence() == :converges and not joins(mirrored)

  passes = each(10, 20, 30)
  curve = Curve<F64>.open([0.0, 1.0, 1.0, 0.0], rule, passes)
  expect curve.at(1).value == 1.0
  expect curve.at(curve.size() - 2).value.abs() <= 0.5.powi(passes / 2)
}

// The point beside the first end keeps twice the outer weight of its gap, with each pass.
test "a gap is judged exactly, where floats would see it stay the same" {
  (half, whole) = (1 << 61, 1 << 62)
  expect joins(Rule.parse("0 1 0; -{half - 1}/{whole} 1 {half - 1}/{whole}"), max_rows: 16)

  found = Rule.parse("0 1 0; -{half + 1}/{whole} 1 {half + 1}/{whole}").examine(max_rows: 16)
  expect found.convergence() == :converges and found.joining() == :undecided
}

test "two examinations can be compared" {
  expect Rule.cubic().examine() == Rule.cubic().examine()
  expect Rule.cubic().examine() != Rule.chaikin().examine()
}

// The furthest that the points beside an end or a corner get from it, for any of these numbers of
// passes, and on any chain whose other points are within 1 of it.
fn widest_gap(rule: Rule, from: Size, to: Size) -> F64 {
  var widest = 0.0
  for passes in from..to {
    curve = Curve.open(List.filled(7, 0.0), rule, passes, corners: [5])
    for corner in [0, 5, 6] {
      index = curve.index_of(corner)
      for sample in curve.portion(max(index - 3, 0), min(index + 4, curve.size())) {
        others = sample.influences.filter(share => share.point != corner)
        widest = max(widest, others.sum(share => share.weight.abs()))
      }
    }
  }

  widest
}

// How much of the gap is left after a third of the most passes that a curve can have. A gap may
// swing as it closes, so each measure takes in many passes.
fn gap_left(rule: Rule) -> F64 {
  third = [17, 11, 8][rule.rows.size - 2]
  before = widest_gap(rule, third, 2 * third)
  if before < 1e-12 { 0.0 } else { widest_gap(rule, 2 * third, 3 * third) / before }
}

test "a rule that's said to join closes in on each end and corner, from both sides" (seed: u64) {
  var rng = random.new(seed)
  rule = convergent_rule(edit rng)
  if joins(rule, max_rows: 16) { expect gap_left(rule) < 0.999 }
}

// Adding a table to its own mirror image makes it symmetric. One of them may be moved along by a
// row, so that the new points fall both on the old ones and between them.
fn symmetric(rule: Rule, shift: Size) -> Rule {
  (arity, denominator) = (rule.rows.size, rule.rows[0][0].denominator)
  mask = rule.mask().map(weight => weight.numerator) + List.filled(shift, 0)
  sums = List.filled_by(mask.size, at => mask[at] + mask[mask.size - 1 - at])
  width = sums.size.ceil_div(arity)
  Rule(List.filled_by(arity, row => {
    List.filled_by(width, column => Fraction {
      numerator: sums.get(arity * (width - 1 - column) + row) else 0,
      denominator: 2 * denominator,
    })
  }))
}

const limits: List<Size> = [0, 2, 4, 8, 9, 16, 27, 64, 256]

test "a symmetric table joins at every limit that proves it to converge" (seed: u64) {
  var rng = random.new(seed)
  rule = symmetric(convergent_rule(edit rng), rng.below(2))
  for max_rows in limits {
    expect joins(rule, max_rows) == (rule.examine(max_rows).convergence() == :converges)
  }
}

test "a higher limit never loses the verdict, which is only for a rule that converges" (seed: u64) {
  var rng = random.new(seed)
  rule = convergent_rule(edit rng)
  found = limits.map(max_rows => rule.examine(max_rows))
  expect found.map(it => it.joining() == :joins).is_sorted()
  expect found.all(it => it.joining() == :undecided or it.convergence() == :converges)
}

test "the caller's limit bounds the search at corners too" {
  rule = Rule.parse("0 0 3/4 1/4; 1/4 0 -1/8 7/8; 1/8 3/8 0 1/2; 1/4 -1/8 0 7/8")
  expect rule.examine(max_rows: 16).convergence() == :converges
  expect not joins(rule, max_rows: 16_383) and joins(rule, max_rows: 16_384)
}

test "mirroring a table, padding it or starting it at another row keeps its verdict" (seed: u64) {
  var rng = random.new(seed)
  rule = convergent_rule(edit rng)
  zero = List.filled(1, Fraction { numerator: 0 })
  mirrored = rule.rows.reversed().map(row => row.reversed())
  padded = rule.rows.map(row => zero + zero + row + zero)
  restarted = rule.rows[1..].map(row => row + zero) + [zero + rule.rows[0]]
  for max_rows in [0, 16, 64] {
    for rows in [mirrored, padded, restarted] {
      expect joins(Rule(rows), max_rows) == joins(rule, max_rows)
    }
  }
}

// A gap that closes very slowly may stay undecided. So may one that would stay open, if the first
// pass didn't happen to leave it shut. These tables are always the same, so those can be counted.
test "of three hundred lopsided rules, nearly all whose gaps close are said to join" {
  var rng = random.new(1), torn = 0, missed = 0
  for _ in 0..300 {
    rule = convergent_rule(edit rng)
    closes = gap_left(rule) < 0.999
    if joins(rule) { expect closes } else if closes { missed += 1 } else { torn += 1 }
  }

  expect missed <= 3 and torn >= 10
}
