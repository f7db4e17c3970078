// Compares single points of very deep curves with a model that doesn't round.

import big { Integer }
import random
import subdivide { Curve, Rule }
import ./support/chains { open_or_closed }
import ./support/model { centering, reach }
import ./support/rules { Known, Table, cancelling_rule }

// All of the rule's weights share a denominator, and each pass's values are kept as numerators.
data Exact { points: List<Int>, is_closed: Bool, rule: Rule, found: Map<(Int, Int), Integer> }

fn Exact.denominator(self, passes: Size) -> Integer {
  Integer.from_int(@rule.rows[0][0].denominator).pow(passes)
}

// Returns the point that's `at` half steps along the chain, after so many passes.
fn Exact.numerator(edit self, passes: Size, at: Int) -> Integer {
  if @found.get((passes, at)) is some(known) { return known }

  per_edge = 2 * @rule.rows.size.pow(passes)
  length = per_edge * (@points.size - 1)
  numerator = if not @is_closed and (at < 0 or at > length) {
    end = at.clamp(0, length)
    @numerator(passes, end).mul_int(2).sub(@numerator(passes, 2 * end - at))
  } else if passes == 0 or (not @is_closed and (at == 0 or at == length)) {
    @denominator(passes).mul_int(@points[(at / per_edge).floor_mod(@points.size)])
  } else {
    @blended(passes, at)
  }

  @found[(passes, at)] = numerator
  numerator
}

fn Exact.blended(edit self, passes: Size, at: Int) -> Integer {
  (rule, arity, center) = (@rule, @rule.rows.size, centering(@rule))
  var parity = 0, sum = Integer.from_int(0)
  for _ in 1..passes { parity = (arity * parity - center).floor_mod(2) }
  for row, weights in rule.rows {
    scaled = at - reach(rule, row, 0) + center
    if scaled.floor_mod(2 * arity) != arity * parity { continue }
    for column, weight in weights {
      sum = sum.add(@numerator(passes - 1, scaled / arity + 2 * column).mul_int(weight.numerator))
    }
  }

  sum
}

type Count = Int where 2 <= it <= 6

// Floats hold whole numbers and halves exactly, so their sum shows no sign of trouble.
type Parts = Int where 1 <= it <= 5

test "a value is right to a millionth of the largest point, or else it's refused" (
  drawn: Table,
  parts: Parts,
  count: Count,
  is_closed: Bool,
  seed: u64,
) {
  var rng = random.new(seed)
  rule = drawn.rule_over(parts)
  largest = 1 << 53  // These points use every bit of an F64.
  points = List.filled_by(count, _ => rng.between(-largest, largest))
  values = points.map(point => F64(point))
  var exact = Exact { points, is_closed, rule, found: Map() }
  for passes in 1..=44 {
    // Any deeper, a position would be too rounded to tell the model which point is meant.
    if rule.rows.size.pow(passes) > 1 << 44 { break }
    curve = open_or_closed(values, is_closed, rule, passes)
    sample = curve.at(rng.below(curve.size())) catch :lost_precision(_) { continue }
    at = (sample.position * F64(2 * rule.rows.size.pow(passes))).round().to_int()
      else panic("it fits")
    expected = exact.numerator(passes, at).divide_to_float(exact.denominator(passes))
    expect expected is some(value) and (sample.value - value).abs() <= 1e-6 * F64(largest)
  }
}

test "at any depth, a point with no weight by hand has none" (
  count: Count,
  is_closed: Bool,
  seed: u64,
) {
  var rng = random.new(seed)
  (rule, passes) = (cancelling_rule(edit rng), rng.between(1, 24))
  values = List.filled(count, 0.0)
  curve = open_or_closed(values, is_closed, rule, passes)
  index = (curve.index_of(rng.below(count)) + rng.between(-4, 4)).floor_mod(curve.size())
  sample = curve.at(index) catch :lost_precision(_) { return }
  at = (sample.position * F64(2 * rule.rows.size.pow(passes))).round().to_int()
    else panic("it fits")
  for point in 0..count {
    alone = List.filled_by(count, other => if other == point { 1 } else { 0 })
    var exact = Exact { points: alone, is_closed, rule, found: Map() }
    if exact.numerator(passes, at).is_zero() {
      expect sample.influences.all(share => share.point != point or share.weight == 0.0)
    }
  }
}

test "a rule that converges isn't refused, however deep it goes" (known: Known, seed: u64) {
  var rng = random.new(seed)
  for rule in [known.rule(), Rule.parse("0 1 0 0; -1/4 3/4 3/4 -1/4")] {
    var passes: Size = 52
    while F64(rule.rows.size).powi(passes) > F64(1 << 52) { passes -= 1 }
    curve = Curve.open(List.filled(8, 0.1), rule, passes, corners: [rng.below(8)])
    for index in [1, rng.below(curve.size()), curve.size() - 2] {
      expect (curve.at(index).value - 0.1).abs() < 1e-14
    }
  }
}
