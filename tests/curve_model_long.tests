// Compares curves with the model, on longer chains and more passes than other tests have time for.

import random
import subdivide { Curve, Fraction, Rule }
import ./support/chains { open_or_closed }
import ./support/model { model }
import ./support/rules { Known }
import ./support/samples { is_close }

type Count = Int where 2 <= it <= 24
type Passes = Int where 4 <= it <= 10

table Corners | chance: F64 {
  unmarked    | 0.0
  few         | 0.15
  many        | 0.5
}

data LongChain { count: Count, corners: Corners, is_closed: Bool, passes: Passes, seed: u64 }

// A rule with over two rows stops sooner, at the 1,024 points an edge that ten passes of two make.
fn expect_same_as_model(chain: LongChain, rule: Rule) {
  var rng = random.new(chain.seed), passes: Size = chain.passes
  while rule.rows.size.pow(passes) > 1024 { passes -= 1 }
  values = List.filled_by(chain.count, _ => 200.0 * rng.float() - 100.0)
  corners = List.filled_by(chain.count, at => at).filter(_ => rng.chance(chain.corners.chance))

  curve = open_or_closed(values, chain.is_closed, rule, passes, corners)
  expected = model(values, chain.is_closed, corners, rule, passes)
  expect curve.size() == expected.size
  for at, sample in curve.all() {
    (position, value) = expected[at]
    var listed = 0.0
    for share in sample.influences { listed += share.weight * values[share.point] }
    expect is_close(sample.position, position)
    expect is_close(sample.value, value) and is_close(listed, value)
  }
}

test "ten passes of a well-known rule give what the model does" {
  (corners, is_closed) = each((Corners.many, false), (Corners.many, true), (Corners.unmarked, true))
  chain = LongChain { count: 9, corners, is_closed, passes: 10, seed: 1 }
  expect_same_as_model(chain, each(Known.all).rule())
}

test "a well-known rule gives what the model does on a long chain" (
  chain: LongChain,
  known: Known,
) {
  expect_same_as_model(chain, known.rule())
}

type Arity = Int where 2 <= it <= 4
type Width = Int where 1 <= it <= 7

// A lopsided table, which may diverge. Each row's weights total at most 2 without their signs, so
// that ten passes don't magnify the model's own rounding beyond what `is_close` allows.
fn gentle_rule(arity: Arity, width: Width, seed: u64) -> Rule {
  var rng = random.new(seed)
  Rule(List.filled_by(arity, _ => {
    var row = List.filled_by(width, _ => rng.between(-2, 6))
    while row.sum() < 1 or row.sum(n => n.abs()) > 2 * row.sum() { row[rng.below(width)] += 1 }
    row.map(numerator => Fraction { numerator, denominator: row.sum() })
  }))
}

test "a lopsided rule gives what the model does on a long chain" (
  chain: LongChain,
  arity: Arity,
  width: Width,
  seed: u64,
) {
  expect_same_as_model(chain, gentle_rule(arity, width, seed))
}

type Depth = Int where 0 <= it <= 52

// No model could hold these curves, but these rules are designed to put every point on the cubic.
test "points on a cubic stay on it, however many passes are made" (depth: Depth, seed: u64) {
  var rng = random.new(seed)
  values = List.filled_by(16, at => F64(at).powi(3))
  for known in [Known.four_point, :six_point, :dual_four_point, :ternary_through] {
    passes = if known == :ternary_through { min(depth, 32) } else { depth }
    curve = Curve.open(values, known.rule(), passes)
    sample = curve.at(rng.between(curve.index_of(5), curve.index_of(10)))  // The ends are far off.
    expect 5.0 <= sample.position <= 10.5 and is_close(sample.value, sample.position.powi(3))
  }
}
