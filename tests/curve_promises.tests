// What's promised of curves, and some harms that mustn't happen, on generated chains.

import random
import subdivide { Blendable, Curve, Fraction, Influence, Rule }
import ./support/chains { Chain }
import ./support/rules { Known, Table }
import ./support/samples { is_close }

test "a portion is a slice of the whole" (chain: Chain, drawn: Table, start: u16, count: u16) {
  curve = chain.curve(drawn.rule())
  from = Int(start) % (curve.size() + 1)
  to = from + Int(count) % (curve.size() - from + 1)
  expect curve.portion(from, to) == curve.all()[from..to]
}

test "corners and ends stay fixed" (chain: Chain, drawn: Table) {
  curve = chain.curve(drawn.rule())
  for at, value in chain.values() {
    if chain.is_fixed(at) { expect curve.at(curve.index_of(at)).value == value }
  }
}

test "index_of finds the first point at or after an original" (chain: Chain, drawn: Table) {
  curve = chain.curve(drawn.rule())
  samples = curve.all()
  for at in 0..chain.points.size {
    expect curve.index_of(at) == samples.find_where(sample => sample.position >= F64(at))
  }
}

// A small loop may meet a point twice, with weights that cancel. Over this many laps, they're
// apart.
fn unrolled(chain: Chain, rule: Rule) -> Curve<F64> {
  if not chain.is_closed { return chain.curve(rule) }
  values = List.filled(12, chain.values()).flat_map(lap => lap)
  corners =
    List.filled_by(values.size, at => at).filter(at => chain.is_fixed(at % chain.points.size))
  Curve.closed(values, rule, chain.passes, corners)
}

// The points of a loop of `count` whose weights in the run don't cancel. A small table's weights
// are too large to be mistaken for rounding.
fn weighty_in(run: [Influence], count: Size) -> List<Int> {
  List.filled_by(count, point => point).filter(point => {
    not is_close(run.filter(share => share.point % count == point).sum(share => share.weight), 0.0)
  })
}

test "a point changes exactly the values that give it weight, which list it once" (
  chain: Chain,
  drawn: Table,
) {
  (count, laps) = (chain.points.size, unrolled(chain, drawn.rule()))
  for spoiled in 0..count {
    var values = chain.values()
    values[spoiled] = 0.0 / 0.0
    for at, sample in chain.curve_of(values, drawn.rule()).all() {
      run = laps.at(at).influences
      expect run[0].weight != 0.0 and run[run.size - 1].weight != 0.0

      weighty = weighty_in(run, count)
      expect sample.value.is_nan() == weighty.has(spoiled)

      is_between = weighty.size > 1 and run.any(share => share.point % count == spoiled)
      listings = sample.influences.count(share => share.point == spoiled)
      expect listings == if weighty.has(spoiled) or is_between { 1 } else { 0 }
    }
  }
}

test "the listed weights sum to one, and make the value" (chain: Chain, drawn: Table) {
  values = chain.values()
  for sample in chain.curve(drawn.rule()).all() {
    var total = 0.0, value = 0.0
    for share in sample.influences {
      total += share.weight
      value += share.weight * values[share.point]
    }

    expect is_close(total, 1.0) and is_close(value, sample.value)
  }
}

test "the listed points are neighbors, in order along the chain" (chain: Chain, drawn: Table) {
  for sample in chain.curve(drawn.rule()).all() {
    points = sample.influences.map(share => share.point)
    for at in 1..points.size {
      next = points[at - 1] + 1
      expect points[at] == if chain.is_closed { next % chain.points.size } else { next }
    }
  }
}

test "a value that comes from one original is an exact copy" (chain: Chain, drawn: Table) {
  values = chain.values().map(value => value + 0.1)  // Whole numbers would seldom be rounded.
  for sample in chain.curve_of(values, drawn.rule()).all() {
    if sample.influences is [only] { expect sample.value == values[only.point] }
  }
}

test "no influence crosses a corner" (chain: Chain, drawn: Table) {
  open = Chain { ..chain, is_closed: false }
  for sample in open.curve(drawn.rule()).all() {
    for corner in open.marked() {
      if sample.position <= F64(corner) { expect sample.influences.all(it => it.point <= corner) }
      if sample.position >= F64(corner) { expect sample.influences.all(it => it.point >= corner) }
    }
  }
}

test "no influence crosses a corner of a loop" (chain: Chain, drawn: Table) {
  closed = Chain { ..chain, is_closed: true }
  corners = closed.marked()
  for sample in closed.curve(drawn.rule()).all() {
    // Any two corners cut a loop into two arcs, one of which crosses the seam.
    for rank, from in corners {
      for to in corners[rank + 1..] {
        points = sample.influences.map(share => share.point)
        if F64(from) <= sample.position <= F64(to) { expect points.all(it => from <= it <= to) }
        if not (F64(from) < sample.position < F64(to)) {
          expect points.all(it => it <= from or it >= to)
        }
      }
    }
  }
}

// This covers a loop with just one corner too, where every point is on both sides of it.
test "a loop is the open chain that you get by cutting it at a corner" (
  chain: Chain,
  drawn: Table,
) {
  closed = Chain { ..chain, is_closed: true }
  count = chain.points.size
  curve = closed.curve(drawn.rule())
  for cut in closed.marked() {
    points = List.filled_by(count + 1, at => chain.points[(cut + at) % count])
    corners = List.filled_by(count, at => at).filter(at => points[at].is_corner)
    open = Curve.open(points.map(point => F64(point.value)), drawn.rule(), chain.passes, corners)
    expect open.size() == curve.size() + 1
    for at, expected in open.all() {
      sample = curve.at((curve.index_of(cut) + at) % curve.size())

      weighty = weighty_in(expected.influences, count)
      listed = sample.influences.map(share => share.point)

      // A lone original is copied, even if the open chain has it at both ends and blends the two.
      if weighty is [only] {
        expect sample.value == F64(points[only].value) and listed == [(cut + only) % count]
        continue
      }

      // If the two ends' weights cancel, the loop leaves them out of its sum.
      shares = expected.influences.filter(share => weighty.has(share.point % count))
      ends_cancel = expected.influences.size > count and not weighty.has(0)
      expect sample.value
        == if ends_cancel {
          F64.blend(shares.map(it => F64(points[it.point].value)), shares.map(it => it.weight))
        } else {
          expected.value
        }

      expect listed == Set.of(expected.influences.map(share => (cut + share.point) % count)).keys()
    }
  }
}

test "a symmetric rule draws the same curve backward" (chain: Chain, known: Known) {
  forward = Chain { ..chain, is_closed: false }
  backward = Chain { ..forward, points: chain.points.reversed() }
  expected = backward.curve(known.rule()).all().reversed()
  for at, sample in forward.curve(known.rule()).all() {
    expect is_close(sample.value, expected[at].value)
  }
}

test "cutting corners never overshoots the points" (chain: Chain) {
  for known in [Known.chaikin, :cubic, :quintic] {
    for sample in chain.curve(known.rule()).all() {
      expect sample.influences.all(share => share.weight > 0.0)
    }
  }
}

test "a curve leaves no gap at a corner, even if its rule is lopsided" {
  rule = Rule.parse(each("2/3 1/3; 1/4 3/4", "1 0; 1/3 2/3", "1/4 5/8 1/8; 0 1/2 1/2"))
  curve = Curve<F64>.open([0.0, 5.0, 1.0, 9.0, 2.0], rule, 40, corners: [2])
  corner = curve.index_of(2)
  expect curve.portion(corner - 3, corner + 4).all(sample => (sample.value - 1.0).abs() < 1e-4)
}

test "a rule that makes both its cuts near one end of an edge leaves no gap" {
  rule = Rule.parse(each("19/20 1/20; 17/20 3/20", "3/20 17/20; 1/20 19/20"))
  curve = Curve<F64>.open([0.0, 1.0, 2.0], rule, 54)
  expect curve.at(1).value < 1e-3 and curve.at(curve.size() - 2).value > 2.0 - 1e-3
}

type Arity = Int where 2 <= it <= 3
type Width = Int where 2 <= it <= 5

// How far the few points to each side of the middle corner of a straight line are from it.
fn gap(rule: Rule, passes: Size) -> F64 {
  curve = Curve.open(List.filled_by(9, at => F64(at)), rule, passes, corners: [4])
  corner = curve.index_of(4)
  curve.portion(corner - 4, corner + 5).sum(sample => (sample.value - 4.0).abs())
}

// With zeros or negative weights a gap may stay open. Such a rule isn't said to join.
test "a convergent rule with positive weights closes in on its corners" (
  arity: Arity,
  width: Width,
  seed: u64,
) {
  var rng = random.new(seed)
  rule = Rule(List.filled_by(arity, _ => {
    var row = List.filled_by(width, _ => rng.between(1, 2))
    row[rng.below(width)] += rng.between(1, 20)
    row.map(numerator => Fraction { numerator, denominator: row.sum() })
  }))

  if rule.examine(max_rows: 16).convergence() == :converges {
    expect gap(rule, 32) <= 0.99 * gap(rule, 16) + 1e-12
  }
}

test "a smooth rule that's nearly Chaikin's stays with its ends and its positions" {
  rule = Rule.parse("74/100 26/100 1/100 -1/100; 24/100 76/100 1/100 -1/100")
  expect rule.examine().smoothness() is :smooth(_)

  curve = Curve.open(List.filled_by(9, at => F64(at)), rule, each(6, 40))
  for index in [1, curve.index_of(4), curve.size() - 2] {
    expect (curve.at(index).value - curve.at(index).position).abs() < 0.05
  }
}

test "a tiny change to a table is a tiny change to its curve" (
  chain: Chain,
  known: Known,
  seed: u64,
) {
  var rng = random.new(seed)
  zeros = List.filled(3, Fraction { numerator: 0 })
  var rows = known.rule().rows.map(row => zeros + row + zeros)
  (row, trillion) = (rng.below(rows.size), 1_000_000_000_000)
  from = rng.below(rows[0].size)
  to = (from + rng.between(1, rows[0].size - 1)) % rows[0].size
  for (column, change) in [(from, -1), (to, 1)] {
    weight = rows[row][column]
    rows[row][column] = Fraction {
      numerator: weight.numerator * trillion + change * weight.denominator,
      denominator: weight.denominator * trillion,
    }
  }

  expected = chain.curve(known.rule()).all()
  found = chain.curve(Rule(rows)).all()
  expect found.map(sample => sample.position) == expected.map(sample => sample.position)
  for at, sample in found { expect (sample.value - expected[at].value).abs() < 1e-6 }
}
