// Points whose weights cancel exactly, under tables that floats can't hold.

import colors
import random { Rng }
import subdivide { Blendable, Curve, Fraction, GridOutline, Outline, Rule, Sample }
import vectors { vec2, vec3, vec4 }
import extra/space { Pose, Quat }
import ./support/chains { Chain }
import ./support/model { model }
import ./support/rules { cancelling_rule }
import ./support/samples { is_close, shares }

fn expect_shares(sample: Sample<F64>, expected: [(Int, F64)]) {
  expect sample.influences.map(share => share.point) == expected.map(((point, _)) => point)
  for at, (_, weight) in expected { expect is_close(sample.influences[at].weight, weight) }
}

test "a value whose other weights cancel is an exact copy, with a weight of one" {
  curve = Curve<F64>.open([0.1, 0.7], Rule.parse("1/3 1 -1/3; -1/3 1 1/3"), 2)
  expect curve.at(2).value == 0.7 and shares(curve.at(2)) == [(1, 1.0)]
  expect curve.at(3).value == 0.1 and shares(curve.at(3)) == [(0, 1.0)]
}

test "a NaN doesn't get in from a point whose weights cancel" {
  rule = Rule.parse("11/27 17/27 -1/27; 4/27 22/27 1/27; 0 7/9 2/9")
  sample = Curve<F64>.open([0.0, 1.0, F64.nan(), 3.0], rule, 2).at(6)
  expect is_close(sample.value, 20.0 / 27.0)
  expect_shares(sample, [(0, 7.0 / 27.0), (1, 20.0 / 27.0)])
}

fn sample_near(count: Size, text: Str, passes: Size, position: F64) -> Sample<F64> {
  samples = Curve.open(List.filled(count, 0.0), Rule.parse(text), passes).all()
  samples.first_where(sample => is_close(sample.position, position)) else panic("there's one there")
}

test "a point whose weights cancel isn't listed, at either end of the run" {
  expect_shares(sample_near(3, "0 0 1; -1/3 1/3 1", 3, 1.25), [(1, 8.0 / 9.0), (2, 1.0 / 9.0)])

  text = "-2/3 0 2/3 1 0; 2/3 0 5/3 -2/3 -2/3; 2/3 2/3 -2/3 1 -2/3"
  expect_shares(sample_near(7, text, 1, 31.0 / 6.0), [(4, 4.0 / 3.0), (5, -1.0 / 3.0)])
}

// Its first row meets a point with a third, and one lap later with minus a third.
fn lapping_rule() -> Rule { Rule.parse("1/3 1/2 1/2 -1/3; 0 1/2 1/2 0") }

test "a point whose weights cancel around a small loop doesn't change a number" {
  wild = each(F64.nan(), F64.infinity(), 1e300)
  sample = Curve<F64>.closed([1.0, 3.0, wild], lapping_rule(), 1).at(5)
  expect shares(sample) == [(2, 0.0), (0, 0.5), (1, 0.5)] and sample.value == 2.0
}

test "a rotation keeps both of those weights, if it has made a full turn between them" {
  turns = [0.0, 120.0, 240.0].map(it => Quat.from_rotation_vector(vec3(0.0, 0.0, it.to_radians())))
  expected =
    Quat<F64>.blend([turns[2], turns[0], turns[1], turns[2]], [1.0 / 3.0, 0.5, 0.5, -1.0 / 3.0])
  expect Curve.closed(turns, lapping_rule(), 1).at(5).value == expected

  poses = turns.map(turn => Pose { turn, at: vec3(0.0, 0.0, 0.0) })
  expect Curve.closed(poses, lapping_rule(), 1).at(5).value.turn == expected
}

data Width { value: F64 }

Width is Blendable {
  fn blend(values: [Width], weights: [F64]) -> Width {
    Width { value: F64.blend(values.map(width => width.value), weights) }
  }

  fn blend_laps(values: [Width], _weights: [F64], net: [F64]) -> Width { Width.blend(values, net) }
}

test "a caller's own type can leave out a point whose weights cancel around a loop" {
  widths = [1.0, 3.0, F64.nan()].map(value => Width { value })
  expect Curve.closed(widths, lapping_rule(), 1).at(5).value == Width { value: 2.0 }
}

// A blend of these lists the names and weights that it was given.
data Witness { name: Text, given: List<(Text, F64)> = [] }

Witness is Blendable {
  fn blend(values: [Witness], weights: [F64]) -> Witness {
    Witness {
      name: "blend",
      given: List.filled_by(values.size, at => (values[at].name, weights[at])),
    }
  }
}

test "a caller's own type with no blend_laps is given both weights that cancel" {
  points = [Witness { name: "a" }, Witness { name: "b" }, Witness { name: "c" }].list()
  sample = Curve.closed(points, lapping_rule(), 1).at(5)
  expect sample.value.given == [("c", 1.0 / 3.0), ("a", 0.5), ("b", 0.5), ("c", -1.0 / 3.0)]
  expect shares(sample) == [(2, 0.0), (0, 0.5), (1, 0.5)]
}

fn at_two_thirds<T: Blendable>(samples: [Sample<T>]) -> Sample<T> {
  samples.first_where(sample => is_close(sample.position, 2.0 / 3.0)) else panic("it's sampled")
}

test "in an outline too, a point whose weights cancel isn't listed, and changes nothing" {
  rule = Rule.parse("11/27 17/27 -1/27; 4/27 22/27 1/27; 0 7/9 2/9")
  var points = [vec2(0.0, 0.35), vec2(1.0, 0.35), vec2(0.0, F64.nan()), vec2(3.0, 0.35)].list()
  sample = at_two_thirds(Outline.open_by(points, point => point.x, rule, 0.1).all())
  expect sample.influences.map(it => it.point) == [0, 1] and is_close(sample.value.y, 0.35)

  points[2].y = 0.4
  rounded = at_two_thirds(GridOutline.open(points, rule, 0.15, 10).all())
  expect rounded.influences == sample.influences and rounded.value.y == 0.3
}

// Says whether a point has weight in each sample. By hand, a weight is a whole number over `whole`,
// which is small enough that the model's rounding can't hide which one.
fn has_weight(chain: Chain, rule: Rule, point: Int) -> List<Bool> {
  whole = F64(rule.rows[0][0].denominator.pow(chain.passes))
  alone = List.filled_by(chain.points.size, at => if at == point { whole } else { 0.0 })
  model(alone, chain.is_closed, chain.marked(), rule, chain.passes).map(it => it.1.abs() > 0.5)
}

test "a point has weight just when it does by hand" (chain: Chain, seed: u64) {
  var rng = random.new(seed)
  (rule, values) = (cancelling_rule(edit rng), chain.values().map(value => value + 0.1))
  by_hand = List.filled_by(values.size, point => has_weight(chain, rule, point))
  for at, sample in chain.curve_of(values, rule).all() {
    weighty = List.filled_by(values.size, point => point).filter(point => by_hand[point][at])
    expect sample.influences.filter(it => it.weight != 0.0).map(it => it.point).sorted() == weighty
    if weighty is [only] {
      expect shares(sample) == [(only, 1.0)] and sample.value == values[only]
    }

    if not chain.is_closed {
      expect sample.influences.size == weighty[weighty.size - 1] - weighty[0] + 1
    }
  }
}

fn expect_no_effect<T: Blendable + Equal>(chain: Chain, rule: Rule, values: [T], wild: T) {
  before = chain.curve_of(values, rule).all()
  for point in 0..values.size {
    var moved = copy values
    moved[point] = wild
    after = chain.curve_of(moved, rule)
    for at, is_weighty in has_weight(chain, rule, point) {
      if not is_weighty { expect after.at(at) == before[at] }
    }
  }
}

test "a point with no weight by hand never changes a number, a vector or a color" (
  chain: Chain,
  seed: u64,
) {
  var rng = random.new(seed)
  (rule, numbers) = (cancelling_rule(edit rng), chain.values())
  wild = [F64.nan(), F64.infinity(), 1e30][rng.below(3)]
  match rng.below(7) {
    0 => expect_no_effect(chain, rule, numbers, wild)
    1 => expect_no_effect(chain, rule, numbers.map(x => F32(x)), F32(wild))
    2 => expect_no_effect(chain, rule, numbers.map(x => vec2(x, x)), vec2(wild, wild))
    3 => expect_no_effect(chain, rule, numbers.map(x => vec3(x, x, x)), vec3(wild, wild, wild))
    4 => expect_no_effect(
      chain,
      rule,
      numbers.map(x => vec4(x, x, x, x)),
      vec4(0.0, 0.0, 0.0, wild),
    )
    5 => expect_no_effect(chain, rule, numbers.map(placed), placed(wild))
    else => {
      // The least opacity from the moved point would give its own tint to a clear color.
      clear = chain.points.map(it => colors.rgb(u8.wrap(it.value), 9, 0).with_alpha(0))
      expect_no_effect(chain, rule, clear, colors.rgb(0, 0, 255))
    }
  }
}

fn placed(x: F64) -> Pose<F64> { Pose { turn: Quat.identity(), at: vec3(x, x, x) } }
