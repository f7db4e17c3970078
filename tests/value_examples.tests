// Chains of each kind of value.

import colors
import random { Rng }
import subdivide { Blendable, Curve, Rule }
import vectors { Vec2, vec2, vec3, vec4 }
import extra/space { Pose, Quat }
import ./support/chains { Chain }
import ./support/rules { Known }

fn midpoint<T: Blendable>(take a: T, take b: T) -> T {
  Curve<T>.open([a, b], Rule.cubic(), 1).at(1).value
}

test "numbers and vectors blend part by part" {
  expect midpoint(F32(1), F32(2)) == 1.5
  expect midpoint(vec2(0.0, 2.0), vec2(1.0, 4.0)) == vec2(0.5, 3.0)
  expect midpoint(vec3<F32>(0.0, 2.0, 4.0), vec3<F32>(1.0, 4.0, 8.0)) == vec3<F32>(0.5, 3.0, 6.0)
  expect midpoint(vec4(0.0, 2.0, 4.0, 6.0), vec4(1.0, 4.0, 8.0, 8.0)) == vec4(0.5, 3.0, 6.0, 7.0)
}

test "an infinite coordinate stays infinite" {
  expect midpoint(vec2(F64.infinity(), 2.0), vec2(1.0, 4.0)) == vec2(F64.infinity(), 3.0)
}

test "a vector of F32s is as exact as its numbers would be alone" {
  (number, rule, passes) =
    each((F32(100.3), Rule.parse("1 0; 2 -1"), 18), (F32(3.3e38), Rule.four_point(), 1))

  curve = Curve.closed(List.filled(4, vec2(number, number)), rule, passes)
  expect curve.at(curve.index_of(1) - 1).value == vec2(number, number)
}

test "colors mix as light, and a transparent one adds no tint" {
  red = colors.rgb(255, 0, 0)
  green = colors.rgb(0, 255, 0)
  expect midpoint(red, green) == colors.rgb(188, 188, 0)
  expect midpoint(red, green.with_alpha(0)) == red.with_alpha(128)
  expect midpoint(red.with_alpha(0), green.with_alpha(0)) == colors.rgb(188, 188, 0).with_alpha(0)
}

test "colors that are all transparent still mix by their weights" {
  clear = [colors.rgb(255, 0, 0), colors.rgb(0, 255, 0)].map(color => color.with_alpha(0))
  expect Curve.open(clear, Rule.chaikin(), 1).at(1).value == colors.rgb(225, 137, 0).with_alpha(0)
}

test "a chain of one color keeps that color" (red: u8, green: u8, blue: u8, alpha: u8) {
  color = colors.rgb(red, green, blue).with_alpha(alpha)
  curve = Curve.open(List.filled(4, color), Rule.four_point(), 3)
  expect curve.all().all(sample => sample.value == color)
}

test "a color that overshoots stops at black or white" {
  (black, white) = (colors.rgb(0, 0, 0), colors.rgb(255, 255, 255))
  curve = Curve.closed([black, black, white, white].list(), Rule.four_point(), 1)
  expect curve.at(1).value == black and curve.at(5).value == white
}

fn heading(degrees: F64) -> Quat<F64> {
  Quat.from_rotation_vector(vec3(0.0, 0.0, degrees.to_radians()))
}

fn is_heading(turn: Quat<F64>, degrees: F64, within_degrees: F64 = 1e-9) -> Bool {
  east = vec3(1.0, 0.0, 0.0)
  (turn.rotate(east) - heading(degrees).rotate(east)).length() < within_degrees.to_radians()
}

test "a pose turns the short way around" {
  from = Pose { turn: heading(350.0), at: vec3(0.0, 0.0, 0.0) }
  to = Pose { turn: heading(30.0), at: vec3(2.0, 4.0, 6.0) }
  expect is_heading(midpoint(from, to).turn, 10.0) and midpoint(from, to).at == vec3(1.0, 2.0, 3.0)
}

test "rotations turn the short way, even when it's only just shorter" {
  (start, turn) = (each(0.0, 100.0, 350.0), each(1.0, 90.0, 179.9, 180.1, 270.0, 359.0))
  short = if turn < 180.0 { turn } else { turn - 360.0 }
  expect is_heading(midpoint(heading(start), heading(start + turn)), start + short / 2.0)
}

test "a half turn goes all one way, however the rotation before it is written" {
  half_turn = Quat<F64> { parts: [0.0, 0.0, 1.0, 0.0] }
  turns = [heading(each(-10.0, 350.0)), Quat<F64>.identity(), half_turn, heading(190.0)].list()
  curve = Curve.open(turns, Rule.chaikin(), 3)
  for sample in curve.portion(curve.index_of(1), curve.index_of(2)) {
    expect is_heading(sample.value, 180.0 * (sample.position - 1.0), within_degrees: 10.0)
  }
}

// These are often equal, opposite or exactly a half turn apart.
fn square_turn(edit rng: Rng) -> Quat<F64> {
  var turn = Quat<F64> { parts: [0.0; 4] }
  for edit part in turn.parts { part = F64(rng.below(3) - 1) }
  turn.normalize() else Quat.identity()
}

fn degrees_between(a: Quat<F64>, b: Quat<F64>) -> F64 {
  a.inverse().times(b).to_rotation_vector().length().to_degrees()
}

// No edge turns by more than 180 degrees, so 360 for each leaves room to speed up and slow down.
test "rotations never jump under a smooth rule" (chain: Chain, known: Known, seed: u64) {
  var rng = random.new(seed)
  turns = chain.points.map(_ => square_turn(edit rng))
  samples = Chain { ..chain, passes: 3 }.curve_of(turns, known.rule()).all()
  for at in 1..samples.size {
    (before, after) = (samples[at - 1], samples[at])
    expect degrees_between(before.value, after.value) <= 360.0 * (after.position - before.position)
  }
}

test "a loop of three rotations makes a steady full turn" {
  turns = [0.0, 120.0, 240.0].map(heading)
  for sample in Curve.closed(turns, each(Rule.cubic(), Rule.four_point()), 4).all() {
    expect is_heading(sample.value, 120.0 * sample.position, within_degrees: 2.0)
  }
}

// Its first row skips the point that it falls on.
fn skipping_rule() -> Rule { Rule.parse("1/2 0 1/2; 0 1/2 1/2") }

fn expect_headings(curve: Curve<Quat<F64>>, expected: [F64]) {
  expect curve.size() == expected.size
  for at, sample in curve.all() { expect is_heading(sample.value, expected[at]) }
}

test "a rotation keeps on its way past a point that has no weight" {
  curve = Curve.open([0.0, 100.0, 200.0].map(heading), skipping_rule(), 1)
  expect_headings(curve, [0.0, 50.0, 100.0, 150.0, 200.0])
}

test "a rotation keeps on its way past a point at a loop's seam that has no weight" {
  curve = Curve.closed([0.0, 120.0, 240.0].map(heading), skipping_rule(), 1)
  expect_headings(curve, [0.0, 60.0, 120.0, 180.0, 240.0, 300.0])
}

test "a steady spin doesn't twitch where a point's weights cancel" {
  (turns, rule) = ([0.0, 100.0, 200.0, 300.0].map(heading), Known.dual_four_point.rule())
  poses = turns.map(turn => Pose { turn, at: vec3(0.0, 0.0, 0.0) })
  expect is_heading(Curve.open(turns, rule, 2).at(4).value, 89.288, within_degrees: 0.001)
  expect is_heading(Curve.open(poses, rule, 2).at(4).value.turn, 89.288, within_degrees: 0.001)
}

test "a point with no weight doesn't spoil a number or a vector, whatever it holds" {
  wild = each(F64.infinity(), -F64.infinity(), 0.0 / 0.0)
  (numbers, rule) = ([0.0, wild, 4.0].list(), skipping_rule())
  expect Curve.open(numbers, rule, 1).at(2).value == 2.0
  expect Curve.open(numbers.map(x => F32(x)), rule, 1).at(2).value == 2.0
  expect Curve.open(numbers.map(x => vec2(x, x)), rule, 1).at(2).value == vec2(2.0, 2.0)

  poses = numbers.map(x => Pose { turn: heading(0.0), at: vec3(x, x, x) })
  expect Curve.open(poses, rule, 1).at(2).value.at == vec3(2.0, 2.0, 2.0)

  strokes = numbers.map(x => Stroke { at: vec2(x, x), width: x })
  expect Curve.open(strokes, rule, 1).at(2).value == Stroke { at: vec2(2.0, 2.0), width: 2.0 }
}

test "a color with no weight adds no tint and no opacity" {
  alpha = u8(each(0, 90, 255))
  (red, green) = (colors.rgb(255, 0, 0).with_alpha(alpha), colors.rgb(0, 255, 0).with_alpha(alpha))
  curve = Curve.open([red, colors.rgb(0, 0, 255), green].list(), skipping_rule(), 1)
  expect curve.at(2).value == midpoint(red, green)
}

test "rotations that cancel out still give a rotation" {
  (still, flipped) = (Quat<F64>.identity(), Quat<F64> { parts: [0.0, 0.0, 1.0, 0.0] })
  back = Quat<F64> { parts: [0.0, 0.0, 0.0, -1.0] }
  expect Quat<F64>.blend([still, flipped, back], [0.5, 0.0, 0.5]) == still
}

test "rotations that all but cancel out still give a rotation" {
  parts: List<[F32; 4]> = [
    [1.0, 0.0, 0.0, 0.0],
    [0.0, 1.0, 0.0, 0.0],
    [-1.0, 0.0, each(2e-22, 1e-30), 0.0],
    [0.0, -1.0, 0.0, 0.0],
  ]

  turns = parts.map(written => Quat<F32> { parts: written })
  curve = Curve.closed(turns, Rule.parse("1/4 1/4 1/4 1/4; 1/4 1/4 1/4 1/4"), 1)
  expect curve.at(0).value == Quat<F32> { parts: [0.0, 0.0, 1.0, 0.0] }
}

test "a blend of rotations is a rotation, however little of them is left" (seed: u64) {
  var rng = random.new(seed)
  lap = [[1.0, 0.0], [0.0, 1.0], [-1.0, 0.0], [0.0, -1.0]]
  for halvings in 1..=1074 {
    stray = 0.5.powi(halvings)
    turns = lap.map(([a, b]) => {
      turn = Quat<F64> { parts: [a, b, stray * rng.float(), stray * rng.float()] }
      turn.normalize() else panic("it isn't zero")
    })

    wide = Quat<F64>.blend(turns, [0.25; 4])
    narrow = Quat<F32>.blend(turns.map(turn => turn.to_f32()), [0.25; 4])
    expect (wide.parts.sum(part => part * part) - 1.0).abs() < 1e-12
    expect (narrow.parts.sum(part => F64(part * part)) - 1.0).abs() < 1e-6
  }
}

test "a rule that keeps its points keeps them exactly" {
  turns = [10.0, 47.0, 101.0, 163.0, 222.0].map(heading)
  curve = Curve.closed(turns, Rule.four_point(), 5)
  for at, turn in turns { expect curve.at(curve.index_of(at)).value == turn }
}

test "a loop of one point keeps it exactly, though the rule meets it several times" {
  curve = Curve<F64>.closed([0.1], Rule.cubic(), 3, corners: each(List<Int>(), [0].list()))
  expect curve.all().all(sample => sample.value == 0.1)
}

data Stroke { at: Vec2<F64>, width: F64 }

Stroke is Blendable {
  fn blend(values: [Stroke], weights: [F64]) -> Stroke {
    Stroke {
      at: Vec2<F64>.blend(values.map(stroke => stroke.at), weights),
      width: F64.blend(values.map(stroke => stroke.width), weights),
    }
  }
}

test "a caller's own type can be refined" {
  thin = Stroke { at: vec2(0.0, 0.0), width: 1.0 }
  thick = Stroke { at: vec2(4.0, 2.0), width: 3.0 }
  expect midpoint(thin, thick) == Stroke { at: vec2(2.0, 1.0), width: 2.0 }
}
