// Compares each kind of value with the model, which refines its parts one at a time.

import colors { Color }
import random { Rng }
import subdivide { Blendable, Rule }
import vectors { Vec4, vec2, vec3, vec4 }
import extra/dual { Dual }
import extra/space { Pose, Quat }
import ./support/chains { Chain }
import ./support/model { model }
import ./support/rules { Known, Table }
import ./support/samples { is_close }

fn coordinate(edit rng: Rng) -> F64 { F64(rng.between(-100, 100)) }

fn refined<T: Blendable>(chain: Chain, values: [T], rule: Rule) -> List<T> {
  chain.curve_of(values, rule).all().map(sample => sample.value)
}

fn by_hand<T>(chain: Chain, values: [T], rule: Rule, part: fn(T) -> F64) -> List<F64> {
  expected = model(values.map(part), chain.is_closed, chain.marked(), rule, chain.passes)
  expected.map(((_, value)) => value)
}

fn expect_part_by_hand<T: Blendable>(chain: Chain, values: [T], rule: Rule, part: fn(T) -> F64) {
  expected = by_hand(chain, values, rule, part)
  found = refined(chain, values, rule)
  expect found.size == expected.size
  for at, value in found { expect is_close(part(value), expected[at]) }
}

test "each coordinate of a Vec2 is refined by the table" (chain: Chain, drawn: Table, seed: u64) {
  var rng = random.new(seed)
  points = chain.values().map(x => vec2(x, coordinate(edit rng)))
  expect_part_by_hand(chain, points, drawn.rule(), point => point.x)
  expect_part_by_hand(chain, points, drawn.rule(), point => point.y)
}

test "each coordinate of a Vec3 is refined by the table" (chain: Chain, drawn: Table, seed: u64) {
  var rng = random.new(seed)
  points = chain.values().map(x => vec3(x, coordinate(edit rng), coordinate(edit rng)))
  expect_part_by_hand(chain, points, drawn.rule(), point => point.x)
  expect_part_by_hand(chain, points, drawn.rule(), point => point.y)
  expect_part_by_hand(chain, points, drawn.rule(), point => point.z)
}

test "each coordinate of a Vec4 is refined by the table" (chain: Chain, drawn: Table, seed: u64) {
  var rng = random.new(seed)
  points = chain.values()
    .map(x => vec4(x, coordinate(edit rng), coordinate(edit rng), coordinate(edit rng)))
  expect_part_by_hand(chain, points, drawn.rule(), point => point.x)
  expect_part_by_hand(chain, points, drawn.rule(), point => point.y)
  expect_part_by_hand(chain, points, drawn.rule(), point => point.z)
  expect_part_by_hand(chain, points, drawn.rule(), point => point.w)
}

// These values are at most 128, where F32s are about 1e-5 apart.
test "F32s are refined by the table, alone or in vectors" (chain: Chain, known: Known) {
  rule = known.rule()
  numbers = chain.values().map(x => F32(x))
  alone = refined(chain, numbers, rule)
  twos = refined(chain, numbers.map(x => vec2<F32>(x, x)), rule)
  threes = refined(chain, numbers.map(x => vec3<F32>(x, x, x)), rule)
  fours = refined(chain, numbers.map(x => vec4<F32>(x, x, x, x)), rule)
  for at, expected in by_hand(chain, numbers, rule, x => F64(x)) {
    found = [alone[at], twos[at].y, threes[at].z, fours[at].w]
    expect found.all(x => (F64(x) - expected).abs() < 1e-4)
  }
}

test "a value made of F32s is the one made of F64s, rounded once" (
  chain: Chain,
  drawn: Table,
  seed: u64,
) {
  var rng = random.new(seed)
  rule = drawn.rule()
  narrow = chain.points.map(_ => vec4(rng.float(), rng.float(), rng.float(), rng.float()).to_f32())
  expected = refined(chain, narrow.map(point => point.to_f64()), rule).map(point => point.to_f32())
  expect refined(chain, narrow, rule) == expected
  expect refined(chain, narrow.map(it => it.xyz()), rule) == expected.map(it => it.xyz())
  expect refined(chain, narrow.map(it => it.xy()), rule) == expected.map(it => it.xy())
  expect refined(chain, narrow.map(it => it.x), rule) == expected.map(it => it.x)

  poses = narrow.map(point => Pose { turn: Quat<F32>.identity(), at: point.xyz() })
  expect refined(chain, poses, rule).map(pose => pose.at) == expected.map(it => it.xyz())
}

// A dual number is a Float too, and turning it into an F64 would drop its derivative.
test "a vector of dual numbers keeps its derivatives" (chain: Chain, drawn: Table, seed: u64) {
  var rng = random.new(seed)
  points = chain.values().map(v => {
    number = Dual<F64, 1> { v, d: [coordinate(edit rng)] }
    vec2(number, number)
  })

  expect_part_by_hand(chain, points, drawn.rule(), point => point.x.v)
  expect_part_by_hand(chain, points, drawn.rule(), point => point.y.d[0])
}

fn any_color(edit rng: Rng) -> Color {
  alpha = [0, 1, 255, rng.below(256)][rng.below(4)]
  colors.rgb(u8(rng.below(256)), u8(rng.below(256)), u8(rng.below(256))).with_alpha(u8(alpha))
}

// A value that's halfway between two bytes may round to either.
fn is_nearest(byte: u8, value: F64) -> Bool {
  (F64(byte) - value.clamp(0.0, 255.0)).abs() <= 0.5 + 1e-6
}

fn expect_channel_by_hand(chain: Chain, tints: [Color], rule: Rule, channel: fn(Color) -> u8) {
  opacity = by_hand(chain, tints, rule, tint => F64(tint.alpha()))
  light = by_hand(chain, tints, rule, tint => {
    F64(tint.alpha()) * colors.srgb_to_linear(F64(channel(tint)) / 255.0)
  })

  for at, color in refined(chain, tints, rule) {
    expect is_nearest(color.alpha(), opacity[at])
    if color.alpha() == 0 { continue }  // It can't be seen, and there's no opacity to divide by.
    shade = colors.linear_to_srgb((light[at] / opacity[at]).clamp(0.0, 1.0))
    expect is_nearest(channel(color), 255.0 * shade)
  }
}

test "a color's light and opacity are refined by the table" (
  chain: Chain,
  drawn: Table,
  seed: u64,
) {
  var rng = random.new(seed)
  tints = chain.points.map(_ => any_color(edit rng))
  expect_channel_by_hand(chain, tints, drawn.rule(), Color.red)
  expect_channel_by_hand(chain, tints, drawn.rule(), Color.green)
  expect_channel_by_hand(chain, tints, drawn.rule(), Color.blue)
}

// Each turns by under 90 degrees, so any two of these quaternions have signs that agree.
fn small_turn(edit rng: Rng) -> Quat<F64> {
  axis = vec3(coordinate(edit rng), coordinate(edit rng), coordinate(edit rng))
  Quat.from_rotation_vector(axis / 120.0)
}

// Half of the time, this writes the same rotation with its other sign.
fn either_sign(turn: Quat<F64>, edit rng: Rng) -> Quat<F64> {
  var written = turn
  if rng.chance(0.5) {
    for edit part in written.parts { part = -part }
  }

  written
}

fn expect_turns_by_hand(found: [Quat<F64>], chain: Chain, turns: [Quat<F64>], rule: Rule) {
  parts = List.filled_by(4, part => by_hand(chain, turns, rule, turn => turn.parts[part]))
  expect found.size == parts[0].size
  for at, turn in found {
    sum = vec4(parts[0][at], parts[1][at], parts[2][at], parts[3][at])
    expected = sum / sum.length()
    unit = as_vector(turn)
    expect min((unit - expected).length(), (unit + expected).length()) < 1e-9
  }
}

test "a rotation is refined by the table, whichever sign it has" (
  chain: Chain,
  drawn: Table,
  seed: u64,
) {
  var rng = random.new(seed)
  turns = chain.points.map(_ => small_turn(edit rng))
  found = refined(chain, turns.map(turn => either_sign(turn, edit rng)), drawn.rule())
  expect_turns_by_hand(found, chain, turns, drawn.rule())
}

fn as_vector(turn: Quat<F64>) -> Vec4<F64> {
  vec4(turn.parts[0], turn.parts[1], turn.parts[2], turn.parts[3])
}

// Goes the short way from each rotation to the next, and writes each with the sign that it gets.
fn walked(turns: [Quat<F64>]) -> List<Vec4<F64>> {
  var path = turns.map(as_vector)
  for at in 1..path.size {
    if path[at].dot(path[at - 1]) < 0.0 { path[at] = -path[at] }
  }

  path
}

// A caller's own type, which knows nothing about points that have no weight.
data Camera { turn: Quat<F64> }

Camera is Blendable {
  fn blend(values: [Camera], weights: [F64]) -> Camera {
    Camera { turn: Quat<F64>.blend(values.map(camera => camera.turn), weights) }
  }
}

test "rotations of any size turn the short way from each point to the next" (
  chain: Chain,
  drawn: Table,
  seed: u64,
) {
  var rng = random.new(seed)
  rule = drawn.rule()
  turns = chain.points.map(_ => {
    Quat.from_rotation_vector(vec3(rng.float(), rng.float(), rng.float()) * 12.0)
  })

  // One lap of a loop may end with the other sign, but two never do.
  laps = if chain.is_closed { 2 } else { 1 }
  path = walked(List.filled(laps, turns).flat_map(lap => lap))
  corners = List.filled_by(path.size, at => at).filter(at => chain.is_fixed(at % turns.size))
  parts = List.filled_by(4, part => {
    values = path.map(it => [it.x, it.y, it.z, it.w][part])
    model(values, chain.is_closed, corners, rule, chain.passes).map(((_, value)) => value)
  })

  poses = refined(chain, turns.map(turn => Pose { turn, at: vec3(0.0, 0.0, 0.0) }), rule)
  cameras = refined(chain, turns.map(turn => Camera { turn }), rule)
  for at, sample in chain.curve_of(turns, rule).all() {
    expect poses[at].turn == sample.value and cameras[at].turn == sample.value
    if sample.influences is [only] {
      expect sample.value == turns[only.point]
      continue
    }

    sum = vec4(parts[0][at], parts[1][at], parts[2][at], parts[3][at])
    scaled = as_vector(sample.value) * sum.length()
    expect min((scaled - sum).length(), (scaled + sum).length()) < 1e-9
  }
}

test "a pose's rotation and place are refined by the table" (
  chain: Chain,
  drawn: Table,
  seed: u64,
) {
  var rng = random.new(seed)
  rule = drawn.rule()
  poses = chain.values().map(x => {
    Pose { turn: small_turn(edit rng), at: vec3(x, coordinate(edit rng), coordinate(edit rng)) }
  })

  found = refined(chain, poses, rule).map(pose => pose.turn)
  expect_turns_by_hand(found, chain, poses.map(pose => pose.turn), rule)
  expect_part_by_hand(chain, poses, rule, pose => pose.at.x)
  expect_part_by_hand(chain, poses, rule, pose => pose.at.y)
  expect_part_by_hand(chain, poses, rule, pose => pose.at.z)
}
