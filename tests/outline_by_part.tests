// Outlines that are measured by a part, which has to blend as the whole values do.

import colors { Color }
import random
import subdivide { Outline, OutlineError, Rule }
import vectors { Vec2, Vec3, vec2, vec3 }
import extra/space { Pose, Quat }
import ./support/chains { square }
import ./support/drawings { Drawing, small_drawing }
import ./support/samples { positions }

fn by_red(reds: [u8], tolerance: F64, corners: [Int] = []) -> Outline<Color> {
  tints = reds.map(red => colors.rgb(red, 0, 0))
  Outline.open_by(tints, tint => F64(tint.red()), Rule.chaikin(), tolerance, corners)
}

test "poses are sampled where their places would be, and keep their headings" {
  poses = List.filled_by(4, at => Pose {
    turn: Quat.from_rotation_vector(vec3(0.0, 0.0, (90.0 * F64(at)).to_radians())),
    at: vec3(square[at].x, square[at].y, 0.0),
  })

  samples = Outline.closed_by(poses, pose => pose.at, Rule.chaikin(), 0.01).all()
  expect positions(samples) == positions(Outline.closed(square, Rule.chaikin(), 0.01).all())

  drawing = Drawing { points: poses, is_closed: true, rule: Rule.chaikin(), tolerance: 0.01 }
  expect samples.all(sample => drawing.has_refined_point(sample))
}

// Between these opacities, each blend that's checked is a whole number.
test "samples are chosen by the originals' parts alone, and with their own precision" {
  tints = [0, 255, 42].map(alpha => colors.rgb(40, 0, 200).with_alpha(u8(alpha)))
  samples = Outline.open_by(tints, tint => F64(tint.alpha()), Rule.cubic(), 0.01).all()
  expect positions(samples)
    == positions(Outline<F64>.open([0.0, 255.0, 42.0], Rule.cubic(), 0.01).all())
  expect Outline.open_by(tints, tint => F32(tint.red()), Rule.cubic(), 1e-6).all() fails :too_fine
}

test "a coordinate that isn't measured needn't be finite" {
  points = square.map(point => vec2(point.x, F64.nan()))
  samples = Outline.closed_by(points, point => point.x, Rule.cubic(), 0.01).all()
  expect samples.map(it => it.value.x)
    == Outline.closed(square.map(point => point.x), Rule.cubic(), 0.01).all().map(it => it.value)
}

test "a color's channel is refused if it blends too differently from a number" {
  expect by_red([0, 255], 1.0).all() fails :nonlinear_part(0)
  expect by_red([200, 204], 8.0).all().map(it => it.value.red()) == [200, 204]

  tints = [colors.rgb(0, 9, 0), colors.rgb(255, 0, 0), colors.rgb(40, 0, 200)].list()
  expect Outline
    .open_by(tints, tint => F64(tint.red()), Rule.cubic(), 0.01)
    .all() fails :nonlinear_part(0)
  expect "{OutlineError.nonlinear_part(3)}".contains("edge from point 3")
}

test "an edge that fails the check refuses nothing across a corner" {
  outline = by_red([200, 204, 0], 8.0, corners: [1])
  expect outline.all() fails :nonlinear_part(1)
  expect outline.portion(1, 2) fails :nonlinear_part(1)
  expect outline.portion(0, 1).map(it => it.value.red()) == [200]
  expect outline.portion(2, 3).map(it => it.value.red()) == [0]
  expect outline.portion(1, 1).is_empty()
}

test "F32s that are measured as F64s are refused where their own rounding shows" {
  far: List<F32> = [1_000_000.0, 1_000_008.0, 1_000_008.0, 1_000_000.0]
  expect Outline.open_by(far, x => F64(x), Rule.cubic(), 0.001).all() fails :nonlinear_part(0)
  expect Outline.open_by(far, x => x, Rule.cubic(), 0.001).all() fails :too_fine
  expect Outline.open_by(far, x => F64(x), Rule.cubic(), 1.0).all().map(it => it.position)
    == [0.0, 1.0, 1.5, 2.0, 3.0]
}

type Point = Vec2<F64>

// Where z goes between zero and `height`, one of the two blends is off by 10/27 of `height` cubed,
// and the other by 8/27.
fn bent(value: Vec3<F64>) -> Point { value.xy() + vec2(0.6, 0.8) * value.z.powi(3) }

// Lists the points that shape an edge's portion, by seeing which ones can spoil it. They're counted
// on from the edge, as if a loop were unrolled.
fn shaping(drawing: Drawing<Point>, edge: Int) -> List<Int> {
  count = drawing.points.size
  size = if drawing.is_closed { 16.round_up(count) } else { count }
  corners = List.filled_by(size, at => at).filter(at => drawing.corners.has(at % count))
  near = List.filled_by(13, at => edge - 6 + at)
  near.filter(point => drawing.is_closed or 0 <= point < count).filter(point => {
    var points = List.filled(size, Point.zero())
    points[point.floor_mod(size)].x = F64.nan()
    _ = Drawing { ..drawing, points, corners }.outline()
        .portion(edge, edge + 1) catch :not_finite(_) {
      return true
    }

    false
  })
}

test "a portion is refused just when an edge that shapes it fails the check" (seed: u64) {
  var rng = random.new(seed)
  drawing = small_drawing(edit rng)
  Drawing { points, is_closed, rule, tolerance, corners, .. } = drawing
  off = [0.12, 0.13, 0.13, 2.0][rng.below(4)]
  height = (2.7 * off * tolerance).cbrt()
  values = points.map(point => Vec3.of(point, if rng.chance(0.2) { height } else { 0.0 }))
  outline = if is_closed {
    Outline.closed_by(values, bent, rule, tolerance, corners)
  } else {
    Outline.open_by(values, bent, rule, tolerance, corners)
  }

  edge = rng.below(points.size)
  run = shaping(drawing, edge).map(point => point.floor_mod(points.size))
  failing = List
    .filled_by(run.size - 1, at => (run[at], run[at + 1]))
    .first_where(((from, to)) => off > 0.125 and values[from].z != values[to].z)
  if failing is some((from, _)) {
    expect outline.portion(edge, edge + 1) fails :nonlinear_part(from)
    expect outline.all() fails :nonlinear_part(_)
  } else {
    alone = Drawing { ..drawing, points: values.map(bent) }.outline()
    expect outline.portion(edge, edge + 1).map(it => it.position)
      == alone.portion(edge, edge + 1).map(it => it.position)
  }
}

test "a blend that can't be measured fails the check" {
  outline = Outline<F64>.open_by([-1.0, 1.0], x => (x.abs() - 0.5).sqrt(), Rule.cubic(), 1e9)
  expect outline.all() fails :nonlinear_part(0)
}

test "any other reason wins, even if it's further along the chain" {
  outline =
    Outline<F64>.open_by([0.0, 1.0, 1.0, 1e9, F64.nan()], x => x * x, Rule.cubic(), 0.1, [1, 2, 3])
  expect outline.portion(0, 2) fails :nonlinear_part(0)
  expect outline.portion(0, 2, max_samples: 1) fails :too_many_samples(1)
  expect outline.portion(0, 3) fails :too_fine
  expect outline.portion(3, 4) fails :not_finite(4)
  expect outline.portion(0, 6) fails :no_such_portion(0, 6)
}

// Under this rule an edge's first knot may lie half a step into it, so the edge before looks there.
test "an edge that fails the check refuses the portion before it, if that needs its first knot" {
  tints = [200, 200, 200, 200, 0, 0, 0, 0].map(red => colors.rgb(u8(red), 0, 0))
  outline = Outline.open_by(tints, tint => F64(tint.red()), Rule.parse("1 0; 1/2 1/2; 0 1"), 8.0)
  expect outline.portion(2, 3) fails :nonlinear_part(3)
  expect outline.portion(3, 4) fails :nonlinear_part(3)
  expect outline.portion(1, 2).map(it => it.value) == [colors.rgb(200, 0, 0)]
  expect outline.portion(4, 5).map(it => it.value) == [colors.rgb(0, 0, 0)]
}

test "the caller's limit bounds the search for joining, only where there's an end or a corner" {
  points = [vec2(0.0, 5.0), vec2(1.0, 6.0), vec2(0.0, 7.0)].list()
  rule = Rule.parse("0 0 3/4 1/4; 1/4 0 -1/8 7/8; 1/8 3/8 0 1/2; 1/4 -1/8 0 7/8")
  expect Outline.open_by(points, it => it.x, rule, 1.0) fails :not_proved_to_join
  expect Outline.open_by(points, it => it.x, rule, 1.0, [], 16_383) fails :not_proved_to_join
  expect Outline.open_by(points, it => it.x, rule, 1.0, [], 16_384).all().size == 67

  expect Outline.closed_by(points, it => it.x, rule, 1.0, [0]) fails :not_proved_to_join
  expect Outline.closed_by(points, it => it.x, rule, 1.0, [0], 16_383) fails :not_proved_to_join
  expect Outline.closed_by(points, it => it.x, rule, 1.0, [0], 16_384).all().size == 70

  expect Outline.closed_by(points, it => it.x, rule, 1.0).all().size == 43
  for max_rows in [16_383, 16_384] {
    expect Outline.closed_by(points, it => it.x, rule, 1.0, [], max_rows).all().size == 43
  }
}
