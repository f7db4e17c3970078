// Outlines on a grid, whose samples were worked out beforehand.

import random
import subdivide { Curve, GridOutline, Outline, Rule, Sample }
import vectors { Vec2, vec2, vec3, vec4 }
import ./support/chains { square }
import ./support/drawings { Drawing }
import ./support/samples { shares, values }

type Point = Vec2<F64>

fn straight() -> Rule { Rule.parse("1 0; 1/2 1/2") }

fn rounded(point: Point, steps: F64) -> Point {
  vec2((point.x * steps).round(), (point.y * steps).round()) / steps
}

test "a square's refined points are rounded to fortieths" {
  samples = GridOutline.closed(square, Rule.chaikin(), 0.25, 40).all()
  expect 4 <= samples.size <= 64

  refined = List
    .filled_by(8, passes => Curve.closed(square, Rule.chaikin(), passes).all())
    .flat_map(curve => curve.map(it => Sample { ..it, value: rounded(it.value, 40.0) }))
  expect samples.all(sample => refined.has(sample))
}

test "ties go away from zero, and zero isn't negative" {
  samples = GridOutline<F64>.open([0.0, 2.5, -2.5, -0.25, 1.49, 4.0], straight(), 20.0, 1).all()
  expect values(samples) == [0.0, 3.0, -3.0, 0.0, 1.0, 4.0]
  expect samples[3].value.bits() == 0
  expect samples.map(it => it.position) == [0.0, 1.0, 2.0, 3.0, 4.0, 5.0]
}

test "tenths are the floats that are written that way, in either size" {
  points = [vec2(0.0, 0.0), vec2(1.234, 0.26), vec2(2.071, -0.349), vec2(3.0, 0.0)]
  samples = GridOutline.open(points, Rule.four_point(), 5.0, 10).all()
  expect values(samples) == [vec2(0.0, 0.0), vec2(1.2, 0.3), vec2(2.1, -0.3), vec2(3.0, 0.0)]
  expect shares(samples[1]) == [(1, 1.0)]

  narrow = GridOutline.open(points.map(it => it.to_f32()), Rule.four_point(), 5.0, 10).all()
  expect values(narrow)
    == [vec2<F32>(0.0, 0.0), vec2<F32>(1.2, 0.3), vec2<F32>(2.1, -0.3), vec2<F32>(3.0, 0.0)]
}

test "samples that round to the same place are all kept, and count toward the limit" {
  outline = GridOutline<F64>.open([0.0, 0.1, 0.2, 0.3, 1.0], straight(), 20.0, 1)
  expect values(outline.all(max_samples: 5)) == [0.0, 0.0, 0.0, 0.0, 1.0]
  expect outline.all(max_samples: 4) fails :too_many_samples(4)
}

test "portions on a grid, put end to end, are the whole outline" {
  outline = GridOutline.closed(square, Rule.cubic(), 0.1, 1000)
  whole = outline.all()
  expect whole.all(sample => sample.value == rounded(sample.value, 1000.0))
  expect [(0, 1), (1, 3), (3, 4)].flat_map(((from, to)) => outline.portion(from, to)) == whole
}

test "fewer than one step to a unit is refused" {
  (points, steps) = (each(square, List<Point>()), each(0, -40, Int.min_value()))
  expect GridOutline.closed(points, Rule.chaikin(), 0.25, steps) fails :bad_grid
  expect GridOutline.open(points, Rule.chaikin(), 0.25, steps) fails :bad_grid
}

test "an empty chain on a grid has an empty outline" {
  expect GridOutline<Point>.open([], Rule.chaikin(), 0.25, 40).all().is_empty()
  expect GridOutline<Point>.closed([], Rule.chaikin(), 0.25, 40).all().is_empty()
}

test "an open chain of one point is that point, unless its rule isn't proved to join" {
  lone = [vec2(1.0, 2.0)].list()
  expect values(GridOutline.open(lone, Rule.chaikin(), 0.5, 40).all()) == lone

  torn = Rule.parse("-3/4 7/8 3/4 1/8; -3/8 -1/8 9/8 3/8")
  expect GridOutline.open(lone, torn, 0.5, 40) fails :not_proved_to_join
  expect Outline.open(lone, torn, 0.5) fails :not_proved_to_join
}

test "every coordinate of each type is rounded" {
  (rule, wide) = (Rule.cubic(), vec4(0.14, -0.26, 1.31, 2.77))
  (narrow, expected) = (wide.to_f32(), vec4<F32>(0.1, -0.3, 1.3, 2.8))
  expect values(GridOutline.closed([wide], rule, 1.0, 10).all()) == [vec4(0.1, -0.3, 1.3, 2.8)]
  expect values(GridOutline.closed([wide.xyz()], rule, 1.0, 10).all()) == [vec3(0.1, -0.3, 1.3)]
  expect values(GridOutline.closed([narrow], rule, 1.0, 10).all()) == [expected]
  expect values(GridOutline.closed([narrow.xyz()], rule, 1.0, 10).all()) == [expected.xyz()]
  expect values(GridOutline.closed([narrow.y], rule, 1.0, 10).all()) == [expected.y]
}

test "ends and corners stay where they were put, even off the grid" {
  outline = GridOutline<F64>.open([0.3, 1.3, 2.3, 3.3, 4.3], straight(), 20.0, 1, corners: [2])
  expect values(outline.all()) == [0.3, 1.0, 2.3, 3.0, 4.3]

  around = GridOutline<F64>.closed([0.3, 1.3, 2.3], straight(), 20.0, 1, corners: [1])
  expect values(around.all()) == [0.0, 1.3, 2.0]
}

// Unlike `==` or a printed number, these tell one zero from the other.
fn bits(points: [Point]) -> List<(u64, u64)> { points.map(it => (it.x.bits(), it.y.bits())) }

test "an end or a corner loses its negative zeros on a grid, and only there" {
  points = [vec2(-0.0, 0.3), vec2(1.0, -0.0), vec2(-0.0, -0.0)].list()
  on_grid = GridOutline.open(points, straight(), 20.0, 1, corners: [1]).all()
  expect bits(values(on_grid)) == bits([vec2(0.0, 0.3), vec2(1.0, 0.0), vec2(0.0, 0.0)])

  plain = Outline.open(points, straight(), 20.0, corners: [1]).all()
  expect bits(values(plain)) == bits(points)
}

test "a grid is refused where its rounding would break the tolerance, and only there" {
  expect GridOutline.closed(square, Rule.chaikin(), 0.01, 1).all() fails :grid_too_coarse

  outline = GridOutline<F64>.open([0.0, 5.0, 2.0, 2.5, 7.0], straight(), 0.001, 1)
  expect values(outline.portion(0, 2)) == [0.0, 5.0]
  expect outline.portion(2, 3) fails :grid_too_coarse
  expect outline.portion(3, 4) fails :grid_too_coarse
  expect values(outline.portion(4, 5)) == [7.0]
}

test "a point that isn't finite, or a curve that overflows, is refused as it is with no grid" {
  (bad, at) = (each(F64.nan(), F64.infinity()), each(0..3))
  points = List.filled_by(3, point => if point == at { bad } else { 1.0 })
  expect GridOutline.open(points, Rule.cubic(), 1.0, 40).all() fails :not_finite(at)

  most = F32.max_value()
  expect GridOutline<F32>.open([0.0, most, most, 0.0], Rule.four_point(), 1e36, 40)
    .all() fails :too_fine
}

fn level_chain(y: F64) -> List<Point> { [0.0, 1.0, 5.0, 6.0, 12.0, 13.0].map(x => vec2(x, y)) }

test "a level line that's all but halfway between two steps stays level" {
  rule = each(Rule.chaikin(), Rule.cubic(), Rule.four_point())
  (y, tolerance, steps, between) = each((0.35, 0.1, 10, 0.3), (1.5875, 0.05, 40, 1.575))
  heights = GridOutline.open(level_chain(y), rule, tolerance, steps).all().map(it => it.value.y)
  expect heights == [y].list() + List.filled(heights.size - 2, between) + [y]
}

test "a level stretch of a loop stays level" {
  bottom = [0.0, 7.0, 11.0, 30.0, 37.0].map(x => vec2(x, 1.5875))
  outline = GridOutline.closed(bottom + [vec2(37.0, 20.0), vec2(0.0, 20.0)], Rule.cubic(), 0.05, 40)
  expect outline.portion(1, 3).all(sample => sample.value.y == 1.575)
}

test "Chaikin's rule isn't too fine where rounding can take almost nine tenths of the tolerance" {
  (points, tolerance, steps) = each(
    ([2.8, 0.0, 1.1, 2.7].list(), 0.56, 1),
    ([3.0, 0.0, 1.1, 2.7, 4.0].list(), 0.56, 1),
    ([0.07, 0.0, 0.0275, 0.0675].list(), 0.014, 40),
  )

  var rng = random.new(1)
  drawing = Drawing<F64> { points, is_closed: false, rule: Rule.chaikin(), tolerance }
  samples = drawing.on_grid(steps).all()
  (found, last) = (values(samples), samples.size - 1)
  expect found[0] == points[0] and found[last] == points[points.size - 1]
  expect found[1..last].all(it => it == (it * F64(steps)).round() / F64(steps))
  expect drawing.worst_error(samples, edit rng) <= 1.0
}

test "the first of those outlines follows the finished curve" {
  points: List<F64> = [2.8, 0.0, 1.1, 2.7]
  drawing = Drawing { points, is_closed: false, rule: Rule.chaikin(), tolerance: 0.56 }
  (position, value) = each((1.0, 0.4875), (1.5, 0.55), (2.0, 1.1625))
  expect (drawing.reading(drawing.on_grid(1).all(), position).x - value).abs() <= 0.56
}

test "an open chain of one point is exact, so it's never too fine" {
  (lone, tolerance) = ([F32(1_000_000.25)].list(), each(0.01, 1e-300))
  expect values(Outline.open(lone, Rule.cubic(), tolerance).all()) == lone
  expect values(Outline.open_by(lone, x => F64(x), Rule.cubic(), tolerance).all()) == lone
  expect values(GridOutline.open(lone, Rule.cubic(), tolerance, 1).all()) == lone
}

test "a point with no weight doesn't stop the others from sharing a coordinate" {
  samples =
    GridOutline<F64>.closed([0.85, 1.0, 0.85], Rule.parse("0 1 0; 2/5 0 3/5"), 0.2, 10).all()
  expect values(samples) == [0.8, 1.0, 0.8, 0.8]
  expect samples.map(it => it.position) == [0.0, 1.0, 1.5, 2.0]
  expect shares(samples[2]) == [(0, 0.4), (1, 0.0), (2, 0.6)]
}

test "a chord is cut if it strays between its last node and its knot" {
  samples = GridOutline<F64>.open([4.6, 0.1, 3.6], Rule.chaikin(), 0.56, 1).all()
  expect values(samples) == [4.6, 2.0, 1.0, 1.0, 1.0, 3.6]
  expect samples.map(it => 64.0 * it.position) == [0.0, 33.0, 49.0, 57.0, 68.0, 128.0]
}

test "a knot comes nearer to the curve if a level axis takes room at its node" {
  points = [vec2(0.5, 3.0), vec2(0.5, 1.3), vec2(0.5, 0.0)].list()
  samples = GridOutline.open(points, Rule.chaikin(), 1.0, 1).all()
  expect values(samples) == [points[0], vec2(1.0, 1.0), points[2]]
  expect samples[1].position == 1.125
  expect samples[1].influences.map(it => it.weight) == [1.0 / 16.0, 0.75, 3.0 / 16.0]
}

// In the second chain, the knot of an earlier pass would be rounded too far to leave any room.
test "a knot is near enough for a tie at its node before it's rounded" {
  (xs, x) = each(([5.0, 4.1, 3.0], 4.0), ([0.6, 3.0, 5.0], 3.0))
  samples = GridOutline.open(xs.map(it => vec2(it, 0.3)), Rule.chaikin(), 0.6, 1).all()
  expect samples.map(it => it.position) == [0.0, 1.125, 2.0] and samples[1].value == vec2(x, 0.0)
}

fn outline_of_three(
  is_closed: Bool,
  tolerance: F64,
  steps: Int,
  corners: [Int],
) -> GridOutline<F64> {
  Drawing<F64> {
    points: [0.0, 1.0, 0.0],
    is_closed,
    rule: Rule.parse("1; 1"),
    tolerance,
    corners,
  }.on_grid(steps)
}

test "a bad grid is refused first, then a bad tolerance, then a corner, and then the rule" {
  is_closed = each(false, true)
  expect outline_of_three(is_closed, 0.0, 0, [9]) fails :bad_grid
  expect outline_of_three(is_closed, 0.0, 10, [9]) fails :bad_tolerance
  expect outline_of_three(is_closed, 1.0, 10, [9]) fails :no_such_point(9)
  expect outline_of_three(is_closed, 1.0, 10, []) fails :not_proved_to_converge
}
