import ./grid { Steps }
import ./measure { Measurable }
import ./rule { Rule }

fn planner_of(
  values: [F64],
  rule: Rule,
  corners: [Int],
  tolerance: F64,
  steps: Steps? = none,
) -> Planner {
  gauge = Gauge { parts: values.map(value => value.coordinates()), is_f32: false, tolerance }
  grid = steps.map(count => Grid { steps: count })
  layout = Layout(:closed, values.size, corners, 1, 0)
  margins = Margins(Mask(rule), 1, layout.has_corners())
  Planner(gauge, grid, layout, Stencil(rule), Mask(rule), margins)
}

fn places(knots: [Knot]) -> List<(Int, Int)> { knots.map(knot => (Int(knot.passes), knot.place)) }

test "a straight edge has just its first point, even beside a corner" {
  rule = each(Rule.chaikin(), Rule.cubic(), Rule.four_point())
  planner = planner_of(List.filled_by(9, at => F64(at)), rule, [0, 8], 1e-6)
  expect places(planner.knots(4, false, 9)) == [(0, 8)]
  expect places(planner.knots(0, false, 9)) == [(0, 0)]
}

// This edge is a parabola, whose chords are off by 1/4 with no cuts, 1/16 with one, and so on.
test "a bent edge is halved until its chords are close enough" {
  (tolerance, count) = each((0.5, 1), (0.1, 2), (0.025, 4))
  planner = planner_of(List.filled_by(9, at => F64(at * at)), Rule.cubic(), [], tolerance)
  expect planner.knots(4, false, count).size == count
}

test "an edge is given up on as soon as it has too many knots" {
  planner = planner_of([0.0, 1.0, 0.0], Rule.cubic(), [], 1e-11)
  expect planner.knots(0, false, 3) fails :too_many_samples(3)
}

test "no knot takes more passes than a curve can have" {
  expect planner_of([0.0; 3], Rule.chaikin(), [], 1.0).ticks[0] == 1 << 54
  expect planner_of([0.0; 4], Rule.chaikin(), [], 1.0).ticks[0] == 1 << 53
}

test "a chord has to follow the curve from its last node to its knot" {
  planner = planner_of([0.0; 3], Rule.chaikin(), [], 1.0)
  start = Knot { edge: 0, passes: 0, place: 0, point: Point.zero() }
  knot = Knot { edge: 1, passes: 1, place: 5, point: 5.0.coordinates() }
  (approach, is_covered) = each((4.0, true), (3.4, true), (3.2, false), (4.8, false))
  end = End { knot, node: 4, approach: approach.coordinates(), error: 0.1 }
  expect planner.covers_approach(Chord { start, end, noise: 0.0 }) == is_covered
}

test "a tolerance that the passes' own rounding would use up is too fine, whatever the limit" {
  planner = planner_of([0.0, 1.0, 0.0], Rule.cubic(), [], 2e-15)
  expect planner.knots(0, false, 1000) fails :too_fine
}

test "a grid takes room from the chords only once it has used up the value's share" {
  (value, room) = each((3.0, 0.8125), (3.0625, 0.8125), (3.25, 0.4375), (2.5625, 0.0625))
  expect planner_of([value], Rule.cubic(), [], 0.5, 1).knots(0, false, 1)[0].room == room
}

test "a grid that leaves no room is too coarse, but takes none at a corner" {
  expect planner_of([2.53125], Rule.cubic(), [], 0.5, 1).knots(0, false, 1) fails :grid_too_coarse
  expect planner_of([2.53125], Rule.cubic(), [0], 0.5, 1).knots(0, false, 1)[0].room == chord_share
}

// This edge is a parabola too. Its chord is off by 1/4, and the grid moves each end by `shift`.
test "a chord is cut only if the grid's rounding leaves it too little room" {
  (shift, count) = each((0.0, 1), (0.0625, 1), (0.25, 2))
  values = List.filled_by(9, at => F64(at * at) + shift)
  expect planner_of(values, Rule.four_point(), [], 0.5, 2).knots(4, false, 9).size == count
}

test "a chord has the room of its tighter knot, from its last node on too" {
  planner = planner_of([0.0; 3], Rule.chaikin(), [], 1.0)
  (before, after) = each((0.5, 0.8), (0.8, 0.5), (0.8, 0.8))
  start = Knot { edge: 0, passes: 0, place: 0, point: Point.zero(), room: before }
  knot = Knot { edge: 1, passes: 1, place: 5, point: 5.0.coordinates(), room: after }
  end = End { knot, node: 4, approach: 3.4.coordinates(), error: 0.1 }
  expect planner.covers_approach(Chord { start, end, noise: 0.0 }) == (before == after)
}
