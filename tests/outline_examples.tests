// Outlines whose readings were worked out beforehand.

import colors
import subdivide { Blendable, GridOutline, Measurable, Outline, Rule, Sample }
import vectors { Vec2, vec2, vec3 }
import extra/space { Pose, Quat }
import ./support/chains { square }
import ./support/drawings { Drawing }
import ./support/rules { Known }

type Point = Vec2<F64>

fn closed<T: Measurable>(take points: List<T>, take rule: Rule, tolerance: F64) -> Drawing<T> {
  Drawing { points, is_closed: true, rule, tolerance }
}

fn open<T: Measurable>(take points: List<T>, take rule: Rule, tolerance: F64) -> Drawing<T> {
  Drawing { points, is_closed: false, rule, tolerance }
}

fn expect_readings<T: Measurable>(drawing: Drawing<T>, samples: [Sample<T>], readings: [(F64, T)]) {
  for (position, value) in readings {
    expect (drawing.reading(samples, position) - value.coordinates()).length() <= drawing.tolerance
  }
}

test "a square under Chaikin's rule" {
  drawing = closed(square, Rule.chaikin(), 0.01)
  samples = drawing.checked()
  expect samples.size <= 160
  expect_readings(drawing, samples, [
    (0.0, vec2(1.0, 1.0)),
    (0.25, vec2(2.25, 0.25)),
    (0.5, vec2(4.0, 0.0)),
    (3.75, vec2(0.25, 2.25)),
  ])
}

fn spike() -> Drawing<Point> {
  open(
    List.filled_by(1001, at => vec2(F64(at), if at == 500 { 100.0 } else { 0.0 })),
    Rule.cubic(),
    0.01,
  )
}

test "one tight bend takes samples only where it is" {
  samples = spike().checked()
  expect samples.size <= 1600
  expect samples[0].value == vec2(0.0, 0.0) and samples[samples.size - 1].value == vec2(1000.0, 0.0)
  expect_readings(spike(), samples, [
    (250.0, vec2(250.0, 0.0)),
    (499.0, vec2(499.0, 50.0 / 3.0)),
    (500.0, vec2(500.0, 200.0 / 3.0)),
  ])
  expect spike().outline().all(max_samples: 1000) fails :too_many_samples(1000)
  expect spike().outline().portion(0, 100, max_samples: 1000) == samples[..100]
}

test "numbers that overshoot keep their timing" {
  drawing = open<F64>([0.0, 100.0, 101.0, 200.0], Rule.four_point(), 0.1)
  samples = drawing.checked()
  expect samples.size <= 200
  expect_readings(drawing, samples, [(1.25, 102.992), (1.5, 100.563), (1.75, 98.105)])
}

fn cornered(take points: List<Point>) -> Drawing<Point> {
  Drawing { ..closed(points, Rule.cubic(), 0.01), corners: [0, 2] }
}

test "a square with two corners" {
  drawing = cornered(square)
  expect_readings(drawing, drawing.checked(), [(1.0, vec2(20.0 / 3.0, 4.0 / 3.0))])
}

test "portions put end to end are the whole outline" {
  outline = cornered(square).outline()
  ranges = [(0, 1), (1, 1), (1, 3), (3, 4)]
  expect ranges.flat_map(((from, to)) => outline.portion(from, to)) == outline.all()
}

test "a point beyond a corner changes nothing, even if it isn't finite" {
  var moved = copy square
  moved[3] = vec2(each(-900.0, F64.max_value(), F64.infinity(), F64.nan()), 5.0)
  expect cornered(moved).outline().portion(0, 2) == cornered(square).outline().portion(0, 2)
}

test "a portion that's backward or off the chain is refused" {
  (from, to) = each((3, 1), (0, 5), (-1, 2), (5, 5), (Int.min_value(), Int.max_value()))
  expect cornered(square).outline().portion(from, to) fails :no_such_portion(from, to)
}

test "a portion is refused just when a point that shapes it isn't finite" {
  (rule, first, last) =
    each((Rule.chaikin(), 3, 6), (Rule.cubic(), 3, 6), (Rule.four_point(), 2, 7))
  values = List.filled_by(12, at => F64(at * at % 7))
  var spoiled = copy values
  spoiled[5] = each(F64.nan(), -F64.infinity())
  (outline, clean) = (Outline.open(spoiled, rule, 0.01), Outline.open(values, rule, 0.01))
  for edge in 0..12 {
    expect outline.portion(edge, edge).is_empty()
    if first <= edge <= last {
      expect outline.portion(edge, edge + 1) fails :not_finite(5)
    } else {
      expect outline.portion(edge, edge + 1) == clean.portion(edge, edge + 1)
    }
  }
}

test "a portion from the middle of a million points" {
  var points = List.filled_by(1_000_000, at => vec2(F64(at), F64(at % 2)))
  drawing = open(points, Rule.cubic(), 0.01)
  samples = drawing.outline().portion(500_000, 500_010)
  expect samples.size <= 320
  expect_readings(drawing, samples, [(500_002.0, vec2(500_002.0, 1.0 / 3.0))])

  points[0] = vec2(F64.nan(), F64.nan())
  spoiled = Outline.open(points, Rule.cubic(), 0.01)
  expect spoiled.portion(500_000, 500_010) == samples
  expect spoiled.portion(0, 1) fails :not_finite(0)
}

test "a fractal" {
  drawing = open<F64>([0.0, 1.0, 0.0, 0.0], Rule.parse("0 1 0 0; -1/4 3/4 3/4 -1/4"), 0.01)
  expect_readings(drawing, drawing.checked(), [(0.5, 1.0), (1.25, 1.0625), (2.5, -0.25)])
}

test "a lopsided rule that's slow to meet its end" {
  drawing = open<F64>([0.0, 1.0, 1.0, 0.0], Rule.parse("0 1 0; -2/5 1 2/5"), 0.1)
  expect_readings(drawing, drawing.checked(), [
    (0.5, 0.8),
    (0.0625, 0.4096),
    (1.0 / 1024.0, 0.1074),
  ])
}

test "a rule that isn't proved to converge is refused" {
  expect Outline.closed(square, Rule.parse("1; 1"), 0.5) fails :not_proved_to_converge
  expect Outline.open(square, Rule.parse("1; 1"), 0.5) fails :not_proved_to_converge
}

test "a rule that isn't proved to join outlines a loop, but no end or corner" {
  rule = Rule.parse("-3/4 7/8 3/4 1/8; -3/8 -1/8 9/8 3/8")
  drawing = closed(square, rule, 0.5)
  expect_readings(drawing, drawing.checked(), [(0.0, vec2(-9.89, 14.47))])
  expect Outline.closed(square, rule, 0.5, corners: [1]) fails :not_proved_to_join
  expect Outline.open(square, rule, 0.5) fails :not_proved_to_join
}

test "a tolerance has to be a finite number above zero" {
  tolerance = each(0.0, -1.0, F64.infinity(), F64.nan())
  expect Outline.closed(square, Rule.chaikin(), tolerance) fails :bad_tolerance
}

test "far from zero, F32s need a wider tolerance than F64s do" {
  far = square.map(point => point + vec2(1e6, 1e6))
  drawing = closed(far, Rule.chaikin(), 0.001)
  expect_readings(drawing, drawing.checked(), [(0.5, vec2(1_000_004.0, 1e6))])

  rounded = far.map(point => point.to_f32())
  expect Outline.closed(rounded, Rule.chaikin(), 0.001).all() fails :too_fine
  _ = closed(rounded, Rule.chaikin(), 1.0).checked()
}

test "an empty chain has no samples, and a lone point is its own outline" {
  is_closed = each(false, true)
  expect Drawing<F64> { points: [], is_closed, rule: Rule.chaikin(), tolerance: 1.0 }.checked()
    .is_empty()

  lone = Drawing<F64> { points: [0.1], is_closed, rule: Rule.chaikin(), tolerance: 1e-9 }
  expect lone.checked().map(sample => sample.value) == [0.1]
}

// The four-point rule's second derivative is never proved, so a search for that would use every
// row.
test "a high limit on the search doesn't slow an outline that doesn't need it" {
  (points, rule, max_rows) = ([2.8, 0.0, 1.1, 2.7].list(), Rule.four_point(), 16_777_216)
  samples = Outline.open(points, rule, 0.1, max_rows: max_rows).all()
  expect samples.size == 8 and samples == Outline.open(points, rule, 0.1).all()

  on_grid = GridOutline.open(points, rule, 0.1, 1000, max_rows: max_rows).all()
  expect on_grid.size == 8 and on_grid == GridOutline.open(points, rule, 0.1, 1000).all()
}

test "a curve that overshoots the largest float is refused" {
  most = F32.max_value()
  expect Outline<F32>.open([0.0, most, most, 0.0], Rule.four_point(), 1e36).all() fails :too_fine
}

test "a straight, even chain needs no more samples than it has points" {
  (rule, tolerance) = (each(Known.all).rule(), each(1.0, 1e-9))
  line = List.filled_by(12, at => vec2(F64(at), 3.0))
  expect Outline.open(line, rule, tolerance, corners: [4, 5]).all().size == line.size
}

test "a rule that slides its curve along needs few samples for that" {
  line = List.filled_by(60, at => F64(at))
  expect Outline.open(line, Rule.parse("7/8 1/8; 3/8 5/8"), 1e-6).portion(20, 40).size == 20
}

test "a rule that's slow to settle is outlined as finely as the passes allow" {
  rule = Rule.parse(each("19/20 1/20; 17/20 3/20", "1 0; 1/10 9/10"))
  _ = Drawing<F64> { points: [0.0, 1.0, 0.0], is_closed: false, rule, tolerance: 0.02 }.checked()
}

test "a tolerance is too fine if no curve has passes enough for it" {
  (half, whole) = (1 << 61, 1 << 62)
  text = each("1 0; 1/1000 999/1000", "0 1 0; -{half - 1}/{whole} 1 {half - 1}/{whole}")
  expect Outline<F64>.open([0.0, 1.0, 1.0, 0.0], Rule.parse(text), 0.1).all() fails :too_fine
}

test "a tolerance that does at the start of a chain may be too fine for the positions further on" {
  sawtooth = List.filled_by(100_000, at => F64(at % 100) + 1e-8 * F64(at % 2))
  outline = Outline.open(sawtooth, Known.ternary_between.rule(), 1e-10)
  expect outline.portion(50, 51).size > 1 and outline.portion(99_050, 99_051) fails :too_fine
}

test "a corner that isn't a point is refused" {
  corner = each(-1, 2)
  expect Outline<F64>.open([0.0, 1.0], Rule.cubic(), 1.0, [corner]) fails :no_such_point(corner)
}

test "the caller's limit bounds the search for both verdicts" {
  values: List<F64> = [0.0, 1.0, 0.0]
  fractal = Rule.parse("0 1 0 0; -1/4 3/4 3/4 -1/4")
  expect Outline.closed(values, fractal, 0.1, max_rows: 2) fails :not_proved_to_converge
  expect Outline.closed(values, fractal, 0.1, max_rows: 4).all()
    == Outline.closed(values, fractal, 0.1).all()

  rule = Rule.parse("0 0 3/4 1/4; 1/4 0 -1/8 7/8; 1/8 3/8 0 1/2; 1/4 -1/8 0 7/8")
  expect Outline.open(values, rule, 1.0) fails :not_proved_to_join
  expect Outline.open(values, rule, 1.0, max_rows: 16_384).all().size >= 3
}
