// Curves whose points were worked out by hand.

import subdivide { Curve, CurveError, Influence, Rule }
import ./support/samples { shares, values }

test "Chaikin's rule cuts each edge at its quarters" {
  curve = Curve<F64>.closed([0.0, 4.0, 12.0], Rule.chaikin(), 1)
  expect values(curve.all()) == [1.0, 3.0, 6.0, 10.0, 9.0, 3.0]
  expect curve.all().map(sample => sample.position) == [0.25, 0.75, 1.25, 1.75, 2.25, 2.75]
}

test "the cubic rule moves each point and adds the midpoints" {
  curve = Curve<F64>.closed([0.0, 8.0, 16.0], Rule.cubic(), 1)
  expect values(curve.all()) == [3.0, 4.0, 8.0, 12.0, 13.0, 8.0]
  expect curve.all().map(sample => sample.position) == [0.0, 0.5, 1.0, 1.5, 2.0, 2.5]
}

test "the four-point rule keeps each point" {
  curve = Curve<F64>.closed([0.0, 16.0, 0.0, 0.0], Rule.four_point(), 1)
  expect values(curve.all()) == [0.0, 9.0, 16.0, 9.0, 0.0, -1.0, 0.0, -1.0]
}

test "a table gives the same curve whichever row it starts with, and however it's padded" {
  (text, rule) = each(
    ("1/4 3/4 0; 0 3/4 1/4", Rule.chaikin()),
    ("0 0 3/4 1/4; 0 0 1/4 3/4", Rule.chaikin()),
    ("1/2 1/2 0; 1/8 6/8 1/8", Rule.cubic()),
    ("-1/16 9/16 9/16 -1/16; 0 0 1 0", Rule.four_point()),
  )
  points: List<F64> = [3.0, -1.0, 4.0, 1.0, 5.0]
  expect Curve.closed(points, Rule.parse(text), 3).all() == Curve.closed(points, rule, 3).all()
}

test "a lopsided table is centered where its weights balance" {
  (text, first) = each(
    ("3/4 1/4; 3/8 5/8", (0.25, 2.0)),
    ("7/8 1/8; 3/8 5/8", (0.0, 1.0)),  // This is a tie, and the next is its mirror image.
    ("5/8 3/8; 1/8 7/8", (0.0, 2.0)),
    ("10 -9; 9 -8", (0.0, -72.0)),  // These three balance too far out, and are brought nearer.
    ("-8 9; -9 10", (0.0, -144.0)),
    ("1/2 1/2; {Int.max_value()} {1 - Int.max_value()}", (0.0, 4.0)),
  )
  sample = Curve<F64>.closed([0.0, 8.0, 0.0, 16.0], Rule.parse(text), 1).at(0)
  expect (sample.position, sample.value) == first
}

test "a table may balance further off than an Int can say" {
  most = each(Int.max_value(), Int.min_value() + 2)
  curve = Curve<F64>.open([0.0, 1.0], Rule.parse("{most} {1 - most}; {most} {1 - most}"), 1)
  expect curve.size() == 3 and curve.at(2).value == 1.0
}

test "a point lists the originals that it's blended from" {
  curve = Curve<F64>.closed([0.0; 9].list(), Rule.chaikin(), 2)
  expect shares(curve.at(0)) == [(8, 1.0 / 16.0), (0, 0.75), (1, 3.0 / 16.0)]
  expect shares(curve.at(5)) == [(1, 0.625), (2, 0.375)]
}

test "a point with no weight is listed only if it lies between two that have some" {
  rule = Rule.parse("1/2 0 1/2; 0 1/2 1/2")
  open = Curve<F64>.open([0.0; 3].list(), rule, 1)
  expect shares(open.at(2)) == [(0, 0.5), (1, 0.0), (2, 0.5)]
  expect shares(open.at(1)) == [(0, 0.5), (1, 0.5)]
  expect shares(Curve<F64>.closed([0.0; 3].list(), rule, 1).at(0)) == [(2, 0.5), (0, 0.0), (1, 0.5)]
}

test "a point whose weights cancel over two passes is listed in its place" {
  rule = Rule.parse("-7/128 105/128 35/128 -5/128; -5/128 35/128 105/128 -7/128")
  expect shares(Curve<F64>.open([0.0; 4].list(), rule, 2).at(4))
    == [(0, 221.0 / 2048.0), (1, 3689.0 / 4096.0), (2, 0.0), (3, -35.0 / 4096.0)]
}

test "a value that comes from one original lists only that one" {
  pair = Curve<F64>.closed([3.0, 7.0], Rule.parse("1/2 0 1/2; 0 1/2 1/2"), 1)
  expect pair.at(0).value == 7.0 and shares(pair.at(0)) == [(1, 1.0)]

  line = Curve<F64>.open([0.0, 1.0, 2.0, 3.0, 4.0], Rule.four_point(), 1)
  expect line.at(4).value == 2.0 and shares(line.at(4)) == [(2, 1.0)]
}

test "a point with a tiny weight still counts, and is listed" {
  whole = 1 << 62
  rule = Rule.parse("1 0; {whole - 1}/{whole} 1/{whole}")
  curve = Curve<F64>.open([0.0, F64(whole)], rule, 1)
  expect curve.at(1).value == 1.0 and shares(curve.at(1)) == [(0, 1.0), (1, 1.0 / F64(whole))]
}

test "a point that's met twice around a small loop is listed once" {
  curve = Curve<F64>.closed([0.0; 3].list(), Rule.four_point(), 1)
  expect shares(curve.at(1)) == [(2, -0.125), (0, 0.5625), (1, 0.5625)]
}

test "no passes leave the chain as it was, and an empty chain stays empty" {
  expect values(Curve<F64>.closed([1.0, 2.0], Rule.chaikin(), 0).all()) == [1.0, 2.0]
  expect Curve<F64>.closed([], Rule.chaikin(), 3).all().is_empty()
}

test "a portion of a curve that's too long to refine in full" {
  curve = Curve<F64>.closed([0.0, 6.0, 0.0, 0.0], Rule.cubic(), 54)
  expect curve.size() == 1 << 56

  // In the limit, the cubic rule takes 4/6 of a point and 1/6 of each neighbor.
  expect curve.portion(1 << 54, (1 << 54) + 3).all(sample => (sample.value - 4.0).abs() < 1e-12)
  expect (curve.at(curve.size() - 1).value - 1.0).abs() < 1e-12
  expect Curve<F64>.closed(
    [0.0; 4].list(),
    Rule.cubic(),
    each(55, 62, 1 << 56),
  ) fails :too_many_points
}

test "a point or a portion outside the curve is refused" {
  curve = Curve<F64>.closed([0.0, 1.0], Rule.chaikin(), 1)
  index = each(-1, 4, Int.min_value(), Int.max_value())
  expect curve.at(index) fails :no_such_sample(index)
  expect curve.portion(4, 4).is_empty()
  expect curve.portion(-1, 2) fails :no_such_sample(-1)
  expect curve.portion(0, 5) fails :no_such_sample(5)
  expect curve.portion(3, 2) fails :no_such_sample(2)
}

test "an open chain keeps its ends" {
  points: List<F64> = [0.0, 8.0, 0.0]
  expect values(Curve.open(points, Rule.chaikin(), 1).all()) == [0.0, 2.0, 6.0, 6.0, 2.0, 0.0]
  expect values(Curve.open(points, Rule.cubic(), 1).all()) == [0.0, 4.0, 6.0, 4.0, 0.0]
  expect values(Curve.open(points, Rule.four_point(), 1).all()) == [0.0, 5.0, 8.0, 5.0, 0.0]
}

test "a corner stays sharp, however it's listed" {
  corners: List<Int> = each([1].list(), [2, 1, 1, 0].list())
  curve = Curve<F64>.open([0.0, 8.0, 0.0], Rule.chaikin(), 1, corners)
  expect values(curve.all()) == [0.0, 2.0, 6.0, 8.0, 6.0, 2.0, 0.0]
  expect curve.all().map(sample => sample.position) == [0.0, 0.25, 0.75, 1.0, 1.25, 1.75, 2.0]
  expect [0, 1, 2].map(point => curve.index_of(point)) == [0, 3, 6]
  expect shares(curve.at(3)) == [(1, 1.0)]
}

test "a loop with one corner is rounded across its seam" {
  curve = Curve<F64>.closed([8.0, 0.0, 16.0], Rule.cubic(), 1, corners: [1])
  expect values(curve.all()) == [8.0, 4.0, 0.0, 8.0, 13.0, 12.0]
}

test "influences cross a loop's seam, and stop at the corners on either side of it" {
  curve = Curve<F64>.closed([0.0; 7].list(), Rule.four_point(), 1, corners: [1, 5])
  expect shares(curve.at(1)) == [(6, -0.0625), (0, 0.625), (1, 0.4375)]
  expect shares(curve.at(11)) == [(5, 0.4375), (6, 0.625), (0, -0.0625)]
  expect shares(curve.at(13)) == [(5, -0.0625), (6, 0.5625), (0, 0.5625), (1, -0.0625)]
}

test "evenly spaced points stay evenly spaced up to the ends" {
  rule = each(Rule.chaikin(), Rule.cubic(), Rule.four_point())
  curve = Curve.open(List.filled_by(each(2, 3, 7), at => F64(at)), rule, 4)
  expect curve.all().all(sample => sample.value == sample.position)
}

test "an open chain of one point or none stays as it is" {
  rule = each(Rule.chaikin(), Rule.cubic())
  expect values(Curve<F64>.open([7.0], rule, 3).all()) == [7.0]
  expect Curve<F64>.open([], rule, 3).all().is_empty()
}

test "an edge may have 2^56 points and no more, even if the chain has no edges" {
  expect values(Curve<F64>.open([7.0], Rule.cubic(), 56).all()) == [7.0]
  expect Curve<F64>.open([7.0], Rule.cubic(), 57) fails :too_many_points
}

test "a corner has to be one of the points" {
  point = each(-1, 2, Int.max_value())
  expect Curve<F64>.open([0.0, 1.0], Rule.cubic(), 1, [point]) fails :no_such_point(point)
  expect Curve<F64>.open([0.0, 1.0], Rule.cubic(), 1).index_of(point) fails :no_such_point(point)
}

test "the longest curves can be refined on both sides of a corner" {
  curve = Curve<F64>.closed([0.0, 1.0], Rule.cubic(), 55, corners: [each(0, 1)])
  for index in [0, 1, (1 << 55) - 1, 1 << 55, (1 << 55) + 1, (1 << 56) - 1] {
    expect -1e-12 <= curve.at(index).value <= 1.0 + 1e-12
  }

  expect Curve<F64>.closed([0.0, 1.0], Rule.chaikin(), 55, corners: [0]) fails :too_many_points
}

test "weights that floats can't hold are refused, and not turned into wrong values" {
  flat: List<F64> = [5.0, 5.0, 5.0]
  steep = Rule.parse("1 0; 1000000000000000001 -1000000000000000000")
  expect Curve.closed(flat, steep, 1).all() fails :lost_precision(1)

  wild = Curve.closed(flat, Rule.parse("1000000001 -1000000000; -1000000000 1000000001"), 50)
  expect wild.at(7) fails :lost_precision(7)

  // This one diverges too, but slowly enough to draw.
  jagged = Curve.open(flat, Rule.parse("0 1 0 0; -2/3 7/6 7/6 -2/3"), 8)
  expect values(jagged.all()).all(value => (value - 5.0).abs() < 1e-9)
}

test "weights that would swamp a value are refused, even if floats hold them exactly" {
  flat: List<F64> = [0.1, 0.1, 0.1]
  last = (1 << 53) - 1
  expect Curve.closed(flat, Rule.parse("1 0; 2 -1"), 53).at(last) fails :lost_precision(last)

  steep = Rule.parse("1 0; 1000000000000001 -1000000000000000")
  expect Curve.closed(flat, steep, 1).at(1) fails :lost_precision(1)
}

// The second row sums to one, but as floats it loses so many parts in a hundred million.
fn rule_that_loses(parts: Int) -> Rule {
  (whole, large) = (100_000_000, 1 << 36)
  Rule.parse("1 0 0; {large * whole + parts}/{whole} {-large} {whole - parts}/{whole}")
}

test "weights that lose even a millionth are refused" {
  flat: List<F64> = [5.0, 5.0, 5.0]
  rule = rule_that_loses(each(1, -1) * each(99, 101))
  expect Curve.closed(flat, rule, 1).all() fails :lost_precision(1)
}

test "weights may total a million without their signs, and no more" {
  pair: List<F64> = [0.0, 1.0]
  expect Curve.closed(pair, Rule.parse("1 0; 1000001/2 -999999/2"), 1).at(1) succeeds
  expect Curve.closed(pair, Rule.parse("1 0; 500001 -500000"), 1).at(1) fails :lost_precision(1)
}

// The ends' mirror images take these weights back, and would leave a half for each point.
test "weights that are too large are refused, even if they cancel afterward" {
  rule = Rule.parse("0 1 0 0; -1000000 2000001/2 2000001/2 -1000000")
  expect Curve<F64>.open([0.0, 1.0], rule, 1).at(1) fails :lost_precision(1)
}

// The last row takes a steep difference of two points that the other rows often make equal.
test "weights that are too large are refused in whichever pass they appear" {
  curve = Curve<F64>.closed([0.0, 1.0], Rule.parse("1 0; 1 0; 1000001 -1000000"), 3)
  for index in 1..curve.size() by 3 { expect curve.at(index) fails :lost_precision(index) }
}

test "weights that are spoiled when a small loop meets a point twice are refused" {
  large = 100_000_000_000_000_000

  // From left to right these sum to one, but the first point's two weights add up to just `large`.
  rule = Rule.parse("1 0 0; {large} {-large} 1")
  expect Curve<F64>.closed([5.0, 5.0], rule, 1).at(1) fails :lost_precision(1)

  // Here the listed weights would be right, but the value is blended from left to right.
  reordered = Rule.parse("1 0 0; {large} 1 {-large}")
  expect Curve<F64>.closed([5.0, 5.0], reordered, 1).at(1) fails :lost_precision(1)
}

test "each refusal says what's wrong" {
  expect "{CurveError.too_many_points}".contains("2^56")
  expect "{CurveError.no_such_point(4)}" == "the chain has no point 4"
  expect "{CurveError.no_such_sample(9)}" == "the curve has no refined point 9"
  expect "{CurveError.lost_precision(3)}".contains("point 3 are too large")
}
