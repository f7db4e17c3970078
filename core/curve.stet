// A chain of values under a rule. Its refined points are only worked out when they're asked for.

import ./blend { Blendable }
import ./layout { CurveError, Layout, Shape }
import ./rule { Rule }
import ./stencil { Influence, Span, Stencil }

// Rounding may leave the sum of a sample's weights this far from one. `Stencil.trace` has refused
// the largest weights already, but in a wide table many small errors can add up.
const weight_tolerance = 1e-6

pub type Curve<T: Blendable> { points: List<T>, stencil: Stencil, passes: Size, layout: Layout }
  claim @layout.point_count == @points.size
  claim if @passes == 0 { @layout.per_edge == 1 }

// A refined point.
pub data Sample<T: Blendable> {
  value: T,
  // How far along the chain it is. At 2.5, it's halfway from the original point 2 to point 3.
  position: F64,
  // The original points that it's blended from, once each, in order along the chain. A point
  // with no weight is listed too, if it lies between two that have some.
  influences: List<Influence>,
}

// Makes a chain with two ends, which stay fixed. So does each point whose index is in `corners`.
pub fn Curve.open(take points: List<T>, rule: Rule, passes: Size, corners: [Int] = []) -> Curve<T>
    fails CurveError {
  Curve.of_shape(:open, points, rule, passes, corners)
}

// Makes a loop, in which the last point is followed by the first.
pub fn Curve.closed(take points: List<T>, rule: Rule, passes: Size, corners: [Int] = []) -> Curve<T>
    fails CurveError {
  Curve.of_shape(:closed, points, rule, passes, corners)
}

fn Curve.of_shape(
  shape: Shape,
  take points: List<T>,
  rule: Rule,
  passes: Size,
  corners: [Int],
) -> Curve<T> fails CurveError {
  // Only a corner that isn't a point, or an enormous size, is refused.
  claim if (every corner in corners { 0 <= corner < (old points).size })
      and ((old points).size + 1) * rule.rows.size.power(passes) + corners.size + 2 <= 1 << 56 {
    succeeds
  }

  stencil = Stencil(rule)
  per_edge = rule.rows.size.checked_pow(passes) else fail :too_many_points
  if per_edge > Size.largest() { fail :too_many_points }
  layout = Layout(shape, points.size, corners, per_edge, stencil.parity(passes))
  Curve { points, stencil, passes, layout }
}

// The number of refined points.
pub fn Curve.size(self) -> Size { @layout.size }

// Returns the index of the first refined point that's at or after an original point. For a corner
// or an end, that's the point itself.
pub fn Curve.index_of(self, point: Int) -> Int fails CurveError { @layout.index_of(point) }

// Refines just the one point.
pub fn Curve.at(self, index: Int) -> Sample<T> fails CurveError {
  match @layout.locate(index) {
    :corner(point) => original(@points, point)
    :place(place, span) => @blend_at(place, span) else fail :lost_precision(index)
  }
}

fn Curve.blend_at(self, place: Int, span: Span?) -> Sample<T>? {
  claim if result is some(sample)
      and span is some(ends)
      and -@points.size <= ends.from <= ends.to < 2 * @points.size
      and (@passes > 0 or 2 * ends.from <= place <= 2 * ends.to) {
    every share in sample.influences { is_within(share.point, ends, @points.size) }
  }

  traced = try @stencil.trace(place, @passes, span, @points.size)
  blended(@points, traced, position_of(place, @layout.per_edge))
}

pub fn original<T: Blendable>(points: [T], point: Int) -> Sample<T> {
  Sample {
    value: points[point],
    position: F64(point),
    influences: [Influence { point, weight: 1.0 }],
  }
}

pub fn position_of(place: Int, per_edge: Int) -> F64 { F64(place) / 2.0 / F64(per_edge) }

// Makes a sample from what `Stencil.trace` found. Returns none if rounding has spoiled the weights.
pub fn blended<T: Blendable>(
  points: [T],
  take traced: List<Influence>,
  position: F64,
) -> Sample<T>? {
  claim if result is some(sample) {
    every share in sample.influences {
      any source in old traced { share.point == source.point.floor_mod(points.size) }
    }
  }

  // The shares make the value and the influences are what's listed. Each sum rounds differently.
  shares = wrapped(traced, points.size)
  influences = merged(shares, points.size)
  if not (is_whole(shares) and is_whole(influences)) { return none }

  // A lone original is copied, since blending it with itself might round it. So if a rule goes
  // around a loop to meet it again, the points on the way don't count.
  if lone_point(influences) is some(point) { return Sample { ..original(points, point), position } }

  (values, weights) = (shares.map(share => points[share.point]), shares.map(share => share.weight))
  value = if shares.size > points.size and influences.any(share => share.weight == 0.0) {
    net = List.filled_by(shares.size, at => {
      if influences[at % points.size].weight == 0.0 { 0.0 } else { weights[at] }
    })

    T.blend_laps(values, weights, net)
  } else {
    T.blend(values, weights)
  }

  Sample { value, position, influences }
}

// Refines the points from `from` up to but not including `to`, and no others.
pub fn Curve.portion(self, from: Int, to: Int) -> List<Sample<T>> fails CurveError {
  claim succeeds
    == (0 <= from <= to <= @size() and every index in from..to { @at(index) returns _ })
  claim if succeeds {
    result.size == to - from and every at, sample in result { identical(sample, @at(from + at)) }
  }

  if not (0 <= from <= @size()) { fail :no_such_sample(from) }
  if not (from <= to <= @size()) { fail :no_such_sample(to) }

  var samples = List<Sample<T>>()
  for index in from..to { samples.push(@at(index)) }
  samples
}

// Refines every point.
pub fn Curve.all(self) -> List<Sample<T>> fails CurveError { @portion(0, @size()) }

// Numbers the points around a loop of `count`, and not along an endless chain.
fn wrapped(take shares: List<Influence>, count: Size) -> List<Influence> {
  claim result.size == (old shares).size
  claim every at, share in result { share.point == (old shares)[at].point.floor_mod(count) }

  for edit share in shares { share.point = share.point.floor_mod(count) }
  shares
}

// This is false for NaN too.
fn is_whole(shares: [Influence]) -> Bool {
  var total = 0.0
  for share in shares { total += share.weight }
  (total - 1.0).abs() <= weight_tolerance
}

// Returns the only point that has any weight, if there's just one.
fn lone_point(influences: [Influence]) -> Int? {
  first = try influences.find_where(share => share.weight != 0.0)
  if influences[first + 1..].all(share => share.weight == 0.0) {
    influences[first].point
  } else {
    none
  }
}

// A rule can reach all the way around a small loop, and meet the same point again.
fn merged(shares: [Influence], count: Size) -> List<Influence> {
  require every at, share in shares { share.point == (shares[0].point + at).floor_mod(count) }

  claim every share in shares {
    any listed in result { listed.point == share.point }
  }

  claim every listed in result {
    any share in shares { listed.point == share.point }
  }

  claim every later in 0..result.size {
    every earlier in 0..later { result[earlier].point != result[later].point }
  }

  var influences = copy shares.first_items(count)
  for at in count..shares.size { influences[at % count].weight += shares[at].weight }
  prove every at, share in shares { influences[at % count].point == share.point }
  influences
}

// The two curves differ only in the values of their points.
pub spec fn are_alike<T: Blendable>(a: Curve<T>, b: Curve<T>) -> Bool {
  a.points.size == b.points.size
    and a.passes == b.passes
    and identical(a.stencil, b.stencil)
    and identical(a.layout, b.layout)
}

// On a loop of `count` points, a span may reach back or on across the seam.
spec fn is_within(point: Int, span: Span, count: Int) -> Bool {
  0 <= point < count
    and (span.from <= point <= span.to
      or span.from <= point - count <= span.to
      or span.from <= point + count <= span.to)
}
