// A chain of values under a rule. Its refined points are only worked out when they're asked for.

import ./blend { Blendable }
import ./layout { CurveError, Layout, Shape }
import ./recipe { Influence, Recipe }
import ./rule { Rule }
import ./stencil { Span, Stencil }

pub type Curve<T: Blendable> { points: List<T>, stencil: Stencil, passes: Size, layout: Layout }
  claim @layout.point_count == @points.size
  claim if @passes == 0 { @layout.per_edge == 1 }

// A refined point.
pub data Sample<T: Blendable> {
  value: T,
  // How far along the chain it is. At 2.5, it's halfway from the original point 2 to point 3.
  position: F64,
  // The original points that it's blended from, once each, in order along the chain. A point
  // with no weight is listed too, if it lies between two that have some.
  influences: List<Influence>,
}

// Makes a chain with two ends, which stay fixed. So does each point whose index is in `corners`.
pub fn Curve.open(take points: List<T>, rule: Rule, passes: Size, corners: [Int] = []) -> Curve<T>
    fails CurveError {
  Curve.of_shape(:open, points, rule, passes, corners)
}

// Makes a loop, in which the last point is followed by the first.
pub fn Curve.closed(take points: List<T>, rule: Rule, passes: Size, corners: [Int] = []) -> Curve<T>
    fails CurveError {
  Curve.of_shape(:closed, points, rule, passes, corners)
}

fn Curve.of_shape(
  shape: Shape,
  take points: List<T>,
  rule: Rule,
  passes: Size,
  corners: [Int],
) -> Curve<T> fails CurveError {
  // Only a corner that isn't a point, or an enormous size, is refused.
  claim if (every corner in corners { 0 <= corner < (old points).size })
      and ((old points).size + 1) * rule.rows.size.power(passes) + corners.size + 2 <= 1 << 56 {
    succeeds
  }

  stencil = Stencil(rule)
  per_edge = rule.rows.size.checked_pow(passes) else fail :too_many_points
  if per_edge > Size.largest() { fail :too_many_points }
  layout = Layout(shape, points.size, corners, per_edge, stencil.parity(passes))
  Curve { points, stencil, passes, layout }
}

// The number of refined points.
pub fn Curve.size(self) -> Size { @layout.size }

// Returns the index of the first refined point that's at or after an original point. For a corner
// or an end, that's the point itself.
pub fn Curve.index_of(self, point: Int) -> Int fails CurveError { @layout.index_of(point) }

// Refines just the one point.
pub fn Curve.at(self, index: Int) -> Sample<T> fails CurveError {
  match @layout.locate(index) {
    :corner(point) => original(@points, point)
    :place(place, span) => @blend_at(place, span) else fail :lost_precision(index)
  }
}

fn Curve.blend_at(self, place: Int, span: Span?) -> Sample<T>? {
  claim if result is some(sample)
      and span is some(ends)
      and -@points.size <= ends.from <= ends.to < 2 * @points.size
      and (@passes > 0 or 2 * ends.from <= place <= 2 * ends.to) {
    every share in sample.influences { is_within(share.point, ends, @points.size) }
  }

  recipe = try Recipe.trace(@stencil, place, @passes, span, @points.size)
  blended(@points, recipe, position_of(place, @layout.per_edge))
}

pub fn original<T: Blendable>(points: [T], point: Int) -> Sample<T> {
  Sample {
    value: points[point],
    position: F64(point),
    influences: [Influence { point, weight: 1.0 }],
  }
}

pub fn position_of(place: Int, per_edge: Int) -> F64 { F64(place) / 2.0 / F64(per_edge) }

pub fn blended<T: Blendable>(points: [T], take recipe: Recipe, position: F64) -> Sample<T> {
  value = recipe.blend(points)
  Sample { value, position, influences: recipe.influences }
}

// Refines the points from `from` up to but not including `to`, and no others.
pub fn Curve.portion(self, from: Int, to: Int) -> List<Sample<T>> fails CurveError {
  claim succeeds
    == (0 <= from <= to <= @size() and every index in from..to { @at(index) returns _ })
  claim if succeeds {
    result.size == to - from and every at, sample in result { identical(sample, @at(from + at)) }
  }

  if not (0 <= from <= @size()) { fail :no_such_sample(from) }
  if not (from <= to <= @size()) { fail :no_such_sample(to) }

  var samples = List<Sample<T>>()
  for index in from..to { samples.push(@at(index)) }
  samples
}

// Refines every point.
pub fn Curve.all(self) -> List<Sample<T>> fails CurveError { @portion(0, @size()) }

// The two curves differ only in the values of their points.
pub spec fn are_alike<T: Blendable>(a: Curve<T>, b: Curve<T>) -> Bool {
  a.points.size == b.points.size
    and a.passes == b.passes
    and identical(a.stencil, b.stencil)
    and identical(a.layout, b.layout)
}

// On a loop of `count` points, a span may reach back or on across the seam.
spec fn is_within(point: Int, span: Span, count: Int) -> Bool {
  0 <= point < count
    and (span.from <= point <= span.to
      or span.from <= point - count <= span.to
      or span.from <= point + count <= span.to)
}
