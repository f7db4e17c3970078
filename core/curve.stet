// A chain of values under a rule. Its refined points are only worked out when they're asked for.

import ./blend { Blendable }
import ./rule { Rule }
import ./stencil { Influence, Stencil }

pub type Curve<T: Blendable> {
  points: List<T>,
  stencil: Stencil,
  passes: Size,
  per_edge: Int,
  // The number of refined points.
  pub readonly size: Size,
}

// A refined point.
pub data Sample<T: Blendable> {
  value: T,
  // How far along the chain it is. At 2.5, it's halfway from the original point 2 to point 3.
  position: F64,
  // The original points that it's blended from, once each, in order along the chain.
  influences: List<Influence>,
}

pub type CurveError = too_many_points | no_such_sample(Int)

pub CurveError is Shown {
  fn text(self) -> Text {
    match self {
      :too_many_points => "that many passes would make over 2^56 points"
      :no_such_sample(index) => "the curve has no refined point {index}"
    }
  }
}

// Makes a loop, in which the last point is followed by the first.
pub fn Curve.closed(take points: List<T>, rule: Rule, passes: Size) -> Curve<T> fails CurveError {
  per_edge = rule.rows.size.checked_pow(passes) else fail :too_many_points
  count = per_edge.checked_mul(points.size) else fail :too_many_points
  size = Size.of(count) else fail :too_many_points
  Curve { points, stencil: Stencil(rule), passes, per_edge, size }
}

// Refines just the one point.
pub fn Curve.at(self, index: Int) -> Sample<T> fails CurveError {
  if not (0 <= index < @size) { fail :no_such_sample(index) }

  place = 2 * index + @stencil.parity(@passes)
  var shares = @stencil.trace(place, @passes)
  for edit share in shares { share.point = share.point.floor_mod(@points.size) }

  Sample {
    value: T.blend(shares.map(share => @points[share.point]), shares.map(share => share.weight)),
    position: F64(place) / 2.0 / F64(@per_edge),
    influences: merged(shares),
  }
}

// Refines the points from `from` up to but not including `to`, and no others.
pub fn Curve.portion(self, from: Int, to: Int) -> List<Sample<T>> fails CurveError {
  if not (0 <= from <= @size) { fail :no_such_sample(from) }
  if not (from <= to <= @size) { fail :no_such_sample(to) }

  var samples = List<Sample<T>>()
  for index in from..to { samples.push(@at(index)) }
  samples
}

// Refines every point.
pub fn Curve.all(self) -> List<Sample<T>> fails CurveError { @portion(0, @size) }

// A rule can reach all the way around a small loop, and meet the same point again.
fn merged(shares: [Influence]) -> List<Influence> {
  var influences = List<Influence>()
  for share in shares {
    match influences.find_where(earlier => earlier.point == share.point) {
      some(at) => influences[at].weight += share.weight
      none => influences.push(share)
    }
  }

  influences
}
