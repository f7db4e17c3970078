// Samples that follow the finished curve to within a tolerance, when they're joined by straight
// lines. They're only chosen and refined when they're asked for.

import ./blend { Blendable }
import ./curve { Sample, blended, original }
import ./grid { Grid }
import ./joining { closes_in }
import ./layout { Layout, Shape }
import ./linearity
import ./margins { Margins }
import ./measure { Gauge, Measurable }
import ./outline_error { OutlineError }
import ./patch { Mask }
import ./planner { Knot, Planner }
import ./rule { Rule, default_max_rows }
import ./smoothness { find_convergence }
import ./stencil { Stencil }

// How many samples one call may return, unless the caller says otherwise.
pub const default_max_samples: Size = 1_000_000

pub type Outline<T: Blendable> {
  points: List<T>,
  shape: Shape,
  internal readonly planner: Planner,
  // The edges on which a measured part failed its check.
  nonlinear_edges: Set<Int>,
}
  claim @planner.layout.point_count == @points.size

// Outlines a chain of numbers or vectors with two ends, which stay fixed. So does each point whose
// index is in `corners`. `max_rows` limits the rule's examination, as it does in `Rule.examine`.
pub fn Outline.open<T: Measurable>(
  take points: List<T>,
  rule: Rule,
  tolerance: F64,
  corners: [Int] = [],
  max_rows: Size = default_max_rows,
) -> Outline<T> fails OutlineError {
  gauge = Gauge(points, tolerance)
  Outline.of_shape(:open, points, gauge, rule, corners, max_rows)
}

// Outlines a loop, in which the last point is followed by the first.
pub fn Outline.closed<T: Measurable>(
  take points: List<T>,
  rule: Rule,
  tolerance: F64,
  corners: [Int] = [],
  max_rows: Size = default_max_rows,
) -> Outline<T> fails OutlineError {
  gauge = Gauge(points, tolerance)
  Outline.of_shape(:closed, points, gauge, rule, corners, max_rows)
}

// Outlines a chain of any values, given the number or vector to measure in each. The samples hold
// whole values, at the positions that a chain of those parts alone would give. A portion is
// refused if, on an edge that shapes it, the part is seen not to blend as a plain number does.
pub fn Outline.open_by<T: Blendable, Part: Measurable>(
  take points: List<T>,
  part: fn(T) -> Part,
  rule: Rule,
  tolerance: F64,
  corners: [Int] = [],
  max_rows: Size = default_max_rows,
) -> Outline<T> fails OutlineError {
  Outline.by_part(:open, points, part, rule, tolerance, corners, max_rows)
}

// The same, for a loop.
pub fn Outline.closed_by<T: Blendable, Part: Measurable>(
  take points: List<T>,
  part: fn(T) -> Part,
  rule: Rule,
  tolerance: F64,
  corners: [Int] = [],
  max_rows: Size = default_max_rows,
) -> Outline<T> fails OutlineError {
  Outline.by_part(:closed, points, part, rule, tolerance, corners, max_rows)
}

// The caller's closure can't be kept, so every edge is checked now, though it's only held against
// the portions that it shapes.
fn Outline.by_part<T: Blendable, Part: Measurable>(
  shape: Shape,
  take points: List<T>,
  part: fn(T) -> Part,
  rule: Rule,
  tolerance: F64,
  corners: [Int],
  max_rows: Size,
) -> Outline<T> fails OutlineError {
  parts = points.map(part)
  failing = linearity.nonlinear_edges(shape, points, parts, part, tolerance)
  gauge = Gauge(parts, tolerance)
  Outline.of_shape(shape, points, gauge, rule, corners, max_rows, nonlinear_edges: failing)
}

internal fn Outline.of_shape(
  shape: Shape,
  take points: List<T>,
  take gauge: Gauge,
  rule: Rule,
  corners: [Int],
  max_rows: Size,
  grid: Grid? = none,
  take nonlinear_edges: Set<Int> = Set(),
) -> Outline<T> fails OutlineError {
  claim if succeeds {
    identical(result.points, old points)
      and (every corner in corners { is_corner(result, corner) })
      and if shape == :open and result.points.size > 0 {
        is_corner(result, 0) and is_corner(result, result.points.size - 1)
      }
  }

  if not (gauge.tolerance.is_finite() and gauge.tolerance > 0.0) { fail :bad_tolerance }
  layout = Layout(shape, points.size, corners, 1, 0) catch e {
    if e is :no_such_point(point) { fail :no_such_point(point) }
    panic("with no passes, a chain has no more points than it came with")
  }

  // Each search stops once it has its proof, and no others are made.
  evidence = find_convergence(rule, max_rows) else fail :not_proved_to_converge
  if layout.has_corners() and not closes_in(rule, max_rows) { fail :not_proved_to_join }

  mask = Mask(rule)
  margins = Margins(mask, evidence.passes, layout.has_corners())
  planner = Planner(gauge, grid, layout, Stencil(rule), mask, margins)
  Outline { points, shape, planner, nonlinear_edges }
}

// Returns every sample, unless there are more than `max_samples`.
pub fn Outline.all(self, max_samples: Size = default_max_samples) -> List<Sample<T>>
    fails OutlineError {
  claim every point in 0..@points.size {
    if succeeds and is_corner(self, point) {
      at = count_before(self, point, max_samples)
      at < result.size and identical(result[at], original(@points, point))
    }
  } by {
    corner_is_planned(self, point, max_samples)
  }

  @portion(0, @points.size, max_samples)
}

// Returns the samples whose positions are from `from` up to but not including `to`, unless there
// are more than `max_samples`. Only the points near those are looked at.
pub fn Outline.portion(
  self,
  from: Int,
  to: Int,
  max_samples: Size = default_max_samples,
) -> List<Sample<T>> fails OutlineError {
  claim succeeds
    == (0 <= from <= to <= @points.size
      and @has_plan(from, to, max_samples)
      and @can_refine(@planned(from, to, max_samples))
      and every edge in from..to { @nonlinear_edge_near(edge) is none })
  claim if succeeds { @are_refined(@planned(from, to, max_samples), result) }

  if not (0 <= from <= to <= @points.size) { fail :no_such_portion(from, to) }

  // Choosing is cheaper than refining, so it's all done first, and a refusal comes sooner.
  samples = @refine_all(@plan(from, to, max_samples))

  // This comes last, since every other reason wins over it.
  for edge in from..to {
    if @nonlinear_edge_near(edge) is some(found) { fail :nonlinear_part(found) }
  }

  samples
}

fn Outline.plan(self, from: Int, to: Int, limit: Size) -> List<Knot> fails OutlineError {
  require 0 <= from <= to <= @points.size

  claim succeeds == @has_plan(from, to, limit)
  claim if succeeds { identical(result, @planned(from, to, limit)) }

  var knots = List<Knot>()
  for edge in from..to {
    invariant identical(knots, @planned(from, edge, limit)) and @has_plan(from, edge, limit)

    knots.append(@knots(edge, limit))
    proof planned_splits(self, from, edge + 1, to, limit)
    if knots.size > limit { fail :too_many_samples(limit) }
  }

  knots
}

fn Outline.knots(self, edge: Int, limit: Size) -> List<Knot> fails OutlineError {
  @planner.knots(edge, @is_last(edge), limit)
}

// Returns the first nonlinear edge among the points that shape this one.
fn Outline.nonlinear_edge_near(self, edge: Int) -> Int? {
  if @nonlinear_edges.is_empty() or @is_last(edge) { return none }

  (first, last) = @planner.points_shaping(edge)
  for near in first..last {
    wrapped = near.floor_mod(@points.size)
    if @nonlinear_edges.has(wrapped) { return wrapped }
  }

  none
}

// An open chain's last point has a sample, but no edge starts there.
fn Outline.is_last(self, point: Int) -> Bool { @shape == :open and point == @points.size - 1 }

fn Outline.refine_all(self, knots: [Knot]) -> List<Sample<T>> fails OutlineError {
  claim succeeds == @can_refine(knots)
  claim if succeeds { @are_refined(knots, result) }

  var samples = List<Sample<T>>()
  for knot in knots {
    sample = @refine(knot) else fail :too_fine
    if samples.last() is some(last) and not (last.position < sample.position) { fail :too_fine }
    samples.push(sample)
  }

  samples
}

// Refines a knot just as a curve would. Returns none if rounding takes its position off its edge,
// or its measured part further from the plan than the tolerance has room for.
fn Outline.refine(self, knot: Knot) -> Sample<T>? {
  claim if result is some(sample) { F64(knot.edge) <= sample.position < F64(knot.edge + 1) }
  claim if result is some(sample) and 0 <= knot.edge < @points.size { @stops_at_corners(sample) }

  Knot { edge, passes, .. } = knot
  if passes == 0 { return original(@points, edge) }

  position = @planner.position(knot)
  if not (F64(edge) <= position < F64(edge + 1)) { return none }

  recipe = try @planner.trace(knot)
  _ = try @planner.part_of(knot, recipe)
  blended(@points, recipe, position)
}

pub spec fn point_count<T: Blendable>(outline: Outline<T>) -> Int { outline.points.size }

pub spec fn is_corner<T: Blendable>(outline: Outline<T>, point: Int) -> Bool {
  outline.planner.layout.is_fixed(point)
}

// How many samples come before an original point.
pub spec fn count_before<T: Blendable>(outline: Outline<T>, point: Int, limit: Size) -> Int {
  outline.planned(0, point, limit).size
}

// The knots of these edges, one edge after another.
spec fn Outline.planned(self, from: Int, to: Int, limit: Size) -> [Knot] {
  claim every knot in result { from <= knot.edge < to }

  if not (0 <= from < to <= @points.size) { return [] }
  @planned(from, to - 1, limit) + (@knots_if_any(to - 1, limit) else [])
}

// A proof reads this as none if the call doesn't return.
fn Outline.knots_if_any(self, edge: Int, limit: Size) -> List<Knot>? {
  @knots(edge, limit) catch _ { none }
}

spec fn Outline.has_plan(self, from: Int, to: Int, limit: Size) -> Bool {
  (every edge in from..to { @knots_if_any(edge, limit) is not none })
    and @planned(from, to, limit).size <= limit
}

spec fn Outline.can_refine(self, knots: [Knot]) -> Bool {
  (every knot in knots { @refine(knot) is not none }) and every at in 1..knots.size {
    @refine(knots[at - 1]) is some(before)
      and @refine(knots[at]) is some(after)
      and before.position < after.position
  }
}

spec fn Outline.are_refined(self, knots: [Knot], samples: [Sample<T>]) -> Bool {
  samples.size == knots.size and every at, sample in samples {
    @refine(knots[at]) is some(found) and identical(sample, found)
  }
}

// Between any two corners, the sample lists only points between them. Elsewhere, it lists none.
spec fn Outline.stops_at_corners(self, sample: Sample<T>) -> Bool {
  every from in 0..@points.size {
    every to in from + 1..@points.size {
      if is_corner(self, from) and is_corner(self, to) {
        every share in sample.influences {
          if F64(from) <= sample.position < F64(to) {
            from <= share.point <= to
          } else {
            share.point <= from or share.point >= to
          }
        }
      }
    }
  }
}

pub proof fn planned_splits<T: Blendable>(
  outline: Outline<T>,
  from: Int,
  middle: Int,
  to: Int,
  limit: Size,
) {
  require 0 <= from <= middle <= to <= outline.points.size

  claim identical(
    outline.planned(from, to, limit),
    outline.planned(from, middle, limit) + outline.planned(middle, to, limit),
  )

  if middle < to { planned_splits(outline, from, middle, to - 1, limit) }
}

proof fn corner_is_planned<T: Blendable>(outline: Outline<T>, point: Int, limit: Size) {
  require 0 <= point < outline.points.size

  spec knots = outline.planned(0, outline.points.size, limit)
  spec at = count_before(outline, point, limit)

  claim if outline.knots_if_any(point, limit) is not none and is_corner(outline, point) {
    at < knots.size and knots[at].edge == point and knots[at].passes == 0
  }

  planned_splits(outline, 0, point + 1, outline.points.size, limit)
}
