// Laws about several calls. This file is only here for its proofs, and users can't import it.

import vectors { Vec2 }
import ./core/criterion { narrows_within }
import ./core/curve { are_alike }
import ./core/grid_outline { unrounded }
import ./core/joining { Side }
import ./core/outline { count_before, is_corner, planned_splits, point_count }
import ./core/smoothness { is_full_search, is_proof }
import ./subdivide { Curve, GridOutline, Outline, Rule }

type Point = Vec2<F64>

// If the whole curve can be refined then so can any portion, and it's the same to the last bit.
pub fn portion_is_a_slice(curve: Curve<Point>, from: Int, to: Int) -> ProofOnly<Bool> {
  require 0 <= from <= to <= curve.size()

  claim result

  whole = curve.all() catch _ { return proof_only(true) }
  portion = curve.portion(from, to) catch _ { return proof_only(false) }
  proof_only(identical(portion, whole[from..to]))
}

// The ends and the marked corners of an open chain come back as they went in, under any rule.
pub fn open_corners_stay(
  points: [Point],
  rule: Rule,
  passes: Size,
  corners: [Int],
  point: Int,
) -> ProofOnly<Bool> {
  require 0 <= point < points.size, corners.has(point) or point == 0 or point == points.size - 1

  claim result

  curve = Curve.open(copy points, rule, passes, corners) catch _ { return proof_only(true) }
  sample = curve.at(curve.index_of(point)) catch _ { return proof_only(false) }
  proof_only(identical(sample.value, points[point]))
}

pub fn closed_corners_stay(
  points: [Point],
  rule: Rule,
  passes: Size,
  corners: [Int],
  point: Int,
) -> ProofOnly<Bool> {
  require 0 <= point < points.size, corners.has(point)

  claim result

  curve = Curve.closed(copy points, rule, passes, corners) catch _ { return proof_only(true) }
  sample = curve.at(curve.index_of(point)) catch _ { return proof_only(false) }
  proof_only(identical(sample.value, points[point]))
}

// Move any of the points that a sample doesn't list, and the sample is the same to the last bit.
pub fn unlisted_points_have_no_effect(
  points: [Point],
  moved: [Point],
  is_closed: Bool,
  rule: Rule,
  passes: Size,
  corners: [Int],
  index: Int,
) -> ProofOnly<Bool> {
  require moved.size == points.size

  claim result

  curve = curve_of(points, is_closed, rule, passes, corners) catch _ { return proof_only(true) }
  before = curve.at(index) catch _ { return proof_only(true) }
  other = curve_of(moved, is_closed, rule, passes, corners) catch _ { return proof_only(false) }
  prove are_alike(curve, other)  // Without this, the proof takes a long search.
  after = other.at(index) catch _ { return proof_only(false) }
  proof_only(
    if every share in before.influences { identical(moved[share.point], points[share.point]) } {
      identical(after, before)
    } else {
      true
    }
  )
}

// A refined point of an open chain is made only from the originals on its own side of a corner.
pub fn open_corners_stop_influence(
  points: [Point],
  rule: Rule,
  passes: Size,
  corners: [Int],
  corner: Int,
  index: Int,
) -> ProofOnly<Bool> {
  require corners.has(corner)

  claim result

  curve = Curve.open(copy points, rule, passes, corners) catch _ { return proof_only(true) }
  sample = curve.at(index) catch _ { return proof_only(true) }
  cut = curve.index_of(corner) catch _ { return proof_only(false) }
  proof_only(
    every share in sample.influences {
      (if index <= cut { share.point <= corner }) and (if index >= cut { share.point >= corner })
    }
  )
}

// Any two corners cut a loop into two arcs, one of which crosses the seam. A refined point is made
// only from the originals of its own arc.
pub fn closed_corners_stop_influence(
  points: [Point],
  rule: Rule,
  passes: Size,
  corners: [Int],
  from: Int,
  to: Int,
  index: Int,
) -> ProofOnly<Bool> {
  require corners.has(from), corners.has(to), from < to

  claim result

  curve = Curve.closed(copy points, rule, passes, corners) catch _ { return proof_only(true) }
  sample = curve.at(index) catch _ { return proof_only(true) }
  start = curve.index_of(from) catch _ { return proof_only(false) }
  end = curve.index_of(to) catch _ { return proof_only(false) }
  proof_only(
    every share in sample.influences {
      (if start <= index <= end { from <= share.point <= to })
        and (if index <= start or index >= end { share.point <= from or share.point >= to })
    }
  )
}

fn curve_of(
  points: [Point],
  is_closed: Bool,
  rule: Rule,
  passes: Size,
  corners: [Int],
) -> Curve<Point> {
  if is_closed {
    Curve.closed(copy points, rule, passes, corners)
  } else {
    Curve.open(copy points, rule, passes, corners)
  }
}

// A verdict comes with a proof for the curve, and one for each derivative that it speaks of.
pub fn verdicts_are_proved(rule: Rule, max_rows: Size) -> ProofOnly<Bool> {
  claim result

  found = rule.examine(max_rows)
  converges = found.convergence() == :converges
  smoothness = found.smoothness()
  proof_only(
    is_proof(found.evidence, rule.mask(), rule.rows.size)
      and converges == (found.evidence.size >= 1)
      and match smoothness {
        :smooth(derivatives) => 1 <= derivatives == found.evidence.size - 1
        :undecided => found.evidence.size <= 1
      }
  )
}

// A verdict isn't left weaker than the test could have made it within the caller's limit.
pub fn verdicts_go_as_far_as_the_limit(rule: Rule, max_rows: Size) -> ProofOnly<Bool> {
  claim result

  found = rule.examine(max_rows)
  proof_only(is_full_search(found.evidence, rule.mask(), rule.rows.size, max_rows))
}

// A rule is said to join just when it's proved to converge, and the gaps on both sides of a corner
// narrow within the caller's limit.
pub fn joining_is_proved(rule: Rule, max_rows: Size) -> ProofOnly<Bool> {
  claim result

  found = rule.examine(max_rows)
  (joins, converges) = (found.joining() == :joins, found.convergence() == :converges)
  (before, after) = (Side(rule, :before), Side(rule, :after))
  proof_only(
    joins == (converges and narrows_within(before, max_rows) and narrows_within(after, max_rows))
  )
}

pub fn a_higher_limit_still_joins(rule: Rule, lower: Size, higher: Size) -> ProofOnly<Bool> {
  require lower <= higher

  claim result

  (first, second) = (rule.examine(lower), rule.examine(higher))
  if first.evidence.first() is some(found) {
    // The longer search can't have stopped at the differences that the shorter one saw shrink.
    prove found.numerators.size > 0
  }

  proof_only(first.joining() == :undecided or second.joining() == :joins)
}

// README.md gives this default.
pub fn default_search_is_4096_rows(rule: Rule) -> ProofOnly<Bool> {
  claim result

  by_default = rule.examine()
  by_name = rule.examine(max_rows: 4096)
  proof_only(identical(by_default, by_name))
}

// If the whole outline can be made then so can any portion, and it's the same to the last bit as
// the run of samples whose positions are in it.
pub fn outline_portion_is_a_slice(
  outline: Outline<Point>,
  from: Int,
  to: Int,
  limit: Size,
) -> ProofOnly<Bool> {
  require 0 <= from <= to

  claim result

  whole = outline.all(limit) catch _ { return proof_only(true) }
  proof if to <= point_count(outline) { planned_splits(outline, 0, from, to, limit) }
  proof if to <= point_count(outline) {
    planned_splits(outline, 0, to, point_count(outline), limit)
  }

  portion = outline.portion(from, to, limit) catch _ {
    return proof_only(to > point_count(outline))
  }

  spec start = count_before(outline, from, limit)
  proof_only(
    start + portion.size <= whole.size
      and identical(portion, whole[start..start + portion.size])
      and every at,
    sample in whole {
      (start <= at < start + portion.size) == (F64(from) <= sample.position < F64(to))
    },
  )
}

// An outline keeps to the caller's limit, its positions rise, and each edge has a sample.
pub fn outline_covers_every_edge(
  outline: Outline<Point>,
  edge: Int,
  limit: Size,
) -> ProofOnly<Bool> {
  require edge >= 0

  claim result

  whole = outline.all(limit) catch _ { return proof_only(true) }
  proof if edge < point_count(outline) {
    planned_splits(outline, 0, edge + 1, point_count(outline), limit)
  }

  spec first = count_before(outline, edge, limit)
  proof_only(
    whole.size <= limit
      and (every at in 1..whole.size { whole[at - 1].position < whole[at].position })
      and if edge < point_count(outline) {
        first < whole.size and F64(edge) <= whole[first].position < F64(edge + 1)
      }
  )
}

// Each end and marked corner is in an outline as it went in, and lists only itself.
pub fn outline_corners_stay(
  points: [Point],
  is_closed: Bool,
  rule: Rule,
  tolerance: F64,
  corners: [Int],
  max_rows: Size,
  limit: Size,
  point: Int,
) -> ProofOnly<Bool> {
  require 0 <= point < points.size
  require corners.has(point) or (not is_closed and (point == 0 or point == points.size - 1))

  claim result

  outline = outline_of(points, is_closed, rule, tolerance, corners, max_rows) catch _ {
    return proof_only(true)
  }

  whole = outline.all(limit) catch _ { return proof_only(true) }
  spec at = count_before(outline, point, limit)
  proof_only(
    at < whole.size
      and identical(whole[at].value, points[point])
      and whole[at].position == F64(point)
      and whole[at].influences is [only]
      and only.point == point
  )
}

// Any two ends or corners cut a chain in two: what's between them, and the rest. A sample of an
// outline is made only from the originals of its own part.
pub fn outline_corners_stop_influence(
  points: [Point],
  is_closed: Bool,
  rule: Rule,
  tolerance: F64,
  corners: [Int],
  max_rows: Size,
  limit: Size,
  from: Int,
  to: Int,
) -> ProofOnly<Bool> {
  require 0 <= from < to < points.size
  require corners.has(from) or (not is_closed and from == 0)
  require corners.has(to) or (not is_closed and to == points.size - 1)

  claim result

  outline = outline_of(points, is_closed, rule, tolerance, corners, max_rows) catch _ {
    return proof_only(true)
  }

  prove is_corner(outline, from) and is_corner(outline, to) and to < point_count(outline)
  whole = outline.all(limit) catch _ { return proof_only(true) }
  proof_only(
    every sample in whole {
      every share in sample.influences {
        if F64(from) <= sample.position < F64(to) {
          from <= share.point <= to
        } else {
          share.point <= from or share.point >= to
        }
      }
    }
  )
}

// An outline is made just when the tolerance, the corners and the rule's verdicts allow it.
pub fn outlines_need_their_verdicts(
  points: [Point],
  is_closed: Bool,
  rule: Rule,
  tolerance: F64,
  corners: [Int],
  max_rows: Size,
) -> ProofOnly<Bool> {
  claim result

  found = rule.examine(max_rows)
  has_corners = corners.size > 0 or (not is_closed and points.size > 0)
  is_allowed = tolerance.is_finite()
    and tolerance > 0.0
    and corners.all(corner => 0 <= corner < points.size)
    and found.convergence() == :converges
    and (found.joining() == :joins or not has_corners)

  _ = outline_of(points, is_closed, rule, tolerance, corners, max_rows) catch _ {
    return proof_only(not is_allowed)
  }

  proof_only(is_allowed)
}

fn outline_of(
  points: [Point],
  is_closed: Bool,
  rule: Rule,
  tolerance: F64,
  corners: [Int],
  max_rows: Size,
) -> Outline<Point> {
  claim if succeeds {
    point_count(result) == points.size
      and (every corner in corners { is_corner(result, corner) })
      and if not is_closed and points.size > 0 {
        is_corner(result, 0) and is_corner(result, points.size - 1)
      }
  }

  if is_closed {
    Outline.closed(copy points, rule, tolerance, corners, max_rows)
  } else {
    Outline.open(copy points, rule, tolerance, corners, max_rows)
  }
}

// On a grid too, a portion succeeds whenever the whole does, and is the run of its samples whose
// positions are in it.
pub fn grid_portion_is_a_slice(
  outline: GridOutline<Point>,
  from: Int,
  to: Int,
  limit: Size,
) -> ProofOnly<Bool> {
  require 0 <= from <= to

  claim result

  spec count = point_count(unrounded(outline))
  whole = outline.all(limit) catch _ { return proof_only(true) }
  proof if to <= count { planned_splits(unrounded(outline), 0, from, to, limit) }
  proof if to <= count { planned_splits(unrounded(outline), 0, to, count, limit) }

  portion = outline.portion(from, to, limit) catch _ { return proof_only(to > count) }
  spec start = count_before(unrounded(outline), from, limit)
  spec end = start + portion.size
  proof_only(
    end <= whole.size and identical(portion, whole[start..end]) and every at in 0..whole.size {
      (start <= at < end) == (F64(from) <= whole[at].position < F64(to))
    }
  )
}

// Rounding refuses no sample and drops none, and changes nothing but their values.
pub fn rounding_keeps_every_sample(outline: GridOutline<Point>, limit: Size) -> ProofOnly<Bool> {
  claim result

  after = outline.all(limit) catch _ {
    return proof_only(not (unrounded(outline).all(limit) returns _))
  }

  proof_only(
    unrounded(outline).all(limit) returns before
      and after.size == before.size <= limit
      and every at in 0..after.size {
        identical(after[at].position, before[at].position)
          and identical(after[at].influences, before[at].influences)
      }
  )
}

// No grid moves an end or a marked corner.
pub fn grid_corners_stay(
  points: [Point],
  is_closed: Bool,
  rule: Rule,
  tolerance: F64,
  steps: Int,
  corners: [Int],
  max_rows: Size,
  limit: Size,
  point: Int,
) -> ProofOnly<Bool> {
  require 0 <= point < points.size, points[point].is_finite()
  require corners.has(point) or (not is_closed and (point == 0 or point == points.size - 1))

  claim result

  outline = on_grid(points, is_closed, rule, tolerance, steps, corners, max_rows) catch _ {
    return proof_only(true)
  }

  prove is_corner(unrounded(outline), point) and point < point_count(unrounded(outline))
  whole = outline.all(limit) catch _ { return proof_only(true) }
  spec at = count_before(unrounded(outline), point, limit)
  proof_only(
    at < whole.size and whole[at].value == points[point] and whole[at].position == F64(point)
  )
}

// An outline on a grid is made just when it has a step or more to a unit, and could be made with no
// grid. Fewer steps get a reason of their own.
pub fn grids_need_a_step(
  points: [Point],
  is_closed: Bool,
  rule: Rule,
  tolerance: F64,
  steps: Int,
  corners: [Int],
  max_rows: Size,
) -> ProofOnly<Bool> {
  claim result

  var is_allowed = true
  _ = outline_of(points, is_closed, rule, tolerance, corners, max_rows) catch _ {
    is_allowed = false
  }

  _ = on_grid(points, is_closed, rule, tolerance, steps, corners, max_rows) catch e {
    return proof_only((e == :bad_grid) == (steps < 1) and (steps < 1 or not is_allowed))
  }

  proof_only(steps >= 1 and is_allowed)
}

fn on_grid(
  points: [Point],
  is_closed: Bool,
  rule: Rule,
  tolerance: F64,
  steps: Int,
  corners: [Int],
  max_rows: Size,
) -> GridOutline<Point> {
  if is_closed {
    GridOutline.closed(copy points, rule, tolerance, steps, corners, max_rows)
  } else {
    GridOutline.open(copy points, rule, tolerance, steps, corners, max_rows)
  }
}
