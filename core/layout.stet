// Numbers the refined points, and says where each one lies among the corners.

import ./stencil { Span }

pub type Shape = open | closed

pub type CurveError =
  | too_many_points
  | no_such_point(Int)
  | no_such_sample(Int)
  | lost_precision(Int)

pub CurveError is Shown {
  fn text(self) -> Text {
    match self {
      :too_many_points => "that many passes would make over 2^56 points, in all or for each edge"
      :no_such_point(point) => "the chain has no point {point}"
      :no_such_sample(index) => "the curve has no refined point {index}"
      :lost_precision(index) => "the weights of refined point {index} are too large for floats"
    }
  }
}

// Each edge has `per_edge` refined points. If their places are even, a corner replaces the one
// that falls on it. If they're odd, none falls on it, and the corner is put in as an extra point.
pub type Layout {
  pub readonly point_count: Size,
  pub readonly per_edge: Int,
  parity: Int,
  // These are in order, and include the ends of an open chain.
  corners: List<Corner>,
  pub readonly size: Size,
}
  claim every rank, corner in @corners {
    0 <= corner.point < @point_count
      and 0 <= corner.index < @size
      and corner.index == corner.point * @per_edge + @parity * rank
  }
  claim @per_edge >= 1 and 0 <= @parity <= 1
  claim @size <= @point_count * @per_edge + @parity * @corners.size
  claim every later in 0..@corners.size {
    every earlier in 0..later {
      @corners[earlier].point < @corners[later].point
        and @corners[earlier].index < @corners[later].index
    }
  }

// A corner's number among the original points, and among the refined ones.
data Corner { point: Int, index: Int }

// A refined point is a corner, or else it has a place. It has no span on a loop with no corners.
pub type Spot = corner(Int) | place(Int, Span?)

pub fn Layout.new(
  shape: Shape,
  point_count: Size,
  marked: [Int],
  per_edge: Int,
  parity: Int,
) -> Layout fails CurveError {
  require per_edge >= 1, 0 <= parity <= 1

  claim if (every point in marked { 0 <= point < point_count })
      and point_count * per_edge + marked.size + 2 <= 1 << 56 {
    succeeds
  }

  claim if succeeds {
    result.point_count == point_count
      and result.per_edge == per_edge
      and every point in marked { result.is_fixed(point) }
  }

  claim if succeeds and shape == :open and point_count > 0 {
    result.has_corner_at(0, 0) and result.has_corner_at(point_count - 1, result.size - 1)
  }

  claim if succeeds {
    result.has_corners() == (marked.size > 0 or (shape == :open and point_count > 0))
  }

  for point in marked {
    if not (0 <= point < point_count) { fail :no_such_point(point) }
  }

  has_ends = shape == :open and point_count > 0
  var fixed = copy marked
  if has_ends { fixed.extend([0, point_count - 1]) }
  fixed.sort()
  fixed.dedup()
  prove every point in fixed { 0 <= point < point_count }
  prove every point in marked { fixed.has(point) }
  prove every later in 0..fixed.size {
    every earlier in 0..later { fixed[earlier] < fixed[later] }
  }

  prove if has_ends { fixed.has(0) and fixed.has(point_count - 1) }
  prove if has_ends { fixed[0] == 0 and fixed[fixed.size - 1] == point_count - 1 }

  edges = if has_ends { point_count - 1 } else { point_count }
  extra = if parity == 1 { fixed.size } else if has_ends { 1 } else { 0 }
  count = i128(edges) * per_edge + extra
  if count > Size.largest() { fail :too_many_points }

  var corners = List<Corner>()
  for rank, point in fixed {
    invariant corners.size == rank
    invariant every done, corner in corners {
      corner.point == fixed[done] and corner.index == fixed[done] * per_edge + parity * done
    }

    corners.push(Corner { point, index: point * per_edge + parity * rank })
  }

  prove if has_ends { corners[0].point == 0 and corners[0].index == 0 }
  prove if has_ends {
    corners[corners.size - 1].point == point_count - 1
      and corners[corners.size - 1].index == count - 1
  }

  Layout { point_count, per_edge, parity, corners, size: Int(count) }
}

// Returns the first refined point that's at or after an original one.
pub fn Layout.index_of(self, point: Int) -> Int fails CurveError {
  claim if @is_fixed(point) { succeeds and @has_corner_at(point, result) }

  if not (0 <= point < @point_count) { fail :no_such_point(point) }
  point * @per_edge + @parity * @corners.partition_point(corner => corner.point < point)
}

pub fn Layout.locate(self, index: Int) -> Spot fails CurveError {
  claim every point: Int {
    if @has_corner_at(point, index) { succeeds and result is :corner(found) and found == point }
  }

  claim if succeeds and result is :corner(point) { @has_corner_at(point, index) }
  claim if succeeds and result is :place(place, some(span)) {
    2 * span.from * @per_edge <= place <= 2 * span.to * @per_edge and span.from <= span.to
  }

  claim if succeeds and result is :place(_, found) {
    every corner in @corners { found is some(span) and @keeps_out(span, index, corner) }
  }

  if not (0 <= index < @size) { fail :no_such_sample(index) }

  passed = @corners.partition_point(corner => corner.index < index)
  if @corners.get(passed) is some(next) and next.index == index { return :corner(next.point) }
  :place(2 * (index - @parity * passed) + @parity, @span_after(passed))
}

pub fn Layout.has_corners(self) -> Bool { not @corners.is_empty() }

// Returns the span that holds the edge from an original point to the next.
pub fn Layout.span_of(self, edge: Int) -> Span? {
  claim if @is_fixed(edge) { result is some(span) and span.from == edge }
  claim every corner in @corners {
    if 0 <= edge < @point_count {
      result is some(span)
        and span.from <= edge < span.to
        and if corner.point <= edge {
          corner.point <= span.from and span.to <= corner.point + @point_count
        } else {
          corner.point - @point_count <= span.from and span.to <= corner.point
        }
    }
  }

  @span_after(@corners.partition_point(corner => corner.point <= edge))
}

pub fn Layout.is_corner(self, point: Int) -> Bool {
  claim if 0 <= point < @point_count { result == @is_fixed(point) }

  @span_of(point) is some(span) and span.from == point
}

// Returns the stretch that follows so many corners. On a loop, it may cross the seam.
fn Layout.span_after(self, passed: Size) -> Span? {
  first = try @corners.first()
  last = try @corners.last()
  Span {
    from: if passed > 0 { @corners[passed - 1].point } else { last.point - @point_count },
    to: if passed < @corners.size { @corners[passed].point } else { first.point + @point_count },
  }
}

pub spec fn Layout.is_fixed(self, point: Int) -> Bool {
  any corner in @corners { corner.point == point }
}

pub spec fn Layout.has_corner_at(self, point: Int, index: Int) -> Bool {
  any corner in @corners { corner.point == point and corner.index == index }
}

// The span around the refined point `index` stops at or before the corner, in both directions.
spec fn Layout.keeps_out(self, span: Span, index: Int, corner: Corner) -> Bool {
  if corner.index < index {
    corner.point <= span.from and span.to <= corner.point + @point_count
  } else {
    corner.index > index and corner.point - @point_count <= span.from and span.to <= corner.point
  }
}
