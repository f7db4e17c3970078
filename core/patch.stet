// Refines a short stretch of a chain pass by pass, keeping just the points that shape the finished
// curve there. A stencil follows one point back to the originals, but this goes forward, which is
// much cheaper for looking at the whole of a stretch. Places are as in stencil.stet.

import vectors { Vec4, vec4 }
import ./centering { doubled_center }
import ./fraction { Fraction }
import ./rule { Rule }

// A number or a vector, padded with zeros.
pub type Point = Vec4<F64>

pub fn by_axis(coordinate: fn(Int) -> F64) -> Point {
  vec4(coordinate(0), coordinate(1), coordinate(2), coordinate(3))
}

// What one old point gives to the new ones, from the first that gets any weight to the last. If
// it's at place `p`, that first one is at `arity * p + offset`.
pub type Mask {
  pub readonly arity: Int,
  pub readonly weights: List<F64>,
  pub readonly offset: Int,
  // The finished curve at a place is made from the points up to so many places before and after it.
  behind: Int,
  ahead: Int,
}

pub fn Mask.new(rule: Rule) -> Mask {
  (arity, weights) = (rule.rows.size, rule.mask().map(Fraction.to_float))
  first = weights.find_where(weight => weight != 0.0) else panic("a row sums to one")
  last = weights.find_last_where(weight => weight != 0.0) else panic("a row sums to one")
  center = doubled_center(rule)

  // Each pass carries a point's influence a shorter way, and the total is never quite reached. It
  // takes at least one place to include the neighbors of a place that has no point of its own.
  Mask {
    arity,
    weights: copy weights[first..=last],
    offset: 2 * first - center,
    behind: max((2 * last - center).ceil_div(arity - 1) - 1, 1),
    ahead: max((center - 2 * first).ceil_div(arity - 1) - 1, 1),
  }
}

// Returns 1 if the first pass puts its points between the old ones, and otherwise 0.
pub fn Mask.parity(self) -> Int { @offset.floor_mod(2) }

// The places from `from` to `to` after so many passes, and the places of the corners on each side.
pub data Stretch { passes: Int, from: Int, to: Int, start: Int?, end: Int? }

// Returns the first and last places that the stretch depends on. A point past a corner is an image,
// so the point that it mirrors counts too.
fn Stretch.reach(self, mask: Mask) -> (Int, Int) {
  (first, last) = (@from - mask.behind, @to + mask.ahead)
  (
    if @end is some(end) { min(first, 2 * end - last) } else { first },
    if @start is some(start) { max(last, 2 * start - first) } else { last },
  )
}

// Returns the first and last points that `Patch.new` asks for, before any pass.
pub fn Stretch.originals(self, mask: Mask) -> (Int, Int) {
  (low, high) = @reach(mask)
  (max(low, @start else low).ceil_div(2), min(high, @end else high).floor_div(2))
}

pub type Patch {
  // It has only the corners that are within its reach.
  pub readonly stretch: Stretch,
  // The points are at every second place from here. Those past a corner are images.
  pub readonly first: Int,
  pub readonly points: List<Point>,
  start_point: Point,
  end_point: Point,
}

// Asks for the points within the stretch's reach, whose places have the given parity, and for none
// past a corner.
pub fn Patch.new<E>(
  mask: Mask,
  stretch: Stretch,
  parity: Int,
  point_at: fn(Int) -> Point fails E,
) -> Patch fails E {
  var patch = Patch.blank(mask, stretch, parity)
  if patch.stretch.start is some(start) { patch.start_point = point_at(start) }
  for at in 0..patch.points.size {
    place = patch.first + 2 * at
    if patch.is_inside(place) { patch.points[at] = point_at(place) }
  }

  if patch.stretch.end is some(end) { patch.end_point = point_at(end) }
  patch.reflect()
  patch
}

fn Patch.blank(mask: Mask, stretch: Stretch, parity: Int) -> Patch {
  (low, high) = stretch.reach(mask)
  first = low + (low + parity).floor_mod(2)
  Patch {
    stretch: Stretch {
      ..stretch,
      start: if stretch.start is some(start) and start >= low { start } else { none },
      end: if stretch.end is some(end) and end <= high { end } else { none },
    },
    first,
    points: List.filled((high - first) / 2 + 1, Point.zero()),
    start_point: Point.zero(),
    end_point: Point.zero(),
  }
}

// Makes one more pass, for the part of the stretch that's then between these places.
pub fn Patch.refined(self, mask: Mask, from: Int, to: Int) -> Patch {
  require mask.arity * @stretch.from <= from <= to <= mask.arity * @stretch.to

  stretch = Stretch {
    passes: @stretch.passes + 1,
    from,
    to,
    start: @stretch.start.map(place => mask.arity * place),
    end: @stretch.end.map(place => mask.arity * place),
  }

  lowest = mask.arity * @first + mask.offset
  var next = Patch.blank(mask, stretch, lowest.floor_mod(2))
  for at, point in @points {
    skip = (lowest - next.first) / 2 + mask.arity * at
    for tap in max(-skip, 0)..min(next.points.size - skip, mask.weights.size) {
      next.points[skip + tap] += point.scale(mask.weights[tap])
    }
  }

  (next.start_point, next.end_point) = (@start_point, @end_point)
  next.reflect()
  next
}

// Cuts the stretch in two, after another pass if it's just one step long.
pub fn Patch.halves(self, mask: Mask) -> (Patch, Patch) {
  Stretch { from, to, .. } = @stretch
  if to - from > 2 {
    middle = from + (to - from) / 4 * 2
    return (@part(mask, from, middle), @part(mask, middle, to))
  }

  middle = mask.arity * from + mask.arity / 2 * 2
  (@refined(mask, mask.arity * from, middle), @refined(mask, middle, mask.arity * to))
}

pub fn Patch.part(self, mask: Mask, from: Int, to: Int) -> Patch {
  require @stretch.from <= from <= to <= @stretch.to

  var part = Patch.blank(mask, Stretch { ..@stretch, from, to }, @first.floor_mod(2))
  for at, edit point in part.points { point = @points[(part.first - @first) / 2 + at] }
  (part.start_point, part.end_point) = (@start_point, @end_point)
  part
}

// Reads the polygon that joins the points, at a place in the stretch.
pub fn Patch.polygon_at(self, place: Int) -> Point {
  offset = place - @first
  (@points[offset / 2] + @points[(offset + 1) / 2]).scale(0.5)
}

fn Patch.is_inside(self, place: Int) -> Bool {
  not (@stretch.start is some(start) and place <= start)
    and not (@stretch.end is some(end) and place >= end)
}

// Puts in the corners, and the images past them.
fn Patch.reflect(edit self) {
  if @stretch.start is none and @stretch.end is none { return }
  for at in 0..@points.size { @points[at] = @point_or_image(@first + 2 * at) }
}

// A rule can reach past a short span's image too, and then the images are mirrored in their turn.
fn Patch.point_or_image(self, place: Int) -> Point {
  var source = place, sign = 1.0, shift = Point.zero()
  while not @is_inside(source) {
    (corner, point) = if @stretch.start is some(start) and source <= start {
      (start, @start_point)
    } else {
      (@stretch.end else panic("it's past one corner or the other"), @end_point)
    }

    if source == corner { return shift + point.scale(sign) }
    (source, sign, shift) = (2 * corner - source, -sign, shift + point.scale(2.0 * sign))
  }

  shift + @points[(source - @first) / 2].scale(sign)
}
