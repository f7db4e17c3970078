// Bounds how far the finished curve is from a straight line, given only a patch of a finite pass.
//
// Refining is linear, so the points can be taken as the line plus what's left over, and each of
// those followed to the finish by itself.
// - What's left over ends up near its own polygon. It strays by at most a constant times its widest
//   gap between neighbors, and that constant is found here, once for the rule.
// - The line ends up on itself under a symmetric rule. A lopsided one slides it along, and may
//   roughen it, by amounts that go with its slope.

import vectors { vec4 }
import ./patch { Mask, Patch, Point, Stretch }

// The search for a constant ends when little is left of the gaps in its worst piece, or else after
// so many cuts, if it has found any constant by then.
const little_left = 0.0625
const enough_cuts = 1024

// Floats can't vouch for gaps that shrink by less than this. If they still do, so many cuts after
// the proof of convergence would have ended, the constant is infinite. No curve has passes enough
// for such a rule to settle.
const least_shrinking = 1e-9
const spare_cuts = 8192

// Distances along the chain are in places.
pub type Margins {
  // How far the finished curve strays from a polygon whose gaps are at most 1.
  stray: F64,
  // The same, for the one step beside a corner.
  corner_stray: F64,
  // How far the passes slide a line along itself, and how far from there any part of it may end up.
  drift: F64,
  roughness: F64,
  // The most that a row's sum is rounded by, for points that are at most 1.
  rounding: F64,
}

// A line's point at the start of a patch's stretch, and how far it goes with each place.
pub data Line { start: Point, slope: Point }

// The finished curve is within `polygon + margin` of a line, and somewhere it's at least
// `polygon - margin` away. More passes narrow the margin.
pub data Distance { polygon: F64, margin: F64 }

// The mask has to be proved to converge, in `passes` passes, and to join any corners.
pub fn Margins.new(mask: Mask, passes: Int, has_corners: Bool) -> Margins {
  most_cuts = 2 * mask.arity.pow(passes) + spare_cuts
  step = Stretch { passes: 0, from: 0, to: 2, start: none, end: none }
  sides = [Stretch { ..step, start: 0 }, Stretch { ..step, from: -2, to: 0, end: 0 }]
  stray = find_stray(mask, [step], none, most_cuts)
  corner_stray = if has_corners and stray.is_finite() {
    find_stray(mask, sides, stray, most_cuts)
  } else {
    F64.infinity()
  }

  // Each row puts a point of a line this far from where it belongs.
  arity = F64(mask.arity)
  var slips = List.filled(mask.arity, 0.0), bulks = List.filled(mask.arity, 0.0)
  for at, weight in mask.weights {
    slips[at % mask.arity] -= weight * F64(mask.offset + 2 * at) / arity
    bulks[at % mask.arity] += weight.abs()
  }

  // Each later pass does the same, with shorter steps.
  (mean, all_passes) = (slips.sum() / arity, arity / (arity - 1.0))
  uneven = slips.map(slip => (slip - mean).abs()).max() else panic("a rule has rows")
  (columns, heaviest) =
    (mask.weights.size.ceil_div(mask.arity), bulks.max() else panic("a rule has rows"))
  Margins {
    stray,
    corner_stray,
    drift: mean * all_passes,
    roughness: uneven * gain(stray) * all_passes,
    rounding: F64(columns + 1) * heaviest * F64.epsilon() / 2.0,
  }
}

// How far the finished curve moves, if each point moves by at most 1.
fn gain(stray: F64) -> F64 { 1.0 + 2.0 * stray }

// How far one pass's rounding may move the finished curve, for this patch or any that's cut from
// it.
// The gain counts twice: the points may grow by that much, and so may each error.
pub fn Margins.noise(self, patch: Patch) -> F64 {
  most = gain(if setting(patch.stretch) is :clear { @stray } else { max(@stray, @corner_stray) })
  largest = patch.points.map(Point.length).max() else panic("a patch has points")
  @rounding * largest * most * most
}

// Near a corner, only the step beside it has a constant. More passes take any other stretch clear.
pub type Setting = clear | beside_corner | near_corner

pub fn setting(stretch: Stretch) -> Setting {
  match (stretch.start, stretch.end) {
    (none, none) => :clear
    (some(start), none) if stretch.from == start and stretch.to == start + 2 => :beside_corner
    (none, some(end)) if stretch.to == end and stretch.from == end - 2 => :beside_corner
    else => :near_corner
  }
}

// This leaves rounding out.
pub fn Margins.distance(self, patch: Patch, line: Line) -> Distance {
  // Beside a corner, a line is given no more credit than any other polygon with such gaps.
  (stray, drift, roughness) = match setting(patch.stretch) {
    :clear => (@stray, @drift, @roughness)
    :beside_corner => (@corner_stray, 0.0, 2.0 * @corner_stray)
    :near_corner => return Distance { polygon: 0.0, margin: F64.infinity() }
  }

  var furthest = 0.0, widest = 0.0
  for place in patch.stretch.from..=patch.stretch.to {
    on_line = line.start + line.slope.scale(F64(place - patch.stretch.from) - drift)
    furthest = max(furthest, (patch.polygon_at(place) - on_line).length_squared())
  }

  for at in 1..patch.points.size {
    gap = patch.points[at] - patch.points[at - 1] - line.slope.scale(2.0)
    widest = max(widest, gap.length_squared())
  }

  Distance {
    polygon: furthest.sqrt(),
    margin: stray * widest.sqrt() + roughness * line.slope.length(),
  }
}

// Any polygon is a sum of *ramps*, each of which climbs across just one gap. A piece is one part of
// a step, some passes later, as each ramp has shaped it. A patch holds four ramps, one to an axis.
data Piece {
  ramps: List<Patch>,
  // Where the first ramp starts, and how long a place now is, both in the step's own places.
  foot: Int,
  scale: F64,
  // How much of the step's widest gap may be left in this piece's widest.
  shrink: F64 = 1.0,
  // What the constant would be, if this were the worst piece.
  stray: F64 = F64.infinity(),
}

// Cuts the steps into pieces, and always cuts the worst one next. `clear_stray` is the constant for
// pieces that are clear of corners, unless that's the one to find.
fn find_stray(mask: Mask, steps: [Stretch], clear_stray: F64?, most_cuts: Int) -> F64 {
  var pieces = Heap<Piece>(), cuts = 0
  for step in steps {
    for parity in 0..=mask.parity() { pieces.push(Piece.whole(mask, step, parity), is_worse) }
  }

  loop {
    worst = pieces.pop(is_worse) else panic("each cut adds a piece")
    stretch = worst.ramps[0].stretch
    is_settled = worst.stray.is_finite() and (worst.shrink <= little_left or cuts >= enough_cuts)
    is_hopeless = cuts >= most_cuts or stretch.from.abs() > Size.largest() / mask.arity
    if is_settled or is_hopeless { return worst.stray }

    cuts += 1
    halves = worst.ramps.map(ramp => ramp.halves(mask))
    scale = worst.scale / F64(mask.arity.pow(halves[0].0.stretch.passes - stretch.passes))
    for ramps in [halves.map(pair => pair.0), halves.map(pair => pair.1)] {
      pieces.push(Piece { ramps, foot: worst.foot, scale }.judged(clear_stray), is_worse)
    }
  }
}

// Of two pieces with no bound yet, the deeper goes first, so that a hopeless search ends soon.
fn is_worse(a: Piece, b: Piece) -> Bool {
  a.stray > b.stray or (a.stray == b.stray and a.scale < b.scale)
}

fn Piece.whole(mask: Mask, step: Stretch, parity: Int) -> Piece {
  blank = Patch(mask, step, parity, _ => Point.zero())
  ramps = List.filled_by((blank.points.size - 1).ceil_div(4), group => {
    Patch(mask, step, parity, place => ramps_at(F64(place - blank.first), group))
  })

  Piece { ramps, foot: blank.first, scale: 1.0 }
}

// The heights of a group of four ramps, so many places from the foot of the first of all.
fn ramps_at(distance: F64, group: Int) -> Point {
  vec4(0.0, 1.0, 2.0, 3.0).map(ramp => (distance / 2.0 - F64(4 * group) - ramp).clamp(0.0, 1.0))
}

// On this piece, the finished curve strays by as much as the polygon has moved so far, and then by
// the piece's own constant times what's left of the gaps. If that's the very constant being sought,
// `stray <= moved + stray * shrink` is solved for it.
fn Piece.judged(take self, clear_stray: F64?) -> Piece {
  (moved, shrink) = (@moved(), @widest_gap())
  stray = match (setting(@ramps[0].stretch), clear_stray) {
    (:near_corner, _) => F64.infinity()
    (:clear, some(known)) => moved + known * shrink
    else => if shrink < 1.0 - least_shrinking { moved / (1.0 - shrink) } else { F64.infinity() }
  }

  Piece { ..self, shrink, stray }
}

fn Piece.moved(self) -> F64 {
  var furthest = 0.0
  for place in @ramps[0].stretch.from..=@ramps[0].stretch.to {
    var total = 0.0
    for group, ramp in @ramps {
      total += bulk(ramp.polygon_at(place) - ramps_at(F64(place) * @scale - F64(@foot), group))
    }

    furthest = max(furthest, total)
  }

  furthest
}

fn Piece.widest_gap(self) -> F64 {
  var widest = 0.0
  for at in 1..@ramps[0].points.size {
    widest = max(widest, @ramps.sum(ramp => bulk(ramp.points[at] - ramp.points[at - 1])))
  }

  widest
}

fn bulk(point: Point) -> F64 {
  point.x.abs() + point.y.abs() + point.z.abs() + point.w.abs()
}
