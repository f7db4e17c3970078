// Chooses where an edge of an outline has its samples, looking only at the measured parts.
//
// A *knot* is a refined point that's been taken through enough passes to lie almost on the finished
// curve. Each edge has one at its start. If the *chord* from there to the next edge's knot isn't
// sure to be close enough to the curve, another knot goes in the middle, and so on for each half.
//
// An edge's first knot depends only on the points that shape the curve right there. So neighboring
// edges agree on it without either one being planned, which is why a portion matches the whole.
//
// A grid moves each sample off its knot. Between two samples, that moves the outline by no more
// than it moves the further of them, so their chord is planned that much closer to the curve.

import ./curve { position_of }
import ./grid { Grid }
import ./layout { Layout }
import ./margins { Distance, Line, Margins, setting }
import ./measure { Gauge }
import ./outline_error { OutlineError }
import ./patch { Mask, Patch, Point, Stretch, by_axis }
import ./recipe { Recipe }
import ./stencil { Span, Stencil }

// Distances are in tolerances (see `Gauge.seen_from`), and these share one out. The first is for
// the chords as they're planned, the second for rounding a sample's value, and the third for
// rounding its position, which counts for the chords on both sides of it. What's left covers the
// rounding of the margins themselves.
const chord_share = 0.8125
const value_share = 0.125
const position_share = 0.03

// How near a knot is taken to the finished curve, if there are passes enough. A chord's check takes
// in its knots, so this only has to leave room for a short enough chord to pass.
const knot_share = 0.125

// How many times a stretch may be halved, to narrow its margin, before its chord is given up on.
const closer_looks = 2

// The refined point at `place` after so many passes, and its part as seen from its edge's start.
// `room` is how far from the finished curve the chords on each side of it may be.
pub data Knot { edge: Int, passes: Size, place: Int, point: Point, room: F64 = chord_share }

// A knot is asked for at a *node*, where two stretches meet. Under a rule such as Chaikin's it lies
// half a step further on, and the chord before it has to cover that too. So this has a line, from
// `approach` at the node to the knot, and the finished curve there is within `error` of it.
data End { knot: Knot, node: Int, approach: Point, error: F64 }

// `noise` is how far each pass's rounding may move the curve, on the edge that it's in.
data Chord { start: Knot, end: End, noise: F64 }

fn Chord.room(self) -> F64 { min(@start.room, @end.knot.room) }

// The stretches of the original chain that an edge is planned from: the whole edge, and the way
// from each of its points to that point's first knot. A corner is its own knot, so it has no such
// way.
data Sources { edge: Stretch, start: Stretch?, end: Stretch? }

pub type Planner {
  pub readonly gauge: Gauge,
  grid: Grid?,
  pub readonly layout: Layout,
  stencil: Stencil,
  mask: Mask,
  margins: Margins,
  // A *tick* is a place of the last pass that a curve this long can have. This says how many of
  // them there are to a place, after each number of passes.
  ticks: List<Int>,
}

pub fn Planner.new(
  take gauge: Gauge,
  grid: Grid?,
  take layout: Layout,
  take stencil: Stencil,
  take mask: Mask,
  margins: Margins,
) -> Planner {
  most_per_edge = Size.largest() / max(layout.point_count, 1) - 1
  var ticks: List<Int> = [1]
  while ticks[0] <= most_per_edge / mask.arity { ticks.insert(0, ticks[0] * mask.arity) }
  Planner { gauge, grid, layout, stencil, mask, margins, ticks }
}

pub fn Planner.position(self, knot: Knot) -> F64 {
  position_of(knot.place, @mask.arity.pow(knot.passes))
}

// Follows a knot back to the originals, just as a curve would.
pub fn Planner.trace(self, knot: Knot) -> Recipe? {
  Recipe.trace(@stencil, knot.place, knot.passes, @layout.span_of(knot.edge), @layout.point_count)
}

// Returns a knot's blend of the measured parts, unless rounding takes it further from the plan
// than the tolerance has room for.
pub fn Planner.part_of(self, knot: Knot, recipe: Recipe) -> Point? {
  part = @gauge.narrowed(recipe.blend(@gauge.parts))
  if @off_plan(knot, part).length() <= value_share { part } else { none }
}

fn Planner.off_plan(self, knot: Knot, part: Point) -> Point {
  @gauge.seen_from(knot.edge, part) - knot.point
}

// Returns the knots from an original point up to the next, or just the last point of an open chain.
pub fn Planner.knots(self, edge: Int, is_last: Bool, limit: Size) -> List<Knot> fails OutlineError {
  claim if succeeds {
    result.size > 0 and every knot in result { knot.edge == edge }
  }

  claim if succeeds and @layout.is_fixed(edge) { result[0].passes == 0 }

  sources = @sources(edge)
  if is_last { return [@first_knot(edge, sources.start).knot] }

  patch = @originals(edge, sources.edge)
  start = @first_knot(edge, sources.start).knot
  var end = @first_knot(edge + 1, sources.end)
  shift = @gauge.seen_from(edge, @gauge.parts[(edge + 1) % @gauge.parts.size])
  (end.knot.point, end.approach) = (end.knot.point + shift, end.approach + shift)

  var knots: List<Knot> = [start]
  @cut(patch, Chord { start, end, noise: @margins.noise(patch) }, limit, edit knots)
  knots
}

// Returns the first and last of the originals that `knots` looks at. On a loop, they may be
// numbered past its seam.
pub fn Planner.points_shaping(self, edge: Int) -> (Int, Int) {
  sources = @sources(edge)

  // The way from the start is within the edge, but the way from the end may go on into the next.
  last = (sources.end else sources.edge)
  Stretch { ..sources.edge, to: last.to }.originals(@mask)
}

fn Planner.sources(self, edge: Int) -> Sources {
  span = @layout.span_of(edge)
  Sources {
    edge: stretch_from(edge, 2, span),
    start: @way_to_knot(edge, span),
    end: @way_to_knot(edge + 1, span),
  }
}

fn Planner.way_to_knot(self, point: Int, span: Span?) -> Stretch? {
  is_corner = span is some(ends) and (point == ends.from or point == ends.to)
  if is_corner { none } else { stretch_from(point, @mask.parity(), span) }
}

fn stretch_from(edge: Int, length: Int, span: Span?) -> Stretch {
  Stretch {
    passes: 0,
    from: 2 * edge,
    to: 2 * edge + length,
    start: span.map(ends => 2 * ends.from),
    end: span.map(ends => 2 * ends.to),
  }
}

fn Planner.first_knot(self, edge: Int, way: Stretch?) -> End fails OutlineError {
  stretch = way else {
    _ = @part_at(edge)
    knot = Knot { edge, passes: 0, place: 2 * edge, point: Point.zero() }
    return End { knot, node: knot.place, approach: knot.point, error: 0.0 }
  }

  patch = @originals(edge, stretch)
  @settle(patch, edge, @margins.noise(patch))
}

// Returns the patch for a stretch of the original chain, as it's seen from an edge's start.
fn Planner.originals(self, edge: Int, stretch: Stretch) -> Patch fails OutlineError {
  var spacing = 0.0
  patch = Patch(@mask, stretch, 0, place => {
    part = @part_at(place / 2)
    spacing = max(spacing, @gauge.spacing_at(part))
    @gauge.seen_from(edge, part)
  })

  if spacing / 2.0 > value_share { fail :too_fine }
  patch
}

fn Planner.part_at(self, point: Int) -> Point fails OutlineError {
  wrapped = point.floor_mod(@gauge.parts.size)
  if not @gauge.parts[wrapped].is_finite() { fail :not_finite(wrapped) }
  @gauge.parts[wrapped]
}

// Refines a patch that reaches from a node to its point, until that point will do as a knot.
fn Planner.settle(self, take near: Patch, edge: Int, noise: F64) -> End fails OutlineError {
  claim if succeeds { result.knot.edge == edge }

  var patch = near
  loop {
    end = @end_of(patch, edge)

    // There's no pass after the deepest, so its point has to do, however far off it is.
    found = if @is_deepest(patch) { room_beside(@grid_move(end.knot)) } else { @room_if_near(end) }
    if found is some(room) {
      error = end.error + noise_after(end.knot.passes, noise)
      return End { ..end, knot: Knot { ..end.knot, room }, error }
    }

    node = @mask.arity * end.node
    patch = patch.refined(@mask, node, node + @mask.parity())
  }
}

// Takes the patch's own point as a knot. Its error leaves rounding out.
fn Planner.end_of(self, patch: Patch, edge: Int) -> End {
  Stretch { passes, from: node, .. } = patch.stretch
  (place, steps) = (node + patch.first.floor_mod(2), patch.points.size - 1)
  point = patch.polygon_at(place)
  slope = (patch.points[steps] - patch.points[0]) / F64(max(2 * steps, 1))
  approach = point - slope.scale(F64(place - node))
  Distance { polygon, margin } = @margins.distance(patch, Line { start: approach, slope })
  End { knot: Knot { edge, passes, place, point }, node, approach, error: polygon + margin }
}

// Returns the room that a knot leaves its chords, or none if it has to come nearer to the curve.
//
// On a grid, it has to be near enough for the room at its node as well as its own. However often
// it's cut, the chord before a knot starts no later than the node, so it has only the room of a
// sample there. Each test below is a rule, and leaving one out would change the samples.
fn Planner.room_if_near(self, end: End) -> F64? fails OutlineError {
  if not (end.error <= knot_share) { return none }
  grid = @grid else return chord_share

  // At the node, a sample may be at a tie on each axis that changes on the way to the knot. This
  // comes first, so that the grid isn't refused for a knot that wouldn't have been kept.
  (way, half_step) = (end.knot.point - end.approach, grid.half_step() / @gauge.tolerance)
  ties = way.map(change => if change == 0.0 { 0.0 } else { half_step })
  if end.is_too_far_for(ties) { return none }

  // On the other axes, it's moved just as the knot is.
  moved = @grid_move(end.knot)
  room = room_beside(moved)
  at_node = by_axis(axis => {
    if way.component(axis) == 0.0 { moved.component(axis) } else { half_step }
  })

  if end.is_too_far_for(moved) or end.is_too_far_for(at_node) { none } else { room }
}

// If moving a sample leaves its chords less room, a knot has to be that much nearer to the curve.
// A move that would leave none asks for nothing, since coming nearer couldn't help.
fn End.is_too_far_for(self, moved: Point) -> Bool {
  room = room_after(moved)
  room > 0.0 and @error > knot_share * room / chord_share
}

// Returns the way from a knot to its sample on the grid. A sample that can't be made isn't moved,
// since it's refused when it comes to be refined.
fn Planner.grid_move(self, knot: Knot) -> Point {
  grid = @grid else return Point.zero()
  recipe = @trace(knot) else return Point.zero()
  part = @part_of(knot, recipe) else return Point.zero()
  @off_plan(knot, grid.rounded(@gauge, part, recipe.influences))
}

// Rounding a sample to the grid comes out of its value's share first, and then out of its chords'.
fn room_after(moved: Point) -> F64 { chord_share - max(moved.length() - value_share, 0.0) }

// The same, for a knot's own sample, which has to leave some room.
fn room_beside(moved: Point) -> F64 fails OutlineError {
  room = room_after(moved)
  if room <= 0.0 { fail :grid_too_coarse }
  room
}

// Adds the knots that are needed between the chord's own, which are at the two ends of the patch.
// allow(may-not-terminate): each call halves the stretch, and it stops at the deepest pass.
fn Planner.cut(self, patch: Patch, chord: Chord, limit: Size, edit knots: List<Knot>)
    fails OutlineError {
  claim knots.size >= (old knots).size and identical(knots[..(old knots).size], old knots)
  claim every knot in knots[(old knots).size..] { knot.edge == chord.start.edge }

  if @covers_approach(chord) and @fits(patch, chord, closer_looks) {
    if not (@position_error(chord) <= position_share) { fail :too_fine }
    return
  }

  if @is_deepest(patch) { fail :too_fine }
  (left, right) = patch.halves(@mask)
  Stretch { passes, from: node, .. } = right.stretch

  // A knot that needed few passes may lie beyond the middle, and then the left half is behind it.
  if node * @ticks[passes] <= @tick(chord.start) { return @cut(right, chord, limit, edit knots) }

  middle = @settle(right.part(@mask, node, node + @mask.parity()), chord.start.edge, chord.noise)
  @cut(left, Chord { ..chord, end: middle }, limit, edit knots)
  if knots.size >= limit { fail :too_many_samples(limit) }
  knots.push(middle.knot)
  @cut(right, Chord { ..chord, start: middle.knot }, limit, edit knots)
}

// The chord is close enough to the finished curve, all along the patch's stretch.
// allow(may-not-terminate): each call halves the stretch, and it stops at the deepest pass.
fn Planner.fits(self, patch: Patch, chord: Chord, looks: Int) -> Bool {
  Stretch { passes, from, .. } = patch.stretch
  Distance { polygon, margin } = @margins.distance(patch, @line(chord, passes, from))
  room = chord.room() - noise_after(passes, chord.noise)
  if polygon + margin <= room { return true }

  // Looks near a corner are free, since each pass leaves only a few stretches there.
  looks_left = if setting(patch.stretch) is :clear { looks - 1 } else { looks }
  if polygon - margin > room or looks_left < 0 or @is_deepest(patch) { return false }
  (left, right) = patch.halves(@mask)
  @fits(left, chord, looks_left) and @fits(right, chord, looks_left)
}

// The same, from its last node on. The two lines meet at the knot, so they're furthest at the node.
fn Planner.covers_approach(self, chord: Chord) -> Bool {
  End { knot, node, approach, error } = chord.end
  node == knot.place
    or (@line(chord, knot.passes, node).start - approach).length() + error <= chord.room()
}

// The chord, as it's seen from a place after so many passes.
fn Planner.line(self, chord: Chord, passes: Int, place: Int) -> Line {
  slope = @slope(chord)
  Line {
    start: chord.start.point + slope.scale(F64(place * @ticks[passes] - @tick(chord.start))),
    slope: slope.scale(F64(@ticks[passes])),
  }
}

// How far the chord goes with each tick.
fn Planner.slope(self, chord: Chord) -> Point {
  (start, end) = (chord.start, chord.end.knot)
  (end.point - start.point) / F64(@tick(end) - @tick(start))
}

// How far a reading of the chord may be moved by rounding its knots' positions to floats.
fn Planner.position_error(self, chord: Chord) -> F64 {
  max(@ticks_off(chord.start), @ticks_off(chord.end.knot)) * @slope(chord).length()
}

// How far a knot's position is from its place. A float can't hold every Int, so what each one loses
// is added back.
fn Planner.ticks_off(self, knot: Knot) -> F64 {
  (position, places) = (@position(knot), 2 * @mask.arity.pow(knot.passes))
  off = position.mul_add(F64(places), -F64(knot.place)) + position * lost(places) - lost(knot.place)
  off.abs() * F64(@ticks[knot.passes])
}

fn lost(number: Int) -> F64 {
  F64(number - (F64(number).to_int() else panic("it's under 2^62")))
}

fn Planner.tick(self, knot: Knot) -> Int { knot.place * @ticks[knot.passes] }

fn Planner.is_deepest(self, patch: Patch) -> Bool { patch.stretch.passes + 1 >= @ticks.size }

// Measuring the originals rounds too, and so does comparing the points with a line.
fn noise_after(passes: Int, noise: F64) -> F64 { F64(passes + 2) * noise }
