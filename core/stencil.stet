// Follows one refined point back through the passes, to find how much of each original it holds.
//
// No point depends on which others were asked for, which is why a portion matches the whole.
//
// A *place* is a distance along the chain from its first point, in half steps of the pass at hand.
// Half steps are needed because a rule such as Chaikin's puts its new points to either side of an
// old one. Neighbors are always two places apart, so a pass's places are all even or all odd.

import big { Integer }
import ./centering { doubled_center }
import ./differences
import ./fraction { Fraction }
import ./rule { Rule }
import ./weight { Rough, Weight, product, roughly }

// The weights of a rule that diverges grow with each pass, until rounding swamps the points' own
// values. Rounding loses about 1e-16 of a pass's bulk, and the other passes can magnify that loss
// thousands of times. This leaves room for both within a millionth.
const most_bulk = 1e6

// `fractions` has the rule's rows, end to end.
pub type Stencil { fractions: List<Fraction>, rough: Table<Rough> }

// A rule's weights over a shared denominator. If the table's first column is at place `p`, then in
// the next pass its first row makes the point at place `rows.size * p + shift`, and the other rows
// follow it.
data Table<W: Weight> { rows: List<List<Tap<W>>>, denominator: W.Factor, shift: Int }

// A row has one of these for each weight that isn't zero.
data Tap<W: Weight> { column: Size, weight: W.Factor }

pub data Share<W: Weight> { point: Int, weight: W }

// The stretch from one corner to the next, as original points.
pub data Span { from: Int, to: Int }

// The shares of some neighboring points of one pass, the first of which is at place `first`.
// `bulk` is the total of the terms that were added to make them, with their signs ignored.
data Window<W: Weight> { first: Int, weights: List<W>, bulk: F64 = 1.0 }

// The shares of a span's two corners, which are the same points in every pass.
data CornerShares<W: Weight> { start: W, end: W, are_reached: Bool = false }

// Each pass puts the window's shares over a larger denominator, and these have to keep up.
fn CornerShares.widen(edit self, factor: W.Factor) {
  if @are_reached {
    (@start, @end) = (product(@start, factor), product(@end, factor))
  }
}

pub fn Stencil.new(rule: Rule) -> Stencil {
  first_column = rule.rows.size * (rule.rows[0].size - 1)  // This is where it starts in the mask.
  (fractions, shift) = (rule.rows.flat_map(row => row), 2 * first_column - doubled_center(rule))
  (weights, denominator) = roughly(fractions)
  rows = rows_of<Rough>(fractions, weights, rule.rows.size)
  Stencil { fractions, rough: Table { rows, denominator, shift } }
}

fn rows_of<W: Weight>(
  fractions: [Fraction],
  weights: [W.Factor],
  arity: Size,
) -> List<List<Tap<W>>> {
  claim result.size == arity

  width = fractions.size / arity
  var rows = List.filled(arity, List<Tap<W>>())
  for at, weight in weights {
    if fractions[at].numerator != 0 { rows[at / width].push(Tap { column: at % width, weight }) }
  }

  rows
}

// Returns 1 if the places are odd after so many passes, and 0 if they're even.
pub fn Stencil.parity(self, passes: Int) -> Int {
  claim 0 <= result <= 1

  @rough.parity(passes)
}

fn Table.parity(self, passes: Int) -> Int {
  if passes == 0 or @shift % 2 == 0 { return 0 }
  if @rows.size % 2 == 0 or passes % 2 != 0 { 1 } else { 0 }
}

// Returns the shares of the originals in the point at `place`, in order. They're numbered as if the
// chain went on forever in both directions. Returns none if their weights get too large for floats.
pub fn Stencil.rough_shares(self, place: Int, passes: Size, span: Span?) -> List<Share<Rough>>? {
  @rough.follow(place, passes, span)
}

// The same, in whole numbers. They're seldom needed, so their table isn't kept.
pub fn Stencil.exact_shares(self, place: Int, passes: Size, span: Span?) -> List<Share<Integer>> {
  denominator = differences.common_denominator(@fractions)
  weights = differences.numerators(@fractions, denominator)
  rows = rows_of<Integer>(@fractions, weights, @rough.rows.size)
  exact = Table<Integer> { rows, denominator, shift: @rough.shift }
  exact.follow(place, passes, span) else panic("whole numbers aren't rounded")
}

// Returns the shares of the originals that have any, in order, unless they get too large.
fn Table.follow(self, place: Int, passes: Size, span: Span?) -> List<Share<W>>? {
  // Each pass keeps the shares within the span. With no passes, the place has to be there already.
  claim if result is some(found)
      and span is some(ends)
      and ends.from <= ends.to
      and (passes > 0 or 2 * ends.from <= place <= 2 * ends.to) {
    every share in found { ends.from <= share.point <= ends.to }
  }

  var window = Window { first: place, weights: [W.whole(1)] }, spare = List<W>()
  var corners = CornerShares { start: W.whole(0), end: W.whole(0) }
  var places_per_edge = 2 * @rows.size.pow(passes)
  for pass in reverse 0..passes {
    invariant places_per_edge == 2 * @rows.size.power(pass)
    invariant if pass == passes {
      window.first == place and window.weights.size == 1
    } else if span is some(ends) {
      window.is_between(ends.from * places_per_edge, ends.to * places_per_edge)
    }

    if window.weights.is_empty() { break }  // The corners have taken it all.
    @step_back(edit window, @parity(pass), edit spare)
    if window.bulk > most_bulk { return none }
    places_per_edge /= @rows.size
    if span is some(ends) {
      corners.widen(@denominator)
      window.fold(ends.from * places_per_edge, ends.to * places_per_edge, edit corners)
    }
  }

  var shares = List<Share<W>>()
  shares.reserve(window.weights.size + 2)
  if span is some(ends) {
    shares.push(Share { point: ends.from, weight: corners.start })
  }

  for at, weight in window.weights { shares.push(Share { point: window.first / 2 + at, weight }) }
  if span is some(ends) { shares.push(Share { point: ends.to, weight: corners.end }) }
  shares.retain(share => not share.weight.is_nothing())
  shares
}

// Hands each share on to the points of the pass before, whose places have the given parity. The
// window trades lists with `spare`, so that a pass needn't allocate one.
fn Table.step_back(self, edit window: Window<W>, parity: Int, edit spare: List<W>) {
  arity = @rows.size
  steps = (window.first - @shift - arity * parity) / 2
  edges = steps.floor_div(arity)
  var row = steps - edges * arity, start = 0, bulk = 0.0
  spare.clear()
  for share in window.weights {
    for tap in @rows[row] {
      while spare.size <= start + tap.column { spare.push(W.whole(0)) }
      bulk += spare[start + tap.column].add_product(share, tap.weight)
    }

    row += 1
    if row == arity { (row, start) = (0, start + 1) }
  }

  swap(edit window.weights, edit spare)
  (window.first, window.bulk) = (2 * edges + parity, bulk)
}

// Takes away every share that's at or beyond the corners at the places `start` and `end`.
//
// A point beyond a corner stands for the mirror image of one within: `2 * corner - within`. A rule
// can reach past a short span's image too, so the images repeat, moving on by
// `2 * (end corner - start corner)` with each lap.
fn Window.fold(edit self, start: Int, end: Int, edit corners: CornerShares<W>) {
  claim @is_between(start, end)

  last = @first + 2 * (@weights.size - 1)
  if start < @first and last < end { return }

  corners.are_reached = true
  length = end - start
  var within = List<(Int, W)>()
  within.reserve(@weights.size)
  for at, share in @weights {
    distance = @first + 2 * at - start
    if 0 < distance < length {
      within.push((start + distance, share))
      continue
    }

    laps = distance.floor_div(2 * length)
    rest = distance.floor_mod(2 * length)
    (offset, sign) = if rest > length { (2 * length - rest, -1) } else { (rest, 1) }
    on_start = -2 * laps + if offset == 0 { 1 } else { 0 }
    on_end = 2 * laps + (1 - sign) + if offset == length { 1 } else { 0 }
    _ = corners.start.add_product(share, W.factor(on_start))
    _ = corners.end.add_product(share, W.factor(on_end))
    if 0 < offset < length {
      within.push((start + offset, product(share, W.factor(sign))))
    }
  }

  @weights.clear()
  if within.min_by(((place, _)) => place) is some((place, _)) { @first = place }
  for (place, share) in within {
    at = (place - @first) / 2
    @weights.grow_to(at + 1, W.whole(0))
    _ = @weights[at].add_product(share, W.factor(1))
  }
}

spec fn Window.is_between(self, start: Int, end: Int) -> Bool {
  @weights.is_empty() or (start < @first and @first + 2 * (@weights.size - 1) < end)
}
