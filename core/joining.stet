// Examines the points beside a corner for a proof that they close in on it. An end is a corner that
// has just one side.
//
// The few points nearest to a corner are made only from each other and from the corner. So are the
// *gaps* between them, the first of which is between the corner and its neighbor, and a small table
// refines those. If some number of passes is sure to shrink the widest gap, they all go to nothing.
// Further out, the rule's own differences apply, so this only counts for a rule that converges.
//
// A gap is judged by its width for each half step that it covers. Under a symmetric rule, the gaps
// are then just the differences of the chain and its image, and shrink as soon as those do.

import big { Integer }
import ./differences
import ./rule { Rule }
import ./stencil

// A lopsided rule treats the two sides of a corner differently.
pub type Direction = before | after

// One side of a corner. Places (see stencil.stet) are counted away from the corner, and gaps are
// numbered from 0, along with the points that they lead out to.
pub data Side {
  direction: Direction,
  mask: List<Integer>,
  denominator: Integer,
  arity: Int,
  // Twice the index of the weight that falls on an old point.
  center: Int,
  gap_count: Size,
}

pub fn closes_in(rule: Rule, max_rows: Size) -> Bool {
  Side(rule, :before).closes_in(max_rows) and Side(rule, :after).closes_in(max_rows)
}

pub fn Side.new(rule: Rule, direction: Direction) -> Side {
  denominator = differences.common_denominator(rule.mask())
  var side = Side {
    direction,
    mask: differences.numerators(rule.mask(), denominator),
    denominator,
    arity: rule.rows.size,
    center: stencil.doubled_center(rule),
    gap_count: 2,
  }

  // This takes in enough points that none of them is made from a point further out.
  var reach = 0
  for at, weight in side.mask {
    if not weight.is_zero() { reach = max(reach, (2 * at - side.center).abs()) }
  }

  while (side.arity - 1) * side.place(side.gap_count - 1) < reach { side.gap_count += 1 }
  side
}

// If the places are odd and even by turns, the table has both kinds, each made from the other.
fn Side.alternates(self) -> Bool { @center % 2 == 1 and @arity % 2 == 1 }

fn Side.place(self, gap: Int) -> Int {
  if @alternates() { gap + 1 } else { 2 * gap + 2 - @center % 2 }
}

fn Side.half_steps(self, gap: Int) -> Int { min(@place(gap), 2) }

// Tries each number of passes that `max_rows` allows, as the search for convergence does.
fn Side.closes_in(self, max_rows: Size) -> Bool {
  single = List.filled_by(@gap_count, gap => @gap_row(gap))
  var rows = @arity, repeated = copy single, whole = copy @denominator
  loop {
    if @narrows_every_gap(repeated, whole) { return true }
    if rows > max_rows / @arity { return false }
    rows *= @arity
    repeated = repeated.map(row => blend_rows(single, row))
    whole = whole.mul(@denominator)
  }
}

// Returns how much of each old gap goes into a new one. Widening a gap moves every point beyond it.
fn Side.gap_row(self, gap: Int) -> List<Integer> {
  (place, next) = (@place(gap), if @alternates() { 2 } else { 1 })
  var row = List.filled(@gap_count, Integer.from_int(0))
  for earlier in reverse 0..@gap_count {
    moved = @share(place, @place(earlier)).sub(@share(place - 2, @place(earlier)))
    row[earlier] = moved.add(differences.item(row, earlier + next))
  }

  row
}

// What the old point at `from` gives to the new one at `to`, less what its image takes back. The
// corner takes nothing.
fn Side.share(self, to: Int, from: Int) -> Integer {
  if to <= 0 { return Integer.from_int(0) }
  @weight(to - @arity * from).sub(@weight(to + @arity * from))
}

// What an old point gives to a new one that's so many half steps further from the corner.
fn Side.weight(self, distance: Int) -> Integer {
  doubled = if @direction == :after { @center + distance } else { @center - distance }
  if doubled % 2 == 0 { differences.item(@mask, doubled / 2) } else { Integer.from_int(0) }
}

fn blend_rows(rows: [List<Integer>], weights: [Integer]) -> List<Integer> {
  var sums = List.filled(rows.size, Integer.from_int(0))
  for at, row in rows { differences.add_multiple(edit sums, 0, row, weights[at]) }
  sums
}

fn Side.narrows_every_gap(self, rows: [List<Integer>], whole: Integer) -> Bool {
  for gap, row in rows {
    var gain = Integer.from_int(0)
    for earlier, weight in row { gain = gain.add(weight.abs().mul_int(@half_steps(earlier))) }
    if gain.compare(whole.mul_int(@half_steps(gap))) >= 0 { return false }
  }

  true
}
