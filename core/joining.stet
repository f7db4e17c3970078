// Examines the points beside a corner for a proof that they close in on it. An end is a corner that
// has just one side.
//
// The few points nearest to a corner are made only from each other and from the corner. So are the
// *gaps* between them, the first of which is between the corner and its neighbor, and a small table
// refines those. If some number of passes is sure to shrink the widest gap, they all go to nothing.
// Further out, the rule's own differences apply, so this only counts for a rule that converges.
//
// A gap is judged by its width for each half step that it covers. Under a symmetric rule, the gaps
// are then just the differences of the chain and its image, and shrink as soon as those do.

import big { Integer }
import ./centering { doubled_center }
import ./criterion {
  exact, gap_weight, gap_weights, handed_on, is_allowed, is_closed, is_common, narrows,
  narrows_within, over, pass_earlier, place_of, response, weight_at, widest,
}
import ./differences
import ./rule { Rule }

// A lopsided rule treats the two sides of a corner differently.
pub type Direction = before | after

// One side of a corner. Places (see stencil.stet) are counted away from the corner, and gaps are
// numbered from 0, along with the points that they lead out to.
pub data Side {
  direction: Direction,
  mask: List<Integer>,
  denominator: Integer,
  arity: Int,
  // Twice the index of the weight that falls on an old point.
  center: Int,
  gap_count: Size,
} where arity >= 2 and center >= 0

pub fn closes_in(rule: Rule, max_rows: Size) -> Bool {
  claim result
    == (narrows_within(Side(rule, :before), max_rows)
      and narrows_within(Side(rule, :after), max_rows))

  Side(rule, :before).closes_in(max_rows) and Side(rule, :after).closes_in(max_rows)
}

pub fn Side.new(rule: Rule, direction: Direction) -> Side {
  claim result.direction == direction and result.arity == rule.rows.size
  claim result.center == doubled_center(rule)
  claim result.denominator.value() > 0 and is_common(rule.mask(), result.denominator.value())
  claim exact(result.mask) == over(rule.mask(), result.denominator.value())
  claim is_closed(result)

  denominator = differences.common_denominator(rule.mask())
  var side = Side {
    direction,
    mask: differences.numerators(rule.mask(), denominator),
    denominator,
    arity: rule.rows.size,
    center: doubled_center(rule),
    gap_count: 2,
  }

  side.take_in_sources()
  side
}

// Takes in more points, until none of them is made from a point further out.
fn Side.take_in_sources(edit self) {
  require @gap_count >= 2

  claim is_closed(self) and identical(self, Side { ..old self, gap_count: @gap_count })

  reach = @reach()
  var count = @gap_count
  while (@arity - 1) * @place(count - 1) < reach { count += 1 }
  @gap_count = count

  prove every distance: Int {
    if distance.abs() > reach { weight_at(self, distance) == 0 }
  }
}

// How many half steps the furthest new point is from an old one that it's made from.
fn Side.reach(self) -> Int {
  claim result >= 0
    and every at, weight in @mask { weight.value() == 0 or (2 * at - @center).abs() <= result }

  var reach = 0
  for at, weight in @mask {
    if not weight.is_zero() { reach = max(reach, (2 * at - @center).abs()) }
  }

  reach
}

// If the places are odd and even by turns, the table has both kinds, each made from the other.
fn Side.alternates(self) -> Bool { @center % 2 == 1 and @arity % 2 == 1 }

fn Side.place(self, gap: Int) -> Int {
  if @alternates() { gap + 1 } else { 2 * gap + 2 - @center % 2 }
}

fn Side.half_steps(self, gap: Int) -> Int { min(@place(gap), 2) }

// Tries each number of passes that `max_rows` allows, as the search for convergence does.
fn Side.closes_in(self, max_rows: Size) -> Bool {
  claim result == narrows_within(self, max_rows)

  single = List.filled_by(@gap_count, gap => @gap_row(gap))
  var rows = @arity, repeated = copy single, whole = copy @denominator
  spec var passes = 1
  loop {
    invariant passes >= 1 and rows == @arity.power(passes) and rows >= 1
    invariant is_allowed(passes, @arity, max_rows)
    invariant whole.value() == @denominator.value().power(passes)
    invariant repeated.size == @gap_count
    invariant every gap, row in repeated { exact(row) == gap_weights(self, gap, passes) }
    invariant every tried in 1..passes { not narrows(self, tried) }

    decreases max(max_rows - rows, 0)

    if @narrows_every_gap(repeated, whole) {
      prove narrows(self, passes)
      return true
    }

    prove not narrows(self, passes)
    prove every tried: Int {
      if tried > passes { @arity.power(tried) >= rows * @arity }
    }

    if rows > max_rows / @arity { return false }
    spec passes += 1
    rows *= @arity
    repeated = repeated.map(row => @blend_rows(single, row))
    whole = whole.mul(@denominator)
  }
}

// Returns how much of each old gap goes into a new one. Widening a gap moves every point beyond it.
fn Side.gap_row(self, gap: Int) -> List<Integer> {
  require gap >= 0

  claim exact(result) == gap_weights(self, gap, 1)

  (place, next) = (@place(gap), if @alternates() { 2 } else { 1 })
  var row = List.filled(@gap_count, Integer.from_int(0))
  for earlier in reverse 0..@gap_count {
    invariant every done in earlier..@gap_count { row[done].value() == gap_weight(self, gap, done) }

    moved = @share(place, @place(earlier)).sub(@share(place - 2, @place(earlier)))
    row[earlier] = moved.add(differences.item(row, earlier + next))
  }

  row
}

// What the old point at `from` gives to the new one at `to`, less what its image takes back. The
// corner takes nothing.
fn Side.share(self, to: Int, from: Int) -> Integer {
  claim result.value() == response(self, to, from)

  if to <= 0 { return Integer.from_int(0) }
  @weight(to - @arity * from).sub(@weight(to + @arity * from))
}

// What an old point gives to a new one that's so many half steps further from the corner.
fn Side.weight(self, distance: Int) -> Integer {
  claim result.value() == weight_at(self, distance)

  doubled = if @direction == :after { @center + distance } else { @center - distance }
  if doubled % 2 == 0 { differences.item(@mask, doubled / 2) } else { Integer.from_int(0) }
}

// Takes a blend of gaps back through one more pass, given that pass's table.
fn Side.blend_rows(self, single: [List<Integer>], weights: [Integer]) -> List<Integer> {
  proved require single.size == @gap_count
  proved require every gap, row in single { exact(row) == gap_weights(self, gap, 1) }

  claim exact(result) == pass_earlier(self, exact(weights))

  var sums = List.filled(@gap_count, Integer.from_int(0))
  for gap, row in single {
    invariant every earlier, sum in sums {
      sum.value() == handed_on(self, exact(weights), earlier, gap)
    }

    differences.add_multiple(edit sums, 0, row, weights[gap])
  }

  sums
}

fn Side.narrows_every_gap(self, rows: [List<Integer>], whole: Integer) -> Bool {
  claim result == every gap, row in rows {
    widest(self, exact(row), row.size)
      < if place_of(self, gap) == 1 { whole.value() } else { 2 * whole.value() }
  }

  for gap, row in rows {
    if @gain(row).compare(whole.mul_int(@half_steps(gap))) >= 0 { return false }
  }

  true
}

fn Side.gain(self, row: [Integer]) -> Integer {
  claim result.value() == widest(self, exact(row), row.size)

  var gain = Integer.from_int(0)
  for gap, weight in row {
    invariant gain.value() == widest(self, exact(row), gap)

    gain = gain.add(weight.abs().mul_int(@half_steps(gap)))
  }

  gain
}
