// A model that applies the table to every point, one pass at a time. It shares no code with the
// package, so that one slip can't change both.

import subdivide { Rule }

// One pass's points from a corner to the next, or around a loop that has none. They're keyed by
// their distance from the start, in half steps, and the corners are at 0 and `length`.
data Stretch { inner: Map<Int, F64>, corners: (F64, F64)?, length: Int, is_odd: Bool }

fn Stretch.value(self, at: Int) -> F64 {
  (start, end) = @corners else return @inner.get(at.floor_mod(@length)) else panic("a gap")
  if at < 0 { return 2.0 * start - @value(-at) }
  if at > @length { return 2.0 * end - @value(2 * @length - at) }
  if at == 0 { start } else if at == @length { end } else { @inner.get(at) else panic("a gap") }
}

// How many half steps a weight's new point is from its old one, before the table is centered.
pub fn reach(rule: Rule, row: Int, column: Int) -> Int { 2 * (row - rule.rows.size * column) }

pub fn centering(rule: Rule) -> Int {
  var all = List<Int>(), copies = List<Int>(), moment = 0, scale = 1
  for weight in rule.rows.flat_map(row => row) {
    scale *= weight.denominator / scale.gcd(weight.denominator)
  }

  for row, weights in rule.rows {
    for column, weight in weights {
      if weight.numerator != 0 { all.push(reach(rule, row, column)) }
      moment += reach(rule, row, column) * weight.numerator * (scale / weight.denominator)
    }

    if weights.count(weight => weight.numerator != 0) == 1 { copies.push(all[all.size - 1]) }
  }

  all.sort()
  mean = moment.mul_div(1, scale * rule.rows.size, :half_even) else panic("it fits")
  (first, last, arity) = (all[0], all[all.size - 1], rule.rows.size)
  if copies.size == 1 { return copies[0] }
  if last - first < 2 * arity {
    (first + last) / 2
  } else {
    mean.clamp(first + arity, last - arity)
  }
}

fn Stretch.refined(self, rule: Rule) -> Stretch {
  length = @length * rule.rows.size
  margin = 2 * rule.rows[0].size + 2
  var inner = Map<Int, F64>(), is_odd = false
  for first in -margin..@length + margin {
    if (first % 2 != 0) != @is_odd { continue }
    for row, weights in rule.rows {
      var sum = 0.0
      for column, weight in weights {
        sum += F64(weight.numerator) / F64(weight.denominator) * @value(first + 2 * column)
      }

      at = first * rule.rows.size + reach(rule, row, 0) - centering(rule)
      is_odd = at % 2 != 0
      if 0 < at < length or (at == 0 and @corners is none) { inner[at] = sum }
    }
  }

  Stretch { inner, corners: @corners, length, is_odd }
}

// Returns each refined point's position and value.
pub fn model(
  values: [F64],
  is_closed: Bool,
  corners: [Int],
  rule: Rule,
  passes: Int,
) -> List<(F64, F64)> {
  count = values.size
  ends: List<Int> = if is_closed { [] } else { [0, count - 1] }
  fixed = List.filled_by(count, at => at).filter(at => corners.has(at) or ends.has(at))
  var refined = fixed.map(at => (F64(at), values[at])), stops = copy fixed
  if is_closed and count > 0 {
    if fixed.is_empty() { stops.push(0) }
    stops.push(stops[0] + count)
  }

  for stop in 1..stops.size {
    (from, to) = (stops[stop - 1], stops[stop])
    var stretch = Stretch { inner: Map(), corners: none, length: 2 * (to - from), is_odd: false }
    if not fixed.is_empty() { stretch.corners = (values[from], values[to % count]) }
    for at in from..to {
      if at > from or fixed.is_empty() { stretch.inner[2 * (at - from)] = values[at % count] }
    }

    for _ in 0..passes { stretch = stretch.refined(rule) }
    for at, value in stretch.inner {
      position = F64(from) + F64(at * (to - from)) / F64(stretch.length)
      refined.push((if position >= F64(count) { position - F64(count) } else { position }, value))
    }
  }

  refined.sorted_by(((position, _)) => position)
}
