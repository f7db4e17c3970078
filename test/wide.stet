// It takes a very wide table to spoil the weights' sum while they stay under the limit on their
// size.

import subdivide { Curve, Rule }

// Each crumb is too small to change 400,000 as a float, and together they're 1.01 millionths.
fn is_refused(before: Str, after: Str) -> Bool {
  row = "{before} {"1/40000000000 ".repeat(40_400)} {after} 99999899/100000000"
  rule = Rule.parse("1 {"0 ".repeat(row.words().count() - 1)}; {row}")
  _ = Curve<F64>.closed([5.0, 5.0], rule, 1).at(1) catch :lost_precision(_) { return true }
  false
}

fn main() {
  if not is_refused("400000", "-400000") { panic("a value was blended from spoiled weights") }

  // From left to right these sum to one, but the loop adds each crumb to one of the large weights.
  if not is_refused("400000 -400000", "") { panic("spoiled weights were listed") }
}
