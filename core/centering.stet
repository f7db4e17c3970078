// Finds where a rule's table sits on the chain, going by its weights alone.

import big { Integer }
import ./differences
import ./fraction { Fraction }
import ./rule { Rule }

// Says which weight of the mask falls on the old point itself, as twice its index. That's the
// weight that copies the point, if just one row does so, and otherwise where the mask balances.
pub fn doubled_center(rule: Rule) -> Int {
  mask = rule.mask()
  var used = List<Int>(), copying = List<Int>()
  for at, weight in mask {
    if weight.numerator == 0 { continue }
    used.push(at)
    if rule.rows[at % rule.rows.size].count(other => other.numerator != 0) == 1 { copying.push(at) }
  }

  if copying is [only] { return 2 * only }

  // The mask has to reach half an old step to each side. Otherwise the point beside a corner would
  // take nothing from it, and never come to meet it.
  (first, last) = (used[0], used[used.size - 1])
  (lowest, highest) = (2 * first + rule.rows.size, 2 * last - rule.rows.size)
  if lowest > highest { return first + last }

  balance = doubled_balance(mask, rule.rows.size)
  (balance.to_int() else if balance.negative { lowest } else { highest }).clamp(lowest, highest)
}

// Returns twice the mask's center of mass, to the nearest whole number. Centered far from there, a
// rule slides its curve along the chain with each pass, and tears it away from the corners.
fn doubled_balance(mask: [Fraction], arity: Int) -> Integer {
  denominator = differences.common_denominator(mask)
  var moment = Integer.from_int(0)
  for at, numerator in differences.numerators(mask, denominator) {
    moment = moment.add(numerator.mul_int(2 * at))
  }

  // Each row weighs one. A tie goes to even, so that a mirrored or padded table falls alike.
  moment.div_rounded(denominator.mul_int(arity), :half_even) else panic("a rule has rows")
}
