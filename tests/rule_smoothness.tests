// Whether a rule's verdicts on convergence and smoothness can be trusted.

import subdivide { Convergence, Curve, Fraction, Rule, Smoothness }
import ./support/rules { Known, Table }

// These are the true numbers of continuous derivatives.
table derivatives(known: Known) -> Int {
  :chaikin         => 1
  :cubic           => 2
  :quintic         => 4
  :four_point      => 1
  :six_point       => 2
  :dual_four_point => 2
  :ternary_through => 1
  :ternary_between => 1
  :chaikin_twice   => 1
}

test "well-known rules are as smooth as the literature says, and no smoother" {
  known = each(Known.all)
  found = known.rule().examine(max_rows: 256)
  expect found.convergence() == :converges
  expect found.smoothness() == :smooth(derivatives(known))
}

test "the four-point rule's slopes take two passes to shrink" {
  evidence = Rule.four_point().examine().evidence
  expect evidence.map(found => (found.passes, found.shrink)) == [(1, 0.625), (2, 0.75)]
  expect evidence[1].numerators.map(numerator => "{numerator}").join(" ") == "0 -2 4 12 4 -2"
  expect "{evidence[1].denominator}" == "16"
}

test "too small a search leaves a smooth rule undecided" {
  found = Rule.four_point().examine(max_rows: each(0, 2, 3))
  expect found.convergence() == :converges and found.smoothness() == :undecided
  expect Rule.four_point().examine(max_rows: 4).smoothness() == :smooth(1)
}

// The four-point rule, with this many ten-thousandths in place of its 1/16. It's smooth up to about
// 0.1927, and the nearer it is to that, the more passes its slopes take to shrink.
fn tense(tension: Int) -> Rule {
  (outer, inner) = ("-{tension}/10000", "{5000 + tension}/10000")
  Rule.parse("0 1 0 0; {outer} {inner} {inner} {outer}")
}

test "the default search goes as far as 4,096 rows, which is twelve passes" {
  expect Rule.parse("0 1 0 0; -1/6 2/3 2/3 -1/6").examine().smoothness() == :smooth(1)
  expect tense(1840).examine().evidence.map(found => found.passes) == [1, 12]
  expect tense(1840).examine(max_rows: 4095).smoothness() == :undecided
}

test "a rule that takes thirteen passes needs a longer search than the default" {
  expect tense(1850).examine().smoothness() == :undecided
  expect tense(1850).examine(max_rows: 8192).evidence.map(found => found.passes) == [1, 13]
}

test "straight lines and fractals converge, but aren't called smooth" {
  text = each(
    "1 0; 1/2 1/2",
    "1/2 1/2; 1/2 1/2",
    "1 0; 1/3 2/3",
    "2/3 1/3; 1/3 2/3",
    "0 1 0 0; -1/4 3/4 3/4 -1/4",
  )
  found = Rule.parse(text).examine(max_rows: 256)
  expect found.convergence() == :converges and found.smoothness() == :undecided
}

test "rules that jump or blow up stay undecided" {
  text = each("1; 1", "1 0; 0 1", "1 0; 2 -1", "0 1 0 0; -1/2 1 1 -1/2")
  found = Rule.parse(text).examine(max_rows: 256)
  expect found.convergence() == :undecided and found.smoothness() == :undecided
}

test "shrinking is judged exactly, where floats would see none" {
  most = Int.max_value()
  expect Rule.parse("1 0; {most - 1}/{most} 1/{most}").examine(2).convergence() == :converges
  expect Rule.parse("1 0; {most}/{most - 1} -1/{most - 1}").examine(64).convergence() == :undecided
}

type Rounds = Int where 0 <= it <= 3

// Averages each run of neighboring new points. That adds a derivative, so that generated rules are
// often smooth. All of the rule's weights have to share a denominator.
fn averaged(rule: Rule) -> Rule {
  arity = rule.rows.size
  denominator = rule.rows[0][0].denominator * arity
  var sums = List.filled(arity, List.filled(rule.rows[0].size + 1, 0))
  for row in 0..arity {
    for next in row..row + arity {
      for at, weight in rule.rows[next % arity] { sums[row][at + next / arity] += weight.numerator }
    }
  }

  Rule(sums.map(row => row.map(numerator => Fraction { numerator, denominator })))
}

test "a B-spline has one derivative fewer than its degree, however high that is" {
  var rule = averaged(Rule.parse(each("1; 1", "1; 1; 1")))
  for degree in 2..=12 {
    rule = averaged(rule)
    expect rule.examine(max_rows: 16).smoothness() == :smooth(degree - 1)
  }
}

fn largest_difference(values: [F64], order: Int) -> F64 {
  var rest = copy values, largest = 0.0
  for _ in 0..order {
    rest = List.filled_by(rest.size, at => rest[(at + 1) % rest.size] - rest[at])
  }

  for value in rest { largest = max(largest, value.abs()) }
  largest
}

type Loop = List<i8> where 1 <= it.size <= 6

test "real curves shrink as the evidence says" (drawn: Table, rounds: Rounds, points: Loop) {
  var rule = drawn.rule()
  for _ in 0..rounds { rule = averaged(rule) }

  values = points.map(point => F64(point))
  for derivative, found in rule.examine(max_rows: 16).evidence {
    refined = Curve.closed(values, rule, found.passes).all().map(sample => sample.value)
    steepening = F64(rule.rows.size).powi(derivative * found.passes)
    before = largest_difference(values, derivative + 1)
    after = largest_difference(refined, derivative + 1) * steepening
    expect found.shrink < 1.0 and after <= found.shrink * before + 1e-4
  }
}

test "averaging a convergent rule adds a derivative that the test finds" (drawn: Table) {
  proved = drawn.rule().examine(max_rows: 16).evidence.size
  if proved > 0 {
    expect averaged(drawn.rule()).examine(max_rows: 16).smoothness() == :smooth(proved)
  }
}

// A rule that balances any nearer to an end of its mask is centered to meet its corners instead.
fn balances_inside(rule: Rule) -> Bool {
  (mask, arity) = (rule.mask().map(Fraction.to_float), F64(rule.rows.size))
  used = List.filled_by(mask.size, at => at).filter(at => mask[at] != 0.0)
  balance = used.sum(at => F64(at) * mask[at]) / arity
  F64(used[0]) + arity / 2.0 <= balance <= F64(used[used.size - 1]) - arity / 2.0
}

test "a smooth rule puts a point within a quarter of an edge of its position" (drawn: Table) {
  rule = averaged(averaged(drawn.rule()))
  if rule.examine(max_rows: 16).smoothness() == :undecided or not balances_inside(rule) { return }

  curve = Curve.open(List.filled_by(41, at => F64(at)), rule, 12)
  sample = curve.at(curve.index_of(20))
  expect (sample.value - sample.position).abs() <= 0.25
}

test "a smooth rule that balances beyond its last weight still meets its ends" {
  rule = averaged(averaged(Rule.parse("1 1 0 -1; 1 0 0 0")))
  expect rule.examine().smoothness() is :smooth(_)

  // The gap at the far end is the slower to close. Ten passes leave about 0.3 of it.
  passes = each(20, 30, 40, 50)
  curve = Curve<F64>.open([0.0, 5.0, 1.0, 9.0, 2.0], rule, passes)
  allowed = 2.0 * 0.3.powi(passes / 10)
  expect curve.at(1).value.abs() < allowed
  expect (curve.at(curve.size() - 2).value - 2.0).abs() < allowed
}
