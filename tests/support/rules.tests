// The rules that tests share: nine well-known ones, and generators of others.

import random { Rng }
import subdivide { Denominator, Fraction, Rule }

type Numerator = Int where -3 <= it <= 8
type Numerators = List<Numerator> where it.size <= 12
type Arity = Int where 2 <= it <= 4
type Width = Int where 1 <= it <= 5
type Parts = Int where 4 <= it <= 9

// Any small table, which will seldom be symmetric or converge.
pub data Table { arity: Arity, width: Width, parts: Parts, numerators: Numerators }

pub fn Table.rule(self) -> Rule { @rule_over(@parts) }

// The last weight of each row is whatever makes it sum to one.
pub fn Table.rule_over(self, denominator: Denominator) -> Rule {
  var rows = List<List<Fraction>>()
  for row in 0..@arity {
    var numerators =
      List.filled_by(@width - 1, at => Int(@numerators.get(at * @arity + row) else 0))
    numerators.push(denominator - numerators.sum())
    rows.push(numerators.map(numerator => Fraction { numerator, denominator }))
  }

  Rule(rows)
}

// These are symmetric, with two to four rows, and with new points both on and between the old.
pub table Known   | text: Str {
  chaikin         | "3/4 1/4; 1/4 3/4"
  cubic           | "1/8 3/4 1/8; 0 1/2 1/2"
  quintic         | "3/16 10/16 3/16 0; 1/32 15/32 15/32 1/32"
  four_point      | "0 1 0 0; -1/16 9/16 9/16 -1/16"
  six_point       | "0 0 1 0 0 0; 3/256 -25/256 150/256 150/256 -25/256 3/256"
  dual_four_point | "-7/128 105/128 35/128 -5/128; -5/128 35/128 105/128 -7/128"
  ternary_between | "5/6 1/6; 1/2 1/2; 1/6 5/6"
  ternary_through | "0 1 0 0; -5/81 60/81 30/81 -4/81; -4/81 30/81 60/81 -5/81"
  chaikin_twice   | "3/16 12/16 1/16; 1/16 12/16 3/16; 0 10/16 6/16; 0 6/16 10/16"
}

pub fn Known.rule(self) -> Rule { Rule.parse(@text) }

// Draws small tables, with zeros and negative weights anywhere, until one converges.
pub fn convergent_rule(edit rng: Rng) -> Rule {
  loop {
    (width, denominator) = (rng.between(2, 5), rng.between(4, 9))
    rule = Rule(List.filled_by(rng.between(2, 4), _ => {
      var row = List.filled_by(width - 1, _ => if rng.chance(0.3) { 0 } else { rng.between(-3, 6) })
      row.insert(rng.below(width), denominator - row.sum())
      row.map(numerator => Fraction { numerator, denominator })
    }))

    if rule.examine(max_rows: 16).convergence() == :converges { return rule }
  }
}

// Small numerators often cancel, and floats can't hold their thirds, fifths or sixths.
pub fn cancelling_rule(edit rng: Rng) -> Rule {
  (width, denominator) = (rng.between(2, 5), [3, 3, 5, 6][rng.below(4)])
  Rule(List.filled_by(rng.between(2, 3), _ => {
    var row = List.filled_by(width - 1, _ => rng.between(-2, 3))
    row.insert(rng.below(width), denominator - row.sum())
    row.map(numerator => Fraction { numerator, denominator })
  }))
}
