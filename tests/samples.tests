// Small rules and chains for generated tests.

import subdivide { Blendable, Curve, Denominator, Fraction, Rule }

type Numerator = Int where -3 <= it <= 8
type Numerators = List<Numerator> where it.size <= 12
type Arity = Int where 2 <= it <= 4
type Width = Int where 1 <= it <= 5
type Parts = Int where 4 <= it <= 9
type Passes = Int where 0 <= it <= 3

// Any small table, which will seldom be symmetric or converge.
pub data Table { arity: Arity, width: Width, parts: Parts, numerators: Numerators }

pub fn Table.rule(self) -> Rule { @rule_over(@parts) }

// The last weight of each row is whatever makes it sum to one.
pub fn Table.rule_over(self, denominator: Denominator) -> Rule {
  var rows = List<List<Fraction>>()
  for row in 0..@arity {
    var numerators =
      List.filled_by(@width - 1, at => Int(@numerators.get(at * @arity + row) else 0))
    numerators.push(denominator - numerators.sum())
    rows.push(numerators.map(numerator => Fraction { numerator, denominator }))
  }

  Rule(rows)
}

pub data Point { value: i8, is_corner: Bool }
type Points = List<Point> where it.size <= 6
pub data Chain { points: Points, is_closed: Bool, passes: Passes }

pub fn Chain.values(self) -> List<F64> { @points.map(point => F64(point.value)) }

pub fn Chain.marked(self) -> List<Int> {
  List.filled_by(@points.size, at => at).filter(at => @points[at].is_corner)
}

pub fn Chain.is_fixed(self, at: Int) -> Bool {
  @points[at].is_corner or (not @is_closed and (at == 0 or at == @points.size - 1))
}

pub fn Chain.curve(self, rule: Rule) -> Curve<F64> { @curve_of(@values(), rule) }

pub fn Chain.curve_of<T: Blendable>(self, values: [T], rule: Rule) -> Curve<T> {
  if @is_closed {
    Curve.closed(copy values, rule, @passes, @marked())
  } else {
    Curve.open(copy values, rule, @passes, @marked())
  }
}

// These are symmetric, with two to four rows, and with new points both on and between the old.
pub table Known   | text: Str {
  chaikin         | "3/4 1/4; 1/4 3/4"
  cubic           | "1/8 3/4 1/8; 0 1/2 1/2"
  quintic         | "3/16 10/16 3/16 0; 1/32 15/32 15/32 1/32"
  four_point      | "0 1 0 0; -1/16 9/16 9/16 -1/16"
  six_point       | "0 0 1 0 0 0; 3/256 -25/256 150/256 150/256 -25/256 3/256"
  dual_four_point | "-7/128 105/128 35/128 -5/128; -5/128 35/128 105/128 -7/128"
  ternary_between | "5/6 1/6; 1/2 1/2; 1/6 5/6"
  ternary_through | "0 1 0 0; -5/81 60/81 30/81 -4/81; -4/81 30/81 60/81 -5/81"
  chaikin_twice   | "3/16 12/16 1/16; 1/16 12/16 3/16; 0 10/16 6/16; 0 6/16 10/16"
}

pub fn Known.rule(self) -> Rule { Rule.parse(@text) }

pub fn is_close(a: F64, b: F64) -> Bool { (a - b).abs() <= 1e-9 * (1.0 + b.abs()) }
