// A refinement rule, which is a table of weights.

import ./fraction { Fraction, sums_to_one, total_is_one }
import ./smoothness { Examination }

// How far a rule is examined, unless the caller says otherwise.
pub const default_max_rows: Size = 4096

// The columns stand for neighboring points, and each row blends them into one new point. A pass
// slides the table along the chain a point at a time, so it multiplies the points by the row count.
pub type Rule { pub readonly rows: List<List<Fraction>> }
  claim is_table(@rows)
  claim every row in @rows { total_is_one(row) }

// Rows are counted from 0.
pub type RuleError = not_a_fraction(Text) | too_few_rows | uneven_row(Int) | sum_is_not_one(Int)

pub RuleError is Shown {
  fn text(self) -> Text {
    match self {
      :not_a_fraction(word) => "{word} isn't a fraction, such as 3/4 or -1"
      :too_few_rows => "a rule needs at least two rows"
      :uneven_row(row) => "the row at index {row} isn't as long as the first, so pad with zeros"
      :sum_is_not_one(row) => "the weights in the row at index {row} don't sum to one"
    }
  }
}

pub fn Rule.new(take rows: List<List<Fraction>>) -> Rule fails RuleError {
  claim succeeds == (is_table(old rows) and every row in old rows { total_is_one(row) })
  claim if succeeds { result.rows == old rows }

  if rows.size < 2 { fail :too_few_rows }
  for at, row in rows {
    // There'd be no telling which points a shorter row's weights are for.
    if row.size != rows[0].size { fail :uneven_row(at) }
    if not sums_to_one(row) { fail :sum_is_not_one(at) }
  }

  Rule { rows }
}

// Reads a table such as "3/4 1/4; 1/4 3/4". A row ends at a semicolon or at the end of a line.
pub fn Rule.parse(text: Str) -> Rule fails RuleError {
  var rows = List<List<Fraction>>()
  for line in text.split_in(row_ends) {
    var row = List<Fraction>()
    for word in line.words() {
      row.push(Fraction.parse(word) else fail :not_a_fraction(word))
    }

    if not row.is_empty() { rows.push(row) }
  }

  Rule.new(rows)
}

const row_ends = ascii_set(";\n")

// Writes the table as `parse` reads it.
pub Rule is Shown {
  fn text(self) -> Text {
    @rows.map(row => row.map(weight => "{weight}").join(" ")).join("; ")
  }
}

// Lists what one old point gives to each new point near it, in order along the chain. That's the
// table's columns, from the last to the first.
pub fn Rule.mask(self) -> List<Fraction> {
  claim result.size == @rows.size * @rows[0].size
  claim every row, weights in @rows {
    every column, weight in weights {
      result[@rows.size * (weights.size - 1 - column) + row] == weight
    }
  }

  arity = @rows.size
  width = @rows[0].size
  List.filled_by(arity * width, at => @rows[at % arity][width - 1 - at / arity])
}

// Tests whether the rule's curves converge, how smooth they are, and whether they join their
// corners.
//
// Several passes amount to one of a larger table. The test always tries a single pass, and then as
// many as keep that table within `max_rows`. More rows take longer, and may prove more.
pub fn Rule.examine(self, max_rows: Size = default_max_rows) -> Examination {
  smoothness.examine(self, max_rows)
}

// Chaikin's rule, which cuts each corner a quarter of the way along its edges.
pub fn Rule.chaikin() -> Rule { built_in("3/4 1/4; 1/4 3/4") }

// The cubic B-spline, which is rounder than Chaikin's curve and keeps further from the points.
pub fn Rule.cubic() -> Rule { built_in("1/8 3/4 1/8; 0 1/2 1/2") }

// The four-point rule, whose curve goes through every point.
pub fn Rule.four_point() -> Rule { built_in("0 1 0 0; -1/16 9/16 9/16 -1/16") }

fn built_in(text: Str) -> Rule {
  Rule.parse(text) catch e { panic("a built-in rule is wrong: {e}") }
}

spec fn is_table(rows: [List<Fraction>]) -> Bool {
  rows.size >= 2 and every row in rows { row.size == rows[0].size }
}
