test "rows end at semicolons or at the ends of lines" {
  expect "{Rule.parse("3/4 1/4;1/4 3/4")}" == "3/4 1/4; 1/4 3/4"
  expect "{Rule.parse("\n  1\t0;\r\n  -1/2  +3/2\n")}" == "1 0; -1/2 3/2"
}

test "the built-in rules read back as they're written" {
  rule = each(Rule.chaikin(), Rule.cubic(), Rule.four_point())
  expect Rule.parse("{rule}") == rule
}

test "a row that doesn't sum to one is refused, even if the rows do on average" {
  expect Rule.parse("3/4 1/4; 1/4 1/4") fails :sum_is_not_one(1)
  expect Rule.parse("3/4 1/2; 1/4 1/2") fails :sum_is_not_one(0)
  expect Rule.parse("0 0; 0 1") fails :sum_is_not_one(0)
}

test "the sum is exact where floats would round and Ints would overflow" {
  most = Int.max_value()
  expect Rule.parse("1 0 0; 7/10 2/10 1/10") succeeds
  expect Rule.parse("1 0; 1 1/{most}") fails :sum_is_not_one(1)
  expect Rule.parse("1 0; {most - 1}/{most} 1/{most}") succeeds
  expect Rule.parse("1 0 0; {most} {most} 3") fails :sum_is_not_one(1)
  expect Rule.parse("1 0 0; {Int.min_value()} {most} 2") succeeds
}

test "a table needs two rows of the same length" {
  expect Rule.parse(each("", " ; ", "1/2 1/2")) fails :too_few_rows
  expect Rule.parse("1; 1/2 1/2") fails :uneven_row(1)
  expect Rule.new([[], []]) fails :sum_is_not_one(0)
}

test "a word that isn't a fraction is named" {
  word = each("x", "0.5", "0,5", "1/0", "1/-2", "1/", "/2", "1/2/3", "99999999999999999999")
  expect Rule.parse("1 0; {word} 1/2") fails :not_a_fraction(word)
}

test "each refusal says what's wrong" {
  expect "{RuleError.not_a_fraction("0.5")}" == "0.5 isn't a fraction, such as 3/4 or -1"
  expect "{RuleError.too_few_rows}".contains("two rows")
  expect "{RuleError.uneven_row(1)}".contains("index 1 isn't as long")
  expect "{RuleError.sum_is_not_one(2)}".contains("index 2 don't sum to one")
}

test "the mask is the usual one from the textbooks" {
  expect Rule.chaikin().mask().map(weight => "{weight}") == ["1/4", "3/4", "3/4", "1/4"]
  expect Rule.cubic().mask().map(weight => "{weight}") == ["1/8", "1/2", "3/4", "1/2", "1/8", "0"]
}

type Weights = List<Fraction> where it.size <= 6
type Rows = List<Weights> where 2 <= it.size <= 9

// What each weight adds is taken back, so the row sums to one however large their parts are.
fn balanced(weights: [Fraction], width: Int) -> List<Fraction> {
  var row: List<Fraction> = [Fraction { numerator: 1 }]
  for weight in weights {
    // The lowest Int has no negative, so this takes it back in two steps.
    half = weight.numerator / 2
    row.push(weight)
    row.push(Fraction { ..weight, numerator: -half })
    row.push(Fraction { ..weight, numerator: half - weight.numerator })
  }

  row.grow_to(width, Fraction { numerator: 0 })
  row
}

fn written(rows: [List<Fraction>], row_end: Str) -> Text {
  rows.map(row => row.map(it => "{it.numerator}/{it.denominator}").join(" ")).join(row_end)
}

test "any table that sums to one is read just as it's written" (drawn: Rows) {
  rows = drawn.map(weights => balanced(weights, 19))
  rule = Rule.parse(written(rows, each(";", "\n", " ;\r\n")))
  expect rule.rows == rows and Rule.parse("{rule}") == rule
}

test "a text is refused if any row is off by the least amount" (
  drawn: Rows,
  row: u8,
  is_over: Bool,
) {
  var rows = drawn.map(weights => balanced(weights, 20))
  spoiled = Int(row) % rows.size
  rows[spoiled][19] = Fraction {
    numerator: if is_over { 1 } else { -1 },
    denominator: Int.max_value(),
  }

  expect Rule.parse(written(rows, ";")) fails :sum_is_not_one(spoiled)
}
