test "rows end at semicolons or at the ends of lines" {
  expect "{Rule.parse("3/4 1/4;1/4 3/4")}" == "3/4 1/4; 1/4 3/4"
  expect "{Rule.parse("\n  1\t0;\r\n  -1/2  +3/2\n")}" == "1 0; -1/2 3/2"
}

test "the built-in rules read back as they're written" {
  rule = each(Rule.chaikin(), Rule.cubic(), Rule.four_point())
  expect Rule.parse("{rule}") == rule
}

test "a row that doesn't sum to one is refused, even if the rows do on average" {
  expect Rule.parse("3/4 1/4; 1/4 1/4") fails :sum_is_not_one(1)
  expect Rule.parse("3/4 1/2; 1/4 1/2") fails :sum_is_not_one(0)
  expect Rule.parse("0 0; 0 1") fails :sum_is_not_one(0)
}

test "the sum is exact where floats would round and Ints would overflow" {
  most = Int.max_value()
  expect Rule.parse("1 0 0; 7/10 2/10 1/10") succeeds
  expect Rule.parse("1 0; 1 1/{most}") fails :sum_is_not_one(1)
  expect Rule.parse("1 0; {most - 1}/{most} 1/{most}") succeeds
  expect Rule.parse("1 0 0; {most} {most} 3") fails :sum_is_not_one(1)
  expect Rule.parse("1 0 0; {Int.min_value()} {most} 2") succeeds
}

test "a table needs two rows of the same length" {
  expect Rule.parse(each("", " ; ", "1/2 1/2")) fails :too_few_rows
  expect Rule.parse("1; 1/2 1/2") fails :uneven_row(1)
  expect Rule.new([[], []]) fails :sum_is_not_one(0)
}

test "a word that isn't a fraction is named" {
  word = each("x", "0.5", "1/0", "1/-2", "1/", "/2", "1/2/3", "99999999999999999999")
  expect Rule.parse("1 0; {word} 1/2") fails :not_a_fraction(word)
}

test "each refusal says what's wrong" {
  expect "{RuleError.not_a_fraction("0.5")}" == "0.5 isn't a fraction, such as 3/4 or -1"
  expect "{RuleError.too_few_rows}".contains("two rows")
  expect "{RuleError.uneven_row(1)}".contains("index 1 isn't as long")
  expect "{RuleError.sum_is_not_one(2)}".contains("index 2 don't sum to one")
}

test "the mask is the usual one from the textbooks" {
  expect Rule.chaikin().mask().map(weight => "{weight}") == ["1/4", "3/4", "3/4", "1/4"]
  expect Rule.cubic().mask().map(weight => "{weight}") == ["1/8", "1/2", "3/4", "1/2", "1/8", "0"]
}
