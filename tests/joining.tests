// Whether a rule's examination can be trusted at ends and corners.

import subdivide { Curve, Rule }

// Says whether the examination gives a user no warning about the rule's ends and corners.
fn joins(rule: Rule, max_rows: Size = 4096) -> Bool {
  rule.examine(max_rows).convergence() == :converges
}

test "a smooth rule that's torn from its first end isn't said to join it" {
  rule = Rule.parse("-3/4 7/8 3/4 1/8; -3/8 -1/8 9/8 3/8")
  (passes, beside) = each((10, 1.01), (40, 1.78))
  expect (Curve<F64>.open([0.0, 1.0, 0.0, 0.0], rule, passes).at(1).value - beside).abs() < 0.005
  expect rule.examine().smoothness() is :smooth(_) and not joins(rule)
}

test "a convergent rule that's torn from its last end isn't said to join it" {
  rule = Rule.parse("1/4 3/4 0; 1/2 -1/4 3/4")
  curve = Curve<F64>.open([0.0, 1.0, 1.0, 0.0], rule, 30)
  expect curve.at(curve.size() - 2).value.round() == -92.0
  expect rule.examine().convergence() == :converges and not joins(rule)
}
