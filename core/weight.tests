import ../subdivide { Curve, Rule }

fn weights(text: Str) -> List<F64> {
  Curve<F64>.closed([0.0; 9].list(), Rule.parse(text), 1).at(1).influences.map(it => it.weight)
}

test "a weight isn't taken for zero just because its residue is" {
  expect weights("1 0; {prime}/{prime + 1} 1/{prime + 1}")
    == [F64(prime) / F64(prime + 1), 1.0 / F64(prime + 1)]
  expect weights("1 0; 1/{prime} {prime - 1}/{prime}")
    == [1.0 / F64(prime), F64(prime - 1) / F64(prime)]
}

test "weights cancel even if the prime is in a denominator" {
  rule = Rule.parse("{prime}/{3 * prime} 1 -1/3; -1/3 1 1/3")
  expect Curve<F64>.open([0.1, 0.7], rule, 2).at(2).value == 0.7
}

test "a residue stays right however many products are added to it" {
  var sum = Rough.whole(0)
  (weight, count) = (product(Rough.whole(1), Rough.factor(-1)), 1000)
  for _ in 0..count { _ = sum.add_product(weight, Rough.factor(-1)) }
  expect sum.float == F64(count) and sum.residue % prime == count
}
