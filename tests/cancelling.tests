// Points whose weights cancel exactly, under tables that floats can't hold.

import subdivide { Blendable, Curve, Rule, Sample }
import ./samples { is_close }

fn shares<T: Blendable>(sample: Sample<T>) -> List<(Int, F64)> {
  sample.influences.map(share => (share.point, share.weight))
}

fn expect_shares(sample: Sample<F64>, expected: [(Int, F64)]) {
  expect sample.influences.map(share => share.point) == expected.map(((point, _)) => point)
  for at, (_, weight) in expected { expect is_close(sample.influences[at].weight, weight) }
}

test "a value whose other weights cancel is an exact copy, with a weight of one" {
  curve = Curve<F64>.open([0.1, 0.7], Rule.parse("1/3 1 -1/3; -1/3 1 1/3"), 2)
  expect curve.at(2).value == 0.7 and shares(curve.at(2)) == [(1, 1.0)]
  expect curve.at(3).value == 0.1 and shares(curve.at(3)) == [(0, 1.0)]
}

test "a NaN doesn't get in from a point whose weights cancel" {
  rule = Rule.parse("11/27 17/27 -1/27; 4/27 22/27 1/27; 0 7/9 2/9")
  sample = Curve<F64>.open([0.0, 1.0, F64.nan(), 3.0], rule, 2).at(6)
  expect is_close(sample.value, 20.0 / 27.0)
  expect_shares(sample, [(0, 7.0 / 27.0), (1, 20.0 / 27.0)])
}

fn sample_near(count: Size, text: Str, passes: Size, position: F64) -> Sample<F64> {
  samples = Curve.open(List.filled(count, 0.0), Rule.parse(text), passes).all()
  samples.first_where(sample => is_close(sample.position, position)) else panic("there's one there")
}

test "a point whose weights cancel isn't listed, at either end of the run" {
  expect_shares(sample_near(3, "0 0 1; -1/3 1/3 1", 3, 1.25), [(1, 8.0 / 9.0), (2, 1.0 / 9.0)])

  text = "-2/3 0 2/3 1 0; 2/3 0 5/3 -2/3 -2/3; 2/3 2/3 -2/3 1 -2/3"
  expect_shares(sample_near(7, text, 1, 31.0 / 6.0), [(4, 4.0 / 3.0), (5, -1.0 / 3.0)])
}

// Its first row meets a point with a third, and one lap later with minus a third.
fn lapping_rule() -> Rule { Rule.parse("1/3 1/2 1/2 -1/3; 0 1/2 1/2 0") }

test "a point whose weights cancel around a small loop doesn't change a number" {
  wild = each(F64.nan(), F64.infinity(), 1e300)
  sample = Curve<F64>.closed([1.0, 3.0, wild], lapping_rule(), 1).at(5)
  expect shares(sample) == [(2, 0.0), (0, 0.5), (1, 0.5)] and sample.value == 2.0
}
