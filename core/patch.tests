import random
import ../subdivide { Curve }
import ../tests/support/rules { Known, convergent_rule }
import ../tests/support/samples { is_close }

// Halves a random edge of an open chain again and again, and compares what's left with the curve.
fn expect_same_as_curve(rule: Rule, edit rng: random.Rng) {
  values = List.filled_by(rng.between(2, 9), _ => F64(rng.between(-9, 9)))
  (mask, edge, length) = (Mask(rule), rng.below(values.size - 1), 2 * (values.size - 1))
  stretch = Stretch { passes: 0, from: 2 * edge, to: 2 * edge + 2, start: 0, end: length }
  var patch = Patch(mask, stretch, 0, place => vectors.vec4(values[place / 2], 0.0, 0.0, 0.0))
  while patch.stretch.passes <= 3 {
    per_edge = 2 * mask.arity.pow(patch.stretch.passes)
    expected = Curve.open(values, rule, patch.stretch.passes).all()
    for at, point in patch.points {
      place = patch.first + 2 * at
      if not (0 <= place <= per_edge * (values.size - 1)) { continue }
      expect expected.any(sample => {
        is_close(sample.position * F64(per_edge), F64(place)) and is_close(sample.value, point.x)
      })
    }

    (left, right) = patch.halves(mask)
    expect left.stretch.to == right.stretch.from
    patch = if rng.chance(0.5) { left } else { right }
  }
}

test "a patch has the curve's own points, under a well-known rule" (known: Known, seed: u64) {
  var rng = random.new(seed)
  expect_same_as_curve(known.rule(), edit rng)
}

test "a patch has the curve's own points, under a lopsided rule" (seed: u64) {
  var rng = random.new(seed)
  expect_same_as_curve(convergent_rule(edit rng), edit rng)
}

test "a patch asks for just the points that shape its stretch, and none past a corner" {
  (rule, start, expected) = each(
    (Rule.cubic(), 0, [4, 5, 6, 7].list()),
    (Rule.chaikin(), 0, [4, 5, 6, 7].list()),
    (Rule.four_point(), 0, [3, 4, 5, 6, 7, 8].list()),
    (Rule.four_point(), 10, [5, 6, 7, 8].list()),
    (Rule.parse("0 0 1 0 0; 0 -2/5 1 2/5 0"), 0, [3, 4, 5, 6].list()),
  )
  var asked = List<Int>()
  stretch = Stretch { passes: 0, from: 10, to: 12, start, end: 100 }
  _ = Patch(Mask(rule), stretch, 0, place => {
    asked.push(place / 2)
    Point.zero()
  })

  expect asked == expected
  expect stretch.originals(Mask(rule)) == (asked[0], asked[asked.size - 1])
}
