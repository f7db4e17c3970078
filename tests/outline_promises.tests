// What's promised of outlines, on generated rules and chains.

import random { Rng }
import subdivide { Fraction, Rule, Sample }
import vectors { vec2 }
import ./support/drawings {
  Drawing, checks_lopsided, drawing_of, expect_portion_is_a_slice, small_drawing,
}
import ./support/rules { Known, convergent_rule }

test "an outline under a well-known rule is all that it should be" (known: Known, seed: u64) {
  var rng = random.new(seed)
  tolerance = 0.1.pow(5.0 * rng.float() - 1.0)
  _ = drawing_of(known.rule(), edit rng, tolerance).checked(seed)
}

test "so is one under a lopsided rule, or else it's refused" (seed: u64) {
  _ = checks_lopsided(seed, has_grid: false)
}

test "of two hundred lopsided rules, most are outlined" {
  expect List.filled_by(200, seed => checks_lopsided(u64(seed), has_grid: false)).count(it => it)
    >= 165
}

// Makes Chaikin's curve, with any number of rows.
fn quadratic(arity: Int) -> Rule {
  Rule(List.filled_by(arity, row => {
    (before, after) = ((arity - row) * (arity - row - 1) / 2, row * (row + 1) / 2)
    [before, arity * arity - before - after, after].map(numerator => Fraction {
      numerator,
      denominator: arity * arity,
    })
  }))
}

test "a rule may have many rows, and needs few more samples for it" {
  (rule, corners) = (quadratic(each(5, 6, 16, 101)), each(List<Int>(), [1, 2].list()))
  points: List<F64> = [0.0, 8.0, 8.0, 0.0]
  expect Drawing { points, is_closed: true, rule, tolerance: 0.01, corners }.checked().size <= 100
}

test "a portion is a slice of the whole, and fits a limit just when it's no longer" (seed: u64) {
  expect_portion_is_a_slice(seed, steps: none)
}

test "moving the points on one side of two corners changes nothing on the other" (seed: u64) {
  var rng = random.new(seed), drawing = small_drawing(edit rng)
  count = drawing.points.size
  from = rng.below(count)
  to = rng.between(from, count - 1)
  drawing.corners.extend([from, to])
  far = [-900.0, 1e300, F64.nan()][rng.below(3)]

  var outside = copy drawing, inside = copy drawing
  for at in 0..count {
    if at < from or at > to { outside.points[at] = vec2(far, 5.0) }
    if from < at < to { inside.points[at] = vec2(far, 5.0) }
  }

  (before, after) = (drawing.outline(), inside.outline())
  expect outside.outline().portion(from, to) == before.portion(from, to)
  expect after.portion(0, from) == before.portion(0, from)
  expect after.portion(to, count) == before.portion(to, count)
}

test "a chain of any size is outlined alike, at a tolerance to match" (seed: u64) {
  var rng = random.new(seed)
  (drawing, scale) = (small_drawing(edit rng), 1.0.ldexp(each(-1000, 1018)))
  scaled = Drawing {
    ..drawing,
    points: drawing.points.map(point => point * scale),
    tolerance: drawing.tolerance * scale,
  }

  expect scaled.checked(seed).map(it => it.position)
    == drawing.outline().all().map(it => it.position)
}

test "F64s near a trillion are within a hundredth" (known: Known, seed: u64) {
  var rng = random.new(seed), drawing = drawing_of(known.rule(), edit rng, 0.01)
  for edit point in drawing.points { point += vec2(1e12, -1e12) }
  _ = drawing.checked(seed)
}

test "F32s are within a tolerance of a few of their steps, or else refused" (
  known: Known,
  seed: u64,
) {
  var rng = random.new(seed)
  Drawing { points, is_closed, rule, corners, .. } = drawing_of(known.rule(), edit rng, 1.0)
  far = points.map(point => (point * 10.0 + vec2(1e6, 1e6)).to_f32())
  drawing = Drawing { points: far, is_closed, rule, tolerance: 0.5 + rng.float(), corners }
  _ = drawing.checked(seed)
  expect Drawing { ..drawing, is_closed: true, tolerance: 0.4 * rng.float() + 0.01 }.outline()
    .all() fails :too_fine
}

// Other tests allow any samples that keep the promises. This one notices any change to which
// samples are chosen, or to a bit of their values, positions or influences. So a change that's only
// meant to tidy or speed up the code mustn't alter the digest.
test "sixty outlines with no grid keep their samples, to the last bit" {
  var count = 0, digest: u64 = 0
  for seed in 0..60 {
    var rng = random.new(u64(seed))
    drawing = Drawing { ..small_drawing(edit rng), tolerance: [0.25, 0.01][seed % 2] }
    for Sample { value, position, influences } in drawing.outline().all() {
      count += 1
      shares = influences.flat_map(share => [F64(share.point), share.weight].list())
      for number in shares + [value.x, value.y, position] {
        digest = (digest *% 1_000_003) +% number.bits()
      }
    }
  }

  expect count == 22209 and digest == 0x735b0c42a55211bd
}

// No search could use up this limit, so one that goes on past the verdicts that it needs never
// ends.
test "once its rule is proved, an outline is made at once under any limit" (
  known: Known,
  seed: u64,
) {
  var rng = random.new(seed)
  rule = if rng.chance(0.5) { known.rule() } else { convergent_rule(edit rng) }
  drawing = drawing_of(rule, edit rng, 1.0)
  unlimited = Drawing { ..drawing, max_rows: Size.largest() }
  (plain, on_grid) = (unlimited.outline(), unlimited.on_grid(8))

  // A lopsided rule may be too rough to sample, but then it's refused under both limits.
  expect (plain.all(300) catch _ { [] }) == (drawing.outline().all(300) catch _ { [] })
  expect (on_grid.all(300) catch _ { [] }) == (drawing.on_grid(8).all(300) catch _ { [] })
}
