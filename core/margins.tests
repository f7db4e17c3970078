import random
import ../subdivide { Curve, Rule }
import ../tests/support/rules { Known, convergent_rule }

fn margins_of(rule: Rule) -> Margins {
  Margins(Mask(rule), rule.examine(max_rows: 16).evidence[0].passes, true)
}

test "the constants are close to the true ones" {
  (rule, stray) =
    each((Rule.parse("1 0; 1/2 1/2"), 0.0), (Rule.chaikin(), 0.25), (Rule.cubic(), 1.0 / 3.0))
  margins = margins_of(rule)
  expect stray <= margins.stray <= 1.1 * stray and margins.corner_stray <= 1.1 * stray
  expect margins.drift == 0.0 and margins.roughness == 0.0
}

test "a lopsided rule that keeps a line even just slides it along" {
  margins = margins_of(Rule.parse("7/8 1/8; 3/8 5/8"))
  expect margins.drift == 0.5 and margins.roughness == 0.0
}

test "a gap that closes too slowly for floats to see gets no constant" {
  (half, whole) = (1 << 61, 1 << 62)
  margins = margins_of(Rule.parse("0 1 0; -{half - 1}/{whole} 1 {half - 1}/{whole}"))
  expect margins.stray.is_finite() and margins.corner_stray == F64.infinity()
}

// Halves an edge of an open chain again and again, and checks each patch's bound against the points
// of a much later pass. Half of the chains are straight, which leaves only the drift to bound.
fn expect_bound_holds(rule: Rule, edit rng: random.Rng) {
  (count, is_straight, mask) = (rng.between(2, 9), rng.chance(0.5), Mask(rule))
  values = List.filled_by(count, at => F64(if is_straight { at } else { rng.between(-9, 9) }))
  (margins, edge, passes) = (margins_of(rule), rng.below(count - 1), 96 / mask.arity)
  deep = Curve.open(values, rule, passes)
  stretch = Stretch { passes: 0, from: 2 * edge, to: 2 * edge + 2, start: 0, end: 2 * count - 2 }
  var patch = Patch(mask, stretch, 0, place => vec4(values[place / 2], 0.0, 0.0, 0.0))
  for _ in 0..6 {
    Stretch { from, to, .. } = patch.stretch
    (start, end) = (patch.polygon_at(from), patch.polygon_at(to))
    line = Line { start, slope: (end - start) / F64(to - from) }
    Distance { polygon, margin } = margins.distance(patch, line)
    per_place = mask.arity.pow(passes - patch.stretch.passes)
    for _ in 0..8 {
      sample = deep.at(rng.between(from * per_place / 2 + 1, to * per_place / 2 - 1))
      along = sample.position * F64(2 * mask.arity.pow(patch.stretch.passes)) - F64(from)
      expect (sample.value - start.x - along * line.slope.x).abs() <= polygon + margin + 1e-9
    }

    (left, right) = patch.halves(mask)
    patch = if rng.chance(0.5) { left } else { right }
  }
}

test "the finished curve is within the bound, under a well-known rule" (known: Known, seed: u64) {
  var rng = random.new(seed)
  expect_bound_holds(known.rule(), edit rng)
}

test "the finished curve is within the bound, under a lopsided rule that joins" (seed: u64) {
  var rng = random.new(seed)
  rule = convergent_rule(edit rng)
  if rule.examine(max_rows: 16).joining() == :joins { expect_bound_holds(rule, edit rng) }
}

// The furthest that any chain whose gaps are at most 1 is from its polygon, at some points of an
// edge that are ever nearer to each of its ends. Each gap moves every point beyond it.
fn worst_stray(rule: Rule, edge: Int) -> F64 {
  passes = 96 / rule.rows.size
  (deep, per_edge) = (Curve.open(List.filled(24, 0.0), rule, passes), rule.rows.size.pow(passes))
  var worst = 0.0
  for shift in 1..16 {
    for step in [per_edge >> shift, per_edge - (per_edge >> shift)] {
      sample = deep.at(deep.index_of(edge) + step)
      strays = List.filled_by(23, gap => {
        beyond = sample.influences.filter(share => share.point > gap).sum(share => share.weight)
        (beyond - (sample.position - F64(gap)).clamp(0.0, 1.0)).abs()
      })

      worst = max(worst, strays.sum())
    }
  }

  worst
}

test "no chain strays further than the constants say, beside an end or clear of it" (seed: u64) {
  var rng = random.new(seed)
  rule = convergent_rule(edit rng)
  if rule.examine(max_rows: 16).joining() == :joins {
    margins = margins_of(rule)
    expect worst_stray(rule, 11) <= margins.stray + 1e-9
    expect max(worst_stray(rule, 0), worst_stray(rule, 22)) <= margins.corner_stray + 1e-9
  }
}

test "a straight line is judged beside a corner by the corner's own constant" {
  rule = Rule.parse("0 1 0; -2/5 1 2/5")
  (margins, step) = (margins_of(rule), Stretch { passes: 0, from: 0, to: 2, start: 0, end: none })
  patch = Patch(Mask(rule), step, 0, place => vec4(F64(place), 0.0, 0.0, 0.0))
  flat = Line { start: Point.zero(), slope: Point.zero() }
  expect margins.corner_stray != margins.stray
  expect margins.distance(patch, flat)
    == Distance { polygon: 2.0, margin: 2.0 * margins.corner_stray }
}
