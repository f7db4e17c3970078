// What's promised of outlines on a grid, on generated rules and chains.

import random { Rng }
import vectors { Vec4, vec2, vec4 }
import ../core/grid { nearest_step }
import ./support/drawings {
  Drawing, checks_lopsided, drawing_of, expect_portion_is_a_slice, is_rounded_from, small_drawing,
  tolerance_for,
}
import ./support/rules { Known, convergent_rule }

test "a grid that takes up to nine tenths of the tolerance isn't refused, and keeps to it" (
  known: Known,
  seed: u64,
) {
  var rng = random.new(seed)
  (steps, share) = (rng.between(1, 200), [0.9, 0.05 + 0.85 * rng.float()][rng.below(2)])
  drawing = drawing_of(known.rule(), edit rng, tolerance_for(share, steps, 2))
  _ = drawing.checked(seed, steps)

  Drawing { points, is_closed, rule, corners, .. } = drawing
  (numbers, tolerance) = (points.map(it => F32(it.x - 2.0)), tolerance_for(share, steps, 1))
  _ = Drawing { points: numbers, is_closed, rule, tolerance, corners }.checked(seed, steps)

  fours = points.map(it => vec4(it.x, -it.y, rng.float(), -rng.float()))
  wide = Drawing { points: fours, is_closed, rule, tolerance: 2.0 * tolerance, corners }
  _ = wide.checked(seed, steps)
}

test "under a lopsided rule, even a coarser grid keeps to the tolerance, or is refused" (
  seed: u64,
) {
  _ = checks_lopsided(seed, has_grid: true)
}

// A sixth of these rules are too rough even with no grid, and a third of the grids may be too
// coarse.
test "of a hundred such outlines, most are made" {
  expect List.filled_by(100, seed => checks_lopsided(u64(seed), has_grid: true)).count(it => it)
    >= 58
}

test "far from zero, floats and the grid both round, and together keep to the tolerance" (
  known: Known,
  seed: u64,
) {
  var rng = random.new(seed), drawing = drawing_of(known.rule(), edit rng, 0.01)
  Drawing { points, is_closed, rule, corners, .. } = copy drawing
  far = points.map(point => (point * 10.0 + vec2(1e6, 1e6)).to_f32())
  narrow = Drawing { points: far, is_closed, rule, tolerance: 0.5 + rng.float(), corners }
  _ = narrow.checked(seed, rng.between(2, 40))

  for edit point in drawing.points { point += vec2(1e12, -1e12) }
  _ = drawing.checked(seed, rng.between(90, 1000))
}

test "a fine grid just rounds the samples that there would be without it" (seed: u64) {
  var rng = random.new(seed)
  (drawing, steps) = (small_drawing(edit rng), rng.between(24, 1000))
  (plain, samples) = (drawing.outline().all(), drawing.on_grid(steps).all())
  expect samples.size == plain.size
  for at, sample in samples {
    if drawing.is_fixed_at(sample.position) {
      expect sample == plain[at]
    } else {
      expect is_rounded_from(sample, plain[at], steps)
    }
  }
}

test "a portion on a grid is a slice of the whole, and fits a limit just when it's no longer" (
  seed: u64,
) {
  expect_portion_is_a_slice(seed, steps: 4)
}

test "on a grid, moving the points beyond two corners changes nothing between them" (seed: u64) {
  var rng = random.new(seed), drawing = small_drawing(edit rng)
  from = rng.below(drawing.points.size)
  to = rng.between(from, drawing.points.size - 1)
  drawing.corners.extend([from, to])

  var moved = copy drawing
  far = [-900.1, 1e300, F64.nan()][rng.below(3)]
  for at, edit point in moved.points {
    if at < from or at > to { point = vec2(far, 5.0) }
  }

  expect moved.on_grid(4).portion(from, to) == drawing.on_grid(4).portion(from, to)
}

fn tie(edit rng: Rng, steps: Int) -> F64 { (F64(rng.between(-9, 9)) + 0.5) / F64(steps) }

// Each axis is mostly level at a tie, where the last bit of a sum decides which way it rounds.
test "a coordinate that a sample's originals share is rounded as it stands" (
  known: Known,
  seed: u64,
) {
  var rng = random.new(seed)
  (steps, is_known) = (rng.between(1, 50), rng.chance(0.7))
  rule = if is_known { known.rule() } else { convergent_rule(edit rng) }
  Drawing { points, is_closed, corners, .. } = drawing_of(copy rule, edit rng, 1.0)
  level = Vec4<F64>.zero().map(_ => tie(edit rng, steps))
  values = points.map(_ => level.map(it => if rng.chance(0.8) { it } else { tie(edit rng, steps) }))
  tolerance = tolerance_for(0.5, steps, 4)
  drawing = Drawing { points: values, is_closed, rule, tolerance, corners }
  samples = drawing.on_grid(steps).all(max_samples: 3000) catch :too_fine | :too_many_samples(_) {
    expect not is_known
    return
  }

  for sample in samples.filter(it => not drawing.is_fixed_at(it.position)) {
    weighty = sample.influences.filter(share => share.weight != 0.0)
    for axis in 0..4 {
      sources = weighty.map(share => values[share.point].component(axis))
      if sources.all(it => it == sources[0]) {
        expect sample.value.component(axis) == nearest_step(sources[0], steps, false)
      }
    }
  }

  expect drawing.worst_error(samples, edit rng) <= 1.0
}
