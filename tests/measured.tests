// Outlines that are measured by a part, which has to blend as the whole values do.

import colors { Color }
import subdivide { Outline, OutlineError, Rule }

fn by_red(reds: [u8], tolerance: F64, corners: [Int] = []) -> Outline<Color> {
  tints = reds.map(red => colors.rgb(red, 0, 0))
  Outline.open_by(tints, tint => F64(tint.red()), Rule.chaikin(), tolerance, corners)
}

test "a color's channel is refused if it blends too differently from a number" {
  expect by_red([0, 255], 1.0).all() fails :nonlinear_part(0)
  expect by_red([200, 204], 8.0).all().map(it => it.value.red()) == [200, 204]

  tints = [colors.rgb(0, 9, 0), colors.rgb(255, 0, 0), colors.rgb(40, 0, 200)].list()
  expect Outline
    .open_by(tints, tint => F64(tint.red()), Rule.cubic(), 0.01)
    .all() fails :nonlinear_part(0)
  expect "{OutlineError.nonlinear_part(3)}".contains("edge from point 3")
}

test "an edge that fails the check refuses nothing across a corner" {
  outline = by_red([200, 204, 0], 8.0, corners: [1])
  expect outline.all() fails :nonlinear_part(1)
  expect outline.portion(1, 2) fails :nonlinear_part(1)
  expect outline.portion(0, 1).map(it => it.value.red()) == [200]
  expect outline.portion(2, 3).map(it => it.value.red()) == [0]
  expect outline.portion(1, 1).is_empty()
}

test "F32s that are measured as F64s are refused where their own rounding shows" {
  far: List<F32> = [1_000_000.0, 1_000_008.0, 1_000_008.0, 1_000_000.0]
  expect Outline.open_by(far, x => F64(x), Rule.cubic(), 0.001).all() fails :nonlinear_part(0)
  expect Outline.open_by(far, x => x, Rule.cubic(), 0.001).all() fails :too_fine
  expect Outline.open_by(far, x => F64(x), Rule.cubic(), 1.0).all().map(it => it.position)
    == [0.0, 1.0, 1.5, 2.0, 3.0]
}
