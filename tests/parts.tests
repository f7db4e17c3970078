// Compares each kind of value with the model, which refines its parts one at a time.

import random { Rng }
import subdivide { Blendable, Rule }
import vectors { vec2, vec3, vec4 }
import ./model { model }
import ./samples { Chain, Known, Table, is_close }

fn coordinate(edit rng: Rng) -> F64 { F64(rng.between(-100, 100)) }

fn refined<T: Blendable>(chain: Chain, values: [T], rule: Rule) -> List<T> {
  chain.curve_of(values, rule).all().map(sample => sample.value)
}

fn by_hand<T>(chain: Chain, values: [T], rule: Rule, part: fn(T) -> F64) -> List<F64> {
  model(chain, values.map(part), rule).map(((_, value)) => value)
}

fn expect_part_by_hand<T: Blendable>(chain: Chain, values: [T], rule: Rule, part: fn(T) -> F64) {
  expected = by_hand(chain, values, rule, part)
  found = refined(chain, values, rule)
  expect found.size == expected.size
  for at, value in found { expect is_close(part(value), expected[at]) }
}

test "each coordinate of a Vec2 is refined by the table" (chain: Chain, drawn: Table, seed: u64) {
  var rng = random.new(seed)
  points = chain.values().map(x => vec2(x, coordinate(edit rng)))
  expect_part_by_hand(chain, points, drawn.rule(), point => point.x)
  expect_part_by_hand(chain, points, drawn.rule(), point => point.y)
}

test "each coordinate of a Vec3 is refined by the table" (chain: Chain, drawn: Table, seed: u64) {
  var rng = random.new(seed)
  points = chain.values().map(x => vec3(x, coordinate(edit rng), coordinate(edit rng)))
  expect_part_by_hand(chain, points, drawn.rule(), point => point.x)
  expect_part_by_hand(chain, points, drawn.rule(), point => point.y)
  expect_part_by_hand(chain, points, drawn.rule(), point => point.z)
}

test "each coordinate of a Vec4 is refined by the table" (chain: Chain, drawn: Table, seed: u64) {
  var rng = random.new(seed)
  points = chain.values()
    .map(x => vec4(x, coordinate(edit rng), coordinate(edit rng), coordinate(edit rng)))
  expect_part_by_hand(chain, points, drawn.rule(), point => point.x)
  expect_part_by_hand(chain, points, drawn.rule(), point => point.y)
  expect_part_by_hand(chain, points, drawn.rule(), point => point.z)
  expect_part_by_hand(chain, points, drawn.rule(), point => point.w)
}

// These values are at most 128, where F32s are about 1e-5 apart.
test "F32s are refined by the table, alone or in vectors" (chain: Chain, known: Known) {
  rule = known.rule()
  numbers = chain.values().map(x => F32(x))
  alone = refined(chain, numbers, rule)
  twos = refined(chain, numbers.map(x => vec2<F32>(x, x)), rule)
  threes = refined(chain, numbers.map(x => vec3<F32>(x, x, x)), rule)
  fours = refined(chain, numbers.map(x => vec4<F32>(x, x, x, x)), rule)
  for at, expected in by_hand(chain, numbers, rule, x => F64(x)) {
    found = [alone[at], twos[at].y, threes[at].z, fours[at].w]
    expect found.all(x => (F64(x) - expected).abs() < 1e-4)
  }
}
