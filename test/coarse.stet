// Outlines long random chains on a grid whose rounding can take nine tenths of the tolerance. None
// may be refused. The edges that leave least room are too rare for a generated test to meet.

import random
import subdivide { GridOutline, Roundable, Rule }
import vectors { vec2, vec4 }

fn outline<T: Roundable>(points: List<T>, rule: Rule, half_diagonal: F64) {
  corners = List.filled_by(points.size / 50, at => 50 * at)
  whole = GridOutline.open(points, rule, half_diagonal / 0.9, 1, corners)
  for edge in 0..points.size { _ = whole.portion(edge, edge + 1) }
}

fn main() {
  // These are the other well-known rules whose new points fall between the old ones.
  between = [
    "-7/128 105/128 35/128 -5/128; -5/128 35/128 105/128 -7/128",
    "5/6 1/6; 1/2 1/2; 1/6 5/6",
    "3/16 12/16 1/16; 1/16 12/16 3/16; 0 10/16 6/16; 0 6/16 10/16",
  ]

  others = [Rule.cubic(), Rule.four_point()].list() + between.map(text => Rule.parse(text))
  var rng = random.new(1)
  for (rule, count) in [(Rule.chaikin(), 400_000)].list() + others.map(rule => (rule, 20_000)) {
    start = Clock.monotonic()
    tenths = List.filled_by(count, _ => F64(rng.below(60)) / 10.0)
    outline(tenths, rule, 0.5)
    outline(tenths.map(x => vec4(x, -x, x + 1.0, x).to_f32()), rule, 1.0)

    // A level axis that's on the grid takes no rounding.
    outline(tenths.map(x => vec2(3.0, x)), rule, 0.5)
    Console.print("{3 * count} edges under {rule}: {Clock.monotonic() - start}")
  }
}
