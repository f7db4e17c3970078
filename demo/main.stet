// Prints an SVG picture of one outline under several rules.

import colors
import markup
import subdivide { Curve, Rule }
import vectors { Vec2, vec2 }

type Point = Vec2<F64>

const heart: List<Point> = [
  vec2(150.0, 90.0),
  vec2(190.0, 40.0),
  vec2(255.0, 60.0),
  vec2(255.0, 145.0),
  vec2(150.0, 240.0),
  vec2(45.0, 145.0),
  vec2(45.0, 60.0),
  vec2(110.0, 40.0),
]

// These are the heart's notch and its tip.
const corners: List<Int> = [0, 4]

fn main() {
  jagged = Rule.parse("0 1 0 0; -1/4 3/4 3/4 -1/4")
  panels = [
    panel("Chaikin's rule: {verdict(Rule.chaikin())}", outline(Rule.chaikin(), [])),
    panel("The same, with two corners", outline(Rule.chaikin(), corners)),
    panel("Four points: {verdict(Rule.four_point())}", outline(Rule.four_point(), corners)),
    panel("Other weights: {verdict(jagged)}", outline(jagged, [])),
    panel("One portion, and what influences it", portion()),
    panel("Colors are refined too", rainbow()),
  ]

  placed = List.filled_by(panels.size, at => moved(panels[at], 25 + 310 * (at % 3), 300 * (at / 3)))
  picture: Html = """
    <svg xmlns="http://www.w3.org/2000/svg" width="950" height="600" font-family="sans-serif">
    <rect width="950" height="600" fill="white"/>{placed}</svg>
    """
  Console.print(picture.text())
}

fn verdict(rule: Rule) -> Text {
  found = rule.examine()
  match (found.smoothness(), found.convergence()) {
    (:smooth(derivatives), _) => "smooth (C{derivatives})"
    (:undecided, :converges) => "converges, smoothness undecided"
    (:undecided, :undecided) => "undecided"
  }
}

fn outline(rule: Rule, sharp: [Int]) -> Html {
  points = Curve.closed(heart, rule, 6, sharp).all().map(sample => sample.value)
  "<polygon points='{listed(points)}' fill='#fde3e6' stroke='#c81e4b' stroke-width='1.5' stroke-linejoin='round'/>"
}

// Refines only the stretch from point 2 to point 3.
fn portion() -> Html {
  curve = Curve.closed(heart, Rule.cubic(), 6, corners)
  samples = curve.portion(curve.index_of(2), curve.index_of(3) + 1)
  used = Set.of(samples.flat_map(sample => sample.influences.map(share => share.point)))
  rings = used.keys().map(point => dot(heart[point], 8, "#f5b942"))
  points = samples.map(sample => sample.value)
  "{rings}<polyline points='{listed(points)}' fill='none' stroke='#c81e4b' stroke-width='3'/>"
}

// Two chains with the same rule, length and corners line up point for point.
fn rainbow() -> Html {
  names = ["crimson", "tomato", "orange", "gold", "seagreen", "teal", "royalblue", "purple"]
  tints = names.map(name => colors.parse(name) else panic("it's a CSS color"))
  paint = Curve.closed(tints, Rule.four_point(), 5, corners)
  path = Curve.closed(heart, Rule.four_point(), 5, corners)
  dots = List.filled_by(path.size(), at => {
    tint = paint.at(at).value
    dot(path.at(at).value, 8, "rgb({tint.red()},{tint.green()},{tint.blue()})")
  })

  "{dots}"
}

// Lays the original chain over a drawing, and a caption under it.
fn panel(caption: Str, drawing: Html) -> Html {
  """
    {drawing}<polygon points="{listed(heart)}" fill="none" stroke="#999" stroke-dasharray="3 3"/>
    {heart.map(point => dot(point, 3, "#333"))}
    <text x="150" y="282" font-size="12" text-anchor="middle">{caption}</text>
    """
}

fn moved(drawing: Html, x: Int, y: Int) -> Html {
  "<g transform='translate({x},{y})'>{drawing}</g>"
}

fn dot(center: Point, radius: Int, fill: Str) -> Html {
  "<circle cx='{center.x.to_fixed(2)}' cy='{center.y.to_fixed(2)}' r='{radius}' fill='{fill}'/>"
}

fn listed(points: [Point]) -> Text {
  points.map(point => "{point.x.to_fixed(2)},{point.y.to_fixed(2)}").join(" ")
}
