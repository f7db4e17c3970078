// The chains that tests share: a square, and small ones that are generated.

import subdivide { Blendable, Curve, Rule }
import vectors { Vec2, vec2 }

pub const square: List<Vec2<F64>> = [vec2(0.0, 0.0), vec2(8.0, 0.0), vec2(8.0, 8.0), vec2(0.0, 8.0)]

type Passes = Int where 0 <= it <= 3

pub data Original { value: i8, is_corner: Bool }
type Originals = List<Original> where it.size <= 6
pub data Chain { points: Originals, is_closed: Bool, passes: Passes }

pub fn Chain.values(self) -> List<F64> { @points.map(point => F64(point.value)) }

pub fn Chain.marked(self) -> List<Int> {
  List.filled_by(@points.size, at => at).filter(at => @points[at].is_corner)
}

pub fn Chain.is_fixed(self, at: Int) -> Bool {
  @points[at].is_corner or (not @is_closed and (at == 0 or at == @points.size - 1))
}

pub fn Chain.curve(self, rule: Rule) -> Curve<F64> { @curve_of(@values(), rule) }

pub fn Chain.curve_of<T: Blendable>(self, values: [T], rule: Rule) -> Curve<T> {
  open_or_closed(values, @is_closed, rule, @passes, @marked())
}

pub fn open_or_closed<T: Blendable>(
  values: [T],
  is_closed: Bool,
  rule: Rule,
  passes: Size,
  corners: [Int] = [],
) -> Curve<T> {
  if is_closed {
    Curve.closed(copy values, rule, passes, corners)
  } else {
    Curve.open(copy values, rule, passes, corners)
  }
}
