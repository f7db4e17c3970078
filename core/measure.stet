// The values that have a distance between them, which are numbers and vectors.

import vectors { Vec2, Vec3, Vec4, vec2, vec3, vec4 }
import ./blend { Blendable }
import ./patch { Point }

pub trait Measurable: Blendable {
  // Returns the value's coordinates, padded with zeros.
  coordinates(self) -> Vec4<F64> uses nothing

  // Whether a blend of such values is rounded to F32s.
  const is_f32: Bool
}

F64 is Measurable {
  fn coordinates(self) -> Vec4<F64> { vec4(self, 0.0, 0.0, 0.0) }
  is_f32 = false
}

F32 is Measurable {
  fn coordinates(self) -> Vec4<F64> { vec4(F64(self), 0.0, 0.0, 0.0) }
  is_f32 = true
}

Vec2<T: Float + Measurable> is Measurable {
  fn coordinates(self) -> Vec4<F64> { vec4(@x, @y, T(0), T(0)).to_f64() }
  is_f32 = T.is_f32
}

Vec3<T: Float + Measurable> is Measurable {
  fn coordinates(self) -> Vec4<F64> { Vec4.of(self, T(0)).to_f64() }
  is_f32 = T.is_f32
}

Vec4<T: Float + Measurable> is Measurable {
  fn coordinates(self) -> Vec4<F64> { @to_f64() }
  is_f32 = T.is_f32
}

// A value that's nothing but its coordinates, so that it can be put on a grid.
pub trait Roundable: Measurable {
  // Undoes `coordinates`.
  from_coordinates(point: Vec4<F64>) -> Self uses nothing
}

F64 is Roundable {
  fn from_coordinates(point: Vec4<F64>) -> F64 { point.x }
}

F32 is Roundable {
  fn from_coordinates(point: Vec4<F64>) -> F32 { F32(point.x) }
}

Vec2<T: Float + Measurable> is Roundable {
  fn from_coordinates(point: Vec4<F64>) -> Vec2<T> { vec2(T(point.x), T(point.y)) }
}

Vec3<T: Float + Measurable> is Roundable {
  fn from_coordinates(point: Vec4<F64>) -> Vec3<T> { vec3(T(point.x), T(point.y), T(point.z)) }
}

Vec4<T: Float + Measurable> is Roundable {
  fn from_coordinates(point: Vec4<F64>) -> Vec4<T> {
    vec4(T(point.x), T(point.y), T(point.z), T(point.w))
  }
}

// The measured parts of a chain's points, and how far off they may be.
pub data Gauge { parts: List<Point>, is_f32: Bool, tolerance: F64 }

pub fn Gauge.new<T: Measurable>(parts: [T], tolerance: F64) -> Gauge {
  Gauge { parts: parts.map(part => part.coordinates()), is_f32: T.is_f32, tolerance }
}

// Returns the way from one of the chain's points to a part, in tolerances. Seen like this, a chain
// loses no digits for being far from zero, and its squares don't overflow or vanish.
pub fn Gauge.seen_from(self, point: Int, part: Point) -> Point {
  origin = @parts[point.floor_mod(@parts.size)]
  if (part - origin).is_finite() {
    (part - origin) / @tolerance
  } else {
    part / @tolerance - origin / @tolerance
  }
}

// Leaves a blend of parts with only the digits that their own type holds.
pub fn Gauge.narrowed(self, part: Point) -> Point {
  if @is_f32 { part.to_f32().to_f64() } else { part }
}

// How far apart the floats may be near a part, in tolerances.
pub fn Gauge.spacing_at(self, part: Point) -> F64 {
  (epsilon, smallest) = if @is_f32 {
    (F64(F32.epsilon()), F64(F32.smallest_normal()))
  } else {
    (F64.epsilon(), F64.smallest_normal())
  }

  epsilon * max(part.max_abs_component(), smallest) / @tolerance
}
