// What a value needs in order to be refined, and how numbers, points, colors and poses have it.

import colors { Color }
import vectors { Vec2, Vec3, Vec4 }
import extra/space { Pose, Quat }

pub trait Blendable: Owned + Copy {
  // Returns the weighted average of some neighboring values, which are in order along the chain.
  // The weights sum to one, apart from rounding, and some may be negative or zero.
  blend(values: [Self], weights: [F64]) -> Self uses nothing
    require 0 < values.size == weights.size

  // The same, for values that go around a small loop and meet some points again. If a point's
  // weights cancel, `net` has zeros in their place, and it's otherwise the same. A type that holds
  // a rotation needs them as they are, since it may have made a full turn between the two.
  blend_laps(values: [Self], weights: [F64], _net: [F64]) -> Self uses nothing {
    Self.blend(values, weights)
  }
}

F64 is Blendable {
  fn blend(values: [F64], weights: [F64]) -> F64 { weighted_sum(values, weights, value => value) }

  fn blend_laps(values: [F64], _weights: [F64], net: [F64]) -> F64 { F64.blend(values, net) }
}

F32 is Blendable {
  fn blend(values: [F32], weights: [F64]) -> F32 { weighted_sum(values, weights, value => value) }

  fn blend_laps(values: [F32], _weights: [F64], net: [F64]) -> F32 { F32.blend(values, net) }
}

Vec2<T: Float> is Blendable {
  fn blend(values: [Vec2<T>], weights: [F64]) -> Vec2<T> {
    Vec2 {
      x: weighted_sum(values, weights, value => value.x),
      y: weighted_sum(values, weights, value => value.y),
    }
  }

  fn blend_laps(values: [Vec2<T>], _weights: [F64], net: [F64]) -> Vec2<T> {
    Vec2<T>.blend(values, net)
  }
}

Vec3<T: Float> is Blendable {
  fn blend(values: [Vec3<T>], weights: [F64]) -> Vec3<T> {
    Vec3 {
      x: weighted_sum(values, weights, value => value.x),
      y: weighted_sum(values, weights, value => value.y),
      z: weighted_sum(values, weights, value => value.z),
    }
  }

  fn blend_laps(values: [Vec3<T>], _weights: [F64], net: [F64]) -> Vec3<T> {
    Vec3<T>.blend(values, net)
  }
}

Vec4<T: Float> is Blendable {
  fn blend(values: [Vec4<T>], weights: [F64]) -> Vec4<T> {
    Vec4 {
      x: weighted_sum(values, weights, value => value.x),
      y: weighted_sum(values, weights, value => value.y),
      z: weighted_sum(values, weights, value => value.z),
      w: weighted_sum(values, weights, value => value.w),
    }
  }

  fn blend_laps(values: [Vec4<T>], _weights: [F64], net: [F64]) -> Vec4<T> {
    Vec4<T>.blend(values, net)
  }
}

// Colors mix as light does, and each counts for as much as it's opaque, so that a transparent one
// doesn't tint its neighbors. Negative weights can overshoot what a channel holds, so it's clamped.
Color is Blendable {
  fn blend(values: [Color], weights: [F64]) -> Color {
    alpha = weighted_sum(values, weights, color => F64(color.alpha()))
    shares = if alpha > 0.0 {
      List.filled_by(values.size, at => weights[at] * F64(values[at].alpha()) / alpha)
    } else {
      copy weights
    }

    red = blend_channel(values, shares, Color.red)
    green = blend_channel(values, shares, Color.green)
    blue = blend_channel(values, shares, Color.blue)
    colors.rgb(red, green, blue).with_alpha(nearest_byte(alpha))
  }

  fn blend_laps(values: [Color], _weights: [F64], net: [F64]) -> Color { Color.blend(values, net) }
}

fn blend_channel(values: [Color], weights: [F64], channel: fn(Color) -> u8) -> u8 {
  light = weighted_sum(values, weights, color => colors.srgb_to_linear(F64(channel(color)) / 255.0))
  nearest_byte(255.0 * colors.linear_to_srgb(light))
}

fn nearest_byte(value: F64) -> u8 { u8(value.round().to_int_clamped(0, 255)) }

// A quaternion and its negative are the same rotation. Each gets the sign that's nearer to the one
// before it, so that the blend turns the short way between neighbors. At exactly a half turn,
// neither is nearer. So it's the pair as written that decides, and every sample agrees on the way.
Quat<T: Float> is Blendable {
  fn blend(values: [Quat<T>], weights: [F64]) -> Quat<T> {
    var aligned = values.map(as_vector), is_flipped = false
    for at in 1..values.size {
      agreement = as_vector(values[at]).to_f64().dot(as_vector(values[at - 1]).to_f64())
      if agreement < 0.0 { is_flipped = not is_flipped }
      if is_flipped { aligned[at] = -aligned[at] }
    }

    sum = Vec4<T>.blend(aligned, weights)
    if sum.to_f64() == Vec4<F64>.zero() { return values[0] }  // They cancel, so any will do.

    // If they nearly cancel, the sum's own length would underflow.
    scaled = sum / T(sum.to_f64().max_abs_component())
    unit = scaled / scaled.length()
    Quat { parts: [unit.x, unit.y, unit.z, unit.w] }
  }
}

fn as_vector<T: Float>(turn: Quat<T>) -> Vec4<T> {
  vectors.vec4(turn.parts[0], turn.parts[1], turn.parts[2], turn.parts[3])
}

Pose<T: Float> is Blendable {
  fn blend(values: [Pose<T>], weights: [F64]) -> Pose<T> {
    Pose {
      turn: Quat<T>.blend(values.map(pose => pose.turn), weights),
      at: Vec3<T>.blend(values.map(pose => pose.at), weights),
    }
  }

  fn blend_laps(values: [Pose<T>], weights: [F64], net: [F64]) -> Pose<T> {
    Pose {
      turn: Quat<T>.blend(values.map(pose => pose.turn), weights),
      at: Vec3<T>.blend(values.map(pose => pose.at), net),
    }
  }
}

// This adds in F64s whatever the number's type is, since the limit on weights is set for those.
// A dual or a complex number has more than its real part, and the rest is added as it is.
fn weighted_sum<T, Number: Float>(values: [T], weights: [F64], part: fn(T) -> Number) -> Number {
  var sum = 0.0, rest = Number(0)
  for at, value in values {
    if weights[at] == 0.0 { continue }  // Zero times an infinity would be NaN.
    number = part(value)
    real = Number(number.real())
    sum += weights[at] * number.real()
    if number != real { rest += (number - real) * Number(weights[at]) }
  }

  Number(sum) + rest
}
