// What a value needs in order to be refined.

pub trait Blendable: Owned + Copy {
  // Returns the weighted average of some values, which are in order along the chain. The weights
  // sum to one, apart from rounding, and some may be negative.
  blend(values: [Self], weights: [F64]) -> Self uses nothing
    require 0 < values.size == weights.size
}

F64 is Blendable {
  fn blend(values: [F64], weights: [F64]) -> F64 { weighted_sum(values, weights, value => value) }
}

fn weighted_sum<T>(values: [T], weights: [F64], part: fn(T) -> F64) -> F64 {
  var sum = 0.0
  for at, value in values { sum += weights[at] * part(value) }
  sum
}
