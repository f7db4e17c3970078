// Why an outline can't be made, or its samples can't be given.

pub type OutlineError =
  | bad_tolerance
  | bad_grid
  | not_proved_to_converge
  | not_proved_to_join
  | no_such_point(Int)
  | no_such_portion(Int, Int)
  | not_finite(Int)
  | too_fine
  | grid_too_coarse
  | too_many_samples(Int)
  | nonlinear_part(Int)

pub OutlineError is Shown {
  fn text(self) -> Text {
    match self {
      :bad_tolerance => "the tolerance isn't a finite number above zero"
      :bad_grid => "the grid has fewer than one step to a unit"
      :not_proved_to_converge => "the rule isn't proved to converge, within max_rows"
      :not_proved_to_join => "the rule isn't proved to join ends and corners, within max_rows"
      :no_such_point(point) => "the chain has no point {point}"
      :no_such_portion(from, to) => "the chain has no portion from {from} to {to}"
      :not_finite(point) => "point {point} has a measured coordinate that's infinite or NaN"
      :too_fine => "the tolerance is too fine for the precision of the values or positions"
      :grid_too_coarse => "rounding to the grid would leave no room within the tolerance"
      :too_many_samples(limit) => "there would be more samples than max_samples, which is {limit}"
      :nonlinear_part(edge) =>
        "on the edge from point {edge}, the measured part doesn't blend as a plain number does"
    }
  }
}
