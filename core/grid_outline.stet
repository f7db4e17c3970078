// An outline whose samples are rounded to a grid through zero. The tolerance includes that
// rounding, since the planner leaves room for it.

import ./curve { Sample }
import ./grid { Grid, Steps }
import ./layout { Shape }
import ./measure { Gauge, Roundable }
import ./outline { Outline, default_max_samples, is_corner, point_count }
import ./outline_error { OutlineError }
import ./patch { Point }
import ./rule { Rule, default_max_rows }

pub type GridOutline<T: Roundable> { unrounded: Outline<T>, grid: Grid }

// Outlines a chain as `Outline.open` does, on a grid of so many steps to a unit. Its ends and
// corners still stay fixed, even if they're off the grid.
pub fn GridOutline.open(
  take points: List<T>,
  rule: Rule,
  tolerance: F64,
  steps_per_unit: Int,
  corners: [Int] = [],
  max_rows: Size = default_max_rows,
) -> GridOutline<T> fails OutlineError {
  GridOutline.of_shape(:open, points, rule, tolerance, steps_per_unit, corners, max_rows)
}

// The same, for a loop.
pub fn GridOutline.closed(
  take points: List<T>,
  rule: Rule,
  tolerance: F64,
  steps_per_unit: Int,
  corners: [Int] = [],
  max_rows: Size = default_max_rows,
) -> GridOutline<T> fails OutlineError {
  GridOutline.of_shape(:closed, points, rule, tolerance, steps_per_unit, corners, max_rows)
}

fn GridOutline.of_shape(
  shape: Shape,
  take points: List<T>,
  rule: Rule,
  tolerance: F64,
  steps_per_unit: Int,
  corners: [Int],
  max_rows: Size,
) -> GridOutline<T> fails OutlineError {
  grid = Grid { steps: Steps.of(steps_per_unit) else fail :bad_grid }
  gauge = Gauge(points, tolerance)
  outline = Outline.of_shape(shape, points, gauge, rule, corners, max_rows, grid)
  GridOutline { unrounded: outline, grid }
}

// Returns every sample, unless there are more than `max_samples`.
pub fn GridOutline.all(self, max_samples: Size = default_max_samples) -> List<Sample<T>>
    fails OutlineError {
  @round_all(@unrounded.all(max_samples))
}

// Returns the samples whose positions are from `from` up to but not including `to`, unless there
// are more than `max_samples`. Only the points near those are looked at.
pub fn GridOutline.portion(
  self,
  from: Int,
  to: Int,
  max_samples: Size = default_max_samples,
) -> List<Sample<T>> fails OutlineError {
  @round_all(@unrounded.portion(from, to, max_samples))
}

fn GridOutline.round_all(self, take samples: List<Sample<T>>) -> List<Sample<T>> {
  claim result.size == (old samples).size
  claim every at, sample in result {
    identical(sample, Sample { ..(old samples)[at], value: @rounded((old samples)[at]) })
  }

  for edit sample in samples { sample.value = @rounded(sample) }
  samples
}

fn GridOutline.rounded(self, sample: Sample<T>) -> T {
  T.from_coordinates(@rounded_part(sample, sample.value.coordinates()))
}

fn GridOutline.rounded_part(self, sample: Sample<T>, part: Point) -> Point {
  claim if sample.influences is [only]
      and 0 <= only.point < point_count(@unrounded)
      and sample.position == F64(only.point)
      and is_corner(@unrounded, only.point)
      and part.is_finite() {
    result == part
  }

  planner = @unrounded.planner
  stays = sample.influences is [only]
    and sample.position == F64(only.point)
    and planner.layout.is_corner(only.point)

  // Adding zero leaves a corner where it is, and makes a negative zero plain.
  if stays { part + Point.zero() } else { @grid.rounded(planner.gauge, part, sample.influences) }
}

// The same samples, before they're rounded.
pub spec fn unrounded<T: Roundable>(outline: GridOutline<T>) -> Outline<T> { outline.unrounded }
