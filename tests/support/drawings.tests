// Generates outlines, and checks them against curves that are made with passes.

import random { Rng }
import subdivide { Blendable, Curve, GridOutline, Measurable, Outline, Roundable, Rule, Sample }
import vectors { Vec2, Vec4, vec2 }
import ./chains { open_or_closed }
import ./rules { Known, convergent_rule }
import ./samples { shares }

// Everything that an outline is made from.
pub data Drawing<T: Blendable> {
  points: List<T>,
  is_closed: Bool,
  rule: Rule,
  tolerance: F64,
  corners: List<Int> = [],
  max_rows: Size = 4096,
}

// Some chains are straight and even, so that nothing hides what the rule itself does to a line.
pub fn drawing_of(take rule: Rule, edit rng: Rng, tolerance: F64) -> Drawing<Vec2<F64>> {
  (count, is_straight) = (rng.between(1, 8), rng.chance(0.2))
  points = List.filled_by(count, at => {
    if is_straight { vec2(F64(at), 1.0) } else { vec2(rng.float(), rng.float()) * 4.0 }
  })

  joins = rule.examine().joining() == :joins
  corners = List.filled_by(count, at => at).filter(_ => joins and rng.chance(0.2))
  Drawing { points, is_closed: not joins or rng.chance(0.5), rule, tolerance, corners }
}

pub fn small_drawing(edit rng: Rng) -> Drawing<Vec2<F64>> {
  texts = Known.all.map(known => known.text)
    + ["0 1 0 0; -1/4 3/4 3/4 -1/4", "0 1 0; -2/5 1 2/5", "2/5 1 -2/5; 0 1 0", "7/8 1/8; 3/8 5/8"]
  drawing_of(Rule.parse(texts[rng.below(texts.size)]), edit rng, 0.25)
}

// Returns a tolerance of which rounding to a grid can take up to this share.
pub fn tolerance_for(share: F64, steps: Int, axes: Int) -> F64 {
  F64(axes).sqrt() / 2.0 / F64(steps) / share
}

pub fn Drawing.outline<T: Measurable>(self) -> Outline<T> {
  if @is_closed {
    Outline.closed(@points, @rule, @tolerance, @corners, @max_rows)
  } else {
    Outline.open(@points, @rule, @tolerance, @corners, @max_rows)
  }
}

pub fn Drawing.on_grid<T: Roundable>(self, steps: Int) -> GridOutline<T> {
  if @is_closed {
    GridOutline.closed(@points, @rule, @tolerance, steps, @corners, @max_rows)
  } else {
    GridOutline.open(@points, @rule, @tolerance, steps, @corners, @max_rows)
  }
}

// These two are on a grid if they're given its steps.
fn Drawing.all<T: Roundable>(self, steps: Int?) -> List<Sample<T>> {
  if steps is some(count) { @on_grid(count).all() } else { @outline().all() }
}

fn Drawing.portion<T: Roundable>(
  self,
  steps: Int?,
  from: Int,
  to: Int,
  limit: Size,
) -> List<Sample<T>> {
  count = steps else return @outline().portion(from, to, limit)
  @on_grid(count).portion(from, to, limit)
}

pub fn Drawing.is_fixed_at(self, position: F64) -> Bool {
  ends = if @is_closed { List<Int>() } else { [0, @points.size - 1].list() }
  (ends + @corners).any(point => F64(point) == position)
}

fn Drawing.curve(self, passes: Size) -> Curve<T> {
  open_or_closed(@points, @is_closed, @rule, passes, @corners)
}

fn Drawing.most_passes(self) -> Size {
  var passes: Size = 0
  loop {
    _ = @curve(passes + 1) catch :too_many_points { return passes }
    passes += 1
  }
}

// Goes straight, at a steady pace, between the samples on either side of a position.
pub fn Drawing.reading<T: Measurable>(self, samples: [Sample<T>], position: F64) -> Vec4<F64> {
  passed = samples.partition_point(sample => sample.position <= position)
  (before, after) = (samples[(passed - 1).floor_mod(samples.size)], samples[passed % samples.size])
  start = before.position - if passed == 0 { F64(@points.size) } else { 0.0 }
  end = after.position + if passed == samples.size { F64(@points.size) } else { 0.0 }
  along = (position - start) / (end - start)
  before.value.coordinates().scale(1.0 - along) + after.value.coordinates().scale(along)
}

// Returns the curve's first point that's at or after a position, or else its last.
fn index_near<T: Blendable>(curve: Curve<T>, edge: Int, per_edge: Int, position: F64) -> Int {
  steps = ((position - F64(edge)) * F64(per_edge)).to_int() else panic("it's within an edge")
  min(curve.index_of(edge) + steps, curve.size() - 1)
}

// The furthest that the outline is from the deepest curve there is, in tolerances. It looks between
// and right beside some of its samples, and ever nearer to each original point, from both sides.
pub fn Drawing.worst_error<T: Measurable>(self, samples: [Sample<T>], edit rng: Rng) -> F64 {
  points = @points.map(point => point.coordinates())
  exact = Drawing {
    points,
    is_closed: @is_closed,
    rule: @rule,
    tolerance: @tolerance,
    corners: @corners,
  }

  passes = @most_passes()
  (deep, per_edge) = (exact.curve(passes), @rule.rows.size.pow(passes))
  var indexes = List<Int>()
  for _ in 0..min(samples.size, 24) {
    at = rng.below(samples.size)
    (start, end) = (samples[at].position, samples.get(at + 1)?.position else F64(@points.size))
    for along in [0.0, 0.5, rng.float(), rng.float(), 0.999] {
      position = start + along * (end - start)
      edge = min(position.to_int() else panic("it's on the chain"), @points.size - 1)
      indexes.push(index_near(deep, edge, per_edge, position))
    }
  }

  for _ in 0..min(@points.size, 4) {
    index = deep.index_of(rng.below(@points.size))
    for shift in rng.between(1, 3)..24 by 3 {
      for side in [-1, 1] {
        indexes.push((index + side * (per_edge >> shift)).floor_mod(deep.size()))
      }
    }
  }

  var worst = 0.0
  for index in indexes {
    Sample { value, position, .. } = deep.at(index)
    worst = max(worst, ((@reading(samples, position) - value) / @tolerance).length())
  }

  worst
}

// Some curve of the same chain has this very sample.
pub fn Drawing.has_refined_point<T: Blendable + Equal>(self, sample: Sample<T>) -> Bool {
  @has_point_near(sample.position, point => point == sample)
}

// Some curve of the same chain has a point beside this position that's as wanted.
fn Drawing.has_point_near(self, position: F64, is_wanted: fn(Sample<T>) -> Bool) -> Bool {
  edge = position.to_int() else return false
  for passes in 0..=@most_passes() {
    curve = @curve(passes)
    index = index_near(curve, edge, @rule.rows.size.pow(passes), position)
    if curve.portion(max(index - 1, 0), min(index + 2, curve.size())).any(is_wanted) { return true }
  }

  false
}

// Each coordinate is on a step, and within half a step of the refined point's.
pub fn is_rounded_from<T: Roundable>(sample: Sample<T>, refined: Sample<T>, steps: Int) -> Bool {
  (found, source) = (sample.value.coordinates(), refined.value.coordinates())
  on_steps = found.map(it => (it * F64(steps)).round() / F64(steps))
  epsilon = if T.is_f32 { F64(F32.epsilon()) } else { F64.epsilon() }
  reach = 0.5 / F64(steps) + epsilon * max(found.max_abs_component(), source.max_abs_component())
  sample.position == refined.position
    and sample.influences == refined.influences
    and found == T.from_coordinates(on_steps).coordinates()
    and (found - source).max_abs_component() <= reach
}

// Expects all that's promised of a whole outline, on a grid if it's given steps, and returns it.
pub fn Drawing.checked<T: Roundable + Equal>(
  self,
  seed: u64 = 1,
  steps: Int? = none,
) -> List<Sample<T>> {
  var rng = random.new(seed)
  (samples, count) = (@all(steps), @points.size)
  for at in 1..samples.size { expect samples[at - 1].position < samples[at].position }

  var edges = samples.map(sample => sample.position.floor())
  edges.dedup()
  expect edges == List.filled_by(count, edge => F64(edge))
  for point in 0..count {
    if not @is_fixed_at(F64(point)) { continue }
    sample = samples[samples.partition_point(it => it.position < F64(point))]
    expect sample.value == @points[point] and sample.position == F64(point)
    expect shares(sample) == [(point, 1.0)]
  }

  if count == 0 { return samples }
  expect @is_closed or samples[samples.size - 1].position == F64(count - 1)
  for _ in 0..6 {
    sample = samples[rng.below(samples.size)]
    if steps is some(per_unit) and not @is_fixed_at(sample.position) {
      expect @has_point_near(sample.position, refined => is_rounded_from(sample, refined, per_unit))
    } else {
      expect @has_refined_point(sample)
    }
  }

  expect @worst_error(samples, edit rng) <= 1.0
  samples
}

// Checks an outline under a generated rule. Returns false if the rule is too rough to outline in a
// few thousand samples, or in floats at all, or if there's a grid and it's too coarse.
pub fn checks_lopsided(seed: u64, has_grid: Bool) -> Bool {
  var rng = random.new(seed)
  rule = convergent_rule(edit rng)
  steps: Int? = if has_grid { rng.between(1, 20) } else { none }
  tolerance = match steps {
    some(count) => tolerance_for(0.1 + 1.2 * rng.float(), count, 2)
    none => 0.1.pow(2.0 * rng.float() - 0.5)
  }

  drawing = drawing_of(rule, edit rng, tolerance)
  _ = drawing.portion(steps, 0, drawing.points.size, 3000) catch e {
    expect e is :too_fine | :too_many_samples(_) or (has_grid and e == :grid_too_coarse)
    return false
  }

  _ = drawing.checked(seed, steps)
  true
}

// It also has to fit a limit just when it has no more samples than that.
pub fn expect_portion_is_a_slice(seed: u64, steps: Int?) {
  var rng = random.new(seed)
  drawing = small_drawing(edit rng)
  from = rng.between(0, drawing.points.size)
  to = rng.between(from, drawing.points.size)
  slice = drawing.all(steps).filter(sample => F64(from) <= sample.position < F64(to))
  expect drawing.portion(steps, from, to, slice.size) == slice
  if slice.size > 0 {
    expect drawing.portion(steps, from, to, slice.size - 1) fails :too_many_samples(_)
  }
}
