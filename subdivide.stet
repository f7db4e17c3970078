// Refines chains of points, colors or poses under a small table of weights.

pub module

import ./core/blend
import ./core/curve
import ./core/fraction
import ./core/grid_outline
import ./core/layout
import ./core/measure
import ./core/outline
import ./core/outline_error
import ./core/recipe
import ./core/rule
import ./core/smoothness

pub type Fraction = fraction.Fraction
pub type Denominator = fraction.Denominator
pub type Rule = rule.Rule
pub type RuleError = rule.RuleError

pub trait Blendable = blend.Blendable
pub type Curve<T: Blendable> = curve.Curve<T>
pub type Sample<T: Blendable> = curve.Sample<T>
pub type Influence = recipe.Influence
pub type CurveError = layout.CurveError

pub trait Measurable = measure.Measurable
pub type Outline<T: Blendable> = outline.Outline<T>
pub type OutlineError = outline_error.OutlineError

pub trait Roundable = measure.Roundable
pub type GridOutline<T: Roundable> = grid_outline.GridOutline<T>

pub type Examination = smoothness.Examination
pub type Convergence = smoothness.Convergence
pub type Smoothness = smoothness.Smoothness
pub type Joining = smoothness.Joining
pub type Evidence = smoothness.Evidence
