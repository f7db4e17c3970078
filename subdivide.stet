// Refines chains of points, colors or poses under a small table of weights.

pub module

import ./core/fraction
import ./core/rule

pub type Denominator = fraction.Denominator

pub type Fraction = fraction.Fraction
pub type Rule = rule.Rule
pub type RuleError = rule.RuleError
