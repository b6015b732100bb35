// Aligns two sampled series by dynamic time warping, within limits on stretching, and reports where
// they differ in pace and where in value.

pub module

import ./limits

pub type Positive = limits.Positive

pub type Limits = limits.Limits
pub type Span = limits.Span
