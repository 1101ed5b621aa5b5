// The ranges of the numbers in settings and reports.

pub type Positive = Int where it >= 1

// This rules out NaN and the infinities too.
pub type Fraction = F64 where 0.0 <= it <= 1.0
