// The ranges of the numbers in settings and reports.

pub type Positive = Int where it >= 1

// This rules out NaN and the infinities too.
pub type Fraction = F64 where 0.0 <= it <= 1.0

// So does this.
pub type NonNegative = F64 where 0.0 <= it <= F64.max_value()

// Fractions are worked out to 15 decimal places, the most that every F64 keeps apart.
const steps = 1_000_000_000_000_000

// Divides in integers and rounds down, so that comparing the result with a threshold such as 0.1
// gives the exact answer, however large the counts are.
internal fn ratio(part: i128, whole: i128) -> Fraction {
  require 0 <= part <= whole and whole > 0

  claim never panics
  claim is_ratio(result, part, whole)

  units = Int(part.mul_div(steps, whole, :floor) else panic("a fraction's steps fit in an i128"))
  F64(units) / F64(steps)
}

// Whether `value` is part / whole, rounded down to 15 decimal places.
internal spec fn is_ratio(value: F64, part: Int, whole: Int) -> Bool {
  opaque
  whole > 0
    and 0 <= part * 1_000_000_000_000_000 / whole <= 1_000_000_000_000_000
    and identical(value, F64(part * 1_000_000_000_000_000 / whole) / 1e15)
}

// Whether part / whole, rounded down to 15 decimal places, is at least `threshold`.
internal spec fn ratio_meets(part: Int, whole: Int, threshold: F64) -> Bool {
  any value: F64 { is_ratio(value, part, whole) and value >= threshold }
}

internal proof fn ratio_grows(less: Int, more: Int, whole: Int, threshold: F64) {
  require 0 <= less <= more <= whole

  claim if ratio_meets(less, whole, threshold) { ratio_meets(more, whole, threshold) }

  if whole > 0 {
    high = more * steps / whole
    prove is_ratio(F64(high) / 1e15, more, whole)
  }
}
