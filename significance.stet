// Works out how likely a difference between two samples would be, if both came from the same mix.
// The reference is treated as a sample too, so a small one isn't trusted more than it deserves.

import ./counts { Counts, Move }
import ./mix { max_total }

fn sum_of(parts: [Counts]) -> Counts {
  proved require parts.sum(part => part.reference) <= max_total
  proved require parts.sum(part => part.recent) <= max_total

  claim never panics

  Counts { reference: parts.sum(part => part.reference), recent: parts.sum(part => part.recent) }
}

// The p-value of a chi-square test that two samples are split among the parts in the same way. It's
// only accurate if each part is expected to have several items in each sample. Even then, Pearson's
// statistic overrates a small part that has too many, and the G statistic one that has too few, so
// this takes the smaller of the two.
internal fn chi_square_test(parts: [Counts]) -> F64 {
  proved require every part in parts { part.both() > 0 }
  proved require parts.sum(part => part.reference) <= max_total
  proved require parts.sum(part => part.recent) <= max_total

  claim never panics
  claim terminates
  tested claim 0.0 <= result <= 1.0

  totals = sum_of(parts)
  if parts.size < 2 or totals.reference == 0 or totals.recent == 0 { return 1.0 }

  statistic = min(
    parts.sum(part => pearson_term(part, totals)),
    2.0 * parts.sum(part => log_likelihood_ratio(part, totals)),
  )

  chi_square_tail(statistic, parts.size - 1)
}

// With two samples, the usual (observed - expected)^2 / expected adds up to this. It divides by the
// part's count in both samples together, which isn't 0 even for a new category.
fn pearson_term(part: Counts, totals: Counts) -> F64 {
  F64(Move.of(part, totals).rise()).powi(2)
    / (F64(part.both()) * F64(totals.reference) * F64(totals.recent))
}

// The chance that a chi-square variable is at least `statistic`. For whole degrees of freedom
// that's a finite sum (Abramowitz and Stegun, 26.4.4 and 26.4.5). Each term is worked out from its
// logarithm, since its factors can overflow.
fn chi_square_tail(statistic: F64, degrees_of_freedom: Int) -> F64 {
  half = statistic / 2.0
  if half == 0.0 { return 1.0 }

  is_odd = degrees_of_freedom % 2 == 1
  ln_half = half.ln()
  var tail = if is_odd { half.sqrt().erfc() } else { 0.0 }
  for step in 0..degrees_of_freedom / 2 {
    power = F64(step) + if is_odd { 0.5 } else { 0.0 }
    tail += (power * ln_half - half - (power + 1.0).ln_gamma()).exp()
  }

  // Rounding can take the sum just past 1.
  if tail > 1.0 { 1.0 } else { tail }
}

// An upper bound on the chance that a part's items would be split between the samples at least this
// unevenly, in this direction. It's the Chernoff bound on Fisher's exact test (Hoeffding 1963,
// theorems 1 and 4), so unlike the chi-square test it holds however few items are expected.
internal fn split_chance(part: Counts, totals: Counts) -> F64 {
  require totals.reference > 0 and totals.recent > 0
  require part.reference <= totals.reference and part.recent <= totals.recent

  claim never panics
  claim terminates
  tested claim 0.0 <= result <= 1.0

  // The bound is loose for a part that has most of the items. But a part is split this unevenly
  // exactly when the rest are, the other way, so their bound holds for it too.
  rest = Counts {
    reference: totals.reference - part.reference,
    recent: totals.recent - part.recent,
  }

  (-max(log_likelihood_ratio(part, totals), log_likelihood_ratio(rest, totals))).exp()
}

// How much better the part's own split explains its counts than the split of the totals does.
fn log_likelihood_ratio(part: Counts, totals: Counts) -> F64 {
  fraction = F64(part.both()) / F64(totals.both())
  excess = F64(Move.of(part, totals).rise()) / F64(totals.both())
  recent = surprise(part.recent, fraction * F64(totals.recent), excess)
  reference = surprise(part.reference, fraction * F64(totals.reference), -excess)

  // The two nearly cancel when the splits agree, and rounding can leave them just below 0.
  max(recent + reference, 0.0)
}

// Returns count * ln(count / expected). `excess` is count - expected, worked out from integers,
// because the ratio of two large and close counts would lose the digits that matter.
fn surprise(count: Size, expected: F64, excess: F64) -> F64 {
  if count == 0 { return 0.0 }
  is_close = excess.abs() < expected / 2.0
  F64(count) * if is_close { (excess / expected).log1p() } else { (F64(count) / expected).ln() }
}
