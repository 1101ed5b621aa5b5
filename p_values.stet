// Shares max_p_value out among the tests. Each test's chance is multiplied by the number of ways
// that its allowance is divided (Bonferroni), so any p-value can be compared with max_p_value as it
// is.
//
// Drift gets all of max_p_value:
// - Half goes to the chi-square test.
// - Half goes to the groups' own tests, in equal parts for each category and the pool, and for a
//   rise and a fall in each.
//
// The watches get as much again, in equal parts for each watch, and for a rise and a fall in each.

import ./counts { Counts }
import ./mix { max_total }
import ./numbers { Fraction }
import ./significance { chi_square_test, split_chance }

// The chi-square test, and the groups' own tests.
const kinds_of_test = 2.0

// A rise, and a fall.
const directions = 2.0

// The p-value of a change that's spread over these groups.
internal fn chi_square_p_value(groups: [Counts]) -> Fraction {
  proved require every group in groups { group.both() > 0 }
  proved require groups.sum(group => group.reference) <= max_total
  proved require groups.sum(group => group.recent) <= max_total

  claim never panics
  claim terminates

  as_p_value(kinds_of_test * chi_square_test(groups))
}

// The p-value of one group's change. `tests` is the number of categories, and one for the pool.
internal fn own_p_value(counts: Counts, totals: Counts, tests: Int) -> Fraction {
  require totals.reference > 0 and totals.recent > 0
  require counts.reference <= totals.reference and counts.recent <= totals.recent

  claim never panics
  claim terminates
  spec bound = split_chance(counts, totals) * F64(tests) * 4.0
  claim result == if 0.0 <= bound < 1.0 { bound } else { 1.0 }

  as_p_value(split_chance(counts, totals) * F64(tests) * (directions * kinds_of_test))
}

// The p-value of one watch's change.
internal fn watch_p_value(counts: Counts, totals: Counts, watches: Size) -> Fraction {
  proved require totals.reference > 0 and totals.recent > 0
  proved require counts.reference <= totals.reference and counts.recent <= totals.recent

  as_p_value(split_chance(counts, totals) * F64(watches) * directions)
}

// Caps a bound on a chance at 1. The prover can't follow exp or ln, so it's only tested that a
// bound is never undefined. If one ever were, it counts as no evidence, and doesn't stop the
// caller.
fn as_p_value(bound: F64) -> Fraction {
  if 0.0 <= bound < 1.0 { bound } else { 1.0 }
}
