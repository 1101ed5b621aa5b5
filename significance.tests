fn is_close(value: F64, wanted: F64) -> Bool { (value - wanted).abs() <= wanted * 1e-9 }

fn counts(reference: Size, recent: Size) -> Counts { Counts { reference, recent } }

// The expected values were worked out to 40 digits with mpmath's incomplete gamma function.
test "chi-square tails match an independent library" {
  (degrees_of_freedom, statistic, tail) = each(
    (1, 3.841458820694124, 0.05),
    (2, 5.991464547107979, 0.05),
    (3, 0.5, 0.9188914116546759),
    (5, 15.086272469388987, 0.01),
    (10, 3.0, 0.9814240637778593),
    (1, 500.0, 9.505397766554092e-111),
    (7, 1000.0, 1.204426773519019e-211),
    (100, 150.0, 0.0009039320423540091),
    (1001, 900.0, 0.9899103826844657),
    (100_000, 101_500.0, 0.0004204549712696571),
    (4, 0.0, 1.0),
    (5, 1e17, 0.0),
  )

  expect is_close(chi_square_tail(statistic, degrees_of_freedom), tail)
}

test "the chi-square test matches the textbook formulas, and takes the more cautious" {
  // Pearson's statistic is 8.04, and G is 8.06.
  parts = [counts(90, 30), counts(60, 45), counts(50, 25)]
  expect is_close(chi_square_test(parts), 0.01799147682665848)

  // Pearson's statistic is 16.67, and G is 15.56.
  expect is_close(chi_square_test([counts(10, 20), counts(190, 80)]), 7.979250860859506e-5)
}

test "a table with nothing to compare isn't significant" {
  expect chi_square_test([]) == 1.0
  expect chi_square_test([counts(5, 900)]) == 1.0
  expect chi_square_test([counts(5, 0), counts(9, 0)]) == 1.0
}

test "a part that's new has the chance that all of its items fall in the recent sample" {
  expect is_close(split_chance(counts(0, 3), counts(900, 100)), 0.001)
  expect is_close(split_chance(counts(2, 0), counts(900, 100)), 0.81)
  expect split_chance(counts(90, 10), counts(900, 100)) == 1.0
}

// The excess is three standard deviations, so the bound is close to exp(-3^2 / 2).
test "the bound keeps its digits for huge counts" {
  chance =
    split_chance(counts((1 << 53) - (3 << 26), (1 << 53) + (3 << 26)), counts(1 << 56, 1 << 56))
  expect chance.is_near((-4.5).exp(), 1e-8)
}

fn choose(n: Int, k: Int) -> F64 {
  var ways = 1.0
  for i in 0..k { ways *= F64(n - i) / F64(i + 1) }
  if k < 0 or k > n { 0.0 } else { ways }
}

fn fisher_tail(part: Counts, totals: Counts) -> F64 {
  is_high = part.recent * totals.reference >= part.reference * totals.recent
  var ways = 0.0
  for other in 0..=totals.recent {
    if other == part.recent or (other > part.recent) == is_high {
      ways += choose(totals.recent, other) * choose(totals.reference, part.both() - other)
    }
  }

  ways / choose(totals.both(), part.both())
}

// A bound that's too low raises false alarms, and one that's too high lets a culprit off. It may
// lose half of the exact tail's digits, and a factor for the number of tables with these totals.
test "the bound is never below Fisher's exact tail, nor far above it" {
  totals = counts(each(1, 2, 7, 30, 200), each(1, 3, 30))
  tables = F64((totals.reference + 1) * (totals.recent + 1))
  for reference in 0..=totals.reference {
    for recent in 0..=totals.recent {
      exact = fisher_tail(counts(reference, recent), totals)
      bound = split_chance(counts(reference, recent), totals)
      expect bound >= exact * (1.0 - 1e-9)
      expect bound <= (exact * tables).sqrt()
    }
  }
}

test "rounding doesn't take the p-value of a near match past 1" {
  parts = List.filled(each(20..60), counts(100, 100)) + [counts(100, 110)]
  expect 0.999 < chi_square_test(parts) <= 1.0
}
