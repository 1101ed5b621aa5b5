import ./helpers { compared, mix_of }
import ./watches { Watch }

test "a summary says how much it left out" {
  expect compared([9000, 997, 1, 1, 1], [700, 100, 0, 0, 0, 199, 1]).summary(2) == """
    Drift: distance 20.0%, p < 0.0001
      items: 1,000 recent, 10,000 in the reference
      responsible: 0, 5
      movers: 0 90.0% -> 70.0%, 5 0.0% -> 19.9% and 2 more
      new: 5 (199), 6 (1)
      gone: 2 (1), 3 (1) and 1 more
    """
}

test "a summary has no line for an empty list" {
  expect compared([1], [1]).summary() == """
    Can't tell (too few items): distance 0.0%, p = 1.0000
      items: 1 recent, 1 in the reference
      movers: (rare categories) 100.0% -> 100.0%
    """
}

// A report that has this verdict, and the first line of its summary.
fn example_of(verdict: Verdict) -> (Report<Int>, Text) {
  ones = List.filled(500, 1)
  zeros = List.filled(500, 0)
  match verdict {
    :too_few_items =>
      (compared([199, 0], [0, 199]), "Can't tell (too few items): distance 100.0%, p < 0.0001")
    :drift => (compared([50_000, 50_000], [60_000, 40_000]), "Drift: distance 10.0%, p < 0.0001")
    :watch_tripped => {
      watches = Watches.of([Watch<Int> { name: "errors", categories: [1] }])
      report = compare(mix_of([9990, 10]), mix_of([9500, 500]), Thresholds {}, watches)
      (report, "Alert (a watch has tripped): distance 4.9%, p < 0.0001")
    }
    :too_sparse => (
      compared(ones, zeros + ones),
      "Can't tell (every category is too rare): distance 0.0%, p = 1.0000",
    )
    :too_many_new => (
      compared([500] + ones, [500] + zeros + ones),
      "Can't tell (too many items are new): distance 0.0%, p = 1.0000",
    )
    :too_noisy => (
      compared([500, 500], [600, 400]),
      "Can't tell (too much of the distance may be chance): distance 10.0%, p < 0.0001",
    )
    :mostly_pooled => (
      compared([100] + ones, [100] + ones),
      "Can't tell (most items are in rare categories): distance 0.0%, p = 1.0000",
    )
    :not_large =>
      (compared([500, 500], [500, 500]), "No drift (not large): distance 0.0%, p = 1.0000")
    :not_significant =>
      (compared([100, 100], [124, 76]), "No drift (not significant): distance 12.0%, p = 0.0313")
  }
}

test "each verdict has its own headline" {
  verdict = each(Verdict.all)
  (report, first_line) = example_of(verdict)
  expect report.verdict == verdict and report.summary().lines()[0] == first_line
}

test "a summary doesn't say that all is well when every category is rare" {
  ones = List.filled(500, 1)
  expect compared(ones, List.filled(500, 0) + ones).summary().lines()[0]
    == "Can't tell (every category is too rare): distance 0.0%, p = 1.0000"
}
