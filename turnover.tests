import ./helpers { mix_of }
import ./report { Thresholds, compare }

fn pairs(tallies: [Tally<Int>]) -> List<(Int, Int)> {
  tallies.map(tally => (tally.category, tally.count))
}

test "newcomers and disappearances are listed most frequent first, even if they were pooled" {
  report = compare(mix_of([900, 1, 99, 0, 0, 0]), mix_of([900, 0, 0, 1, 98, 1]), Thresholds {})
  expect pairs(report.newcomers) == [(4, 98), (3, 1), (5, 1)]
  expect pairs(report.disappearances) == [(2, 99), (1, 1)]
}

test "they're listed even when there are too few items to judge" {
  report = compare(mix_of([3, 4]), mix_of([]), Thresholds {})
  expect report.newcomers.is_empty() and pairs(report.disappearances) == [(1, 4), (0, 3)]
}
