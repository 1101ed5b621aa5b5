import ./helpers { compared }

test "a large and significant change is drift" {
  report = compared([5000, 3000, 2000], [300, 300, 400])
  expect report.has_drifted() and report.distance == 0.2 and report.p_value < 1e-40
}

test "missing any one threshold is enough to hold back" {
  expect compared([5000, 5000], [199, 0]).verdict == :too_few_items
  expect compared([199, 0], [5000, 5000]).verdict == :too_few_items
  expect compared([200, 0], [0, 200]).verdict == :drift

  small = compared([500_000, 500_000], [590_000, 410_000])
  expect small.verdict == :not_large and small.p_value == 0.0

  unsure = compared([100, 100], [124, 76])
  expect unsure.verdict == :not_significant and unsure.distance == 0.12
}

test "a threshold that's met exactly is met" {
  report = compared([50_000, 50_000], [60_000, 40_000])
  expect report.distance == 0.1 and report.has_drifted()

  own_p_value = report.movers.map(mover => mover.p_value).min() else panic("there are two")
  expect compared([50_000, 50_000], [60_000, 40_000], Thresholds { max_p_value: own_p_value })
    .has_drifted()

  p_value = compared([500, 500], [620, 380]).p_value
  expect compared([500, 500], [620, 380], Thresholds { max_p_value: p_value }).has_drifted()
}

test "the p-value is twice the chi-square test's when no category stands out" {
  expect compared([90, 60, 50], [30, 45, 25]).p_value.is_near(2.0 * 0.01799147682665848, 1e-12)
}

test "a change that's spread over many categories is drift" {
  report = compared(List.filled(100, 1000), List.filled_by(100, i => if i < 50 { 16 } else { 4 }))
  expect report.has_drifted() and report.distance == 0.3
}

test "mixes with nothing in common are as far apart as can be" {
  count = each(200, 1 << 56)
  report = compared([each(200, 1 << 56), 0], [0, count])
  expect report.has_drifted() and report.distance == 1.0
}

test "one item of a new category isn't significant, whatever distance is asked for" {
  report = compared([5000, 5000], [500, 499, 1], Thresholds { min_distance: 0.0 })
  expect report.verdict == :too_many_new and report.p_value > 0.01
}

test "a long tail that collapses into one new category is drift" {
  reference = [700_000, 0] + List.filled(3000, 100)
  report = compared(reference, [700, 300])
  expect report.has_drifted() and report.distance == 0.3
}

test "a flood of new categories that each appear once is drift" {
  report = compared([1_000_000], [700] + List.filled(300, 1))
  expect report.has_drifted() and report.distance == 0.3
}

test "when every category is rare, the report says that it can't tell" {
  ones = List.filled(500, 1)
  expect compared(ones, List.filled(500, 0) + ones).verdict == :too_sparse
}

test "a long tail that's all renamed gets no all-clear" {
  reference = [2000] + List.filled(4900, 20)
  renamed = compared(reference, [100] + List.filled(4900, 0) + List.filled(4900, 1))
  expect renamed.verdict == :too_many_new and renamed.new_share == 0.98
  expect renamed.summary().lines()[0]
    == "Can't tell (too many items are new): distance 0.0%, p = 1.0000"

  unchanged = compared(reference, [100] + List.filled(4900, 1))
  expect unchanged.verdict == :mostly_pooled and unchanged.new_share == 0.0
}

test "newcomers that hold exactly min_distance of the recent items are too many" {
  reference = [90_000] + List.filled(1000, 10)
  tenth = compared(reference, [900] + List.filled(1000, 0) + List.filled(100, 1))
  expect tenth.verdict == :too_many_new and tenth.new_share == 0.1 and tenth.responsible.is_empty()

  fewer = compared(reference, [900, 1] + List.filled(999, 0) + List.filled(99, 1))
  expect fewer.verdict == :not_large and fewer.new_share == 0.099
}

test "new_share is rounded down before it meets the caller's min_distance" {
  (min_distance, verdict) =
    each((0.333_333_333_333_333, Verdict.too_many_new), (1.0 / 3.0, Verdict.not_large))
  reference = [200] + List.filled(100, 1)
  recent = [200] + List.filled(100, 0) + List.filled(100, 1)
  report = compared(reference, recent, Thresholds { min_distance })
  expect report.verdict == verdict and report.new_share == 0.333_333_333_333_333
}

test "with a min_distance of 0, it takes a newcomer to be too many, however small its share" {
  any_distance = Thresholds { min_distance: 0.0 }
  expect compared([500, 500], [500, 500], any_distance).verdict == :not_significant

  report = compared([1 << 55], [1 << 55, 1], any_distance)
  expect report.verdict == :too_many_new and report.new_share == 0.0
}

// Half of 1,000 even stores get `fewer` recent items each and half get `more`, beside one newcomer.
fn stores(fewer: Int, more: Int, new: Int) -> Report<Int> {
  compared(List.filled(1000, 1000), List.filled(500, fewer) + List.filled(500, more) + [new])
}

test "a few new items don't turn a distance that's mostly chance into drift" {
  expect stores(7, 13, 0).verdict == :not_significant

  report = stores(7, 13, 20)
  expect report.summary().lines()[0]
    == "Can't tell (too much of the distance may be chance): distance 15.0%, p < 0.0001"
  expect report.verdict == :too_noisy and report.responsible.is_empty()
  expect report.chance_distance.to_fixed(4) == "0.1266"
}

test "a flood among noisy categories is drift, and not just too many new items" {
  report = stores(7, 13, 1200)
  expect report.has_drifted() and report.distance == 0.1875 and report.new_share > 0.1
  expect report.responsible.map(mover => mover.group) == [:category(1000)]
  expect report.summary().starts_with("Drift: distance 18.7%")
}

test "a distance that's well beyond chance is drift, though no mover is significant" {
  report = stores(4, 16, 0)
  expect report.has_drifted() and report.movers.all(mover => mover.p_value > 0.01)
  expect report.distance == 0.3 and report.chance_distance.to_fixed(4) == "0.1267"
}

test "the caller's min_distance decides how far beyond chance a distance has to be" {
  (min_distance, verdict) = each((0.2719, Verdict.drift), (0.272, Verdict.too_noisy))
  recent = List.filled(500, 4) + List.filled(500, 16)
  expect compared(List.filled(1000, 1000), recent, Thresholds { min_distance }).verdict == verdict
}

// Each of the three is a thirtieth, so their rounded shifts would add up to less than a tenth.
test "significant rises, or falls, that add up to exactly min_distance are drift" {
  steady = List.filled(100, 900)
  (last, verdict) = each((100, Verdict.drift), (99, Verdict.too_noisy))
  changed = List.filled(50, 23) + List.filled(49, 31) + [131 - last, 100, 100, last]
  expect compared(steady + [0, 0, 0], changed).verdict == verdict
  expect compared(changed, steady + [0, 0, 0]).verdict == verdict
}

test "a significant rise and a significant fall aren't added together" {
  reference = [60_000, 0] + List.filled(940, 1000)
  recent = [0, 600] + List.filled(470, 8) + List.filled(470, 12)
  report = compared(reference, recent)
  expect report.distance == 0.154 and report.verdict == :too_noisy
}

// The small categories aren't significant, so the others rise and fall by just under a half.
test "a distance of exactly min_distance has no room for chance, however many items there are" {
  half = each(1000, 1 << 55)
  report =
    compared([2 * half - 20, 10, 10, 0], [half - 10, half, 0, 10], Thresholds { min_distance: 0.5 })
  expect report.distance == 0.5 and report.verdict == :too_noisy
}

test "too many new items is said before too much chance" {
  reference = [10_000] + List.filled(900, 1000) + List.filled(9000, 10)
  known = [100] + List.filled(450, 7) + List.filled(450, 13)
  tail = List.filled(1100, 1)
  expect compared(reference, known + tail).verdict == :too_noisy
  expect compared(reference, known + List.filled(9000, 0) + tail).verdict == :too_many_new
}

test "an empty mix has too few items" {
  (reference, recent) = each((0, 0), (0, 500), (500, 0))
  report = compared([reference], [recent])
  expect report.verdict == :too_few_items and report.distance == 0.0 and report.p_value == 1.0
  expect report.new_share == 0.0 and report.chance_distance == 0.0
}

// Eight of these still fit in a mix.
type Count = Int where 0 <= it <= 1 << 53

test "scores are defined, and are the same whichever mix is the reference" (
  first: [Count; 8],
  second: [Count; 8],
  thresholds: Thresholds,
) {
  report = compared(first, second, thresholds)
  expect report.distance.is_finite() and report.p_value.is_finite()

  swapped = compared(second, first, thresholds)
  expect swapped.distance == report.distance and swapped.p_value.is_near(report.p_value, 1e-9)
  expect swapped.chance_distance.is_near(report.chance_distance, 1e-12)
}

test "with just two groups, one's rise is as significant as the other's fall" (
  first: [u16; 2],
  second: [u16; 2],
) {
  report = compared(first.map(n => Int(n)), second.map(n => Int(n)))
  if report.movers is [rise, fall] { expect rise.p_value.is_near(fall.p_value, 1e-9) }
}

test "a mix never drifts from a multiple of itself" (counts: List<u16>, thresholds: Thresholds) {
  report = compared(counts.map(n => Int(n) * 7), counts.map(n => Int(n)), thresholds)
  expect not report.has_drifted() and report.distance == 0.0 and report.p_value == 1.0
}

fn groups_of(report: Report<Int>) -> List<Group<Int>> { report.movers.map(mover => mover.group) }

test "the caller's min_expected decides what's pooled" {
  expect groups_of(compared([170, 16, 14], [170, 14, 16], Thresholds { min_expected: 15 }))
    == [:category(2), :category(1), :category(0)]
  expect groups_of(compared([170, 16, 14], [170, 14, 16], Thresholds { min_expected: 16 }))
    == [:category(0), :pooled]
  expect groups_of(compared([199, 1], [199, 1], Thresholds { min_expected: 1 }))
    == [:category(0), :category(1)]
}

// The pool is expected to have 25 items, so the table is just the first two categories.
test "the caller's min_expected decides what the chi-square test is given" {
  report = compared([90, 60, 50], [30, 45, 25], Thresholds { min_expected: 26 })
  expect report.p_value.is_near(2.0 * 0.004586392080253491, 1e-12)
}

// All three items fall in the recent tenth with a chance of 0.001. Two categories and the pool make
// three tests, each has two directions, and together they get half of max_p_value.
test "the caller's max_p_value decides whether a rare category leaves the pool" {
  (max_p_value, group) = each((0.0121, Group<Int>.category(1)), (0.0119, Group<Int>.pooled))
  top = compared([900, 0], [97, 3], Thresholds { max_p_value }).movers[0]
  expect top.group == group and top.p_value.is_near(0.001 * 3.0 * 2.0 * 2.0, 1e-12)
}

// The chi-square test would give this a p-value of 0.004, and call it drift.
test "a stray item is judged by its own test, and not by the chi-square test" {
  report = compared([50_000, 50_000, 0], [100, 99, 1], Thresholds { min_distance: 0.0 })
  expect report.verdict == :too_many_new
  expect report.p_value.is_near(200.0 / 100_200.0 * 4.0 * 2.0 * 2.0, 1e-12)
}

test "a newcomer that's a tenth of the recent items is drift, and isn't pooled, at any size" {
  reference_tenth = each(20, 1000, 1 << 30, (1 << 56) / 10)
  recent_tenth = each(20, 1000, 1 << 30, (1 << 56) / 10)
  tail = List.filled(each(0, 100), 1)
  report = compared([0, 10 * reference_tenth - tail.size] + tail, [recent_tenth, 9 * recent_tenth])

  expect report.has_drifted() and report.p_value < 0.001
  expect report.movers.any(mover => mover.group == :category(0) and mover.p_value < 0.001)
}

// The tested claims in significance.stet would also fail here if a p-value were undefined.
test "a table of extreme counts is judged the same both ways" {
  sizes = [0, 1, 5, 1 << 27, (1 << 55) - 1, 1 << 55]
  first = [each(sizes), each(sizes)]
  second = [each(sizes), each(sizes)]
  report = compared(first, second)
  swapped = compared(second, first)
  expect swapped.verdict == report.verdict and swapped.p_value.is_near(report.p_value, 1e-9)
}

test "a distance is rounded down to 15 places before it meets its threshold" {
  expect compared([300, 0], [200, 100]).distance == 0.333_333_333_333_333
  expect compared([300, 0], [200, 100], Thresholds { min_distance: 0.333_333_333_333_333 })
    .has_drifted()
  expect compared([200, 100], [100, 200], Thresholds { min_distance: 1.0 / 3.0 }).verdict
    == :not_large

  // One item makes the difference, among nearly 2^56.
  tenth = (1 << 56) / 10
  expect compared([10 * tenth, 0], [9 * tenth, tenth]).verdict == :drift
  expect compared([10 * tenth, 0], [9 * tenth + 1, tenth - 1]).verdict == :not_large
}

test "a stream that's mostly pooled gets no all-clear" {
  reference = [100_000] + List.filled(9000, 100)
  expect compared(reference, [1000] + List.filled(900, 10)).summary().lines()[0]
    == "Can't tell (most items are in rare categories): distance 0.0%, p = 1.0000"
  expect compared(reference, [1000] + List.filled(9000, 0) + List.filled(9000, 1)).verdict
    == :too_many_new
}

test "a few strays that leave the pool don't turn \"Can't tell\" into \"No drift\"" {
  (strays, verdict) = each((3, Verdict.too_sparse), (4, Verdict.mostly_pooled))
  recent = List.filled(2499, 4) + List.filled(7501, 0) + [strays]
  report = compared(List.filled(10_000, 100), recent)
  expect report.verdict == verdict and not report.has_alarm()
}

test "a pool has to have more than half of the recent items to be most of them" {
  reference = [500_000] + List.filled(5000, 100)
  expect compared(reference, [5000] + List.filled(5000, 1)).verdict == :not_large
  expect compared(reference, [4999, 2] + List.filled(4999, 1)).verdict == :mostly_pooled
}
