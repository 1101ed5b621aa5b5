import ./helpers { compared, mix_of }
import ./watches { Watch }

test "a large and significant change is drift" {
  report = compared([5000, 3000, 2000], [300, 300, 400])
  expect report.has_drifted() and report.distance == 0.2 and report.p_value < 1e-40
}

test "missing any one threshold is enough to hold back" {
  expect compared([5000, 5000], [199, 0]).verdict == :too_few_items
  expect compared([199, 0], [5000, 5000]).verdict == :too_few_items
  expect compared([200, 0], [0, 200]).verdict == :drift

  small = compared([500_000, 500_000], [590_000, 410_000])
  expect small.verdict == :not_large and small.p_value == 0.0

  unsure = compared([100, 100], [124, 76])
  expect unsure.verdict == :not_significant and unsure.distance == 0.12
}

test "a threshold that's met exactly is met" {
  report = compared([50_000, 50_000], [60_000, 40_000])
  expect report.distance == 0.1 and report.has_drifted()

  own_p_value = report.movers.map(mover => mover.p_value).min() else panic("there are two")
  expect compared([50_000, 50_000], [60_000, 40_000], Thresholds { max_p_value: own_p_value })
    .has_drifted()

  p_value = compared([500, 500], [620, 380]).p_value
  expect compared([500, 500], [620, 380], Thresholds { max_p_value: p_value }).has_drifted()
}

test "the p-value is twice the chi-square test's when no category stands out" {
  expect compared([90, 60, 50], [30, 45, 25]).p_value.is_near(2.0 * 0.01799147682665848, 1e-12)
}

test "a change that's spread over many categories is drift" {
  report = compared(List.filled(100, 1000), List.filled_by(100, i => if i < 50 { 16 } else { 4 }))
  expect report.has_drifted() and report.distance == 0.3
}

test "mixes with nothing in common are as far apart as can be" {
  count = each(200, 1 << 56)
  report = compared([each(200, 1 << 56), 0], [0, count])
  expect report.has_drifted() and report.distance == 1.0
}

test "one item of a new category isn't significant, whatever distance is asked for" {
  report = compared([5000, 5000], [500, 499, 1], Thresholds { min_distance: 0.0 })
  expect report.verdict == :too_many_new and report.p_value > 0.01
}

test "a long tail that collapses into one new category is drift" {
  reference = [700_000, 0] + List.filled(3000, 100)
  report = compared(reference, [700, 300])
  expect report.has_drifted() and report.distance == 0.3
}

test "a flood of new categories that each appear once is drift" {
  report = compared([1_000_000], [700] + List.filled(300, 1))
  expect report.has_drifted() and report.distance == 0.3
}

test "when every category is rare, the report says that it can't tell" {
  ones = List.filled(500, 1)
  expect compared(ones, List.filled(500, 0) + ones).verdict == :too_sparse
}

test "a long tail that's all renamed gets no all-clear" {
  reference = [2000] + List.filled(4900, 20)
  renamed = compared(reference, [100] + List.filled(4900, 0) + List.filled(4900, 1))
  expect renamed.verdict == :too_many_new and renamed.new_share == 0.98
  expect renamed.summary().lines()[0]
    == "Can't tell (too many items are new): distance 0.0%, p = 1.0000"

  unchanged = compared(reference, [100] + List.filled(4900, 1))
  expect unchanged.verdict == :mostly_pooled and unchanged.new_share == 0.0
}

test "newcomers that hold exactly min_distance of the recent items are too many" {
  reference = [90_000] + List.filled(1000, 10)
  tenth = compared(reference, [900] + List.filled(1000, 0) + List.filled(100, 1))
  expect tenth.verdict == :too_many_new and tenth.new_share == 0.1 and tenth.responsible.is_empty()

  fewer = compared(reference, [900, 1] + List.filled(999, 0) + List.filled(99, 1))
  expect fewer.verdict == :not_large and fewer.new_share == 0.099
}

test "new_share is rounded down before it meets the caller's min_distance" {
  (min_distance, verdict) =
    each((0.333_333_333_333_333, Verdict.too_many_new), (1.0 / 3.0, Verdict.not_large))
  reference = [200] + List.filled(100, 1)
  recent = [200] + List.filled(100, 0) + List.filled(100, 1)
  report = compared(reference, recent, Thresholds { min_distance })
  expect report.verdict == verdict and report.new_share == 0.333_333_333_333_333
}

test "with a min_distance of 0, it takes a newcomer to be too many, however small its share" {
  any_distance = Thresholds { min_distance: 0.0 }
  expect compared([500, 500], [500, 500], any_distance).verdict == :not_significant

  report = compared([1 << 55], [1 << 55, 1], any_distance)
  expect report.verdict == :too_many_new and report.new_share == 0.0
}

// Half of 1,000 even stores get `fewer` recent items each and half get `more`, beside one newcomer.
fn stores(fewer: Int, more: Int, new: Int) -> Report<Int> {
  compared(List.filled(1000, 1000), List.filled(500, fewer) + List.filled(500, more) + [new])
}

test "a few new items don't turn a distance that's mostly chance into drift" {
  expect stores(7, 13, 0).verdict == :not_significant

  report = stores(7, 13, 20)
  expect report.summary().lines()[0]
    == "Can't tell (too much of the distance may be chance): distance 15.0%, p < 0.0001"
  expect report.verdict == :too_noisy and report.responsible.is_empty()
  expect report.chance_distance.to_fixed(4) == "0.1266"
}

test "a flood among noisy categories is drift, and not just too many new items" {
  report = stores(7, 13, 1200)
  expect report.has_drifted() and report.distance == 0.1875 and report.new_share > 0.1
  expect report.responsible.map(mover => mover.group) == [:category(1000)]
  expect report.summary().starts_with("Drift: distance 18.7%")
}

test "a distance that's well beyond chance is drift, though no mover is significant" {
  report = stores(4, 16, 0)
  expect report.has_drifted() and report.movers.all(mover => mover.p_value > 0.01)
  expect report.distance == 0.3 and report.chance_distance.to_fixed(4) == "0.1267"
}

test "the caller's min_distance decides how far beyond chance a distance has to be" {
  (min_distance, verdict) = each((0.2719, Verdict.drift), (0.272, Verdict.too_noisy))
  recent = List.filled(500, 4) + List.filled(500, 16)
  expect compared(List.filled(1000, 1000), recent, Thresholds { min_distance }).verdict == verdict
}

// Each of the three is a thirtieth, so their rounded shifts would add up to less than a tenth.
test "significant rises, or falls, that add up to exactly min_distance are drift" {
  steady = List.filled(100, 900)
  (last, verdict) = each((100, Verdict.drift), (99, Verdict.too_noisy))
  changed = List.filled(50, 23) + List.filled(49, 31) + [131 - last, 100, 100, last]
  expect compared(steady + [0, 0, 0], changed).verdict == verdict
  expect compared(changed, steady + [0, 0, 0]).verdict == verdict
}

test "a significant rise and a significant fall aren't added together" {
  reference = [60_000, 0] + List.filled(940, 1000)
  recent = [0, 600] + List.filled(470, 8) + List.filled(470, 12)
  report = compared(reference, recent)
  expect report.distance == 0.154 and report.verdict == :too_noisy
}

// The small categories aren't significant, so the others rise and fall by just under a half.
test "a distance of exactly min_distance has no room for chance, however many items there are" {
  half = each(1000, 1 << 55)
  report =
    compared([2 * half - 20, 10, 10, 0], [half - 10, half, 0, 10], Thresholds { min_distance: 0.5 })
  expect report.distance == 0.5 and report.verdict == :too_noisy
}

test "too many new items is said before too much chance" {
  reference = [10_000] + List.filled(900, 1000) + List.filled(9000, 10)
  known = [100] + List.filled(450, 7) + List.filled(450, 13)
  tail = List.filled(1100, 1)
  expect compared(reference, known + tail).verdict == :too_noisy
  expect compared(reference, known + List.filled(9000, 0) + tail).verdict == :too_many_new
}

test "an empty mix has too few items" {
  (reference, recent) = each((0, 0), (0, 500), (500, 0))
  report = compared([reference], [recent])
  expect report.verdict == :too_few_items and report.distance == 0.0 and report.p_value == 1.0
  expect report.new_share == 0.0 and report.chance_distance == 0.0
}

// Eight of these still fit in a mix.
type Count = Int where 0 <= it <= 1 << 53

test "scores are defined, and are the same whichever mix is the reference" (
  first: [Count; 8],
  second: [Count; 8],
  thresholds: Thresholds,
) {
  report = compared(first, second, thresholds)
  expect report.distance.is_finite() and report.p_value.is_finite()

  swapped = compared(second, first, thresholds)
  expect swapped.distance == report.distance and swapped.p_value.is_near(report.p_value, 1e-9)
  expect swapped.chance_distance.is_near(report.chance_distance, 1e-12)
}

test "with just two groups, one's rise is as significant as the other's fall" (
  first: [u16; 2],
  second: [u16; 2],
) {
  report = compared(first.map(n => Int(n)), second.map(n => Int(n)))
  if report.movers is [rise, fall] { expect rise.p_value.is_near(fall.p_value, 1e-9) }
}

test "a mix never drifts from a multiple of itself" (counts: List<u16>, thresholds: Thresholds) {
  report = compared(counts.map(n => Int(n) * 7), counts.map(n => Int(n)), thresholds)
  expect not report.has_drifted() and report.distance == 0.0 and report.p_value == 1.0
}

fn groups_of(report: Report<Int>) -> List<Group<Int>> { report.movers.map(mover => mover.group) }

test "the caller's min_expected decides what's pooled" {
  expect groups_of(compared([170, 16, 14], [170, 14, 16], Thresholds { min_expected: 15 }))
    == [:category(2), :category(1), :category(0)]
  expect groups_of(compared([170, 16, 14], [170, 14, 16], Thresholds { min_expected: 16 }))
    == [:category(0), :pooled]
  expect groups_of(compared([199, 1], [199, 1], Thresholds { min_expected: 1 }))
    == [:category(0), :category(1)]
}

// The pool is expected to have 25 items, so the table is just the first two categories.
test "the caller's min_expected decides what the chi-square test is given" {
  report = compared([90, 60, 50], [30, 45, 25], Thresholds { min_expected: 26 })
  expect report.p_value.is_near(2.0 * 0.004586392080253491, 1e-12)
}

// All three items fall in the recent tenth with a chance of 0.001. Two categories and the pool make
// three tests, each has two directions, and together they get half of max_p_value.
test "the caller's max_p_value decides whether a rare category leaves the pool" {
  (max_p_value, group) = each((0.0121, Group<Int>.category(1)), (0.0119, Group<Int>.pooled))
  top = compared([900, 0], [97, 3], Thresholds { max_p_value }).movers[0]
  expect top.group == group and top.p_value.is_near(0.001 * 3.0 * 2.0 * 2.0, 1e-12)
}

// The chi-square test would give this a p-value of 0.004, and call it drift.
test "a stray item is judged by its own test, and not by the chi-square test" {
  report = compared([50_000, 50_000, 0], [100, 99, 1], Thresholds { min_distance: 0.0 })
  expect report.verdict == :too_many_new
  expect report.p_value.is_near(200.0 / 100_200.0 * 4.0 * 2.0 * 2.0, 1e-12)
}

test "a newcomer that's a tenth of the recent items is drift, and isn't pooled, at any size" {
  reference_tenth = each(20, 1000, 1 << 30, (1 << 56) / 10)
  recent_tenth = each(20, 1000, 1 << 30, (1 << 56) / 10)
  tail = List.filled(each(0, 100), 1)
  report = compared([0, 10 * reference_tenth - tail.size] + tail, [recent_tenth, 9 * recent_tenth])

  expect report.has_drifted() and report.p_value < 0.001
  expect report.movers.any(mover => mover.group == :category(0) and mover.p_value < 0.001)
}

// The tested claims in significance.stet would also fail here if a p-value were undefined.
test "a table of extreme counts is judged the same both ways" {
  sizes = [0, 1, 5, 1 << 27, (1 << 55) - 1, 1 << 55]
  first = [each(sizes), each(sizes)]
  second = [each(sizes), each(sizes)]
  report = compared(first, second)
  swapped = compared(second, first)
  expect swapped.verdict == report.verdict and swapped.p_value.is_near(report.p_value, 1e-9)
}

test "a distance is rounded down to 15 places before it meets its threshold" {
  expect compared([300, 0], [200, 100]).distance == 0.333_333_333_333_333
  expect compared([300, 0], [200, 100], Thresholds { min_distance: 0.333_333_333_333_333 })
    .has_drifted()
  expect compared([200, 100], [100, 200], Thresholds { min_distance: 1.0 / 3.0 }).verdict
    == :not_large

  // One item makes the difference, among nearly 2^56.
  tenth = (1 << 56) / 10
  expect compared([10 * tenth, 0], [9 * tenth, tenth]).verdict == :drift
  expect compared([10 * tenth, 0], [9 * tenth + 1, tenth - 1]).verdict == :not_large
}

test "a stream that's mostly pooled gets no all-clear" {
  reference = [100_000] + List.filled(9000, 100)
  expect compared(reference, [1000] + List.filled(900, 10)).summary().lines()[0]
    == "Can't tell (most items are in rare categories): distance 0.0%, p = 1.0000"
  expect compared(reference, [1000] + List.filled(9000, 0) + List.filled(9000, 1)).verdict
    == :too_many_new
}

test "a few strays that leave the pool don't turn \"Can't tell\" into \"No drift\"" {
  (strays, verdict) = each((3, Verdict.too_sparse), (4, Verdict.mostly_pooled))
  recent = List.filled(2499, 4) + List.filled(7501, 0) + [strays]
  report = compared(List.filled(10_000, 100), recent)
  expect report.verdict == verdict and not report.has_alarm()
}

test "a pool has to have more than half of the recent items to be most of them" {
  reference = [500_000] + List.filled(5000, 100)
  expect compared(reference, [5000] + List.filled(5000, 1)).verdict == :not_large
  expect compared(reference, [4999, 2] + List.filled(4999, 1)).verdict == :mostly_pooled
}

test "a summary says how much it left out" {
  expect compared([9000, 997, 1, 1, 1], [700, 100, 0, 0, 0, 199, 1]).summary(2) == """
    Drift: distance 20.0%, p < 0.0001
      items: 1,000 recent, 10,000 in the reference
      responsible: 0, 5
      movers: 0 90.0% -> 70.0%, 5 0.0% -> 19.9% and 2 more
      new: 5 (199), 6 (1)
      gone: 2 (1), 3 (1) and 1 more
    """
}

test "a summary has no line for an empty list" {
  expect compared([1], [1]).summary() == """
    Can't tell (too few items): distance 0.0%, p = 1.0000
      items: 1 recent, 1 in the reference
      movers: (rare categories) 100.0% -> 100.0%
    """
}

// A report that has this verdict, and the first line of its summary.
fn example_of(verdict: Verdict) -> (Report<Int>, Text) {
  ones = List.filled(500, 1)
  zeros = List.filled(500, 0)
  match verdict {
    :too_few_items =>
      (compared([199, 0], [0, 199]), "Can't tell (too few items): distance 100.0%, p < 0.0001")
    :drift => (compared([50_000, 50_000], [60_000, 40_000]), "Drift: distance 10.0%, p < 0.0001")
    :watch_tripped => {
      watches = Watches.of([Watch<Int> { name: "errors", categories: [1] }])
      report = compare(mix_of([9990, 10]), mix_of([9500, 500]), Thresholds {}, watches)
      (report, "Alert (a watch has tripped): distance 4.9%, p < 0.0001")
    }
    :too_sparse => (
      compared(ones, zeros + ones),
      "Can't tell (every category is too rare): distance 0.0%, p = 1.0000",
    )
    :too_many_new => (
      compared([500] + ones, [500] + zeros + ones),
      "Can't tell (too many items are new): distance 0.0%, p = 1.0000",
    )
    :too_noisy => (
      compared([500, 500], [600, 400]),
      "Can't tell (too much of the distance may be chance): distance 10.0%, p < 0.0001",
    )
    :mostly_pooled => (
      compared([100] + ones, [100] + ones),
      "Can't tell (most items are in rare categories): distance 0.0%, p = 1.0000",
    )
    :not_large =>
      (compared([500, 500], [500, 500]), "No drift (not large): distance 0.0%, p = 1.0000")
    :not_significant =>
      (compared([100, 100], [124, 76]), "No drift (not significant): distance 12.0%, p = 0.0313")
  }
}

test "each verdict has its own headline" {
  verdict = each(Verdict.all)
  (report, first_line) = example_of(verdict)
  expect report.verdict == verdict and report.summary().lines()[0] == first_line
}

test "a summary doesn't say that all is well when every category is rare" {
  ones = List.filled(500, 1)
  expect compared(ones, List.filled(500, 0) + ones).summary().lines()[0]
    == "Can't tell (every category is too rare): distance 0.0%, p = 1.0000"
}

test "a headline rounds the distance down and the p-value up" {
  (each_before, recent, first_line) = each(
    (50_000, [59_996, 40_004], "No drift (not large): distance 9.9%, p < 0.0001"),
    (50_000, [79_000, 21_000], "Drift: distance 29.0%, p < 0.0001"),
    (100, [120, 80], "No drift (not significant): distance 10.0%, p = 0.0889"),
  )

  expect compared([each_before, each_before], recent).summary().lines()[0] == first_line
}

test "a report's own p-value, and a mover's shares, aren't rounded as the headline is" {
  expect compared([100, 100], [120, 80]).p_value.to_fixed(6) == "0.088846"
  expect compared([50_000, 50_000], [59_996, 40_004]).summary().lines()[2]
    == "  movers: 0 50.0% -> 60.0%, 1 50.0% -> 40.0%"
}

// The numbers in the headline of a report that has this distance and p-value.
fn shown_numbers(distance: Fraction, p_value: Fraction) -> Text {
  summary = Report { ..compared([], []), distance, p_value }.summary()
  summary.lines()[0].trim_prefix("Can't tell (too few items): ")
}

// These try every threshold that a headline can show, with the nearest numbers on each side of it.
test "a headline's distance reaches a threshold exactly when the report's does" {
  for tenths in 0..=1000 {
    threshold = F64(tenths) / 1000.0
    shown = "distance {tenths / 10}.{tenths % 10}%, p = 1.0000"
    expect shown_numbers(threshold, 1.0) == shown
    if tenths < 1000 {
      just_short_of_next = (F64(tenths + 1) / 1000.0).nextafter(0.0)
      expect shown_numbers(just_short_of_next, 1.0) == shown
    }
  }
}

test "a headline's p-value is within a level exactly when the report's is" {
  expect shown_numbers(0.0, 0.0001.nextafter(0.0)) == "distance 0.0%, p < 0.0001"
  for units in 1..=10_000 {
    level = F64(units) / 10_000.0
    shown = "distance 0.0%, p = {units / 10_000}.{(units % 10_000).zero_pad(4)}"
    expect shown_numbers(0.0, level) == shown
    if units > 1 {
      just_over_last = (F64(units - 1) / 10_000.0).nextafter(1.0)
      expect shown_numbers(0.0, just_over_last) == shown
    }
  }
}

test "a summary gives shares as many places as it takes to tell them apart" {
  expect compared([10_000_000, 100], [10_000_000, 3000]).summary().lines()[2]
    == "  movers: 1 0.00% -> 0.03%, 0 100.00% -> 99.97%"
  expect compared([6000, 4000], [600, 400]).summary().lines()[2]
    == "  movers: 0 60.0% -> 60.0%, 1 40.0% -> 40.0%"
}

// A share as a percentage, by long division, with a half rounded up.
fn divided(count: Int, total: Int, places: Int) -> Text {
  var units: i128 = 0, left = i128(count)
  for _ in 0..places + 2 {
    units = 10 * units + 10 * left / total
    left = 10 * left % total
  }

  digits = "{if 2 * left >= total { units + 1 } else { units }}".pad_start(places + 1, '0')
  "{digits[..digits.size - places]}.{digits[digits.size - places..]}%"
}

type Bits = Int where 0 <= it <= 56

// The recent count is within an item of the reference's share, so the two are as close as can be.
test "two shares read the same only if they're equal, and have no more places than that takes" (
  bits: [Bits; 3],
  noise: [u64; 3],
) {
  [first, second, part] = List.filled_by(3, i => 1 + Int(noise[i] % (u64(1) << bits[i]))) else {
    panic("there are three")
  }

  before = min(part, first)
  after = min(Int(i128(before) * second / first) + each(0, 1), second)
  watches = Watches.of([Watch<Int> { name: "w", categories: [0] }])
  reference = mix_of([before, first - before])
  var report = compare(reference, mix_of([after, second - after]), Thresholds {}, watches)
  report.watches[0].status = :tripped

  (label, counts, usual) =
    each(("  tripped: ", report.watches[0].counts, 3), ("  movers: ", report.movers[0].counts, 1))

  line = report.summary(1).lines().first_where(line => line.starts_with(label)) else panic("listed")
  [from, to] = line.words().filter(word => word.ends_with("%")) else panic("it has two shares")
  are_equal = i128(counts.reference) * second == i128(counts.recent) * first
  expect (from == to) == are_equal

  places = from.size - (from.find('.') else 0) - 2
  if places == usual { return }
  expect places > usual and not are_equal
  expect from == divided(counts.reference, first, places)
  expect to == divided(counts.recent, second, places)
  for fewer in usual + 1..places {
    expect divided(counts.reference, first, fewer) == divided(counts.recent, second, fewer)
  }
}
