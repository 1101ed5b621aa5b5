import ./helpers { compared, mix_of }
import ./report { Report, Thresholds, compare }
import ./watches { Watch, Watches }

test "a headline rounds the distance down and the p-value up" {
  (each_before, recent, first_line) = each(
    (50_000, [59_996, 40_004], "No drift (not large): distance 9.9%, p < 0.0001"),
    (50_000, [79_000, 21_000], "Drift: distance 29.0%, p < 0.0001"),
    (100, [120, 80], "No drift (not significant): distance 10.0%, p = 0.0889"),
  )

  expect compared([each_before, each_before], recent).summary().lines()[0] == first_line
}

test "a report's own p-value, and a mover's shares, aren't rounded as the headline is" {
  expect compared([100, 100], [120, 80]).p_value.to_fixed(6) == "0.088846"
  expect compared([50_000, 50_000], [59_996, 40_004]).summary().lines()[2]
    == "  movers: 0 50.0% -> 60.0%, 1 50.0% -> 40.0%"
}

// The numbers in the headline of a report that has this distance and p-value.
fn shown_numbers(distance: Fraction, p_value: Fraction) -> Text {
  summary = Report { ..compared([], []), distance, p_value }.summary()
  summary.lines()[0].trim_prefix("Can't tell (too few items): ")
}

// These try every threshold that a headline can show, with the nearest numbers on each side of it.
test "a headline's distance reaches a threshold exactly when the report's does" {
  for tenths in 0..=1000 {
    threshold = F64(tenths) / 1000.0
    shown = "distance {tenths / 10}.{tenths % 10}%, p = 1.0000"
    expect shown_numbers(threshold, 1.0) == shown
    if tenths < 1000 {
      just_short_of_next = (F64(tenths + 1) / 1000.0).nextafter(0.0)
      expect shown_numbers(just_short_of_next, 1.0) == shown
    }
  }
}

test "a headline's p-value is within a level exactly when the report's is" {
  expect shown_numbers(0.0, 0.0001.nextafter(0.0)) == "distance 0.0%, p < 0.0001"
  for units in 1..=10_000 {
    level = F64(units) / 10_000.0
    shown = "distance 0.0%, p = {units / 10_000}.{(units % 10_000).zero_pad(4)}"
    expect shown_numbers(0.0, level) == shown
    if units > 1 {
      just_over_last = (F64(units - 1) / 10_000.0).nextafter(1.0)
      expect shown_numbers(0.0, just_over_last) == shown
    }
  }
}

test "a summary gives shares as many places as it takes to tell them apart" {
  expect compared([10_000_000, 100], [10_000_000, 3000]).summary().lines()[2]
    == "  movers: 1 0.00% -> 0.03%, 0 100.00% -> 99.97%"
  expect compared([6000, 4000], [600, 400]).summary().lines()[2]
    == "  movers: 0 60.0% -> 60.0%, 1 40.0% -> 40.0%"
}

// A share as a percentage, by long division, with a half rounded up.
fn divided(count: Int, total: Int, places: Int) -> Text {
  var units: i128 = 0, left = i128(count)
  for _ in 0..places + 2 {
    units = 10 * units + 10 * left / total
    left = 10 * left % total
  }

  digits = "{if 2 * left >= total { units + 1 } else { units }}".pad_start(places + 1, '0')
  "{digits[..digits.size - places]}.{digits[digits.size - places..]}%"
}

type Bits = Int where 0 <= it <= 56

// The recent count is within an item of the reference's share, so the two are as close as can be.
test "two shares read the same only if they're equal, and have no more places than that takes" (
  bits: [Bits; 3],
  noise: [u64; 3],
) {
  [first, second, part] = List.filled_by(3, i => 1 + Int(noise[i] % (u64(1) << bits[i]))) else {
    panic("there are three")
  }

  before = min(part, first)
  after = min(Int(i128(before) * second / first) + each(0, 1), second)
  watches = Watches.of([Watch<Int> { name: "w", categories: [0] }])
  reference = mix_of([before, first - before])
  var report = compare(reference, mix_of([after, second - after]), Thresholds {}, watches)
  report.watches[0].status = :tripped

  (label, counts, usual) =
    each(("  tripped: ", report.watches[0].counts, 3), ("  movers: ", report.movers[0].counts, 1))

  line = report.summary(1).lines().first_where(line => line.starts_with(label)) else panic("listed")
  [from, to] = line.words().filter(word => word.ends_with("%")) else panic("it has two shares")
  are_equal = i128(counts.reference) * second == i128(counts.recent) * first
  expect (from == to) == are_equal

  places = from.size - (from.find('.') else 0) - 2
  if places == usual { return }
  expect places > usual and not are_equal
  expect from == divided(counts.reference, first, places)
  expect to == divided(counts.recent, second, places)
  for fewer in usual + 1..places {
    expect divided(counts.reference, first, fewer) == divided(counts.recent, second, fewer)
  }
}

test "the two ways to write a percentage can round a half differently" {
  expect percent_of_float(0.0015, 1) == "0.1%" and percent_of_counts(15, 10_000, 1) == "0.2%"
}
