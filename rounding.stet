// Writes the numbers in a summary, each rounded so that it doesn't mislead.

import ./counts { Counts, Move }
import ./numbers { Fraction }

// The headline's numbers are rounded away from drift, so that neither seems to meet a threshold
// that it missed.
internal fn distance_text(distance: Fraction) -> Text {
  percent_of_float(round_down(distance, 1000.0), 1)
}

internal fn p_text(p_value: Fraction) -> Text {
  if p_value < 0.0001 { "p < 0.0001" } else { "p = {round_up(p_value, 10_000.0).to_fixed(4)}" }
}

// Rounds down to a multiple of 1 / steps. The product has a rounding error of its own, so its floor
// could be a step out. The nearest multiple is compared with `value` instead, as a threshold would
// be.
fn round_down(value: F64, steps: F64) -> F64 {
  nearest = (value * steps).round()
  (if nearest / steps > value { nearest - 1.0 } else { nearest }) / steps
}

fn round_up(value: F64, steps: F64) -> F64 { -round_down(-value, steps) }

// Two shares that differ do so by at least 1 / 2^112, which shows in the 32nd place of a
// percentage.
const max_places = 32
type Places = Int where 1 <= it <= max_places

// If the shares differ but would read the same, they get the fewest extra places that tell them
// apart. Those come from the counts, since a report's shares stop at 15 places.
internal fn shares_text(
  before: F64,
  after: F64,
  counts: Counts,
  totals: Counts,
  usual: Places,
) -> Text {
  var from = percent_of_float(before, usual), to = percent_of_float(after, usual)
  if Move.of(counts, totals).shift() > 0 {
    for places in usual + 1..=max_places {
      if from != to { break }
      from = percent_of_counts(counts.reference, totals.reference, places)
      to = percent_of_counts(counts.recent, totals.recent, places)
    }
  }

  "{from} -> {to}"
}

// Rounds to the nearest. A float is seldom exactly a half, so a share that is can go either way:
// 0.15% is written as 0.1%, where percent_of_counts would write 0.2%. So using either of the two in
// place of the other changes what a summary says.
fn percent_of_float(fraction: F64, places: Places) -> Text {
  "{(fraction * 100.0).to_fixed(places)}%"
}

// Has every digit right, and always rounds a half up, unlike percent_of_float. Only a report that
// was made by hand has a total of 0 here.
fn percent_of_counts(count: Size, total: Size, places: Places) -> Text {
  // This is 10^places, which may be too large for an Int.
  unit = i128(10.pow(places / 2)) * 10.pow(places - places / 2)
  units = unit.mul_div(100 * count, total, :half_up) else 0
  decimals = "{units % unit}".pad_start(places, '0')
  "{units / unit}.{decimals}%"
}
