// Writes a report for a person to read.

part of report

import ./quoting { pool_label, quote_if_needed }

// Returns a few lines of text. Each list is cut to `max_listed` entries, and says how many it left
// out, but every tripped watch has a line.
pub fn Report.summary<C: Shown>(self, max_listed: Positive = 5) -> Text {
  claim never panics

  lines = [
    "{headline(@verdict)}: distance {distance_text(@distance)}, {p_text(@p_value)}",
    "  items: {@totals.recent.with_commas()} recent, {@totals.reference.with_commas()} in the reference",
    list_line("responsible", @responsible, max_listed, mover => group_text(mover.group)),
    tripped_lines(@watches, @totals, max_listed),
    list_line("movers", @movers, max_listed, mover => mover_text(mover, @totals)),
    list_line("new", @newcomers, max_listed, tally => tally_text(tally)),
    list_line("gone", @disappearances, max_listed, tally => tally_text(tally)),
  ]

  lines.filter(line => not line.is_empty()).join("\n")
}

table headline(verdict: Verdict) -> Str {
  :too_few_items   => "Can't tell (too few items)"
  :too_sparse      => "Can't tell (every category is too rare)"
  :too_many_new    => "Can't tell (too many items are new)"
  :too_noisy       => "Can't tell (too much of the distance may be chance)"
  :mostly_pooled   => "Can't tell (most items are in rare categories)"
  :not_large       => "No drift (not large)"
  :not_significant => "No drift (not significant)"
  :watch_tripped   => "Alert (a watch has tripped)"
  :drift           => "Drift"
}

// Someone who reads only the first words isn't misled.
claim every verdict: Verdict {
  headline(verdict).starts_with("Drift") == (verdict is :drift)
    and headline(verdict).starts_with("Alert") == (verdict is :watch_tripped)
    and headline(verdict).starts_with("No drift") == (verdict is :not_large | :not_significant)
    and headline(verdict).starts_with("Can't tell")
      == (verdict is :too_few_items | :too_sparse | :too_many_new | :too_noisy | :mostly_pooled)
}

fn list_line<T>(label: Str, items: [T], max_listed: Positive, text_of: fn(T) -> Text) -> Text {
  if items.is_empty() { "" } else { "  {label}: {list_text(items, max_listed, text_of)}" }
}

fn list_text<T>(items: [T], max_listed: Positive, text_of: fn(T) -> Text) -> Text {
  listed = items.first_items(max_listed).map(item => text_of(item)).join(", ")
  left_out = items.size - max_listed
  listed + if left_out > 0 { " and {left_out.with_commas()} more" } else { "" }
}

fn tripped_lines<C: Shown>(entries: [WatchEntry<C>], totals: Counts, max_listed: Positive) -> Text {
  entries
    .filter_map(entry => if entry.has_tripped() {
      tripped_line(entry, totals, max_listed)
    } else {
      none
    })
    .join("\n")
}

fn tripped_line<C: Shown>(entry: WatchEntry<C>, totals: Counts, max_listed: Positive) -> Text {
  shares = shares_text(entry.reference_share, entry.recent_share, entry.counts, totals, 3)
  categories = list_text(entry.responsible, max_listed, category => quote_if_needed(category))
  "  tripped: {quote_if_needed(entry.name)} {shares} ({categories})"
}

fn mover_text<C: Shown>(mover: Mover<C>, totals: Counts) -> Text {
  shares = shares_text(mover.reference_share, mover.recent_share, mover.counts, totals, 1)
  "{group_text(mover.group)} {shares}"
}

// Two shares that differ do so by at least 1 / 2^112, which shows in the 32nd place of a
// percentage.
const max_places = 32
type Places = Int where 1 <= it <= max_places

// If the shares differ but would read the same, they get the fewest extra places that tell them
// apart. Those come from the counts, since a report's shares stop at 15 places.
fn shares_text(before: F64, after: F64, counts: Counts, totals: Counts, usual: Places) -> Text {
  var from = percent(before, usual), to = percent(after, usual)
  if scaled_change(counts, totals) != 0 {
    for places in usual + 1..=max_places {
      if from != to { break }
      from = exact_percent(counts.reference, totals.reference, places)
      to = exact_percent(counts.recent, totals.recent, places)
    }
  }

  "{from} -> {to}"
}

fn group_text<C: Shown>(group: Group<C>) -> Text {
  match group {
    :category(category) => quote_if_needed(category)
    :pooled => pool_label
  }
}

fn tally_text<C: Shown>(tally: Tally<C>) -> Text {
  "{quote_if_needed(tally.category)} ({tally.count.with_commas()})"
}

fn percent(fraction: F64, places: Int = 1) -> Text { "{(fraction * 100.0).to_fixed(places)}%" }

// Like percent, but with every digit right. Only a report that was made by hand has a total of 0
// here.
fn exact_percent(count: Size, total: Size, places: Places) -> Text {
  // This is 10^places, which may be too large for an Int.
  unit = i128(10.pow(places / 2)) * 10.pow(places - places / 2)
  units = unit.mul_div(100 * count, total, :half_up) else 0
  decimals = "{units % unit}".pad_start(places, '0')
  "{units / unit}.{decimals}%"
}

// The headline's numbers are rounded away from drift, so that neither seems to meet a threshold
// that it missed.
fn distance_text(distance: Fraction) -> Text { percent(round_down(distance, 1000.0)) }

fn p_text(p_value: Fraction) -> Text {
  if p_value < 0.0001 { "p < 0.0001" } else { "p = {round_up(p_value, 10_000.0).to_fixed(4)}" }
}

// Rounds down to a multiple of 1 / steps. The product has a rounding error of its own, so its floor
// could be a step out. The nearest multiple is compared with `value` instead, as a threshold would
// be.
fn round_down(value: F64, steps: F64) -> F64 {
  nearest = (value * steps).round()
  (if nearest / steps > value { nearest - 1.0 } else { nearest }) / steps
}

fn round_up(value: F64, steps: F64) -> F64 { -round_down(-value, steps) }
