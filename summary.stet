// Lays out a report for a person to read. quoting.stet writes the names, and rounding.stet the
// numbers.

part of report

import ./quoting { pool_label, quote_if_needed }
import ./rounding { distance_text, p_text, shares_text }

// Returns a few lines of text. Each list is cut to `max_listed` entries, and says how many it left
// out, but every tripped watch has a line.
pub fn Report.summary<C: Shown>(self, max_listed: Positive = 5) -> Text {
  claim never panics

  lines = [
    "{headline(@verdict)}: distance {distance_text(@distance)}, {p_text(@p_value)}",
    "  items: {@totals.recent.with_commas()} recent, {@totals.reference.with_commas()} in the reference",
    list_line("responsible", @responsible, max_listed, mover => group_text(mover.group)),
    tripped_lines(@watches, @totals, max_listed),
    list_line("movers", @movers, max_listed, mover => mover_text(mover, @totals)),
    list_line("new", @newcomers, max_listed, tally => tally_text(tally)),
    list_line("gone", @disappearances, max_listed, tally => tally_text(tally)),
  ]

  lines.filter(line => not line.is_empty()).join("\n")
}

table headline(verdict: Verdict) -> Str {
  :too_few_items   => "Can't tell (too few items)"
  :too_sparse      => "Can't tell (every category is too rare)"
  :too_many_new    => "Can't tell (too many items are new)"
  :too_noisy       => "Can't tell (too much of the distance may be chance)"
  :mostly_pooled   => "Can't tell (most items are in rare categories)"
  :not_large       => "No drift (not large)"
  :not_significant => "No drift (not significant)"
  :watch_tripped   => "Alert (a watch has tripped)"
  :drift           => "Drift"
}

// Someone who reads only the first words isn't misled.
claim every verdict: Verdict {
  headline(verdict).starts_with("Drift") == (verdict is :drift)
    and headline(verdict).starts_with("Alert") == (verdict is :watch_tripped)
    and headline(verdict).starts_with("No drift") == (verdict is :not_large | :not_significant)
    and headline(verdict).starts_with("Can't tell")
      == (verdict is :too_few_items | :too_sparse | :too_many_new | :too_noisy | :mostly_pooled)
}

fn list_line<T>(label: Str, items: [T], max_listed: Positive, text_of: fn(T) -> Text) -> Text {
  if items.is_empty() { "" } else { "  {label}: {list_text(items, max_listed, text_of)}" }
}

fn list_text<T>(items: [T], max_listed: Positive, text_of: fn(T) -> Text) -> Text {
  listed = items.first_items(max_listed).map(item => text_of(item)).join(", ")
  left_out = items.size - max_listed
  listed + if left_out > 0 { " and {left_out.with_commas()} more" } else { "" }
}

fn tripped_lines<C: Shown>(entries: [WatchEntry<C>], totals: Counts, max_listed: Positive) -> Text {
  entries
    .filter_map(entry => if entry.has_tripped() {
      tripped_line(entry, totals, max_listed)
    } else {
      none
    })
    .join("\n")
}

fn tripped_line<C: Shown>(entry: WatchEntry<C>, totals: Counts, max_listed: Positive) -> Text {
  shares = shares_text(entry.reference_share, entry.recent_share, entry.counts, totals, 3)
  categories = list_text(entry.responsible, max_listed, category => quote_if_needed(category))
  "  tripped: {quote_if_needed(entry.name)} {shares} ({categories})"
}

fn mover_text<C: Shown>(mover: Mover<C>, totals: Counts) -> Text {
  shares = shares_text(mover.reference_share, mover.recent_share, mover.counts, totals, 1)
  "{group_text(mover.group)} {shares}"
}

fn group_text<C: Shown>(group: Group<C>) -> Text {
  match group {
    :category(category) => quote_if_needed(category)
    :pooled => pool_label
  }
}

fn tally_text<C: Shown>(tally: Tally<C>) -> Text {
  "{quote_if_needed(tally.category)} ({tally.count.with_commas()})"
}
