// Measures how far a watch's categories moved together, and decides whether that trips it.

import ./counts { Counts, Move, Shares, gap, totals_of }
import ./mix { Mix }
import ./numbers { Fraction, Positive, is_ratio }
import ./p_values { watch_p_value }
import ./significance { split_chance }
import ./watches { Watch, Watches }

// The first of these that applies.
pub type WatchStatus =
  | too_few_items    // One of the mixes has fewer than min_items.
  | not_large        // The move misses the watch's direction, min_shift or min_factor.
  | not_significant  // The p-value is above max_p_value.
  | tripped

// What a report says about one watch. If either mix is empty, the shares and the shift are 0 and
// the p-value is 1.
pub data WatchEntry<C> {
  name: Text,
  // The items in all of its categories, pooled or not.
  counts: Counts,
  reference_share: Fraction = 0.0,
  recent_share: Fraction = 0.0,
  // How far its share moved, up or down.
  shift: Fraction = 0.0,
  // The significance of its change, allowing for how many watches there are.
  p_value: Fraction = 1.0,
  status: WatchStatus,
  // The categories that account for the move, biggest first. There are some only if it has tripped.
  responsible: List<C> = [],
}

pub fn WatchEntry.has_tripped(self) -> Bool { @status is :tripped }

// Returns an entry for each watch, in their order.
internal fn watch_entries<C: Key + Copy + Owned>(
  watches: Watches<C>,
  reference: Mix<C>,
  recent: Mix<C>,
  min_items: Positive,
  max_p_value: Fraction,
) -> List<WatchEntry<C>> {
  claim never panics
  claim terminates
  claim are_entries_for(result, watches, reference, recent, min_items, max_p_value)

  tests = watches.list.size
  watches.list.map(watch => entry_for(watch, reference, recent, tests, min_items, max_p_value))
}

fn entry_for<C: Key + Copy + Owned>(
  watch: Watch<C>,
  reference: Mix<C>,
  recent: Mix<C>,
  tests: Size,
  min_items: Positive,
  max_p_value: Fraction,
) -> WatchEntry<C> {
  claim never panics
  claim terminates
  claim is_entry_for(result, watch, reference, recent, tests, min_items, max_p_value)

  totals = totals_of(reference, recent)
  categories = Set.of(watch.categories).into_list()
  prove every category: C { categories.has(category) == watch.categories.has(category) }
  prove items_in(reference, categories) == items_in(reference, watch.categories)
  prove items_in(recent, categories) == items_in(recent, watch.categories)
  counts = Counts {
    reference: count_in(reference, categories),
    recent: count_in(recent, categories),
  }

  var entry = WatchEntry<C> { name: watch.name, counts, status: :too_few_items }
  if totals.reference == 0 or totals.recent == 0 { return entry }

  shares = Shares.of(counts, totals)
  entry.reference_share = shares.reference
  entry.recent_share = shares.recent
  entry.shift = shares.shift
  entry.p_value = watch_p_value(counts, totals, tests)

  if min(totals.reference, totals.recent) < min_items { return entry }
  entry.status = if not is_large(watch, counts, totals, entry.shift) {
    :not_large
  } else if entry.p_value > max_p_value {
    :not_significant
  } else {
    :tripped
  }

  if entry.has_tripped() {
    is_rise = Move.of(counts, totals).rise() > 0
    proof moves_add_up(categories, reference, recent, is_rise)
    proof distinct_counts_add_up(reference, categories)
    proof distinct_counts_add_up(recent, categories)
    entry.responsible = responsible_categories(categories, reference, recent, is_rise)
  }

  entry
}

fn count_in<C: Key + Copy + Owned>(mix: Mix<C>, categories: [C]) -> Size {
  proved require categories.all_distinct(category => category)

  claim never panics
  claim result == items_in(mix, categories)

  proof distinct_counts_add_up(mix, categories)
  categories.sum(category => mix.count_of(category))
}

// The direction and the factor are judged exactly, and min_shift by the rounded shift.
fn is_large<C>(watch: Watch<C>, counts: Counts, totals: Counts, shift: Fraction) -> Bool {
  claim never panics
  claim result == is_large_move(watch, counts, totals, shift)

  Move { before, after } = Move.of(counts, totals)
  is_watched = match watch.direction {
    :rise => after > before
    :fall => after < before
    :either => after != before
  }

  is_watched
    and shift >= watch.min_shift
    and max(before, after) >= min(before, after) * watch.min_factor
}

// Returns the categories that moved the way that their watch did, and at least half as far as the
// biggest of those, which comes first.
fn responsible_categories<C: Key + Copy + Owned>(
  categories: [C],
  reference: Mix<C>,
  recent: Mix<C>,
  is_rise: Bool,
) -> List<C> {
  proved require categories.all_distinct(category => category)
  proved require categories.sum(category => moved(category, reference, recent, is_rise)) > 0

  claim never panics
  claim names_responsible(result, categories, reference, recent, is_rise)

  rises = categories.map(category => move_with_watch(category, reference, recent, is_rise).rise())
  biggest = rises.max() else panic("a watch that moved has categories")
  prove every category in categories { moved(category, reference, recent, is_rise) <= biggest }
  prove biggest > 0

  large = categories.filter(
    category => 2 * move_with_watch(category, reference, recent, is_rise).rise() >= biggest
  )
  prove large.all_distinct(category => category)
  prove every category: C {
    large.has(category)
      == (categories.has(category) and 2 * moved(category, reference, recent, is_rise) >= biggest)
  }

  biggest_first(large, reference, recent, is_rise)
}

// Ties keep their order.
fn biggest_first<C: Key + Copy + Owned>(
  categories: [C],
  reference: Mix<C>,
  recent: Mix<C>,
  is_rise: Bool,
) -> List<C> {
  claim never panics
  claim is_permutation(result, categories)
  claim is_biggest_first(result, reference, recent, is_rise)

  categories.sorted_by(category => -move_with_watch(category, reference, recent, is_rise).rise())
}

// One category's move. For a watch that fell it's turned round, so that a category always rises if
// it went the way that its watch did.
fn move_with_watch<C: Key + Copy + Owned>(
  category: C,
  reference: Mix<C>,
  recent: Mix<C>,
  is_rise: Bool,
) -> Move {
  claim result.rise() == moved(category, reference, recent, is_rise)

  counts = Counts { reference: reference.count_of(category), recent: recent.count_of(category) }
  move = Move.of(counts, totals_of(reference, recent))
  if is_rise { move } else { Move { before: move.after, after: move.before } }
}

internal spec fn are_entries_for<C: Key + Copy + Owned>(
  entries: [WatchEntry<C>],
  watches: Watches<C>,
  reference: Mix<C>,
  recent: Mix<C>,
  min_items: Int,
  max_p_value: F64,
) -> Bool {
  entries.size == watches.list.size and every at, watch in watches.list {
    is_entry_for(entries[at], watch, reference, recent, watches.list.size, min_items, max_p_value)
  }
}

// Whether an entry says what README.md says that it does.
spec fn is_entry_for<C: Key + Copy + Owned>(
  entry: WatchEntry<C>,
  watch: Watch<C>,
  reference: Mix<C>,
  recent: Mix<C>,
  tests: Size,
  min_items: Int,
  max_p_value: F64,
) -> Bool {
  opaque

  claim if result and entry.status is :tripped {
    reference.total >= min_items and recent.total >= min_items
  }

  totals = Counts { reference: reference.total, recent: recent.total }
  has_enough = reference.total >= min_items and recent.total >= min_items
  is_move_large = is_large_move(watch, entry.counts, totals, entry.shift)
  is_significant = entry.p_value <= max_p_value
  entry.name == watch.name
    and entry.counts.reference == items_in(reference, watch.categories)
    and entry.counts.recent == items_in(recent, watch.categories)
    and has_true_numbers(entry, totals, tests)
    and match entry.status {
      :too_few_items => not has_enough
      :not_large => has_enough and not is_move_large
      :not_significant => has_enough and is_move_large and not is_significant
      :tripped => has_enough and is_move_large and is_significant
    }
    and if entry.status is :tripped {
      is_rise = entry.counts.recent * reference.total > entry.counts.reference * recent.total
      names_responsible(entry.responsible, watch.categories, reference, recent, is_rise)
    } else {
      entry.responsible.size == 0
    }
}

// Whether an entry's shares, shift and p-value are those of its counts.
spec fn has_true_numbers<C>(entry: WatchEntry<C>, totals: Counts, tests: Size) -> Bool {
  counts = entry.counts
  if totals.reference == 0 or totals.recent == 0 {
    return entry.reference_share == 0.0
      and entry.recent_share == 0.0
      and entry.shift == 0.0
      and entry.p_value == 1.0
  }

  if counts.reference > totals.reference or counts.recent > totals.recent { return false }
  bound = split_chance(counts, totals) * F64(tests) * 2.0
  is_ratio(entry.reference_share, counts.reference, totals.reference)
    and is_ratio(entry.recent_share, counts.recent, totals.recent)
    and is_ratio(entry.shift, gap(counts, totals), totals.reference * totals.recent)
    and entry.p_value == if 0.0 <= bound < 1.0 { bound } else { 1.0 }
}

spec fn is_large_move<C>(watch: Watch<C>, counts: Counts, totals: Counts, shift: F64) -> Bool {
  before = counts.reference * totals.recent
  after = counts.recent * totals.reference
  is_large_rise = after > before and after >= watch.min_factor * before
  is_large_fall = before > after and before >= watch.min_factor * after
  shift >= watch.min_shift
    and ((is_large_rise and watch.direction != :fall)
      or (is_large_fall and watch.direction != :rise))
}

// Whether these are just the categories that README.md calls responsible, once each and with the
// biggest first. There's always at least one.
spec fn names_responsible<C: Key + Copy + Owned>(
  named: [C],
  categories: [C],
  reference: Mix<C>,
  recent: Mix<C>,
  is_rise: Bool,
) -> Bool {
  named.size > 0
    and named.all_distinct(category => category)
    and is_biggest_first(named, reference, recent, is_rise)
    and every category: C {
      own = moved(category, reference, recent, is_rise)
      named.has(category)
        == (categories.has(category)
          and own > 0
          and every other in categories { 2 * own >= moved(other, reference, recent, is_rise) })
    }
}

spec fn is_biggest_first<C: Key + Copy + Owned>(
  named: [C],
  reference: Mix<C>,
  recent: Mix<C>,
  is_rise: Bool,
) -> Bool {
  opaque
  every i in 1..named.size {
    moved(named[i - 1], reference, recent, is_rise) >= moved(named[i], reference, recent, is_rise)
  }
}

// How far a category's share rose, or else fell, over the common denominator of both totals.
spec fn moved<C: Key + Copy + Owned>(
  category: C,
  reference: Mix<C>,
  recent: Mix<C>,
  is_rise: Bool,
) -> Int {
  opaque
  before = reference.count_of(category) * recent.total
  after = recent.count_of(category) * reference.total
  if is_rise { after - before } else { before - after }
}

// How many of a mix's items are in any of these categories.
spec fn items_in<C: Key + Copy + Owned>(mix: Mix<C>, categories: [C]) -> Int {
  claim 0 <= result <= mix.total

  mix.counts.entry_list().sum(entry => if categories.has(entry.key) { entry.value } else { 0 })
}

proof fn distinct_counts_add_up<C: Key + Copy + Owned>(mix: Mix<C>, categories: [C]) {
  require categories.all_distinct(category => category)

  claim categories.sum(category => mix.count_of(category)) == items_in(mix, categories)

  if categories.last() is some(last) {
    front = categories[..categories.size - 1]
    distinct_counts_add_up(mix, front)
  }
}

proof fn moves_add_up<C: Key + Copy + Owned>(
  categories: [C],
  reference: Mix<C>,
  recent: Mix<C>,
  is_rise: Bool,
) {
  spec before = categories.sum(category => reference.count_of(category)) * recent.total
  spec after = categories.sum(category => recent.count_of(category)) * reference.total
  claim categories.sum(category => moved(category, reference, recent, is_rise))
    == if is_rise { after - before } else { before - after }

  if categories.size > 0 {
    moves_add_up(categories[..categories.size - 1], reference, recent, is_rise)
  }
}
