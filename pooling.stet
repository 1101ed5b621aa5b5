// Decides which categories can be tested by themselves, and pools the rest.

import ./counts { Counts }
import ./mix { Mix }
import ./numbers { Fraction, Positive }
import ./p_values { own_p_value }

// What's tested as a unit: one category, or all those that are too rare.
pub type Group<C> = category(C) | pooled

// `p_value` is for this group's own change, and allows for how many others were tested.
internal data Part<C> { group: Group<C>, counts: Counts, p_value: Fraction }

// Gives each category its count in both mixes. The reference's categories come first.
internal fn side_by_side<C: Key + Copy + Owned>(
  reference: Mix<C>,
  recent: Mix<C>,
) -> Map<C, Counts> {
  claim never panics
  claim result.values().sum(row => row.reference) == reference.total
  claim result.values().sum(row => row.recent) == recent.total
  claim result.size == category_count(reference, recent)
  claim every category: C {
    if result.get(category) is some(row) {
      row.reference == reference.count_of(category)
        and row.recent == recent.count_of(category)
        and row.reference + row.recent > 0
    } else {
      reference.count_of(category) == 0 and recent.count_of(category) == 0
    }
  }

  var rows = Map<C, Counts>()
  for category, count in reference.counts {
    invariant rows.values().sum(row => row.reference) + _rest.entry_list().sum(entry => entry.value)
      == reference.total
    invariant rows.values().sum(row => row.recent) == 0
    invariant rows.size + _rest.size() == reference.counts.size
    invariant every key: C {
      rows.has(key) == (reference.counts.has(key) and not _rest.has(key))
    }

    invariant every key, row in rows {
      row.reference == reference.count_of(key) and row.recent == 0
    }

    rows[category] = Counts { reference: count, recent: 0 }
  }

  for category, count in recent.counts {
    invariant rows.values().sum(row => row.reference) == reference.total
    invariant rows.size + _rest.entry_list().count(entry => not reference.counts.has(entry.key))
      == category_count(reference, recent)
    invariant rows.values().sum(row => row.recent) + _rest.entry_list().sum(entry => entry.value)
      == recent.total
    invariant every key: C {
      rows.has(key)
        == (reference.counts.has(key) or (recent.counts.has(key) and not _rest.has(key)))
    }

    invariant every key, row in rows {
      row.reference == reference.count_of(key)
        and row.recent == if _rest.has(key) { 0 } else { recent.count_of(key) }
    }

    rows.get_or_insert(category, Counts { reference: 0, recent: 0 }).recent = count
  }

  rows
}

// How many categories are in either mix.
internal spec fn category_count<C: Key + Copy + Owned>(reference: Mix<C>, recent: Mix<C>) -> Int {
  reference.counts.size
    + recent.counts.entry_list().count(entry => not reference.counts.has(entry.key))
}

// Whether each mix would have at least `items` of a group, if both had the same share of it.
internal spec fn is_expected(counts: Counts, totals: Counts, items: Int) -> Bool {
  opaque
  group = counts.reference + counts.recent
  all = totals.reference + totals.recent
  group * totals.reference >= items * all and group * totals.recent >= items * all
}

// Whether the smaller sample would be expected to have `min_expected` of these items, if nothing
// had changed. It mustn't look at how the items are split, or the chi-square test would be given
// just the rare categories that were lucky, and raise false alarms.
internal fn is_common(counts: Counts, totals: Counts, min_expected: Positive) -> Bool {
  claim result == is_expected(counts, totals, min_expected)

  i128(counts.both()) * min(totals.reference, totals.recent) >= i128(min_expected) * totals.both()
}

// Returns a part for each category that can be tested, and then one for the pool, if it has any.
//
// A category that isn't common can still be tested if its own change is significant. Beside a large
// reference, a newcomer is "rare" even when it's a third of the recent items, and pooling it with
// the rare categories that it replaced would hide the drift.
internal fn pool<C: Key + Copy + Owned>(
  rows: Map<C, Counts>,
  totals: Counts,
  min_expected: Positive,
  max_p_value: Fraction,
) -> List<Part<C>> {
  proved require totals.reference > 0 and totals.recent > 0
  proved require rows.values().sum(row => row.reference) == totals.reference
  proved require rows.values().sum(row => row.recent) == totals.recent

  claim never panics

  // No item is lost or counted twice.
  claim result.sum(part => part.counts.reference) == rows.values().sum(row => row.reference)
  claim result.sum(part => part.counts.recent) == rows.values().sum(row => row.recent)
  claim result.count(part => part.group == :pooled) <= 1
  claim every part in result {
    part.p_value == own_p_value(part.counts, totals, rows.size + 1)
      and if part.group is :category(category) { rows.get(category) == part.counts }
  }

  claim every category: C {
    result.count(part => part.group == :category(category))
      == if rows.get(category) is some(counts)
          and stands_alone(counts, totals, rows.size + 1, min_expected, max_p_value) {
            1
          } else {
            0
          }
  }

  tests = rows.size + 1  // The pool is tested too.
  var parts = List<Part<C>>(), pooled = Counts { reference: 0, recent: 0 }
  for category, counts in rows {
    invariant parts.sum(part => part.counts.reference)
        + pooled.reference
        + _rest.entry_list().sum(entry => entry.value.reference)
      == rows.values().sum(row => row.reference)
    invariant parts.sum(part => part.counts.recent)
        + pooled.recent
        + _rest.entry_list().sum(entry => entry.value.recent)
      == rows.values().sum(row => row.recent)
    invariant every part in parts {
      part.p_value == own_p_value(part.counts, totals, tests)
        and part.group is :category(key)
        and rows.get(key) == part.counts
    }

    invariant every key: C {
      parts.count(part => part.group == :category(key))
        == if rows.get(key) is some(row)
            and not _rest.has(key)
            and stands_alone(row, totals, tests, min_expected, max_p_value) {
              1
            } else {
              0
            }
    }

    p_value = own_p_value(counts, totals, tests)
    if is_common(counts, totals, min_expected) or p_value <= max_p_value {
      parts.push(Part { group: :category(category), counts, p_value })
    } else {
      pooled.reference += counts.reference
      pooled.recent += counts.recent
    }
  }

  if pooled.both() > 0 {
    parts.push(Part { group: :pooled, counts: pooled, p_value: own_p_value(pooled, totals, tests) })
  }

  parts
}

// Whether a category with these counts is kept out of the pool.
internal spec fn stands_alone(
  counts: Counts,
  totals: Counts,
  tests: Size,
  min_expected: Int,
  max_p_value: F64,
) -> Bool {
  opaque
  totals.reference > 0
    and totals.recent > 0
    and counts.reference <= totals.reference
    and counts.recent <= totals.recent
    and (is_expected(counts, totals, min_expected)
      or own_p_value(counts, totals, tests) <= max_p_value)
}
