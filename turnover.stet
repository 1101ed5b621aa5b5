// Finds the categories that are in one mix and not the other.

import ./mix { Mix, max_total }

pub data Tally<C> { category: C, count: Int }

// Returns the categories of `mix` that `other` lacks, with their counts, most frequent first. Ties
// keep the order that they first appeared in.
internal fn only_in<C: Key + Copy + Owned>(mix: Mix<C>, other: Mix<C>) -> List<Tally<C>> {
  claim never panics
  claim lists_only_in(result, mix, other)
  claim is_most_frequent_first(result)
  claim result.sum(tally => tally.count) == items_only_in(mix, other)

  var tallies = List<Tally<C>>()
  for category, count in mix.counts {
    if not other.counts.has(category) { tallies.push(Tally { category, count }) }
  }

  tallies.sort_by_int(tally => -tally.count)
  tallies
}

internal fn total_count<C>(tallies: [Tally<C>]) -> Size {
  proved require every tally in tallies { tally.count >= 0 }
  proved require tallies.sum(tally => tally.count) <= max_total

  claim never panics

  tallies.sum(tally => tally.count)
}

internal spec fn lists_only_in<C: Key + Copy + Owned>(
  tallies: [Tally<C>],
  mix: Mix<C>,
  other: Mix<C>,
) -> Bool {
  (every tally in tallies { tally.count == mix.count_of(tally.category) }) and every category: C {
    tallies.count(tally => tally.category == category)
      == if mix.count_of(category) > 0 and other.count_of(category) == 0 { 1 } else { 0 }
  }
}

// How many of the items of `mix` are in categories that `other` lacks.
internal spec fn items_only_in<C: Key + Copy + Owned>(mix: Mix<C>, other: Mix<C>) -> Int {
  claim 0 <= result <= mix.total

  mix.counts.entry_list().sum(entry => if other.counts.has(entry.key) { 0 } else { entry.value })
}

internal spec fn is_most_frequent_first<C>(tallies: [Tally<C>]) -> Bool {
  every i in 1..tallies.size { tallies[i - 1].count >= tallies[i].count }
}
