// Counts how many items fall in each category.

// The largest Size. Two totals can be multiplied exactly in an i128.
internal const max_total = 1 << 56

// A count for each category that has been seen, in the order that they first appeared.
pub type Mix<C: Key + Copy + Owned> { pub readonly counts: Map<C, Int>, pub readonly total: Size }
  claim @total == @counts.values().sum()
  claim every _, count in @counts { count > 0 }

pub type CountError = negative | too_many

pub CountError is Shown {
  fn text(self) -> Text {
    match self {
      :negative => "a count can't be negative"
      :too_many => "a mix can't hold more than 2^56 items"
    }
  }
}

pub fn Mix.new() -> Mix<C> {
  claim result.total == 0 and result.counts.is_empty()

  Mix { counts: Map(), total: 0 }
}

// Counts a list of items.
pub fn Mix.of(items: [C]) -> Mix<C> {
  claim result.total == items.size
  claim every category: C { result.count_of(category) == items.count_of(category) }

  var mix = Mix<C>.new()
  for item in items { mix.increase(item, 1) }
  mix
}

// Takes counts that were made elsewhere, or the `counts` of a mix that was saved.
pub fn Mix.of_counts(counts: Map<C, Int>) -> Mix<C> fails CountError {
  claim never panics
  claim succeeds
    == ((every _, count in counts { count >= 0 }) and counts.values().sum() <= max_total)
  claim if succeeds {
    every category: C { result.count_of(category) == (counts.get(category) else 0) }
  }

  var mix = Mix<C>.new()
  for category, count in counts {
    invariant mix.total + _rest.entry_list().sum(entry => entry.value) == counts.values().sum()
    invariant every key: C {
      mix.count_of(key) == if _rest.has(key) { 0 } else { counts.get(key) else 0 }
    }

    mix.add(category, count)
  }

  mix
}

pub fn Mix.count_of(self, category: C) -> Size { @counts.get(category) else 0 }

// Adds items of one category. Adding 0 doesn't make the category known.
pub fn Mix.add(edit self, category: C, count: Int = 1) fails CountError {
  claim never panics
  claim fails == (count < 0 or old @total + count > max_total)
  claim if fails { identical(self, old self) }
  claim if succeeds { @has_gained(old self, category, count) }

  if count < 0 { fail :negative }
  if count > max_total - @total { fail :too_many }
  if count > 0 { @increase(category, count) }
}

// Like add, for counts that don't come from outside.
internal fn Mix.increase(edit self, category: C, count: Size) {
  require count > 0

  claim @has_gained(old self, category, count)

  @total = Size.of(@total + count) else too_many_items()
  @counts.get_or_insert(category, 0) += count
}

// Only a monitor can get here, by single items once it holds 2^56. A batch is refused instead.
internal fn too_many_items() -> never { panic("the live blocks can't hold more than 2^56 items") }

// Adds all the items of another mix.
internal fn Mix.absorb(edit self, other: Mix<C>) {
  require @total + other.total <= max_total

  claim never panics
  claim @total == old @total + other.total
  claim if other.total == 0 { identical(self, old self) }
  claim every category: C {
    @count_of(category) == (old self).count_of(category) + other.count_of(category)
  }

  for category, count in other.counts {
    invariant @total + _rest.entry_list().sum(entry => entry.value) == old @total + other.total

    @increase(category, count)
  }
}

// Whether this is `before` with more items of one category, and no other change.
pub spec fn Mix.has_gained(self, before: Mix<C>, category: C, count: Int) -> Bool {
  @total == before.total + count and every other: C {
    @count_of(other) == before.count_of(other) + if other == category { count } else { 0 }
  }
}
