// Says which categories to watch, and how far they may move.

import ./mix { Mix }
import ./numbers { Fraction }

pub type Direction = rise | fall | either
pub type Factor = Int where 1 <= it <= 1000

// Some categories whose share is judged together, by limits of its own.
pub data Watch<C> {
  name: Text,
  // They needn't be in the reference. One that's listed twice counts once.
  categories: List<C>,
  direction: Direction = :either,
  // How far their share has to move.
  min_shift: Fraction = 0.0,
  // The larger of their two shares has to be at least this many times the smaller.
  min_factor: Factor = 1,
}

// Whether it's for a fall in a share that's already 0, so that it could never trip.
internal fn Watch.cannot_fall<C: Key + Copy + Owned>(self, reference: Mix<C>) -> Bool {
  @direction is :fall and @categories.all(category => reference.count_of(category) == 0)
}

// Each case holds the name of the watch. Only a monitor gives `cannot_fall`.
pub type WatchError = no_categories(Text) | duplicate_name(Text) | cannot_fall(Text)

pub WatchError is Shown {
  fn text(self) -> Text {
    match self {
      :no_categories(name) => "the watch \"{name}\" has no categories"
      :duplicate_name(name) => "more than one watch is named \"{name}\""
      :cannot_fall(name) =>
        "the watch \"{name}\" is for a fall, but the reference has none of its categories"
    }
  }
}

// A list of watches that has been accepted, so that comparing with it can't fail.
pub type Watches<C: Key + Copy + Owned> { pub readonly list: List<Watch<C>> }

pub fn Watches.empty() -> Watches<C> { Watches { list: [] } }

pub fn Watches.of(list: [Watch<C>]) -> Watches<C> fails WatchError {
  claim never panics
  claim succeeds
    == ((every watch in list { watch.categories.size > 0 })
      and list.all_distinct(watch => watch.name))
  claim if succeeds { identical(result.list, list) }

  var names = Set<Text>()
  for at, watch in list {
    invariant every name: Text {
      names.has(name) == any each in list[..at] { each.name == name }
    }

    if watch.categories.is_empty() { fail :no_categories(watch.name) }
    if not names.add(watch.name) { fail :duplicate_name(watch.name) }
  }

  Watches { list }
}
