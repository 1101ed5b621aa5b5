// Compares the recent mix of categories in a stream against a reference, and names the categories
// responsible when the difference is both large and significant.

pub module

import ./counts
import ./mix { too_many_items }
import ./movers
import ./numbers
import ./pooling
import ./report
import ./tripping
import ./turnover
import ./watches as watching
import ./window { Window }

pub type Mix<C: Key + Copy + Owned> = mix.Mix<C>
pub type CountError = mix.CountError

pub type Span = window.Span
pub type Thresholds = report.Thresholds
pub type Positive = numbers.Positive
pub type Fraction = numbers.Fraction
pub type NonNegative = numbers.NonNegative
pub type Level = report.Level

pub type Watch<C> = watching.Watch<C>
pub type Direction = watching.Direction
pub type Factor = watching.Factor
pub type Watches<C: Key + Copy + Owned> = watching.Watches<C>
pub type WatchError = watching.WatchError

pub type Report<C> = report.Report<C>
pub type Verdict = report.Verdict
pub type Mover<C> = movers.Mover<C>
pub type Group<C> = pooling.Group<C>
pub type Tally<C> = turnover.Tally<C>
pub type WatchEntry<C> = tripping.WatchEntry<C>
pub type WatchStatus = tripping.WatchStatus
pub type Counts = counts.Counts

// Watches a stream of categories. C can be any type that can be the key of a Map.
pub type Monitor<C: Key + Copy + Owned> {
  pub readonly reference: Mix<C>,
  pub readonly thresholds: Thresholds,
  pub readonly watches: Watches<C>,
  window: Window<C>,
}

// Either of these would make a monitor that stays quiet whatever happens.
pub type SetupError = reference_too_small | span_too_small

pub SetupError is Shown {
  fn text(self) -> Text {
    match self {
      :reference_too_small => "the reference has fewer items than min_items"
      :span_too_small => "blocks * block_size is less than min_items"
    }
  }
}

// The reference is the mix of a period that you trust.
pub fn Monitor.new(
  take reference: Mix<C>,
  span: Span = Span {},
  thresholds: Thresholds = Thresholds {},
) -> Monitor<C> fails SetupError {
  claim never panics
  claim fails
    == (old reference.total < thresholds.min_items
      or (span.block_size is some(size) and span.blocks * size < thresholds.min_items))
  claim if succeeds {
    identical(result.reference, old reference)
      and identical(result.thresholds, thresholds)
      and result.watches.list.is_empty()
      and identical(result.window, Window<C>.new(span))
  }

  if reference.total < thresholds.min_items { fail :reference_too_small }
  if span.block_size is some(size) and i128(span.blocks) * size < thresholds.min_items {
    fail :span_too_small
  }

  Monitor { reference, thresholds, watches: Watches<C>.empty(), window: Window<C>.new(span) }
}

// Replaces the monitor's watches, of which it starts with none. The live blocks are kept.
pub fn Monitor.set_watches(edit self, take watches: Watches<C>) fails WatchError {
  claim never panics
  claim fails == any watch in (old watches).list {
    watch.direction is :fall
      and every category in watch.categories { not @reference.counts.has(category) }
  }

  claim identical(
    self,
    if succeeds { Monitor { ..old self, watches: old watches } } else { old self },
  )

  if watches.list.first_where(watch => watch.cannot_fall(@reference)) is some(watch) {
    fail :cannot_fall(watch.name)
  }

  @watches = watches
}

// Counts one item. If the newest block is full, it rotates first.
pub fn Monitor.add(edit self, category: C) {
  claim never panics except [too_many_items]
  claim @window.has_added(old @window, category)
  claim identical(self, Monitor { ..old self, window: @window })

  @window.add(category)
}

// Counts a batch of items that are newer than all the others. They fill blocks as that many single
// items would, if they came in a random order. It fails with :too_many, and changes nothing, if the
// live blocks would then hold more than 2^56 items.
pub fn Monitor.add_batch(edit self, batch: Mix<C>) fails CountError { @window.add_batch(batch) }

// Starts a new block now, and forgets the oldest if there would be too many. Call this on a timer
// to watch a length of time. It rotates even if no item has arrived since the last call.
pub fn Monitor.rotate(edit self) {
  claim never panics
  claim @window.has_rotated(old @window)
  claim identical(self, Monitor { ..old self, window: @window })

  @window.rotate()
}

// The mix of the items in the live blocks. It can serve as the reference of a new monitor.
pub fn Monitor.recent(self) -> Mix<C> {
  claim @window.adds_up_to(result)

  @window.recent()
}

// Compares the recent mix with the reference. It visits every category of every live block, so call
// it once in a while and not for each item.
pub fn Monitor.report(self) -> Report<C> {
  claim never panics except [too_many_items]
  claim terminates
  claim identical(result, report.compare(@reference, @recent(), @thresholds, @watches))

  compare(@reference, @recent(), @thresholds, @watches)
}

// Compares two mixes that have already been counted.
pub fn compare<C: Key + Copy + Owned>(
  reference: Mix<C>,
  recent: Mix<C>,
  thresholds: Thresholds = Thresholds {},
  watches: Watches<C> = Watches<C>.empty(),
) -> Report<C> {
  claim never panics
  claim terminates
  claim identical(result, report.compare(reference, recent, thresholds, watches))

  report.compare(reference, recent, thresholds, watches)
}
