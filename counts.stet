// Some categories' items in the two mixes, and how far their share moved from one to the other.

import ./mix { Mix }
import ./numbers { Fraction, ratio }

// A number of items in each of the two mixes.
pub data Counts { reference: Size, recent: Size }

internal fn Counts.both(self) -> Int { @reference + @recent }

internal fn totals_of<C: Key + Copy + Owned>(reference: Mix<C>, recent: Mix<C>) -> Counts {
  Counts { reference: reference.total, recent: recent.total }
}

// A *scaled* share is one that's multiplied by both totals, which makes it a whole number. Shares
// are compared and added up in this form, since two rounded sixths are less than a rounded third.
type Scaled = i128 where 0 <= it <= 1 << 112

// The scaled share of all the items.
internal fn scaled_whole(totals: Counts) -> Scaled { i128(totals.reference) * totals.recent }

// A scaled share, in the reference and then in the recent mix.
internal data Move { before: Scaled, after: Scaled }

internal fn Move.of(counts: Counts, totals: Counts) -> Move {
  Move {
    before: i128(counts.reference) * totals.recent,
    after: i128(counts.recent) * totals.reference,
  }
}

// How far the share rose. It's negative for a fall.
internal fn Move.rise(self) -> i128 { i128(@after) - @before }

// How far the share moved, up or down.
internal fn Move.shift(self) -> i128 { @rise().abs() }

// A move as a report gives it, in fractions that are rounded down.
internal data Shares { reference: Fraction, recent: Fraction, shift: Fraction }

// This is inline because a report calls it for every mover, and is slower without that.
internal inline fn Shares.of(counts: Counts, totals: Counts) -> Shares {
  proved require totals.reference > 0 and totals.recent > 0
  proved require counts.reference <= totals.reference and counts.recent <= totals.recent

  Shares {
    reference: ratio(counts.reference, totals.reference),
    recent: ratio(counts.recent, totals.recent),
    shift: ratio(Move.of(counts, totals).shift(), scaled_whole(totals)),
  }
}

// What claims call a scaled shift: the difference between a group's two shares, over the common
// denominator of both totals. It checks Move, so it mustn't use it.
internal spec fn gap(counts: Counts, totals: Counts) -> Int {
  before = counts.reference * totals.recent
  after = counts.recent * totals.reference
  max(before, after) - min(before, after)
}
