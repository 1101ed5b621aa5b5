// Measures how far apart two mixes are.

import ./counts { Counts, Move, gap, scaled_whole }
import ./movers { Mover }
import ./numbers { Fraction, ratio }

// The total variation distance, which is half the sum of the movers' shifts.
internal fn distance_of<C>(movers: [Mover<C>], totals: Counts) -> Fraction {
  proved require totals.reference > 0 and totals.recent > 0
  proved require movers.sum(mover => mover.counts.reference) <= totals.reference
  proved require movers.sum(mover => mover.counts.recent) <= totals.recent

  ratio(total_shift(movers, totals), 2 * scaled_whole(totals))
}

// The movers' scaled shifts, added up.
fn total_shift<C>(movers: [Mover<C>], totals: Counts) -> i128 {
  proved require movers.sum(mover => mover.counts.reference) <= totals.reference
  proved require movers.sum(mover => mover.counts.recent) <= totals.recent

  claim never panics
  claim result == movers.sum(mover => gap(mover.counts, totals))
  claim 0 <= result <= 2 * totals.reference * totals.recent

  var total: i128 = 0
  for at, mover in movers {
    invariant total == movers[..at].sum(each => gap(each.counts, totals))
    invariant 0
      <= total
      <= movers[..at].sum(each => each.counts.recent) * totals.reference
        + movers[..at].sum(each => each.counts.reference) * totals.recent

    total += Move.of(mover.counts, totals).shift()
  }

  total
}
