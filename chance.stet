// Tells the part of a distance that chance could have given from the part that it couldn't.

import math { pi }
import ./counts { Counts, Move, scaled_whole }
import ./movers { Mover }
import ./numbers { Fraction, NonNegative, ratio, ratio_meets }

// About what the distance would be if nothing had changed.
internal fn chance_distance<C>(movers: [Mover<C>], totals: Counts) -> NonNegative {
  proved require totals.reference > 0 and totals.recent > 0
  proved require every mover in movers { mover.counts.both() <= totals.both() }

  claim never panics
  claim terminates

  var total = 0.0
  for at, mover in movers {
    invariant 0.0 <= total <= 4.0 * F64(at)

    total += chance_shift(mover.counts, totals)
  }

  distance = total / 2.0
  prove 0.0 <= distance <= 1e18  // So it's finite.
  distance
}

// The mean size of a group's shift if nothing had changed, taking the shift to be normal.
fn chance_shift(counts: Counts, totals: Counts) -> F64 {
  proved require totals.reference > 0 and totals.recent > 0 and counts.both() <= totals.both()

  claim 0.0 <= result <= 2.0

  // 1 - share would lose its digits for a group that has nearly all of the items.
  share = F64(counts.both()) / F64(totals.both())
  rest = F64(totals.both() - counts.both()) / F64(totals.both())
  scale = 1.0 / F64(totals.reference) + 1.0 / F64(totals.recent)
  prove 0.0 <= rest <= 1.01
  (2.0 / pi * share * rest * scale).sqrt()
}

// Whether a distance passes either of the two checks against chance, one of which drift needs.
internal fn passes_chance_check<C>(
  movers: [Mover<C>],
  totals: Counts,
  distance: Fraction,
  chance: NonNegative,
  min_distance: Fraction,
  max_p_value: Fraction,
) -> Bool {
  proved require totals.reference > 0 and totals.recent > 0
  proved require movers.sum(mover => mover.counts.reference) == totals.reference
  proved require movers.sum(mover => mover.counts.recent) == totals.recent

  outweighs_chance(distance, chance, min_distance)
    or is_significantly_large(movers, totals, min_distance, max_p_value)
}

// The first check is whether distance² ≥ min_distance² + chance². Adding the squares would round a
// tiny chance away, so this subtracts.
fn outweighs_chance(distance: Fraction, chance: NonNegative, min_distance: Fraction) -> Bool {
  distance * distance - min_distance * min_distance >= chance * chance
}

// The second is whether the movers that are significant by themselves rose by min_distance
// together, or fell by it.
fn is_significantly_large<C>(
  movers: [Mover<C>],
  totals: Counts,
  min_distance: Fraction,
  max_p_value: Fraction,
) -> Bool {
  proved require totals.reference > 0 and totals.recent > 0
  proved require movers.sum(mover => mover.counts.reference) == totals.reference
  proved require movers.sum(mover => mover.counts.recent) == totals.recent

  claim never panics
  claim terminates
  claim result == significant_movers_reach(movers, totals, min_distance, max_p_value)

  var rises: i128 = 0, falls: i128 = 0
  for at, mover in movers {
    invariant rises == movers[..at].sum(each => significant_rise(each, totals, max_p_value))
    invariant falls == movers[..at].sum(each => significant_fall(each, totals, max_p_value))
    invariant 0 <= rises <= movers[..at].sum(each => each.counts.recent) * totals.reference
    invariant 0 <= falls <= movers[..at].sum(each => each.counts.reference) * totals.recent

    if mover.p_value > max_p_value { continue }
    rise = Move.of(mover.counts, totals).rise()
    if rise > 0 { rises += rise } else { falls -= rise }
  }

  whole = scaled_whole(totals)
  ratio(rises, whole) >= min_distance or ratio(falls, whole) >= min_distance
}

internal spec fn significant_movers_reach<C>(
  movers: [Mover<C>],
  totals: Counts,
  min_distance: F64,
  max_p_value: F64,
) -> Bool {
  opaque
  rises = movers.sum(mover => significant_rise(mover, totals, max_p_value))
  falls = movers.sum(mover => significant_fall(mover, totals, max_p_value))
  whole = totals.reference * totals.recent
  ratio_meets(rises, whole, min_distance) or ratio_meets(falls, whole, min_distance)
}

// These are multiplied by both totals, and are 0 for a mover that isn't significant.
spec fn significant_rise<C>(mover: Mover<C>, totals: Counts, max_p_value: F64) -> Int {
  rise = mover.counts.recent * totals.reference - mover.counts.reference * totals.recent
  if mover.p_value <= max_p_value { max(rise, 0) } else { 0 }
}

spec fn significant_fall<C>(mover: Mover<C>, totals: Counts, max_p_value: F64) -> Int {
  fall = mover.counts.reference * totals.recent - mover.counts.recent * totals.reference
  if mover.p_value <= max_p_value { max(fall, 0) } else { 0 }
}
