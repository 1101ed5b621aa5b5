// Ranks the groups by how far they moved, and picks out those that are responsible for a drift.

import ./numbers { Fraction, is_ratio, ratio, ratio_meets }
import ./pooling { Group, Part }
import ./significance { Counts, scaled_change }

pub data Mover<C> {
  group: Group<C>,
  counts: Counts,
  reference_share: Fraction,
  recent_share: Fraction,
  // How far its share moved, up or down.
  shift: Fraction,
  // The significance of this group's own change, allowing for how many groups were tested.
  p_value: Fraction,
}

// Returns a mover for each part, biggest first. In a tie a rise goes before a fall, and otherwise
// the parts keep their order.
internal fn rank<C: Key + Copy>(parts: [Part<C>], totals: Counts) -> List<Mover<C>> {
  proved require totals.reference > 0 and totals.recent > 0
  proved require parts.sum(part => part.counts.reference) == totals.reference
  proved require parts.sum(part => part.counts.recent) == totals.recent

  claim never panics
  claim result.size == parts.size
  claim result.sum(mover => mover.counts.reference) == parts.sum(part => part.counts.reference)
  claim result.sum(mover => mover.counts.recent) == parts.sum(part => part.counts.recent)
  claim is_ranked(result)
  claim every mover in result {
    any part in parts {
      part.group == mover.group and part.counts == mover.counts and part.p_value == mover.p_value
    }
  }

  claim result.count(mover => mover.group == :pooled) == parts.count(part => part.group == :pooled)
  claim every category: C {
    result.count(mover => mover.group == :category(category))
      == parts.count(part => part.group == :category(category))
  }

  claim every mover in result { is_measured(mover, totals) }

  whole = i128(totals.reference) * totals.recent
  var movers = parts.map(part => Mover {
    group: part.group,
    counts: part.counts,
    reference_share: ratio(part.counts.reference, totals.reference),
    recent_share: ratio(part.counts.recent, totals.recent),
    shift: ratio(scaled_shift(part.counts, totals), whole),
    p_value: part.p_value,
  })

  movers.sort_by(mover => (-mover.shift, scaled_change(mover.counts, totals) < 0))
  movers
}

internal spec fn is_ranked<C>(movers: [Mover<C>]) -> Bool {
  every later in 0..movers.size {
    every earlier in 0..later { movers[earlier].shift >= movers[later].shift }
  }
}

// Whether a mover's shares and shift are those of its counts.
internal spec fn is_measured<C>(mover: Mover<C>, totals: Counts) -> Bool {
  is_ratio(mover.reference_share, mover.counts.reference, totals.reference)
    and is_ratio(mover.recent_share, mover.counts.recent, totals.recent)
    and is_ratio(mover.shift, gap(mover.counts, totals), totals.reference * totals.recent)
}

// The difference between a group's two shares, over the common denominator of both totals.
internal spec fn gap(counts: Counts, totals: Counts) -> Int {
  before = counts.reference * totals.recent
  after = counts.recent * totals.reference
  max(before, after) - min(before, after)
}

// Returns the movers to name for a drift, which are those whose own change is both significant and
// large: at least half of the biggest such change, or min_distance by itself.
//
// A change can also be spread so thinly that few of its movers are significant alone, or none. If
// the chi-square test saw one (`is_spread`), and the significant movers add up to less than half of
// the distance, then naming just them would mislead. So the striking ones are named instead.
internal fn responsible<C: Copy>(
  movers: [Mover<C>],
  totals: Counts,
  is_spread: Bool,
  min_distance: Fraction,
  max_p_value: Fraction,
) -> List<Mover<C>> {
  proved require movers.sum(mover => mover.counts.reference) == totals.reference
  proved require movers.sum(mover => mover.counts.recent) == totals.recent

  claim never panics
  claim result.is_empty() == movers.is_empty()
  claim identical(result, to_blame(movers, totals, is_spread, min_distance, max_p_value))

  // The shifts add up to twice the distance.
  significant = movers.filter(mover => mover.p_value <= max_p_value)
  is_unexplained = is_spread and 4 * total_shift(significant, totals) < total_shift(movers, totals)
  if significant.is_empty() or is_unexplained {
    return striking(movers, totals, min_distance, max_p_value)
  }

  large(significant, totals, scaled_shift(significant[0].counts, totals), min_distance)
}

// Returns the movers to name for a thinly spread change. Size alone can't pick them, since a big
// group's noise is more than a small one's whole share. So the most striking of those that aren't
// significant sets the bar, and the others have to be at least a quarter as striking.
fn striking<C: Copy>(
  movers: [Mover<C>],
  totals: Counts,
  min_distance: Fraction,
  max_p_value: Fraction,
) -> List<Mover<C>> {
  claim never panics
  claim result.is_empty() == every mover in movers { mover.p_value <= max_p_value }
  claim identical(result, to_blame_thinly(movers, totals, min_distance, max_p_value))

  others = movers.filter(mover => mover.p_value > max_p_value)
  leader = others.max_by(mover => strikingness(mover.counts, totals)) else return []
  cutoff = strikingness(leader.counts, totals) / 4
  suspects = movers.filter(
    mover => mover.p_value <= max_p_value or strikingness(mover.counts, totals) >= cutoff
  )
  prove others.max_by(mover => strikingness(mover.counts, totals)) is some(l)
    and identical(l, leader)
  prove scaled_shift(leader.counts, totals) == gap(leader.counts, totals)
  prove identical(
    suspects,
    movers.filter(
      mover => mover.p_value <= max_p_value or strikingness(mover.counts, totals) >= cutoff
    ),
  )
  large(suspects, totals, scaled_shift(leader.counts, totals), min_distance)
}

// Returns the suspects that shifted by min_distance, or by half of `bar`, which is a scaled shift.
fn large<C: Copy>(
  suspects: [Mover<C>],
  totals: Counts,
  bar: i128,
  min_distance: Fraction,
) -> List<Mover<C>> {
  claim identical(result, suspects.filter(mover => is_large(mover, totals, bar, min_distance)))

  suspects.filter(mover => {
    // A min_distance of 0 mustn't name a group that didn't move.
    shift = scaled_shift(mover.counts, totals)
    2 * shift >= bar or (shift > 0 and mover.shift >= min_distance)
  })
}

// A group's squared shift over the sum of its two shares, multiplied by both totals. Chance moves a
// share in proportion to its square root, so this doesn't favor a big group as the shift does.
fn strikingness(counts: Counts, totals: Counts) -> i128 {
  shift = scaled_shift(counts, totals)
  if shift == 0 { return 0 }
  shares = i128(counts.recent) * totals.reference + i128(counts.reference) * totals.recent
  shift.mul_div(shift, shares, :floor) else panic("a shift is at most the sum of its shares")
}

// Whether these movers' shifts add up to half of `distance`. Both sides are halved again, since
// shifts can add up to 2 and a ratio is at most 1.
internal spec fn accounts_for<C>(movers: [Mover<C>], totals: Counts, distance: F64) -> Bool {
  moved = movers.sum(mover => gap(mover.counts, totals))
  ratio_meets(moved, 2 * totals.reference * totals.recent, distance / 4.0)
}

// The movers that README.md says are responsible for a drift, in the order that they're given.
internal spec fn to_blame<C: Copy>(
  movers: [Mover<C>],
  totals: Counts,
  is_spread: Bool,
  min_distance: F64,
  max_p_value: F64,
) -> [Mover<C>] {
  opaque

  claim every named in result {
    any mover in movers { identical(named, mover) }
  }

  claim if is_ranked(movers) { is_ranked(result) }

  significant = movers.filter(mover => mover.p_value <= max_p_value)
  twice_distance = movers.sum(mover => gap(mover.counts, totals))
  is_accounted_for = 4 * significant.sum(mover => gap(mover.counts, totals)) >= twice_distance
  if significant.size == 0 or (is_spread and not is_accounted_for) {
    return to_blame_thinly(movers, totals, min_distance, max_p_value)
  }

  bar = gap(significant[0].counts, totals)
  proof filter_keeps_rank(movers, mover => mover.p_value <= max_p_value)
  proof filter_keeps_rank(significant, mover => is_large(mover, totals, bar, min_distance))
  significant.filter(mover => is_large(mover, totals, bar, min_distance))
}

spec fn to_blame_thinly<C: Copy>(
  movers: [Mover<C>],
  totals: Counts,
  min_distance: F64,
  max_p_value: F64,
) -> [Mover<C>] {
  opaque

  claim every named in result {
    any mover in movers { identical(named, mover) }
  }

  claim if is_ranked(movers) { is_ranked(result) }

  others = movers.filter(mover => mover.p_value > max_p_value)
  leader = others.max_by(mover => strikingness(mover.counts, totals)) else return []
  cutoff = strikingness(leader.counts, totals) / 4
  suspects = movers.filter(
    mover => mover.p_value <= max_p_value or strikingness(mover.counts, totals) >= cutoff
  )
  bar = gap(leader.counts, totals)
  proof filter_keeps_rank(
    movers,
    mover => mover.p_value <= max_p_value or strikingness(mover.counts, totals) >= cutoff,
  )
  proof filter_keeps_rank(suspects, mover => is_large(mover, totals, bar, min_distance))
  suspects.filter(mover => is_large(mover, totals, bar, min_distance))
}

spec fn is_large<C>(mover: Mover<C>, totals: Counts, bar: Int, min_distance: F64) -> Bool {
  moved = gap(mover.counts, totals)
  2 * moved >= bar or (moved > 0 and mover.shift >= min_distance)
}

proof fn filter_keeps_rank<C: Copy>(movers: [Mover<C>], keep: fn(Mover<C>) -> Bool) {
  claim if is_ranked(movers) { is_ranked(movers.filter(keep)) }

  if movers.size > 0 and is_ranked(movers) {
    front = movers[..movers.size - 1]
    filter_keeps_rank(front, keep)
  }
}

// A shift multiplied by both totals. Shifts are compared with each other in this form, since twice
// a rounded sixth is less than a rounded third.
fn scaled_shift(counts: Counts, totals: Counts) -> i128 { scaled_change(counts, totals).abs() }

// The movers' shifts added up, and multiplied by both totals.
internal fn total_shift<C>(movers: [Mover<C>], totals: Counts) -> i128 {
  proved require movers.sum(mover => mover.counts.reference) <= totals.reference
  proved require movers.sum(mover => mover.counts.recent) <= totals.recent

  claim never panics
  claim result == movers.sum(mover => gap(mover.counts, totals))
  claim 0 <= result <= 2 * totals.reference * totals.recent

  var total: i128 = 0
  for at, mover in movers {
    invariant total == movers[..at].sum(each => gap(each.counts, totals))
    invariant 0
      <= total
      <= movers[..at].sum(each => each.counts.recent) * totals.reference
        + movers[..at].sum(each => each.counts.reference) * totals.recent

    total += scaled_shift(mover.counts, totals)
  }

  total
}
