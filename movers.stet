// Ranks the groups by how far they moved, and picks out those that are responsible for a drift.

import ./numbers { Fraction, is_ratio, ratio, ratio_meets }
import ./pooling { Group, Part }
import ./significance { Counts, scaled_change }

pub data Mover<C> {
  group: Group<C>,
  counts: Counts,
  reference_share: Fraction,
  recent_share: Fraction,
  // How far its share moved, up or down.
  shift: Fraction,
  // The significance of this group's own change, allowing for how many groups were tested.
  p_value: Fraction,
}

// Returns a mover for each part, biggest first. In a tie a rise goes before a fall, and otherwise
// the parts keep their order.
internal fn rank<C: Key + Copy>(parts: [Part<C>], totals: Counts) -> List<Mover<C>> {
  proved require totals.reference > 0 and totals.recent > 0
  proved require parts.sum(part => part.counts.reference) == totals.reference
  proved require parts.sum(part => part.counts.recent) == totals.recent

  claim never panics
  claim result.size == parts.size
  claim result.sum(mover => mover.counts.reference) == parts.sum(part => part.counts.reference)
  claim result.sum(mover => mover.counts.recent) == parts.sum(part => part.counts.recent)
  claim is_ranked(result)
  claim every mover in result {
    any part in parts {
      part.group == mover.group and part.counts == mover.counts and part.p_value == mover.p_value
    }
  }

  claim result.count(mover => mover.group == :pooled) == parts.count(part => part.group == :pooled)
  claim every category: C {
    result.count(mover => mover.group == :category(category))
      == parts.count(part => part.group == :category(category))
  }

  claim every mover in result { is_measured(mover, totals) }

  whole = i128(totals.reference) * totals.recent
  var movers = parts.map(part => Mover {
    group: part.group,
    counts: part.counts,
    reference_share: ratio(part.counts.reference, totals.reference),
    recent_share: ratio(part.counts.recent, totals.recent),
    shift: ratio(scaled_shift(part.counts, totals), whole),
    p_value: part.p_value,
  })

  movers.sort_by(mover => (-mover.shift, scaled_change(mover.counts, totals) < 0))
  movers
}

internal spec fn is_ranked<C>(movers: [Mover<C>]) -> Bool {
  every later in 0..movers.size {
    every earlier in 0..later { movers[earlier].shift >= movers[later].shift }
  }
}

// Whether a mover's shares and shift are those of its counts.
internal spec fn is_measured<C>(mover: Mover<C>, totals: Counts) -> Bool {
  is_ratio(mover.reference_share, mover.counts.reference, totals.reference)
    and is_ratio(mover.recent_share, mover.counts.recent, totals.recent)
    and is_ratio(mover.shift, gap(mover.counts, totals), totals.reference * totals.recent)
}

// The difference between a group's two shares, over the common denominator of both totals.
internal spec fn gap(counts: Counts, totals: Counts) -> Int {
  before = counts.reference * totals.recent
  after = counts.recent * totals.reference
  max(before, after) - min(before, after)
}

// Returns the movers to name for a drift, in the order that they're given. `excess` is the distance
// less what chance would give.
//
// The most striking movers are taken until their shifts add up to half of that. Any that's half as
// striking as the last of them is named too, so that the list doesn't stop in the middle of many
// that changed alike. So is any that would be a drift by itself.
internal fn responsible<C: Copy>(
  movers: [Mover<C>],
  totals: Counts,
  excess: F64,
  min_distance: Fraction,
  max_p_value: Fraction,
) -> List<Mover<C>> {
  proved require totals.reference > 0 and totals.recent > 0
  proved require movers.sum(mover => mover.counts.reference) == totals.reference
  proved require movers.sum(mover => mover.counts.recent) == totals.recent

  claim never panics

  bar = last_needed(movers, totals, excess)
  movers.filter(mover => {
    2 * strikingness(mover.counts, totals) >= bar
      or is_large_alone(mover, totals, min_distance, max_p_value)
  })
}

// How striking the last mover is, of the most striking ones that it takes to make half of `excess`.
// It takes one even if there's no excess.
fn last_needed<C>(movers: [Mover<C>], totals: Counts, excess: F64) -> i128 {
  var weighed = movers.map(mover => (strikingness(mover.counts, totals), mover.counts))
  weighed.sort_by(((weight, _)) => -weight)

  var moved: i128 = 0
  for (weight, counts) in weighed {
    moved += scaled_shift(counts, totals)
    if ratio(moved, 2 * i128(totals.reference) * totals.recent) >= excess / 4.0 { return weight }
  }

  0
}

fn is_large_alone<C>(
  mover: Mover<C>,
  totals: Counts,
  min_distance: Fraction,
  max_p_value: Fraction,
) -> Bool {
  // A min_distance of 0 mustn't name a group that didn't move.
  mover.p_value <= max_p_value
    and mover.shift >= min_distance
    and scaled_shift(mover.counts, totals) > 0
}

// A group's squared shift over 2 * s * (1 - s), where s is the mean of its two shares, multiplied
// by both totals. Chance moves a share in proportion to the square root of that, so this doesn't
// favor a big group as the shift does. It's rounded up, so it's 0 only for a group that didn't
// move.
fn strikingness(counts: Counts, totals: Counts) -> i128 {
  shift = scaled_shift(counts, totals)
  if shift == 0 { return 0 }

  // These are 2 * s and 2 * (1 - s), and 1 / s + 1 / (1 - s) is 1 / (s * (1 - s)).
  shares = i128(counts.recent) * totals.reference + i128(counts.reference) * totals.recent
  rest = 2 * i128(totals.reference) * totals.recent - shares
  square_over(shift, shares) + square_over(shift, rest)
}

fn square_over(shift: i128, shares: i128) -> i128 {
  shift.mul_div(shift, shares, :ceiling) else panic("a shift is at most the sum of its shares")
}

// Whether these movers' shifts add up to half of `distance`. Both sides are halved again, since
// shifts can add up to 2 and a ratio is at most 1.
internal spec fn accounts_for<C>(movers: [Mover<C>], totals: Counts, distance: F64) -> Bool {
  moved = movers.sum(mover => gap(mover.counts, totals))
  ratio_meets(moved, 2 * totals.reference * totals.recent, distance / 4.0)
}

proof fn filter_keeps_rank<C: Copy>(movers: [Mover<C>], keep: fn(Mover<C>) -> Bool) {
  claim if is_ranked(movers) { is_ranked(movers.filter(keep)) }

  if movers.size > 0 and is_ranked(movers) {
    front = movers[..movers.size - 1]
    filter_keeps_rank(front, keep)
  }
}

// A shift multiplied by both totals. Shifts are compared with each other in this form, since twice
// a rounded sixth is less than a rounded third.
fn scaled_shift(counts: Counts, totals: Counts) -> i128 { scaled_change(counts, totals).abs() }

// The movers' shifts added up, and multiplied by both totals.
internal fn total_shift<C>(movers: [Mover<C>], totals: Counts) -> i128 {
  proved require movers.sum(mover => mover.counts.reference) <= totals.reference
  proved require movers.sum(mover => mover.counts.recent) <= totals.recent

  claim never panics
  claim result == movers.sum(mover => gap(mover.counts, totals))
  claim 0 <= result <= 2 * totals.reference * totals.recent

  var total: i128 = 0
  for at, mover in movers {
    invariant total == movers[..at].sum(each => gap(each.counts, totals))
    invariant 0
      <= total
      <= movers[..at].sum(each => each.counts.recent) * totals.reference
        + movers[..at].sum(each => each.counts.reference) * totals.recent

    total += scaled_shift(mover.counts, totals)
  }

  total
}
