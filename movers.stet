// Ranks the groups by how far they moved, and picks out those that are responsible for a drift.

import ./counts { Counts, Move, Shares, gap, scaled_whole }
import ./numbers { Fraction, NonNegative, is_ratio, ratio, ratio_grows, ratio_meets }
import ./pooling { Group, Part }

pub data Mover<C> {
  group: Group<C>,
  counts: Counts,
  reference_share: Fraction,
  recent_share: Fraction,
  // How far its share moved, up or down.
  shift: Fraction,
  // The significance of this group's own change, allowing for how many groups were tested.
  p_value: Fraction,
}

// Returns a mover for each part, biggest first. In a tie a rise goes before a fall, and otherwise
// the parts keep their order.
internal fn rank<C: Key + Copy>(parts: [Part<C>], totals: Counts) -> List<Mover<C>> {
  proved require totals.reference > 0 and totals.recent > 0
  proved require parts.sum(part => part.counts.reference) == totals.reference
  proved require parts.sum(part => part.counts.recent) == totals.recent

  claim never panics
  claim result.size == parts.size
  claim result.sum(mover => mover.counts.reference) == parts.sum(part => part.counts.reference)
  claim result.sum(mover => mover.counts.recent) == parts.sum(part => part.counts.recent)
  claim is_ranked(result)
  claim every mover in result {
    any part in parts {
      part.group == mover.group and part.counts == mover.counts and part.p_value == mover.p_value
    }
  }

  claim result.count(mover => mover.group == :pooled) == parts.count(part => part.group == :pooled)
  claim every category: C {
    result.count(mover => mover.group == :category(category))
      == parts.count(part => part.group == :category(category))
  }

  claim every mover in result { has_true_shares(mover, totals) }

  var movers = parts.map(part => {
    shares = Shares.of(part.counts, totals)
    Mover {
      group: part.group,
      counts: part.counts,
      reference_share: shares.reference,
      recent_share: shares.recent,
      shift: shares.shift,
      p_value: part.p_value,
    }
  })

  movers.sort_by(mover => (-mover.shift, Move.of(mover.counts, totals).rise() < 0))
  movers
}

internal spec fn is_ranked<C>(movers: [Mover<C>]) -> Bool {
  every later in 0..movers.size {
    every earlier in 0..later { movers[earlier].shift >= movers[later].shift }
  }
}

// Whether a mover's shares and shift are those of its counts.
internal spec fn has_true_shares<C>(mover: Mover<C>, totals: Counts) -> Bool {
  is_ratio(mover.reference_share, mover.counts.reference, totals.reference)
    and is_ratio(mover.recent_share, mover.counts.recent, totals.recent)
    and is_ratio(mover.shift, gap(mover.counts, totals), totals.reference * totals.recent)
}

// Returns the movers to name for a drift, in the order that they're given. `excess` is the distance
// less what chance would give.
//
// The most striking movers are taken until their shifts add up to half of that. Any that's half as
// striking as the last of them is named too, so that the list doesn't stop in the middle of many
// that changed alike. So is any that would be a drift by itself.
internal fn responsible<C: Copy>(
  movers: [Mover<C>],
  totals: Counts,
  excess: F64,
  min_distance: Fraction,
  max_p_value: Fraction,
) -> List<Mover<C>> {
  proved require totals.reference > 0 and totals.recent > 0
  proved require movers.sum(mover => mover.counts.reference) == totals.reference
  proved require movers.sum(mover => mover.counts.recent) == totals.recent
  proved require accounts_for(movers, totals, excess)

  claim never panics
  claim result.is_empty() == movers.is_empty()
  claim accounts_for(result, totals, excess)
  claim every named in result {
    any mover in movers { identical(named, mover) }
  }

  claim if is_ranked(movers) { is_ranked(result) }
  claim are_to_blame(result, movers, totals, excess, min_distance, max_p_value)
  claim is_fair(result, movers, totals, min_distance, max_p_value)

  prove are_within(movers, totals)
  bar = last_needed(movers, totals, excess)
  prove shift_from(movers, totals, 1) == movers.sum(mover => gap(mover.counts, totals))
  prove bar > 0 or every mover in movers { gap(mover.counts, totals) == 0 }
  named = pick(movers, totals, bar, min_distance, max_p_value)

  // Those who are named include all that were needed.
  spec moved = named.sum(mover => gap(mover.counts, totals))
  proof gaps_fit(movers, totals)
  proof more_accounts_too(shift_from(movers, totals, bar), moved, totals, excess)
  named
}

// How striking the last mover is, of the most striking ones that it takes to make half of `excess`.
// It takes one even if there's no excess.
fn last_needed<C>(movers: [Mover<C>], totals: Counts, excess: F64) -> i128 {
  proved require totals.reference > 0 and totals.recent > 0
  proved require movers.sum(mover => mover.counts.reference) == totals.reference
  proved require movers.sum(mover => mover.counts.recent) == totals.recent
  proved require accounts_for(movers, totals, excess)

  claim never panics
  claim is_last_needed(result, movers, totals, excess)

  prove are_within(movers, totals)
  var steps = movers.map(mover => Step {
    strikingness: strikingness(mover.counts, totals),
    shift: Move.of(mover.counts, totals).shift(),
  })

  proof gaps_fit(movers, totals)
  prove every step in steps { step.shift >= 0 and step.strikingness >= 0 }
  prove steps.sum(step => step.shift) == movers.sum(mover => gap(mover.counts, totals))
  spec unsorted = steps
  steps.sort_by(step => -step.strikingness)
  prove every step in steps { step.shift >= 0 }
  prove steps.sum(step => step.shift) == movers.sum(mover => gap(mover.counts, totals))
  prove steps.sum(step => step.shift) <= 2 * totals.reference * totals.recent

  whole = scaled_whole(totals)
  var moved: i128 = 0
  for at, step in steps {
    invariant moved == steps[..at].sum(each => each.shift)
    invariant at == 0 or not is_half_of(moved, totals, excess)

    spec before = moved
    prove 0 <= moved and moved + step.shift <= steps.sum(each => each.shift)
    moved += step.shift
    if ratio(moved, 2 * whole) >= excess / 4.0 {
      proof sums_around(steps, at)
      proof same_sums(movers, totals, unsorted, steps, step.strikingness)
      proof same_sums(movers, totals, unsorted, steps, step.strikingness + 1)
      proof more_accounts_too(moved, shift_from(movers, totals, step.strikingness), totals, excess)
      proof more_accounts_too(
        shift_from(movers, totals, step.strikingness + 1),
        before,
        totals,
        excess,
      )
      return step.strikingness
    }
  }

  panic("all the movers together account for the distance")
}

// What taking one more mover would do.
data Step { strikingness: i128, shift: i128 }

// Returns the movers that are at least half as striking as `bar`, or would be a drift by
// themselves.
fn pick<C: Copy>(
  movers: [Mover<C>],
  totals: Counts,
  bar: i128,
  min_distance: Fraction,
  max_p_value: Fraction,
) -> List<Mover<C>> {
  proved require are_within(movers, totals)

  claim never panics
  claim identical(result, to_blame(movers, totals, bar, min_distance, max_p_value))

  // The proof needs a long search without this step.
  prove every mover in movers {
    Move.of(mover.counts, totals).shift() == gap(mover.counts, totals)
  }

  movers.filter(mover => {
    // A min_distance of 0 mustn't name a group that didn't move.
    is_large = mover.shift >= min_distance and Move.of(mover.counts, totals).shift() > 0
    2 * strikingness(mover.counts, totals) >= bar or (is_large and mover.p_value <= max_p_value)
  })
}

// A group's squared shift over 2 * s * (1 - s), where s is the mean of its two shares, multiplied
// by both totals. Chance moves a share in proportion to the square root of that, so this doesn't
// favor a big group as the shift does. It's rounded up, so it's 0 only for a group that didn't
// move.
fn strikingness(counts: Counts, totals: Counts) -> i128 {
  require counts.reference <= totals.reference and counts.recent <= totals.recent

  claim never panics
  claim 0 <= result <= 2 * gap(counts, totals)
  claim (result == 0) == (gap(counts, totals) == 0)

  move = Move.of(counts, totals)
  shift = move.shift()
  if shift == 0 { return 0 }

  // These are 2 * s and 2 * (1 - s), and 1 / s + 1 / (1 - s) is 1 / (s * (1 - s)).
  shares = i128(move.before) + move.after
  rest = 2 * scaled_whole(totals) - shares
  square_over(shift, shares) + square_over(shift, rest)
}

fn square_over(shift: i128, shares: i128) -> i128 {
  shift.mul_div(shift, shares, :ceiling) else panic("a shift is at most the sum of its shares")
}

// Whether these movers' shifts add up to half of `distance`.
internal spec fn accounts_for<C>(movers: [Mover<C>], totals: Counts, distance: F64) -> Bool {
  is_half_of(movers.sum(mover => gap(mover.counts, totals)), totals, distance)
}

// Whether a scaled shift is at least half of `distance`. Both sides are halved again, since shifts
// can add up to 2 and a ratio is at most 1.
spec fn is_half_of(moved: Int, totals: Counts, distance: F64) -> Bool {
  ratio_meets(moved, 2 * totals.reference * totals.recent, distance / 4.0)
}

// Whether every significant mover that shifted by min_distance is named, and no group that stayed
// as it was. Drift implies that some group moved, but a proof of that would have to follow the
// p-values.
internal spec fn is_fair<C>(
  named: [Mover<C>],
  movers: [Mover<C>],
  totals: Counts,
  min_distance: F64,
  max_p_value: F64,
) -> Bool {
  opaque
  has_large = every mover in movers {
    if is_drift_alone(mover, totals, min_distance, max_p_value) {
      any each in named { identical(each, mover) }
    }
  }

  has_large
    and if any mover in movers { gap(mover.counts, totals) > 0 } {
      every each in named { gap(each.counts, totals) > 0 }
    }
}

// Whether `named` are the movers that README.md says are responsible for a drift.
internal spec fn are_to_blame<C: Copy>(
  named: [Mover<C>],
  movers: [Mover<C>],
  totals: Counts,
  excess: F64,
  min_distance: Fraction,
  max_p_value: Fraction,
) -> Bool {
  opaque
  are_within(movers, totals) and any bar: i128 {
    is_last_needed(bar, movers, totals, excess)
      and identical(named, to_blame(movers, totals, bar, min_distance, max_p_value))
  }
}

spec fn to_blame<C: Copy>(
  movers: [Mover<C>],
  totals: Counts,
  bar: Int,
  min_distance: F64,
  max_p_value: F64,
) -> [Mover<C>] {
  opaque

  claim every named in result {
    meets_rule(named, totals, bar, min_distance, max_p_value)
      and any mover in movers { identical(named, mover) }
  }

  claim every mover in movers {
    if meets_rule(mover, totals, bar, min_distance, max_p_value) {
      any named in result { identical(named, mover) }
    }
  }

  claim if is_ranked(movers) { is_ranked(result) }
  claim if bar >= 0 {
    shift_from(movers, totals, bar)
      <= result.sum(mover => gap(mover.counts, totals))
      <= movers.sum(mover => gap(mover.counts, totals))
  }

  proof filter_keeps_rank(
    movers,
    mover => meets_rule(mover, totals, bar, min_distance, max_p_value),
  )

  movers.filter(mover => meets_rule(mover, totals, bar, min_distance, max_p_value))
}

spec fn meets_rule<C>(
  mover: Mover<C>,
  totals: Counts,
  bar: Int,
  min_distance: F64,
  max_p_value: F64,
) -> Bool {
  is_within(mover.counts, totals)
    and (2 * strikingness(mover.counts, totals) >= bar
      or is_drift_alone(mover, totals, min_distance, max_p_value))
}

spec fn is_drift_alone<C>(
  mover: Mover<C>,
  totals: Counts,
  min_distance: F64,
  max_p_value: F64,
) -> Bool {
  mover.p_value <= max_p_value and mover.shift >= min_distance and gap(mover.counts, totals) > 0
}

// Whether it takes the movers that are as striking as `bar` to make half of `excess`, and no
// others.
spec fn is_last_needed<C>(bar: Int, movers: [Mover<C>], totals: Counts, excess: F64) -> Bool {
  beyond = shift_from(movers, totals, bar + 1)
  (any mover in movers { strikingness(mover.counts, totals) == bar })
    and is_half_of(shift_from(movers, totals, bar), totals, excess)
    and (beyond == 0 or not is_half_of(beyond, totals, excess))
}

// The scaled shifts of the movers that are at least as striking as `bar`, added up.
spec fn shift_from<C>(movers: [Mover<C>], totals: Counts, bar: Int) -> Int {
  movers.sum(
    mover => if is_within(mover.counts, totals) and strikingness(mover.counts, totals) >= bar {
      gap(mover.counts, totals)
    } else {
      0
    }
  )
}

spec fn are_within<C>(movers: [Mover<C>], totals: Counts) -> Bool {
  every mover in movers { is_within(mover.counts, totals) }
}

spec fn is_within(counts: Counts, totals: Counts) -> Bool {
  counts.reference <= totals.reference and counts.recent <= totals.recent
}

// Sorting the steps doesn't change the shifts of those that reach a bar.
proof fn same_sums<C>(
  movers: [Mover<C>],
  totals: Counts,
  unsorted: [Step],
  steps: [Step],
  bar: Int,
) {
  require are_within(movers, totals)
    and is_permutation(unsorted, steps)
    and unsorted.size == movers.size
  require every at, mover in movers {
    unsorted[at].strikingness == strikingness(mover.counts, totals)
      and unsorted[at].shift == gap(mover.counts, totals)
  }

  claim shift_from(movers, totals, bar)
    == steps.sum(step => if step.strikingness >= bar { step.shift } else { 0 })
  claim 0 <= shift_from(movers, totals, bar) <= movers.sum(mover => gap(mover.counts, totals))

  permutation_sum(unsorted, steps, step => if step.strikingness >= bar { step.shift } else { 0 })
}

internal proof fn all_account_for<C>(
  movers: [Mover<C>],
  totals: Counts,
  distance: Fraction,
  chance: NonNegative,
) {
  require is_ratio(
    distance,
    movers.sum(mover => gap(mover.counts, totals)),
    2 * totals.reference * totals.recent,
  )

  claim accounts_for(movers, totals, distance - chance)

  prove distance - chance <= distance
  prove (distance - chance) / 4.0 <= distance
}

proof fn more_accounts_too(less: Int, more: Int, totals: Counts, distance: F64) {
  require 0 <= less <= more <= 2 * totals.reference * totals.recent

  claim if is_half_of(less, totals, distance) { is_half_of(more, totals, distance) }

  ratio_grows(less, more, 2 * totals.reference * totals.recent, distance / 4.0)
}

proof fn gaps_fit<C>(movers: [Mover<C>], totals: Counts) {
  claim movers.sum(mover => gap(mover.counts, totals))
    <= movers.sum(mover => mover.counts.recent) * totals.reference
      + movers.sum(mover => mover.counts.reference) * totals.recent

  if movers.size > 0 { gaps_fit(movers[..movers.size - 1], totals) }
}

// The steps up to this one all reach its bar, and any that pass it come earlier.
proof fn sums_around(steps: [Step], at: Int) {
  require 0 <= at < steps.size
  require every step in steps { step.shift >= 0 }
  require every later in 0..steps.size {
    every earlier in 0..later { steps[earlier].strikingness >= steps[later].strikingness }
  }

  spec bar = steps[at].strikingness
  claim steps.sum(step => if step.strikingness >= bar { step.shift } else { 0 })
    >= steps[..at + 1].sum(step => step.shift)
  claim steps.sum(step => if step.strikingness >= bar + 1 { step.shift } else { 0 })
    <= steps[..at].sum(step => step.shift)
}

proof fn filter_keeps_rank<C: Copy>(movers: [Mover<C>], keep: fn(Mover<C>) -> Bool) {
  claim if is_ranked(movers) { is_ranked(movers.filter(keep)) }

  if movers.size > 0 and is_ranked(movers) {
    front = movers[..movers.size - 1]
    filter_keeps_rank(front, keep)
  }
}

// The movers' shifts added up, and multiplied by both totals.
internal fn total_shift<C>(movers: [Mover<C>], totals: Counts) -> i128 {
  proved require movers.sum(mover => mover.counts.reference) <= totals.reference
  proved require movers.sum(mover => mover.counts.recent) <= totals.recent

  claim never panics
  claim result == movers.sum(mover => gap(mover.counts, totals))
  claim 0 <= result <= 2 * totals.reference * totals.recent

  var total: i128 = 0
  for at, mover in movers {
    invariant total == movers[..at].sum(each => gap(each.counts, totals))
    invariant 0
      <= total
      <= movers[..at].sum(each => each.counts.recent) * totals.reference
        + movers[..at].sum(each => each.counts.reference) * totals.recent

    total += Move.of(mover.counts, totals).shift()
  }

  total
}
