// Picks the movers that are responsible for a drift.
//
// The *excess* is the distance less what chance would give. The most striking movers are taken
// until their shifts add up to half of it, and the *bar* is how striking the last of those is. Any
// mover that reaches half of the bar is named, so that the list doesn't stop in the middle of many
// that changed alike. So is any that would be a drift by itself.
//
// blame_spec.stet says this again for the claims, and proofs/blame.stet has the lemmas.

part blame_spec, proofs/blame

import ./counts { Counts, Move, gap, scaled_whole }
import ./movers { Mover, is_ranked }
import ./numbers { Fraction, NonNegative, is_ratio, ratio, ratio_grows, ratio_meets }

// Returns the movers to name for a drift, in the order that they're given.
internal fn responsible_movers<C: Copy>(
  movers: [Mover<C>],
  totals: Counts,
  excess: F64,
  min_distance: Fraction,
  max_p_value: Fraction,
) -> List<Mover<C>> {
  proved require totals.reference > 0 and totals.recent > 0
  proved require movers.sum(mover => mover.counts.reference) == totals.reference
  proved require movers.sum(mover => mover.counts.recent) == totals.recent
  proved require accounts_for(movers, totals, excess)

  claim never panics
  claim result.is_empty() == movers.is_empty()
  claim accounts_for(result, totals, excess)
  claim every named in result {
    any mover in movers { identical(named, mover) }
  }

  claim if is_ranked(movers) { is_ranked(result) }
  claim follows_blame_rule(result, movers, totals, excess, min_distance, max_p_value)
  claim includes_every_lone_drift(result, movers, totals, min_distance, max_p_value)
  claim excludes_the_unmoved(result, movers, totals)

  bar = find_bar(movers, totals, excess)
  proof named_do_enough(movers, totals, excess, bar, min_distance, max_p_value)
  filter_by_bar(movers, totals, bar, min_distance, max_p_value)
}

// Returns the bar. It takes one mover even if there's no excess.
fn find_bar<C>(movers: [Mover<C>], totals: Counts, excess: F64) -> i128 {
  proved require totals.reference > 0 and totals.recent > 0
  proved require movers.sum(mover => mover.counts.reference) == totals.reference
  proved require movers.sum(mover => mover.counts.recent) == totals.recent
  proved require accounts_for(movers, totals, excess)

  claim never panics
  claim is_the_bar(result, movers, totals, excess)

  prove are_within(movers, totals)
  var steps = movers.map(mover => Step {
    strikingness: strikingness(mover.counts, totals),
    shift: Move.of(mover.counts, totals).shift(),
  })

  spec unsorted = steps
  steps.sort_by(step => -step.strikingness)
  proof steps_add_up(movers, totals, unsorted, steps)

  var moved: i128 = 0
  for at, step in steps {
    invariant moved == steps[..at].sum(each => each.shift)
    invariant at == 0 or not is_half_of_excess(moved, totals, excess)

    prove 0 <= moved and moved + step.shift <= steps.sum(each => each.shift)
    moved += step.shift
    if reaches_half(moved, totals, excess) {
      proof stops_at_the_bar(movers, totals, excess, unsorted, steps, at)
      return step.strikingness
    }
  }

  panic("all the movers together account for the distance")
}

// Whether scaled shifts that add up to `moved` make half of the excess. Shifts can add up to 2 and
// a ratio is at most 1, so both sides are halved again: half of the shifts against a quarter of the
// excess.
fn reaches_half(moved: i128, totals: Counts, excess: F64) -> Bool {
  ratio(moved, 2 * scaled_whole(totals)) >= excess / 4.0
}

// What taking one more mover would do.
data Step { strikingness: i128, shift: i128 }

// Returns the movers that are at least half as striking as `bar`, or would be a drift by
// themselves.
fn filter_by_bar<C: Copy>(
  movers: [Mover<C>],
  totals: Counts,
  bar: i128,
  min_distance: Fraction,
  max_p_value: Fraction,
) -> List<Mover<C>> {
  proved require are_within(movers, totals)

  claim never panics
  claim identical(result, all_named_at(movers, totals, bar, min_distance, max_p_value))

  // The proof needs a long search without this step.
  prove every mover in movers {
    Move.of(mover.counts, totals).shift() == gap(mover.counts, totals)
  }

  movers.filter(mover => {
    // A min_distance of 0 mustn't name a group that didn't move.
    is_large = mover.shift >= min_distance and Move.of(mover.counts, totals).shift() > 0
    2 * strikingness(mover.counts, totals) >= bar or (is_large and mover.p_value <= max_p_value)
  })
}

// A group's squared shift over 2 * s * (1 - s), where s is the mean of its two shares, multiplied
// by both totals. Chance moves a share in proportion to the square root of that, so this doesn't
// favor a big group as the shift does. It's rounded up, so it's 0 only for a group that didn't
// move.
fn strikingness(counts: Counts, totals: Counts) -> i128 {
  require counts.reference <= totals.reference and counts.recent <= totals.recent

  claim never panics
  claim 0 <= result <= 2 * gap(counts, totals)
  claim (result == 0) == (gap(counts, totals) == 0)

  move = Move.of(counts, totals)
  shift = move.shift()
  if shift == 0 { return 0 }

  // These are 2 * s and 2 * (1 - s), and 1 / s + 1 / (1 - s) is 1 / (s * (1 - s)).
  shares = i128(move.before) + move.after
  rest = 2 * scaled_whole(totals) - shares
  square_over(shift, shares) + square_over(shift, rest)
}

fn square_over(shift: i128, shares: i128) -> i128 {
  shift.mul_div(shift, shares, :ceiling) else panic("a shift is at most the sum of its shares")
}
