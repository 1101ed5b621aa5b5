// The lemmas that blame.stet's proofs use.

part of blame

// Those who are named include all that it took to reach the bar. That's above 0 if any group moved.
proof fn named_do_enough<C: Copy>(
  movers: [Mover<C>],
  totals: Counts,
  excess: F64,
  bar: Int,
  min_distance: F64,
  max_p_value: F64,
) {
  require are_within(movers, totals) and is_the_bar(bar, movers, totals, excess)
  require movers.sum(mover => mover.counts.reference) == totals.reference
  require movers.sum(mover => mover.counts.recent) == totals.recent

  spec named = all_named_at(movers, totals, bar, min_distance, max_p_value)
  claim accounts_for(named, totals, excess)
  claim bar > 0 or every mover in movers { gap(mover.counts, totals) == 0 }

  prove shift_from(movers, totals, 1) == movers.sum(mover => gap(mover.counts, totals))
  spec moved = named.sum(mover => gap(mover.counts, totals))
  gaps_fit(movers, totals)
  more_is_half_too(shift_from(movers, totals, bar), moved, totals, excess)
}

// Whether `unsorted` has each mover's step, and `steps` has the same ones in some order.
spec fn are_steps_for<C>(
  movers: [Mover<C>],
  totals: Counts,
  unsorted: [Step],
  steps: [Step],
) -> Bool {
  are_within(movers, totals)
    and is_permutation(unsorted, steps)
    and unsorted.size == movers.size
    and every at, mover in movers {
      unsorted[at].strikingness == strikingness(mover.counts, totals)
        and unsorted[at].shift == gap(mover.counts, totals)
    }
}

proof fn steps_add_up<C>(movers: [Mover<C>], totals: Counts, unsorted: [Step], steps: [Step]) {
  require are_steps_for(movers, totals, unsorted, steps)
  require movers.sum(mover => mover.counts.reference) == totals.reference
  require movers.sum(mover => mover.counts.recent) == totals.recent

  claim every step in steps { step.shift >= 0 }
  claim steps.sum(step => step.shift) == movers.sum(mover => gap(mover.counts, totals))
  claim steps.sum(step => step.shift) <= 2 * totals.reference * totals.recent

  gaps_fit(movers, totals)
  prove unsorted.sum(step => step.shift) == movers.sum(mover => gap(mover.counts, totals))
}

// The first step that brings the shifts to half of the excess sets the bar.
proof fn stops_at_the_bar<C>(
  movers: [Mover<C>],
  totals: Counts,
  excess: F64,
  unsorted: [Step],
  steps: [Step],
  at: Int,
) {
  require are_steps_for(movers, totals, unsorted, steps) and 0 <= at < steps.size
  require movers.sum(mover => mover.counts.reference) == totals.reference
  require movers.sum(mover => mover.counts.recent) == totals.recent
  require every later in 0..steps.size {
    every earlier in 0..later { steps[earlier].strikingness >= steps[later].strikingness }
  }

  spec bar = steps[at].strikingness
  spec before = steps[..at].sum(step => step.shift)
  spec after = before + steps[at].shift

  require is_half_of_excess(after, totals, excess)
  require at == 0 or not is_half_of_excess(before, totals, excess)

  claim is_the_bar(bar, movers, totals, excess)

  steps_add_up(movers, totals, unsorted, steps)
  sums_around(steps, at)
  same_sums(movers, totals, unsorted, steps, bar)
  same_sums(movers, totals, unsorted, steps, bar + 1)
  more_is_half_too(shift_from(movers, totals, bar + 1), before, totals, excess)
}

// Sorting the steps doesn't change the shifts of those that reach a bar.
proof fn same_sums<C>(
  movers: [Mover<C>],
  totals: Counts,
  unsorted: [Step],
  steps: [Step],
  bar: Int,
) {
  require are_steps_for(movers, totals, unsorted, steps)

  claim shift_from(movers, totals, bar)
    == steps.sum(step => if step.strikingness >= bar { step.shift } else { 0 })
  claim 0 <= shift_from(movers, totals, bar) <= movers.sum(mover => gap(mover.counts, totals))

  permutation_sum(unsorted, steps, step => if step.strikingness >= bar { step.shift } else { 0 })
}

// All the movers together make twice the distance, so there's always a bar.
internal proof fn all_account_for<C>(
  movers: [Mover<C>],
  totals: Counts,
  distance: Fraction,
  chance: NonNegative,
) {
  require is_ratio(
    distance,
    movers.sum(mover => gap(mover.counts, totals)),
    2 * totals.reference * totals.recent,
  )

  claim accounts_for(movers, totals, distance - chance)

  prove distance - chance <= distance
  prove (distance - chance) / 4.0 <= distance
}

proof fn more_is_half_too(less: Int, more: Int, totals: Counts, excess: F64) {
  require 0 <= less <= more <= 2 * totals.reference * totals.recent

  claim if is_half_of_excess(less, totals, excess) { is_half_of_excess(more, totals, excess) }

  ratio_grows(less, more, 2 * totals.reference * totals.recent, excess / 4.0)
}

proof fn gaps_fit<C>(movers: [Mover<C>], totals: Counts) {
  claim movers.sum(mover => gap(mover.counts, totals))
    <= movers.sum(mover => mover.counts.recent) * totals.reference
      + movers.sum(mover => mover.counts.reference) * totals.recent

  if movers.size > 0 { gaps_fit(movers[..movers.size - 1], totals) }
}

// The steps up to this one all reach its bar, and any that pass it come earlier.
proof fn sums_around(steps: [Step], at: Int) {
  require 0 <= at < steps.size
  require every step in steps { step.shift >= 0 }
  require every later in 0..steps.size {
    every earlier in 0..later { steps[earlier].strikingness >= steps[later].strikingness }
  }

  spec bar = steps[at].strikingness
  claim steps.sum(step => if step.strikingness >= bar { step.shift } else { 0 })
    >= steps[..at + 1].sum(step => step.shift)
  claim steps.sum(step => if step.strikingness >= bar + 1 { step.shift } else { 0 })
    <= steps[..at].sum(step => step.shift)
}

proof fn filter_keeps_rank<C: Copy>(movers: [Mover<C>], keep: fn(Mover<C>) -> Bool) {
  claim if is_ranked(movers) { is_ranked(movers.filter(keep)) }

  if movers.size > 0 and is_ranked(movers) {
    front = movers[..movers.size - 1]
    filter_keeps_rank(front, keep)
  }
}
