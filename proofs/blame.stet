// The lemmas that blame.stet's proofs use.

part of blame

// Sorting the steps doesn't change the shifts of those that reach a bar.
proof fn same_sums<C>(
  movers: [Mover<C>],
  totals: Counts,
  unsorted: [Step],
  steps: [Step],
  bar: Int,
) {
  require are_within(movers, totals)
    and is_permutation(unsorted, steps)
    and unsorted.size == movers.size
  require every at, mover in movers {
    unsorted[at].strikingness == strikingness(mover.counts, totals)
      and unsorted[at].shift == gap(mover.counts, totals)
  }

  claim shift_from(movers, totals, bar)
    == steps.sum(step => if step.strikingness >= bar { step.shift } else { 0 })
  claim 0 <= shift_from(movers, totals, bar) <= movers.sum(mover => gap(mover.counts, totals))

  permutation_sum(unsorted, steps, step => if step.strikingness >= bar { step.shift } else { 0 })
}

// All the movers together make twice the distance, so there's always a bar.
internal proof fn all_account_for<C>(
  movers: [Mover<C>],
  totals: Counts,
  distance: Fraction,
  chance: NonNegative,
) {
  require is_ratio(
    distance,
    movers.sum(mover => gap(mover.counts, totals)),
    2 * totals.reference * totals.recent,
  )

  claim accounts_for(movers, totals, distance - chance)

  prove distance - chance <= distance
  prove (distance - chance) / 4.0 <= distance
}

proof fn more_is_half_too(less: Int, more: Int, totals: Counts, excess: F64) {
  require 0 <= less <= more <= 2 * totals.reference * totals.recent

  claim if is_half_of_excess(less, totals, excess) { is_half_of_excess(more, totals, excess) }

  ratio_grows(less, more, 2 * totals.reference * totals.recent, excess / 4.0)
}

proof fn gaps_fit<C>(movers: [Mover<C>], totals: Counts) {
  claim movers.sum(mover => gap(mover.counts, totals))
    <= movers.sum(mover => mover.counts.recent) * totals.reference
      + movers.sum(mover => mover.counts.reference) * totals.recent

  if movers.size > 0 { gaps_fit(movers[..movers.size - 1], totals) }
}

// The steps up to this one all reach its bar, and any that pass it come earlier.
proof fn sums_around(steps: [Step], at: Int) {
  require 0 <= at < steps.size
  require every step in steps { step.shift >= 0 }
  require every later in 0..steps.size {
    every earlier in 0..later { steps[earlier].strikingness >= steps[later].strikingness }
  }

  spec bar = steps[at].strikingness
  claim steps.sum(step => if step.strikingness >= bar { step.shift } else { 0 })
    >= steps[..at + 1].sum(step => step.shift)
  claim steps.sum(step => if step.strikingness >= bar + 1 { step.shift } else { 0 })
    <= steps[..at].sum(step => step.shift)
}

proof fn filter_keeps_rank<C: Copy>(movers: [Mover<C>], keep: fn(Mover<C>) -> Bool) {
  claim if is_ranked(movers) { is_ranked(movers.filter(keep)) }

  if movers.size > 0 and is_ranked(movers) {
    front = movers[..movers.size - 1]
    filter_keeps_rank(front, keep)
  }
}
