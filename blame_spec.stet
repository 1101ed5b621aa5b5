// Says who is responsible for a drift. Only claims use this.

part of blame

// Whether these movers' shifts add up to half of `distance`.
internal spec fn accounts_for<C>(movers: [Mover<C>], totals: Counts, distance: F64) -> Bool {
  is_half_of(movers.sum(mover => gap(mover.counts, totals)), totals, distance)
}

// Whether a scaled shift is at least half of `distance`. Both sides are halved again, since shifts
// can add up to 2 and a ratio is at most 1.
spec fn is_half_of(moved: Int, totals: Counts, distance: F64) -> Bool {
  ratio_meets(moved, 2 * totals.reference * totals.recent, distance / 4.0)
}

// Whether every significant mover that shifted by min_distance is named, and no group that stayed
// as it was. Drift implies that some group moved, but a proof of that would have to follow the
// p-values.
internal spec fn is_fair<C>(
  named: [Mover<C>],
  movers: [Mover<C>],
  totals: Counts,
  min_distance: F64,
  max_p_value: F64,
) -> Bool {
  opaque
  has_large = every mover in movers {
    if is_drift_alone(mover, totals, min_distance, max_p_value) {
      any each in named { identical(each, mover) }
    }
  }

  has_large
    and if any mover in movers { gap(mover.counts, totals) > 0 } {
      every each in named { gap(each.counts, totals) > 0 }
    }
}

// Whether `named` are the movers that README.md says are responsible for a drift.
internal spec fn are_to_blame<C: Copy>(
  named: [Mover<C>],
  movers: [Mover<C>],
  totals: Counts,
  excess: F64,
  min_distance: Fraction,
  max_p_value: Fraction,
) -> Bool {
  opaque
  are_within(movers, totals) and any bar: i128 {
    is_last_needed(bar, movers, totals, excess)
      and identical(named, to_blame(movers, totals, bar, min_distance, max_p_value))
  }
}

spec fn to_blame<C: Copy>(
  movers: [Mover<C>],
  totals: Counts,
  bar: Int,
  min_distance: F64,
  max_p_value: F64,
) -> [Mover<C>] {
  opaque

  claim every named in result {
    meets_rule(named, totals, bar, min_distance, max_p_value)
      and any mover in movers { identical(named, mover) }
  }

  claim every mover in movers {
    if meets_rule(mover, totals, bar, min_distance, max_p_value) {
      any named in result { identical(named, mover) }
    }
  }

  claim if is_ranked(movers) { is_ranked(result) }
  claim if bar >= 0 {
    shift_from(movers, totals, bar)
      <= result.sum(mover => gap(mover.counts, totals))
      <= movers.sum(mover => gap(mover.counts, totals))
  }

  proof filter_keeps_rank(
    movers,
    mover => meets_rule(mover, totals, bar, min_distance, max_p_value),
  )

  movers.filter(mover => meets_rule(mover, totals, bar, min_distance, max_p_value))
}

spec fn meets_rule<C>(
  mover: Mover<C>,
  totals: Counts,
  bar: Int,
  min_distance: F64,
  max_p_value: F64,
) -> Bool {
  is_within(mover.counts, totals)
    and (2 * strikingness(mover.counts, totals) >= bar
      or is_drift_alone(mover, totals, min_distance, max_p_value))
}

spec fn is_drift_alone<C>(
  mover: Mover<C>,
  totals: Counts,
  min_distance: F64,
  max_p_value: F64,
) -> Bool {
  mover.p_value <= max_p_value and mover.shift >= min_distance and gap(mover.counts, totals) > 0
}

// Whether it takes the movers that are as striking as `bar` to make half of `excess`, and no
// others.
spec fn is_last_needed<C>(bar: Int, movers: [Mover<C>], totals: Counts, excess: F64) -> Bool {
  beyond = shift_from(movers, totals, bar + 1)
  (any mover in movers { strikingness(mover.counts, totals) == bar })
    and is_half_of(shift_from(movers, totals, bar), totals, excess)
    and (beyond == 0 or not is_half_of(beyond, totals, excess))
}

// The scaled shifts of the movers that are at least as striking as `bar`, added up.
spec fn shift_from<C>(movers: [Mover<C>], totals: Counts, bar: Int) -> Int {
  movers.sum(
    mover => if is_within(mover.counts, totals) and strikingness(mover.counts, totals) >= bar {
      gap(mover.counts, totals)
    } else {
      0
    }
  )
}

spec fn are_within<C>(movers: [Mover<C>], totals: Counts) -> Bool {
  every mover in movers { is_within(mover.counts, totals) }
}

spec fn is_within(counts: Counts, totals: Counts) -> Bool {
  counts.reference <= totals.reference and counts.recent <= totals.recent
}
