// Says who is responsible for a drift. Only claims use this, and it's kept apart from the code in
// blame.stet that it checks. They share only `strikingness`, whose formula is left to tests.
//
// follows_blame_rule is the exact rule. The three after it don't depend on that rule: they say what
// the list owes its reader, whatever the rule is.

part of blame

// Whether `named` are the movers that README.md says are responsible for a drift.
internal spec fn follows_blame_rule<C: Copy>(
  named: [Mover<C>],
  movers: [Mover<C>],
  totals: Counts,
  excess: F64,
  min_distance: Fraction,
  max_p_value: Fraction,
) -> Bool {
  opaque
  are_within(movers, totals) and any bar: i128 {
    is_the_bar(bar, movers, totals, excess)
      and identical(named, all_named_at(movers, totals, bar, min_distance, max_p_value))
  }
}

// Whether these movers' shifts add up to half of the excess.
internal spec fn accounts_for<C>(movers: [Mover<C>], totals: Counts, excess: F64) -> Bool {
  is_half_of_excess(movers.sum(mover => gap(mover.counts, totals)), totals, excess)
}

// Whether every significant mover that shifted by min_distance is named.
internal spec fn includes_every_lone_drift<C>(
  named: [Mover<C>],
  movers: [Mover<C>],
  totals: Counts,
  min_distance: F64,
  max_p_value: F64,
) -> Bool {
  opaque
  every mover in movers {
    if is_lone_drift(mover, totals, min_distance, max_p_value) {
      any each in named { identical(each, mover) }
    }
  }
}

// Whether no group that stayed as it was is named, if any moved. Drift implies that some group
// moved, but a proof of that would have to follow the p-values.
internal spec fn excludes_the_unmoved<C>(
  named: [Mover<C>],
  movers: [Mover<C>],
  totals: Counts,
) -> Bool {
  opaque
  if any mover in movers { gap(mover.counts, totals) > 0 } {
    every each in named { gap(each.counts, totals) > 0 }
  } else {
    true
  }
}

// Whether it takes the movers that are as striking as `bar` to make half of `excess`, and no
// others.
spec fn is_the_bar<C>(bar: Int, movers: [Mover<C>], totals: Counts, excess: F64) -> Bool {
  beyond = shift_from(movers, totals, bar + 1)
  (any mover in movers { strikingness(mover.counts, totals) == bar })
    and is_half_of_excess(shift_from(movers, totals, bar), totals, excess)
    and (beyond == 0 or not is_half_of_excess(beyond, totals, excess))
}

// Whether a scaled shift is at least half of the excess. Both sides are halved again, since shifts
// can add up to 2 and a ratio is at most 1.
spec fn is_half_of_excess(moved: Int, totals: Counts, excess: F64) -> Bool {
  ratio_meets(moved, 2 * totals.reference * totals.recent, excess / 4.0)
}

// The movers that the rule names, once the bar is known.
spec fn all_named_at<C: Copy>(
  movers: [Mover<C>],
  totals: Counts,
  bar: Int,
  min_distance: F64,
  max_p_value: F64,
) -> [Mover<C>] {
  opaque

  claim every named in result {
    is_named_at(named, totals, bar, min_distance, max_p_value)
      and any mover in movers { identical(named, mover) }
  }

  claim every mover in movers {
    if is_named_at(mover, totals, bar, min_distance, max_p_value) {
      any named in result { identical(named, mover) }
    }
  }

  claim if is_ranked(movers) { is_ranked(result) }
  claim if bar >= 0 {
    shift_from(movers, totals, bar)
      <= result.sum(mover => gap(mover.counts, totals))
      <= movers.sum(mover => gap(mover.counts, totals))
  }

  proof filter_keeps_rank(
    movers,
    mover => is_named_at(mover, totals, bar, min_distance, max_p_value),
  )

  movers.filter(mover => is_named_at(mover, totals, bar, min_distance, max_p_value))
}

// Whether the rule names this mover, once the bar is known.
spec fn is_named_at<C>(
  mover: Mover<C>,
  totals: Counts,
  bar: Int,
  min_distance: F64,
  max_p_value: F64,
) -> Bool {
  is_within(mover.counts, totals)
    and (2 * strikingness(mover.counts, totals) >= bar
      or is_lone_drift(mover, totals, min_distance, max_p_value))
}

// Whether this mover would be a drift by itself.
spec fn is_lone_drift<C>(
  mover: Mover<C>,
  totals: Counts,
  min_distance: F64,
  max_p_value: F64,
) -> Bool {
  mover.p_value <= max_p_value and mover.shift >= min_distance and gap(mover.counts, totals) > 0
}

// The scaled shifts of the movers that are at least as striking as `bar`, added up.
spec fn shift_from<C>(movers: [Mover<C>], totals: Counts, bar: Int) -> Int {
  movers.sum(
    mover => if is_within(mover.counts, totals) and strikingness(mover.counts, totals) >= bar {
      gap(mover.counts, totals)
    } else {
      0
    }
  )
}

spec fn are_within<C>(movers: [Mover<C>], totals: Counts) -> Bool {
  every mover in movers { is_within(mover.counts, totals) }
}

spec fn is_within(counts: Counts, totals: Counts) -> Bool {
  counts.reference <= totals.reference and counts.recent <= totals.recent
}
