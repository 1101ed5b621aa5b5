// Says what a report has to hold. Only claims use this, and it's kept apart from the code in
// report.stet that it checks.

part of report

// Whether it has the numbers of a report on an empty mix.
spec fn is_unmeasured<C>(report: Report<C>) -> Bool {
  report.movers.is_empty()
    and report.distance == 0.0
    and report.chance_distance == 0.0
    and report.p_value == 1.0
    and report.new_share == 0.0
}

// Whether each category has one mover, with its own counts, unless it's pooled. There's at most one
// pool, so if the counts add up to the totals, it has all the rest.
spec fn has_groups_of<C: Key + Copy + Owned>(
  movers: [Mover<C>],
  reference: Mix<C>,
  recent: Mix<C>,
  thresholds: Thresholds,
) -> Bool {
  opaque
  totals = Counts { reference: reference.total, recent: recent.total }
  tests = category_count(reference, recent) + 1
  has_one_each = every category: C {
    counts = counts_of(category, reference, recent)
    is_alone = counts.both() > 0
      and stands_alone(counts, totals, tests, thresholds.min_expected, thresholds.max_p_value)
    movers.count(mover => mover.group == :category(category)) == if is_alone { 1 } else { 0 }
  }

  has_one_each and movers.count(mover => mover.group == :pooled) <= 1 and every mover in movers {
    mover.p_value == own_p_value(mover.counts, totals, tests)
      and if mover.group is :category(category) {
        mover.counts == counts_of(category, reference, recent)
      }
  }
}

spec fn counts_of<C: Key + Copy + Owned>(category: C, reference: Mix<C>, recent: Mix<C>) -> Counts {
  Counts { reference: reference.count_of(category), recent: recent.count_of(category) }
}

// Whether the distance is half the sum of the movers' exact shifts.
spec fn has_true_distance<C>(report: Report<C>) -> Bool {
  is_ratio(
    report.distance,
    report.movers.sum(mover => gap(mover.counts, report.totals)),
    2 * report.totals.reference * report.totals.recent,
  )
}

spec fn is_least_p_value<C>(p_value: F64, spread: F64, movers: [Mover<C>]) -> Bool {
  p_value <= spread
    and (every mover in movers { p_value <= mover.p_value })
    and (p_value == spread or any mover in movers { p_value == mover.p_value })
}

// Whether what the verdict says is true of the report.
spec fn has_true_verdict<C>(report: Report<C>, thresholds: Thresholds) -> Bool {
  has_enough =
    report.totals.reference >= thresholds.min_items and report.totals.recent >= thresholds.min_items
  is_all_pooled = every mover in report.movers { mover.group is :pooled }
  is_large = report.distance >= thresholds.min_distance
  is_significant = report.p_value <= thresholds.max_p_value
  is_drift = is_large and is_significant and is_beyond_chance(report, thresholds)
  is_largely_new = report.newcomers.size > 0 and report.new_share >= thresholds.min_distance
  has_tripped = any entry in report.watches { entry.status is :tripped }
  is_quiet = has_enough and not is_drift and not has_tripped
  can_tell = is_quiet and not is_all_pooled and not is_largely_new
  is_mostly_pooled = any mover in report.movers {
    mover.group is :pooled and 2 * mover.counts.recent > report.totals.recent
  }

  match report.verdict {
    :too_few_items => not has_enough
    :drift => has_enough and is_drift
    :watch_tripped => has_enough and not is_drift and has_tripped
    :too_sparse => is_quiet and is_all_pooled
    :too_many_new => is_quiet and not is_all_pooled and is_largely_new
    :too_noisy => can_tell and is_large and is_significant
    :mostly_pooled => can_tell and not (is_large and is_significant) and is_mostly_pooled
    :not_large => can_tell and not is_mostly_pooled and not is_large
    :not_significant => can_tell and not is_mostly_pooled and is_large and not is_significant
  }
}

// Whether the distance passes either of README.md's two checks against chance.
spec fn is_beyond_chance<C>(report: Report<C>, thresholds: Thresholds) -> Bool {
  significant_movers_reach(
    report.movers, report.totals, thresholds.min_distance, thresholds.max_p_value,
  )
    or report.distance * report.distance - thresholds.min_distance * thresholds.min_distance
      >= report.chance_distance * report.chance_distance
}

// Whether those who are named for a drift follow the rule. Whatever that rule is, there have to be
// enough of them, and it mustn't let off a mover that would be a drift by itself, or blame one that
// didn't move.
spec fn has_true_blame<C: Copy>(report: Report<C>, thresholds: Thresholds) -> Bool {
  Report { responsible, movers, totals, .. } = report
  Thresholds { min_distance, max_p_value, .. } = thresholds
  excess = report.distance - report.chance_distance
  follows_blame_rule(responsible, movers, totals, excess, min_distance, max_p_value)
    and accounts_for(responsible, totals, excess)
    and includes_every_lone_drift(responsible, movers, totals, min_distance, max_p_value)
    and excludes_the_unmoved(responsible, movers, totals)
}
