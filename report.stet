// Compares two mixes, and decides whether the difference is drift.

part report_spec, summary

import ./blame {
  accounts_for, all_account_for, excludes_the_unmoved, follows_blame_rule,
  includes_every_lone_drift, responsible_movers,
}
import ./chance { chance_distance, passes_chance_check, significant_movers_reach }
import ./counts { Counts, gap, totals_of }
import ./distance { distance_of }
import ./mix { Mix }
import ./movers { Mover, has_true_shares, is_ranked, rank }
import ./numbers { Fraction, NonNegative, Positive, is_ratio, ratio }
import ./p_values { chi_square_p_value, own_p_value }
import ./pooling { Group, category_count, is_common, is_expected, pool, side_by_side, stands_alone }
import ./significance { chi_square_test }
import ./tripping { WatchEntry, are_entries_for, watch_entries }
import ./turnover {
  Tally, is_most_frequent_first, items_only_in, lists_only_in, only_in, total_count,
}
import ./watches { Watches }

// 0 would be met only by underflow, and 1 even by two identical mixes.
pub type Level = F64 where 0.0 < it < 1.0

pub data Thresholds {
  // Sample size: how many items the reference and the recent mix each need.
  min_items: Positive = 200,
  // Distance: the share of the items that must have changed category.
  min_distance: Fraction = 0.1,
  // Significance: how often one report may take chance for a real change.
  max_p_value: Level = 0.01,
  // A category is pooled if the smaller mix is expected to have fewer items of it than this.
  min_expected: Positive = 5,
}

// The first of these that applies.
pub type Verdict =
  | too_few_items    // One of the mixes has fewer than min_items.
  | drift            // The difference is significant, and large even allowing for chance.
  | watch_tripped    // A watch has tripped.
  | too_sparse       // Every category was pooled, so there was nothing to compare.
  | too_many_new     // There are newcomers, and new_share meets min_distance.
  | too_noisy        // The difference is significant, but too much of the distance may be chance.
  | mostly_pooled    // The pool has more than half of the recent items, so few were tested.
  | not_large        // The distance is below min_distance.
  | not_significant  // The distance is large, but could be chance.

pub data Report<C> {
  verdict: Verdict,
  totals: Counts,
  // The total variation distance after pooling, which is the share of the recent items that would
  // have to change category to match the reference. It's 0 if either mix is empty.
  distance: Fraction,
  // About what the distance would be by chance alone. It's 0 if either mix is empty.
  chance_distance: NonNegative = 0.0,
  // The chance of a difference this striking if nothing had changed. It's 1 if either mix is empty.
  p_value: Fraction,
  // The share of the recent items that are in newcomers, pooled or not. It's 0 if either mix is
  // empty.
  new_share: Fraction = 0.0,
  // Every group that was tested, biggest shift first. There are none if either mix is empty.
  movers: List<Mover<C>> = [],
  // The movers that account for the drift. There are some exactly when there's drift.
  responsible: List<Mover<C>> = [],
  // The recent categories that the reference lacks, pooled or not, most frequent first.
  newcomers: List<Tally<C>>,
  // The reference's categories that have no recent items, with their counts in the reference.
  disappearances: List<Tally<C>>,
  // An entry for each watch, in the order that they were given.
  watches: List<WatchEntry<C>> = [],
}

pub fn Report.has_drifted(self) -> Bool { @verdict is :drift }

// Whether there's drift, a tripped watch or both.
pub fn Report.has_alarm(self) -> Bool { @verdict is :drift | :watch_tripped }

internal fn compare<C: Key + Copy + Owned>(
  reference: Mix<C>,
  recent: Mix<C>,
  thresholds: Thresholds,
  watches: Watches<C> = Watches<C>.empty(),
) -> Report<C> {
  claim never panics
  claim terminates

  // What's counted. These hold even if a mix is empty.
  claim result.totals.reference == reference.total and result.totals.recent == recent.total
  claim lists_only_in(result.newcomers, recent, reference)
  claim lists_only_in(result.disappearances, reference, recent)
  claim is_most_frequent_first(result.newcomers) and is_most_frequent_first(result.disappearances)
  claim are_entries_for(
    result.watches, watches, reference, recent, thresholds.min_items, thresholds.max_p_value,
  )

  // What's measured.
  claim is_ranked(result.movers)
  claim every mover in result.movers { has_true_shares(mover, result.totals) }
  claim if reference.total == 0 or recent.total == 0 {
    is_unmeasured(result)
  } else {
    result.movers.sum(mover => mover.counts.reference) == reference.total
      and result.movers.sum(mover => mover.counts.recent) == recent.total
      and has_groups_of(result.movers, reference, recent, thresholds)
      and has_true_distance(result)
      and identical(result.chance_distance, chance_distance(result.movers, result.totals))
      and is_least_p_value(
        result.p_value,
        spread_p_value(result.movers, result.totals, thresholds.min_expected),
        result.movers,
      )
      and is_ratio(result.new_share, items_only_in(recent, reference), recent.total)
  }

  // The verdict. Nothing can hide a tripped watch, and nothing but drift or a watch alarms.
  claim has_true_verdict(result, thresholds)
  claim result.has_drifted()
    == (reference.total >= thresholds.min_items
      and recent.total >= thresholds.min_items
      and result.distance >= thresholds.min_distance
      and result.p_value <= thresholds.max_p_value
      and is_beyond_chance(result, thresholds))
  claim result.has_alarm()
    == (result.has_drifted() or any entry in result.watches { entry.status is :tripped })

  // Whatever was pooled, there's no all-clear for a stream that's largely new, or for one in which
  // less than half of the recent items were tested in their own category.
  claim if result.verdict is :not_large | :not_significant and result.newcomers.size > 0 {
    ratio(i128(items_only_in(recent, reference)), recent.total) < thresholds.min_distance
  }

  claim if result.verdict is :not_large | :not_significant {
    every mover in result.movers {
      mover.group is not :pooled or 2 * mover.counts.recent <= recent.total
    }
  }

  // Who is named. They're movers, the biggest first, and there are some exactly when there's drift.
  claim result.has_drifted() == (result.responsible.size > 0)
  claim is_ranked(result.responsible)
  claim every named in result.responsible {
    any mover in result.movers { identical(named, mover) }
  }

  claim if result.has_drifted() { has_true_blame(result, thresholds) }

  totals = totals_of(reference, recent)
  var report = Report {
    verdict: :too_few_items,
    totals,
    distance: 0.0,
    p_value: 1.0,
    newcomers: only_in(recent, reference),
    disappearances: only_in(reference, recent),
    watches: watch_entries(
      watches, reference, recent, thresholds.min_items, thresholds.max_p_value,
    ),
  }

  if totals.reference == 0 or totals.recent == 0 { return report }

  report.movers = movers_between(reference, recent, thresholds)
  report.distance = distance_of(report.movers, totals)
  report.chance_distance = chance_distance(report.movers, totals)
  spread = spread_p_value(report.movers, totals, thresholds.min_expected)
  report.p_value = least_p_value(spread, report.movers)
  report.new_share = ratio(total_count(report.newcomers), totals.recent)

  report.verdict = judge(report, thresholds)
  if report.has_drifted() {
    excess = report.distance - report.chance_distance
    proof all_account_for(report.movers, totals, report.distance, report.chance_distance)
    report.responsible = responsible_movers(
      report.movers, totals, excess, thresholds.min_distance, thresholds.max_p_value,
    )
  }

  report
}

// Watches change nothing in a report but their own entries, and a verdict that gives way to theirs.
pub proof fn watches_change_nothing_else<C: Key + Copy + Owned>(
  reference: Mix<C>,
  recent: Mix<C>,
  thresholds: Thresholds,
  watches: Watches<C>,
) {
  spec plain = compare(reference, recent, thresholds)
  spec watched = compare(reference, recent, thresholds, watches)
  claim watched.has_drifted() == plain.has_drifted()
  claim watched.verdict is :watch_tripped or watched.verdict == plain.verdict
  claim identical(Report { ..watched, verdict: plain.verdict, watches: plain.watches }, plain)
}

fn movers_between<C: Key + Copy + Owned>(
  reference: Mix<C>,
  recent: Mix<C>,
  thresholds: Thresholds,
) -> List<Mover<C>> {
  proved require reference.total > 0 and recent.total > 0

  claim never panics
  claim has_groups_of(result, reference, recent, thresholds)

  totals = totals_of(reference, recent)
  rows = side_by_side(reference, recent)
  parts = pool(rows, totals, thresholds.min_expected, thresholds.max_p_value)
  rank(parts, totals)
}

// With fewer items than this expected in a group, the chi-square test's p-values are too small.
const min_expected_for_chi_square = 5

// The chi-square test sees a change that's spread thinly over many categories, which their own
// tests would miss. It's only given the common ones, since it overrates a single item where none
// was expected.
fn spread_p_value<C>(movers: [Mover<C>], totals: Counts, min_expected: Positive) -> Fraction {
  proved require totals.reference > 0 and totals.recent > 0
  proved require movers.sum(mover => mover.counts.reference) == totals.reference
  proved require movers.sum(mover => mover.counts.recent) == totals.recent

  claim never panics
  claim terminates
  claim before chi_square_test(given) {
    every counts in given { is_expected(counts, totals, max(min_expected, 5)) }
  }

  needed = max(min_expected, min_expected_for_chi_square)
  rows = movers.map(mover => mover.counts)
  prove rows.sum(counts => counts.reference) == totals.reference
  prove rows.sum(counts => counts.recent) == totals.recent
  common = rows.filter(counts => is_common(counts, totals, needed))
  prove common.sum(counts => counts.reference) <= rows.sum(counts => counts.reference)
  prove common.sum(counts => counts.recent) <= rows.sum(counts => counts.recent)
  chi_square_p_value(common)
}

// The report's p-value is the least of the chi-square test's and the movers' own.
fn least_p_value<C>(spread: Fraction, movers: [Mover<C>]) -> Fraction {
  claim never panics
  claim is_least_p_value(result, spread, movers)

  var least = spread
  for mover in movers {
    if mover.p_value < least { least = mover.p_value }
  }

  least
}

// Returns the verdict for a report whose numbers have been worked out.
fn judge<C>(report: Report<C>, thresholds: Thresholds) -> Verdict {
  proved require report.movers.sum(mover => mover.counts.reference) == report.totals.reference
  proved require report.movers.sum(mover => mover.counts.recent) == report.totals.recent

  Thresholds { min_items, min_distance, max_p_value, .. } = thresholds
  if min(report.totals.reference, report.totals.recent) < min_items { return :too_few_items }

  is_large = report.distance >= min_distance
  is_significant = report.p_value <= max_p_value
  is_drift = is_large
    and is_significant
    and passes_chance_check(
      report.movers, report.totals, report.distance, report.chance_distance, min_distance,
      max_p_value,
    )
  if is_drift { return :drift }
  if report.watches.any(entry => entry.has_tripped()) { return :watch_tripped }
  if report.movers.all(mover => mover.group is :pooled) { return :too_sparse }
  if not report.newcomers.is_empty() and report.new_share >= min_distance { return :too_many_new }
  if is_large and is_significant { return :too_noisy }
  if report.movers.any(mover => is_majority_pool(mover, report.totals)) { return :mostly_pooled }
  if is_large { :not_significant } else { :not_large }
}

fn is_majority_pool<C>(mover: Mover<C>, totals: Counts) -> Bool {
  mover.group is :pooled and 2 * mover.counts.recent > totals.recent
}
