// Works out a whole report slowly, from README.md and the textbook formulas, and compares it with
// the package's under many thresholds. It must share no code with the package.

import drift {
  Direction, Group, Mix, Report, Thresholds, Verdict, Watch, WatchStatus, Watches, compare,
}
import math { pi }
import random { Rng }

// A group's items in the reference and in the recent mix.
data Row { group: Group<Int>, before: Int, after: Int }

data Study {
  before: List<Int>,
  after: List<Int>,
  thresholds: Thresholds,
  watches: List<Watch<Int>>,
}

// In the order that they first appeared, with the reference's first.
fn Study.categories(self) -> List<Row> {
  rows = List.filled_by(@before.size, i => Row {
    group: :category(i),
    before: @before[i],
    after: @after[i],
  })

  rows.filter(row => row.before > 0) + rows.filter(row => row.before == 0 and row.after > 0)
}

// Shifts are kept as multiples of 1 / whole, so that ties are exact.
fn Study.whole(self) -> Int { @before.sum() * @after.sum() }
fn Study.rise(self, row: Row) -> Int { row.after * @before.sum() - row.before * @after.sum() }
fn Study.moved(self, rows: [Row]) -> Int { rows.sum(row => @rise(row).abs()) }

fn Study.expects(self, row: Row, items: Int) -> Bool {
  (row.before + row.after) * min(@before.sum(), @after.sum())
    >= items * (@before.sum() + @after.sum())
}

// The observed and the expected count of a row's two cells, in a table with these totals.
fn cells(row: Row, before: Int, after: Int) -> [(F64, F64); 2] {
  share = F64(row.before + row.after) / F64(before + after)
  [(F64(row.before), share * F64(before)), (F64(row.after), share * F64(after))]
}

fn log_ratio(observed: F64, expected: F64) -> F64 {
  if observed == 0.0 { 0.0 } else { observed * (observed / expected).ln() }
}

fn Study.chernoff_bound(self, row: Row) -> F64 {
  (-cells(row, @before.sum(), @after.sum()).sum(cell => log_ratio(cell.0, cell.1))).exp()
}

fn Study.two_sided(self, row: Row) -> F64 {
  others = Row { ..row, before: @before.sum() - row.before, after: @after.sum() - row.after }
  2.0 * min(@chernoff_bound(row), @chernoff_bound(others))
}

fn Study.own_p_value(self, row: Row) -> F64 {
  min(1.0, @two_sided(row) * F64(@categories().size + 1) / 0.5)
}

// One less the power series of the lower incomplete gamma function.
fn upper_tail(statistic: F64, degrees_of_freedom: Int) -> F64 {
  if statistic <= 0.0 { return 1.0 }
  if statistic > 1000.0 { return 0.0 }
  shape = F64(degrees_of_freedom) / 2.0
  half = statistic / 2.0
  var term = (shape * half.ln() - half - (shape + 1.0).ln_gamma()).exp(), lower = 0.0
  for n in 1..1000 {
    lower += term
    term *= half / (shape + F64(n))
  }

  1.0 - lower
}

fn Study.spread_p_value(self, groups: [Row]) -> F64 {
  common = groups.filter(row => @expects(row, @thresholds.min_expected) and @expects(row, 5))
  before = common.sum(row => row.before)
  after = common.sum(row => row.after)
  if common.size < 2 or before == 0 or after == 0 { return 1.0 }

  var pearson = 0.0, g = 0.0
  for row in common {
    for (observed, expected) in cells(row, before, after) {
      pearson += (observed - expected).powi(2) / expected
      g += 2.0 * log_ratio(observed, expected)
    }
  }

  min(1.0, upper_tail(min(pearson, g), common.size - 1) / 0.5)
}

fn Study.is_significant(self, row: Row) -> Bool { @own_p_value(row) <= @thresholds.max_p_value }

fn Study.is_pooled(self, row: Row) -> Bool {
  not @expects(row, @thresholds.min_expected) and not @is_significant(row)
}

fn Study.ranked_groups(self) -> List<Row> {
  var groups = @categories().filter(row => not @is_pooled(row))
  rare = @categories().filter(row => @is_pooled(row))
  if not rare.is_empty() {
    groups.push(Row {
      group: :pooled,
      before: rare.sum(row => row.before),
      after: rare.sum(row => row.after),
    })
  }

  groups.sorted_by(row => (-@rise(row).abs(), -@rise(row)))
}

fn Study.distance(self, groups: [Row]) -> F64 { F64(@moved(groups)) / F64(2 * @whole()) }

fn Study.p_value(self, groups: [Row]) -> F64 {
  min(@spread_p_value(groups), groups.map(row => @own_p_value(row)).min() else 1.0)
}

fn Study.new_share(self) -> F64 {
  F64(@categories().filter(row => row.before == 0).sum(row => row.after)) / F64(@after.sum())
}

fn Study.chance_distance(self, groups: [Row]) -> F64 {
  n = F64(@before.sum())
  m = F64(@after.sum())
  0.5 * groups.sum(row => {
    s = F64(row.before + row.after) / (n + m)
    (2.0 / pi * s * (1.0 - s) * (1.0 / n + 1.0 / m)).sqrt()
  })
}

fn Study.passes_a_check(self, groups: [Row]) -> Bool {
  rises = groups.filter(row => @is_significant(row) and @rise(row) > 0)
  falls = groups.filter(row => @is_significant(row) and @rise(row) < 0)
  F64(max(@moved(rises), @moved(falls))) / F64(@whole()) >= @thresholds.min_distance
    or @distance(groups) >= @thresholds.min_distance.hypot(@chance_distance(groups))
}

// The rows of a watch's categories, in its order. Those that neither mix has are left out.
fn Study.members(self, watch: Watch<Int>) -> List<Row> {
  @categories()
    .filter(row => watch.categories.any(category => row.group == :category(category)))
    .sorted_by(
      row => watch.categories.find_where(category => row.group == :category(category)) else 0
    )
}

fn Study.watched(self, watch: Watch<Int>) -> Row {
  rows = @members(watch)
  Row { group: :pooled, before: rows.sum(row => row.before), after: rows.sum(row => row.after) }
}

fn Study.shift(self, row: Row) -> F64 { F64(@rise(row).abs()) / F64(@whole()) }

fn Study.watch_p_value(self, watch: Watch<Int>) -> F64 {
  min(1.0, @two_sided(@watched(watch)) * F64(@watches.size))
}

fn Study.status(self, watch: Watch<Int>) -> WatchStatus {
  if min(@before.sum(), @after.sum()) < @thresholds.min_items { return :too_few_items }
  row = @watched(watch)
  way = if @rise(row) > 0 { Direction.rise } else { Direction.fall }
  if @rise(row) == 0 or (watch.direction != way and watch.direction != :either) {
    return :not_large
  }

  if @shift(row) < watch.min_shift { return :not_large }
  shares = [row.before * @after.sum(), row.after * @before.sum()].sorted()
  if shares[0] > 0 and shares[1] / shares[0] < watch.min_factor { return :not_large }
  if @watch_p_value(watch) > @thresholds.max_p_value { :not_significant } else { :tripped }
}

fn Study.responsible_for(self, watch: Watch<Int>) -> List<Row> {
  if @status(watch) != :tripped { return [] }
  way = @rise(@watched(watch)).sign()
  rows = @members(watch).filter(row => @rise(row).sign() == way).sorted_by(row => -@rise(row).abs())
  rows.filter(row => 2 * @rise(row).abs() >= @rise(rows[0]).abs())
}

fn Study.verdict(self, groups: [Row]) -> Verdict {
  if min(@before.sum(), @after.sum()) < @thresholds.min_items { return :too_few_items }
  is_large = @distance(groups) >= @thresholds.min_distance
  meets_thresholds = is_large and @p_value(groups) <= @thresholds.max_p_value
  if meets_thresholds and @passes_a_check(groups) { return :drift }
  if @watches.any(watch => @status(watch) == :tripped) { return :watch_tripped }
  if groups.all(row => row.group is :pooled) { return :too_sparse }
  if @new_share() > 0.0 and @new_share() >= @thresholds.min_distance { return :too_many_new }
  if meets_thresholds { return :too_noisy }
  pooled = @categories().filter(row => @is_pooled(row)).sum(row => row.after)
  if pooled > @after.sum() - pooled { return :mostly_pooled }
  if is_large { :not_significant } else { :not_large }
}

// The squared shift over the sum of the two shares, and the same again for the rest of the items.
// Each is rounded up to a multiple of 1 / whole.
fn Study.strikingness(self, row: Row) -> Int {
  if @rise(row) == 0 { return 0 }
  others = Row { ..row, before: @before.sum() - row.before, after: @after.sum() - row.after }
  [row, others].sum(each => {
    @rise(each).pow(2).ceil_div(each.after * @before.sum() + each.before * @after.sum())
  })
}

fn Study.responsible(self, groups: [Row]) -> List<Row> {
  if @verdict(groups) != :drift { return [] }
  wanted = (@distance(groups) - @chance_distance(groups)) / 2.0
  most_striking = groups.sorted_by(row => -@strikingness(row))
  var taken = 1
  while F64(@moved(most_striking[..taken])) / F64(@whole()) < wanted { taken += 1 }

  groups.filter(row => @rise(row) != 0).filter(row => {
    2 * @strikingness(row) >= @strikingness(most_striking[taken - 1])
      or (@is_significant(row) and @shift(row) >= @thresholds.min_distance)
  })
}

fn one_of<T: Copy>(edit rng: Rng, choices: [T]) -> T { choices[rng.below(choices.size)] }

// Two mixes of a similar shape, with rare, new and missing categories, and more or less noise.
fn random_study(edit rng: Rng) -> Study {
  var before: List<Int> = [1], after: List<Int> = [1]
  before_scale = one_of(edit rng, [1, 1, 3, 50])
  after_scale = one_of(edit rng, [1, 1, 3, 50])
  noise = one_of(edit rng, [0, 2, 6, 12])
  for _ in 0..one_of(edit rng, [1, 2, 4, 10, 30]) {
    usual = one_of(edit rng, [0, 1, 3, 6, 12, 12, 25, 60])
    before.push(usual * before_scale)
    after.push(match rng.below(20) {
      0 => 0
      1 => rng.below(40)
      else => max(usual * after_scale + rng.below(2 * noise + 1) - noise, 0)
    })
  }

  // No p-value is exactly one of these levels, where the two versions might round differently.
  thresholds = Thresholds {
    min_items: one_of(edit rng, [1, 1, 30, 200]),
    min_distance: one_of(edit rng, [0.0, 0.02, 0.05, 0.1, 0.25]),
    max_p_value: one_of(edit rng, [0.47, 0.053, 0.0097, 0.000_083]),
    min_expected: one_of(edit rng, [1, 3, 5, 8, 20]),
  }

  var watches = List<Watch<Int>>()
  for at in 0..one_of(edit rng, [0, 0, 1, 2, 5]) {
    watches.push(random_watch(edit rng, "watch {at}", before.size))
  }

  Study { before, after, thresholds, watches }
}

// Its categories may repeat, and may be in neither mix.
fn random_watch(edit rng: Rng, name: Str, known: Size) -> Watch<Int> {
  var categories = List<Int>()
  for _ in 0..one_of(edit rng, [1, 2, 4, 12]) { categories.push(rng.below(known + 1)) }
  Watch {
    name,
    categories,
    direction: one_of(edit rng, Direction.all),
    min_shift: one_of(edit rng, [0.0, 0.0, 0.02, 0.1, 0.25]),
    min_factor: one_of(edit rng, [1, 1, 2, 3, 1000]),
  }
}

fn mix_of(counts: [Int]) -> Mix<Int> {
  Mix.of_counts(Map.of_pairs(List.filled_by(counts.size, i => (i, counts[i]))))
}

fn is_close(value: F64, wanted: F64) -> Bool { (value - wanted).abs() <= 1e-11 + wanted * 1e-9 }

test "a report is the one that the plain version works out" (seed: u32) {
  var rng = random.new(seed)
  for _ in 0..30 {
    study = random_study(edit rng)
    watches = Watches.of(study.watches)
    report = compare(mix_of(study.before), mix_of(study.after), study.thresholds, watches)
    groups = study.ranked_groups()

    expect report.movers.map(mover => mover.group) == groups.map(row => row.group)
    for at, mover in report.movers {
      expect mover.counts.reference == groups[at].before and mover.counts.recent == groups[at].after
      expect is_close(mover.p_value, study.own_p_value(groups[at]))
    }

    expect is_close(report.distance, study.distance(groups))
    expect is_close(report.p_value, study.p_value(groups))
    expect is_close(report.new_share, study.new_share())
    expect is_close(report.chance_distance, study.chance_distance(groups))
    expect report.verdict == study.verdict(groups)
    expect report.responsible.map(mover => mover.group)
      == study.responsible(groups).map(row => row.group)

    expect report.watches.map(entry => entry.name) == study.watches.map(watch => watch.name)
    for at, entry in report.watches {
      watch = study.watches[at]
      row = study.watched(watch)
      expect entry.counts.reference == row.before and entry.counts.recent == row.after
      expect is_close(entry.reference_share, F64(row.before) / F64(study.before.sum()))
      expect is_close(entry.recent_share, F64(row.after) / F64(study.after.sum()))
      expect is_close(entry.shift, study.shift(row))
      expect is_close(entry.p_value, study.watch_p_value(watch))
      expect entry.status == study.status(watch)
      expect entry.responsible.map(category => Group<Int>.category(category))
        == study.responsible_for(watch).map(member => member.group)
    }
  }
}

test "watches change nothing else in a report, but for the verdict when one trips" (seed: u32) {
  var rng = random.new(seed)
  for _ in 0..30 {
    study = random_study(edit rng)
    plain = compare(mix_of(study.before), mix_of(study.after), study.thresholds)
    watches = Watches.of(study.watches)
    report = compare(mix_of(study.before), mix_of(study.after), study.thresholds, watches)

    expect Report { ..report, verdict: plain.verdict, watches: [] } == plain
    is_alert = not plain.has_drifted() and report.watches.any(entry => entry.status == :tripped)
    expect report.verdict == if is_alert { :watch_tripped } else { plain.verdict }
  }
}
