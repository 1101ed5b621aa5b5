// Draws seeded random samples, to check how often the package is wrong about them.

import drift { Mix, Monitor, Report, Span, Thresholds, Watch, Watches, compare }
import random { Rng }

fn sample(edit rng: Rng, weights: [F64], size: Size) -> Mix<Int> {
  var bounds = List<F64>(), total = 0.0
  for weight in weights {
    total += weight
    bounds.push(total)
  }

  var mix = Mix<Int>.new()
  for _ in 0..size {
    point = rng.float() * total
    mix.add(bounds.partition_point(bound => bound < point))
  }

  mix
}

fn even(categories: Size) -> List<F64> { List.filled(categories, 1.0) }
fn long_tail(categories: Size) -> List<F64> { List.filled_by(categories, i => 1.0 / F64(i + 1)) }

// The shapes include those that strain the chi-square test: many categories that are close to being
// pooled, and samples of very different sizes.
test "an unchanged stream is significant no more often than max_p_value allows" {
  set_time_limit(120s)
  (weights, reference_size, recent_size) = each(
    (even(2), 200, 200),
    (even(40), 200, 200),
    (even(40), 4000, 200),
    (even(40), 200, 4000),
    (even(400), 4000, 200),
    (long_tail(500), 4000, 300),
    ([0.995, 0.004, 0.001], 4000, 200),
  )

  thresholds = Thresholds { min_distance: 0.0, max_p_value: 0.02 }
  var rng = random.new(1), false_alarms = 0
  for _ in 0..1000 {
    reference = sample(edit rng, weights, reference_size)
    recent = sample(edit rng, weights, recent_size)
    if compare(reference, recent, thresholds).has_drifted() { false_alarms += 1 }
  }

  expect false_alarms <= 20
}

// About one item of each small category is expected, which is too few for the chi-square test.
test "a low min_expected doesn't raise more false alarms than max_p_value allows" {
  set_time_limit(120s)
  counts = [798_000] + List.filled(200, 1010)
  reference = Mix.of_counts(Map.of_pairs(List.filled_by(counts.size, i => (i, counts[i]))))
  weights = counts.map(count => F64(count))

  thresholds = Thresholds { min_distance: 0.0, max_p_value: 0.005, min_expected: 1 }
  var rng = random.new(3), false_alarms = 0
  for _ in 0..3000 {
    recent = sample(edit rng, weights, 1000)
    if compare(reference, recent, thresholds).has_drifted() { false_alarms += 1 }
  }

  expect false_alarms <= 15
}

test "a category that takes a fifth of a long-tailed stream is always caught, and named" {
  var rng = random.new(2), changed = long_tail(500) + [0.0]
  culprit = each(3, 499, 500)  // These are common, rare and new.
  changed[culprit] += changed.sum() / 4.0

  reference = sample(edit rng, long_tail(500), 50_000)
  for _ in 0..100 {
    report = compare(reference, sample(edit rng, changed, 500))
    expect report.has_drifted() and report.responsible[0].group == :category(culprit)
  }
}

// In each shape, chance alone gives a distance near min_distance or above it. What chance adds can
// only be estimated, so 1 report in 20 may still be drift.
test "a change that's far below min_distance isn't drift, however noisy the other categories" {
  set_time_limit(120s)
  (weights, reference_size, recent_size) = each(
    (even(150), 200_000, 1000),
    (even(500), 200_000, 4000),
    (even(300), 4000, 4000),
    (even(300), 3000, 20_000),
    (long_tail(100), 200_000, 1000),
  )

  culprit = each(weights.size - 1, weights.size)  // These are known and new.
  var rng = random.new(5), alarms = 0
  for _ in 0..5 {
    reference = sample(edit rng, weights, reference_size)
    for _ in 0..20 {
      var recent = sample(edit rng, weights, recent_size)
      recent.add(culprit, recent_size / 100)
      if compare(reference, recent).has_drifted() { alarms += 1 }
    }
  }

  expect alarms <= 5
}

// The first categories stay as they are, and the others rise or fall by `change` in turn. Nothing
// can tell a small change from luck every time, so a steady one may be named in 1 report in 10.
test "the categories that changed are blamed, and not the steady ones, whatever their sizes" {
  set_time_limit(120s)
  steady = each(List<F64>(), [1.0], [0.5, 0.3, 0.2], [0.6, 0.1, 0.001, 0.000_1])
  (changed, change, recent_size) = each((20, 0.6, 400), (60, 0.7, 1000), (300, 0.6, 6000))
  before = steady + List.filled(changed, 1.0 / F64(changed))
  after = steady + List.filled_by(changed, i => {
    (if i % 2 == 0 { 1.0 + change } else { 1.0 - change }) / F64(changed)
  })

  var rng = random.new(4), times_named = List.filled(before.size, 0)
  reference = sample(edit rng, before, 100_000)
  for _ in 0..200 {
    report = compare(reference, sample(edit rng, after, recent_size))
    expect report.responsible.any(mover => mover.group is :category(c) and c >= steady.size)
    for mover in report.responsible {
      if mover.group is :category(category) { times_named[category] += 1 }
    }
  }

  for times in times_named[..steady.size] { expect times <= 20 }
}

// A mix of `total` items, of which `count` are in category 0 and the rest in category 1.
fn count_and_rest(count: Int, total: Int) -> Mix<Int> {
  Mix.of_counts(Map.of_pairs([(0, count), (1, total - count)]))
}

// The chance of each count from 0 to `trials`.
fn binomial_chances(trials: Size, share: F64) -> List<F64> {
  var chances: List<F64> = [(1.0 - share).powi(trials)]
  for count in 0..trials {
    chances.push(chances[count] * F64(trials - count) / F64(count + 1) * share / (1.0 - share))
  }

  chances
}

// Sampling can't measure so small a rate, so this adds up the binomial chance of each count that
// raises an alarm. The reference is large enough to stand for the true mix.
test "a strict max_p_value is kept to for a category that's only just common" {
  max_p_value = each(1e-2, 1e-3, 1e-6, 1e-9)
  per_thousand = each(6, 8, 20, 100)
  thresholds = Thresholds { min_distance: 0.0, max_p_value }
  reference = count_and_rest(per_thousand * 1_000_000, 1_000_000_000)

  var alarm_chance = 0.0
  for count, chance in binomial_chances(1000, F64(per_thousand) / 1000.0) {
    if compare(reference, count_and_rest(count, 1000), thresholds).has_drifted() {
      alarm_chance += chance
    }
  }

  expect alarm_chance <= max_p_value
}

// Each category has a watch to itself, and another with the next two. Without the correction for
// their number, so many watches would raise several times too many alarms.
test "an unchanged stream trips a watch no more often than max_p_value allows, however many" {
  set_time_limit(120s)
  (weights, reference_size, recent_size) = each(
    (even(2), 200, 200),
    (even(100), 2000, 2000),
    (even(100), 4000, 200),
    (even(100), 200, 4000),
    (long_tail(100), 4000, 300),
  )

  watches = Watches.of(List.filled_by(2 * weights.size, i => Watch<Int> {
    name: "watch {i}",
    categories: List.filled_by(1 + 2 * (i % 2), offset => i / 2 + offset),
  }))

  var rng = random.new(6), false_alarms = 0
  for _ in 0..500 {
    reference = sample(edit rng, weights, reference_size)
    recent = sample(edit rng, weights, recent_size)
    report = compare(reference, recent, Thresholds { max_p_value: 0.02 }, watches)
    if report.watches.any(entry => entry.has_tripped()) { false_alarms += 1 }
  }

  expect false_alarms <= 10
}

// This adds up the chance of every pair of counts that trips the first watch. If each watch keeps
// to its part of max_p_value, together they keep to the whole, however they overlap.
test "a watch keeps to its part of a strict max_p_value, even on a rare category" {
  set_time_limit(120s)
  max_p_value = each(0.5, 1e-2, 1e-9)
  (reference_size, recent_size) = each((60, 60), (200, 20), (20, 200))
  watches =
    Watches.of(List.filled_by(each(1, 4), i => Watch<Int> { name: "watch {i}", categories: [i] }))
  thresholds = Thresholds { min_items: 1, max_p_value }

  shares = [0.002, 0.05, 0.5]
  before = shares.map(share => binomial_chances(reference_size, share))
  after = shares.map(share => binomial_chances(recent_size, share))
  var alarm_chances = List.filled(shares.size, 0.0)
  for reference in 0..=reference_size {
    for recent in 0..=recent_size {
      report = compare(
        count_and_rest(reference, reference_size),
        count_and_rest(recent, recent_size),
        thresholds,
        watches,
      )
      if not report.watches[0].has_tripped() { continue }
      for at in 0..shares.size {
        alarm_chances[at] += before[at][reference] * after[at][recent]
      }
    }
  }

  for chance in alarm_chances { expect 0.0 < chance <= max_p_value / F64(watches.list.size) }
}

// A query often sorts its counts, which puts all the rare categories at one end.
fn most_frequent_first(mix: Mix<Int>) -> Mix<Int> {
  Mix.of_counts(
    Map.of_pairs(
      mix.counts
        .map((category, count) => (category, count))
        .sorted_by(((category, count)) => (-count, category))
    )
  )
}

// The oldest batch is nearly always partly forgotten. One watch is on the rarer half of the
// categories, and one on every other category.
test "an unchanged stream of batches raises no more false alarms than max_p_value allows" {
  set_time_limit(120s)
  (weights, batch_size) = each(
    ([0.97, 0.029, 0.001], 2500),
    (even(40), 730),
    (even(2000), 1900),
    (long_tail(2000), 730),
    (long_tail(2000), 2500),
  )

  half = weights.size / 2
  watches = Watches.of([
    Watch<Int> { name: "rare", categories: List.filled_by(half, i => weights.size - 1 - i) },
    Watch<Int> { name: "odd", categories: List.filled_by(half, i => 2 * i + 1) },
  ])

  thresholds = Thresholds { min_distance: 0.0, max_p_value: 0.02 }
  var rng = random.new(7), significant = 0, tripped = 0
  for _ in 0..10 {
    reference = sample(edit rng, weights, 50_000)
    var monitor = Monitor.new(reference, Span { blocks: 10, block_size: 100 }, thresholds)
    monitor.set_watches(watches)
    for _ in 0..30 {
      monitor.add_batch(most_frequent_first(sample(edit rng, weights, batch_size)))
      report = monitor.report()
      if report.p_value <= 0.02 { significant += 1 }
      if report.watches.any(entry => entry.has_tripped()) { tripped += 1 }
    }
  }

  expect significant <= 6 and tripped <= 6
}

// Each of 1,000 equal servers has a count of successes and then one of errors, and the window has
// room for one item of each server. Evenly spaced items would be all errors, or none.
test "a huge batch with a regular pattern keeps its share of errors" {
  var batch = Mix<Int>.new()
  for server in 0..1000 {
    batch.add(2 * server, 900_000_000)
    batch.add(2 * server + 1, 100_000_000)
  }

  var monitor = Monitor.new(batch, Span { blocks: 10, block_size: 100 })
  monitor.set_watches(Watches.of([
    Watch { name: "errors", categories: List.filled_by(1000, server => 2 * server + 1) },
  ]))

  var errors = 0, alarms = 0
  for _ in 0..200 {
    monitor.add_batch(batch)
    report = monitor.report()
    errors += report.watches[0].counts.recent
    if report.has_alarm() { alarms += 1 }
  }

  // The tolerance is 4 standard deviations.
  expect alarms <= 2 and (errors - 20_000).abs() <= 540
}

fn add_shuffled(edit monitor: Monitor<Int>, batch: Mix<Int>, edit rng: Rng) {
  var items = List<Int>()
  for category, count in batch.counts { items.grow_by(count, category) }
  rng.shuffle(edit items)
  for item in items { monitor.add(item) }
}

// The Kolmogorov-Smirnov statistic of two samples that are the same size.
fn largest_gap(first: [Int], second: [Int]) -> F64 {
  a = first.sorted()
  b = second.sorted()
  gaps = (a + b).map(x => (a.partition_point(y => y <= x) - b.partition_point(y => y <= x)).abs())
  F64(gaps.max() else 0) / F64(a.size)
}

// Two monitors get the same calls, but one gets each batch as shuffled items. The batch may start
// partway through a block, and may be partly forgotten at once or later. If the two are alike, a
// gap of 0.17 has a chance of about 1 in a million.
test "what's kept of a batch varies just as what's kept of its shuffled items does" {
  set_time_limit(120s)
  var rng = random.new(each(0..40))
  span = Span { blocks: rng.between(2, 5), block_size: rng.between(1, 60) }
  size = span.block_size else panic("it has a size")
  batch = sample(edit rng, long_tail(rng.between(2, 8)), rng.between(1, 8 * size))
  (items_before, rotations_after) = (rng.below(size), rng.below(span.blocks))

  var batched = Monitor.new(batch, span, Thresholds { min_items: 1 })
  var single = copy batched
  var from_batch = List<Mix<Int>>(), from_items = List<Mix<Int>>()
  for _ in 0..500 {
    for _ in 0..span.blocks {
      batched.rotate()
      single.rotate()
    }

    for _ in 0..items_before {
      batched.add(-1)
      single.add(-1)
    }

    batched.add_batch(batch)
    add_shuffled(edit single, batch, edit rng)
    for _ in 0..rotations_after {
      batched.rotate()
      single.rotate()
    }

    from_batch.push(batched.recent())
    from_items.push(single.recent())
  }

  for category, _ in batch.counts {
    expect largest_gap(
      from_batch.map(mix => mix.count_of(category)),
      from_items.map(mix => mix.count_of(category)),
    ) < 0.17
  }
}

// Half of the categories rise by `change` and half fall, which single items catch only some of the
// time. The tolerance is at least 4 standard deviations.
test "a change is caught in a batch as often as in its shuffled items" {
  set_time_limit(120s)
  (categories, change) = each((2, 0.21), (20, 0.22), (150, 0.28))
  batch_size = each(1500, 10_000)
  weights = List.filled_by(categories, i => if i % 2 == 0 { 1.0 + change } else { 1.0 - change })

  var rng = random.new(8)
  var batched = Monitor.new(sample(edit rng, even(categories), 200_000), Span { block_size: 100 })
  var single = copy batched
  var in_batches = 0, in_items = 0
  for _ in 0..200 {
    batch = sample(edit rng, weights, batch_size)
    batched.add_batch(batch)
    add_shuffled(edit single, batch, edit rng)
    if batched.report().has_drifted() { in_batches += 1 }
    if single.report().has_drifted() { in_items += 1 }
  }

  expect 40 < in_items < 190 and (in_batches - in_items).abs() <= 40
}
