// Runs the package at the size of a busy pipeline, through the interface that its users see.

import drift { Mix, Monitor, Positive, Span, Thresholds, Watch, Watches, compare }

fn check(is_right: Bool, what: Str, started: MonotonicTime) {
  if not is_right { panic("wrong answer for {what}") }
  Console.print("{what}: {(Clock.monotonic() - started).ms()} ms")
}

fn long_stream() {
  line = "US,DE,FR,JP,US,BR,US,DE,IN,US"
  started = Clock.monotonic()
  var reference = Mix<Text>.new()
  for country in line.split(',') { reference.add(country, 1000) }
  var monitor = Monitor.new(reference)
  for _ in 0..2_000_000 {
    for country in line.split(',') { monitor.add(country) }
  }

  report = monitor.report()
  check(report.totals.recent == 10_000 and report.distance == 0.0, "20 million items", started)
}

fn many_categories() {
  var reference = Mix<Int>.new(), recent = Mix<Int>.new()
  for category in 0..1_000_000 {
    reference.add(category, 100)
    recent.add(category + 200_000, 100)
  }

  started = Clock.monotonic()
  report = compare(reference, recent)
  is_right = report.has_drifted()
    and report.distance == 0.2
    and report.new_share == 0.2
    and report.chance_distance.to_fixed(4) == "0.0611"
    and report.responsible.size == 400_000
    and report.newcomers.size == 200_000
    and report.disappearances.size == 200_000
  check(is_right, "a report on 1.2 million categories", started)
}

fn many_blocks() {
  started = Clock.monotonic()
  var monitor = Monitor.new(Mix.of(List.filled(1000, 0)), Span { blocks: 100_000, block_size: 10 })
  for id in 1..=3_000_000 { monitor.add(id) }
  report = monitor.report()
  is_right = report.newcomers.size == 1_000_000 and report.distance == 1.0 and report.has_drifted()
  check(is_right, "3 million unique items through 100,000 blocks", started)
}

// One watch has every category that's new, and each of the others has ten of the reference's.
fn many_watches() {
  var reference = Mix<Int>.new()
  for category in 0..1_000_000 { reference.add(category, 100) }

  started = Clock.monotonic()
  var watches = List.filled_by(100_000, i => Watch<Int> {
    name: "watch {i}",
    categories: List.filled_by(10, offset => 10 * i + offset),
    direction: :fall,
  })

  watches.push(Watch { name: "new", categories: List.filled_by(1_000_000, i => 1_000_000 + i) })

  var monitor = Monitor.new(reference, Span { blocks: 1, block_size: none })
  monitor.set_watches(Watches.of(watches))
  for category in 1_000_000..2_000_000 { monitor.add(category) }
  for category in 0..500_000 {
    for _ in 0..10 { monitor.add(category) }
  }

  report = monitor.report()
  is_right = report.watches.count(entry => entry.has_tripped()) == 50_001
    and report.watches[100_000].responsible.size == 1_000_000
    and report.summary().lines().count(line => line.starts_with("  tripped: ")) == 50_001
  check(is_right, "100,000 watches on 2 million categories", started)
}

fn huge_batches() {
  started = Clock.monotonic()
  batch = Mix.of_counts(Map.of_pairs([
    (200, 970_000_000_000),
    (404, 29_000_000_000),
    (500, 1_000_000_000),
  ]))

  // The blocks have 1, 10, 100 and so on up to 10^18 items.
  is_right = List.filled_by(19, digits => 10.pow(digits)).all(size => {
    var monitor = Monitor.new(batch, Span { block_size: size }, Thresholds { min_items: 1 })
    monitor.add_batch(batch)
    report = monitor.report()
    report.totals.recent == 10 * min(size, batch.total / 10) and not report.has_alarm()
  })

  is_quick = Clock.monotonic() - started < 1s
  check(is_right and is_quick, "19 batches of a trillion items", started)
}

fn wide_batch() {
  var batch = Mix<Int>.new()
  for category in 0..1_000_000 { batch.add(category, 1 << 36) }

  started = Clock.monotonic()
  var monitor = Monitor.new(batch, Span { blocks: 100_000, block_size: 10 })
  monitor.add_batch(batch)

  // A random million of its items miss 1 / e of the categories, give or take about 300.
  recent = monitor.recent()
  is_right = recent.total == 1_000_000 and (recent.counts.size - 632_121).abs() <= 1500
  check(is_right, "a batch of a million categories into 100,000 blocks", started)
}

fn many_batches() {
  started = Clock.monotonic()
  batch = Mix.of_counts(Map.of_pairs([(200, 970), (404, 29), (500, 1)]))
  var monitor = Monitor.new(batch, Span { blocks: 100_000, block_size: 2500 })
  for _ in 0..1_000_000 { monitor.add_batch(batch) }
  report = monitor.report()
  is_right = report.totals.recent == 250_000_000 and report.distance == 0.0
  check(is_right, "a million batches through 100,000 blocks", started)
}

fn week_of_batches(span: Span) -> Duration {
  started = Clock.monotonic()
  reference = Mix<Text>.of_counts(Map.of_pairs([("a", 1000), ("b", 1000), ("c", 1000)]))
  batch = Mix<Text>.of_counts(Map.of_pairs([("a", 5), ("b", 5), ("c", 5)]))
  var monitor = Monitor.new(reference, span)
  for _ in 0..604_800 {
    monitor.rotate()
    monitor.add_batch(batch)
  }

  is_right = monitor.recent().counts.values() == List.filled(3, 5 * min(span.blocks, 604_800))
  taken = Clock.monotonic() - started
  size = span.block_size.map(items => "{items}") else "no size"
  check(is_right and taken < 5s, "a week of batches in {span.blocks} blocks of {size}", started)
  taken
}

// A batch's time mustn't go by how many blocks are live, whatever their size.
fn batches_in_any_span() {
  usual = week_of_batches(Span { blocks: 86_400, block_size: 1_000_000_000 })
  sizes: List<Positive?> = [none, 1 << 40, 1 << 56, Int.max_value()]
  for block_size in sizes {
    for blocks in [86_400, Int.max_value()] {
      taken = week_of_batches(Span { blocks, block_size })
      if taken > usual * 10 + 1s { panic("batches are slow for some spans") }
    }
  }
}

fn main() {
  long_stream()
  many_categories()
  many_blocks()
  many_watches()
  huge_batches()
  wide_batch()
  many_batches()
  batches_in_any_span()
}
