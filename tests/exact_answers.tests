// Pins answers that a change to the package's shape could alter without breaking any other test.

import drift { Mix, Monitor, Span, Thresholds, Watch, Watches, compare }
import ./helpers { each_with, mix, numbered }

test "a watch on one pooled category trips, in a stream that's mostly pooled" {
  small: List<Text> = List.filled_by(9000, i => "s{i}")
  reference = mix([("a", 100_000)] + each_with(small, 100))
  recent = mix([("a", 1000)] + each_with(small[..900], 10))
  expect compare(reference, recent).verdict == :mostly_pooled

  watches = Watches.of([Watch<Text> { name: "first", categories: ["s0"], direction: :rise }])
  report = compare(reference, recent, watches: watches)
  expect report.verdict == :watch_tripped
  expect report.summary().lines().has("  tripped: first 0.010% -> 0.100% (s0)")
}

test "drift is said even if most of the items are pooled" {
  others = numbered(0, 6000)
  reference = mix([("a", 300_000), ("b", 100_000)] + each_with(others, 100))
  recent = mix([("a", 1000), ("b", 3000)] + each_with(others, 1))
  expect compare(reference, recent).summary() == """
    Drift: distance 20.0%, p < 0.0001
      items: 10,000 recent, 1,000,000 in the reference
      responsible: b, a
      movers: b 10.0% -> 30.0%, a 30.0% -> 10.0%, (rare categories) 60.0% -> 60.0%
    """
}

test "a summary names the pool for a flood of numbers that each appear once" {
  reference = Mix.of_counts(Map.of_pairs([(0, 1_000_000)]))
  recent = Mix.of(List.filled(7000, 0) + List.filled_by(3000, i => i + 1))
  expect compare(reference, recent).summary() == """
    Drift: distance 30.0%, p < 0.0001
      items: 10,000 recent, 1,000,000 in the reference
      responsible: (rare categories), 0
      movers: (rare categories) 0.0% -> 30.0%, 0 100.0% -> 70.0%
      new: 1 (1), 2 (1), 3 (1), 4 (1), 5 (1) and 2,995 more
    """
}

test "a summary doesn't quote a tuple" {
  reference = Mix<(Text, Int)>.of_counts(Map.of_pairs([(("US", 200), 5000), (("DE", 200), 5000)]))
  recent = Mix<(Text, Int)>.of_counts(Map.of_pairs([(("US", 200), 500), (("DE", 503), 500)]))
  lines = compare(reference, recent).summary().lines()
  expect lines.has(`  responsible: ("DE", 503), ("DE", 200)`)
  expect lines.has(`  gone: ("DE", 200) (5,000)`)
}

fn refusal_of_count(count: Int) -> Text {
  var counted = Mix<Text>.new()
  counted.add("a", count) catch error { return "{error}" }
  "accepted"
}

fn refusal_of_monitor(reference_size: Int, span: Span) -> Text {
  _ = Monitor.new(mix([("a", reference_size)]), span) catch error { return "{error}" }
  "accepted"
}

test "a count that's refused says why" {
  expect refusal_of_count(-1) == "a count can't be negative"
  expect refusal_of_count((1 << 56) + 1) == "a mix can't hold more than 2^56 items"
}

test "a monitor that's refused says why, and blames the reference if both are too small" {
  span = Span { blocks: 1, block_size: 199 }
  expect refusal_of_monitor(200, span) == "blocks * block_size is less than min_items"
  expect refusal_of_monitor(199, span) == "the reference has fewer items than min_items"
}

test "a share that ends in a half can be rounded either way, at the usual number of places" {
  steady = mix([("a", 9985), ("b", 15)])
  expect compare(steady, steady).summary().lines().has("  movers: a 99.9% -> 99.9%, b 0.1% -> 0.1%")

  report = compare(mix([("a", 9975), ("b", 25)]), mix([("a", 9375), ("b", 625)]))
  expect report.summary().lines().has("  movers: b 0.3% -> 6.3%, a 99.8% -> 93.8%")
}

test "the fixed seed deals a batch out in one way, and in another when it's repeated" {
  batch = mix([("a", 240), ("b", 120), ("c", 40)])
  var monitor = Monitor.new(batch, Span { blocks: 4, block_size: 100 })
  monitor.add_batch(batch)
  monitor.rotate()
  expect monitor.recent() == mix([("a", 175), ("b", 94), ("c", 31)])
  monitor.rotate()
  expect monitor.recent() == mix([("a", 116), ("b", 62), ("c", 22)])
  monitor.add_batch(batch)
  monitor.rotate()
  expect monitor.recent() == mix([("a", 178), ("b", 93), ("c", 29)])
}

test "newcomers that tie are in the order that the live blocks first had them" {
  var monitor =
    Monitor.new(mix([("a", 10)]), Span { blocks: 2, block_size: 2 }, Thresholds { min_items: 1 })
  for item in ["x", "y", "y", "x", "z"] { monitor.add(item) }
  expect monitor.report().summary().lines().has("  new: y (1), x (1), z (1)")
}
