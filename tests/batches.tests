// Tries batches through the interface that users see.

import drift { Mix, Monitor, Positive, Span, Thresholds, Watch, Watches }
import sim
import tasks
import ./helpers { mix }

const trillion = 1_000_000_000_000
const limit = 1 << 56

fn monitor_of(blocks: Positive, block_size: Positive?) -> Monitor<Text> {
  Monitor.new(mix([("a", 10)]), Span { blocks, block_size }, Thresholds { min_items: 1 })
}

fn watching_server_errors() -> Monitor<Text> {
  var monitor = Monitor.new(mix([("200", 291_000), ("404", 8800), ("500", 200)]))
  monitor.set_watches(Watches.of([
    Watch { name: "server errors", categories: ["500", "502", "503"], direction: :rise },
  ]))

  monitor
}

test "a batch with an outage trips a watch" {
  var monitor = watching_server_errors()
  batch = mix([("200", 8930), ("404", 270), ("500", 20), ("503", 780)])
  monitor.add_batch(batch)
  expect monitor.recent() == batch
  expect monitor.report().summary().lines()[..3] == [
    "Alert (a watch has tripped): distance 7.9%, p < 0.0001",
    "  items: 10,000 recent, 300,000 in the reference",
    "  tripped: server errors 0.067% -> 8.000% (503)",
  ]
}

test "batches fill blocks as single items do, and an empty one doesn't rotate a full block" {
  var monitor = monitor_of(3, 10)
  for _ in 0..4 { monitor.add("a") }
  monitor.add_batch(mix([("b", 23)]))
  monitor.add_batch(mix([("c", 3)]))
  expect monitor.recent() == mix([("a", 4), ("b", 23), ("c", 3)])
  monitor.add_batch(mix([]))
  expect monitor.recent() == mix([("a", 4), ("b", 23), ("c", 3)])
  monitor.add("d")
  expect monitor.recent() == mix([("b", 17), ("c", 3), ("d", 1)])
}

test "a batch that's far larger than the window leaves the newest block partly filled" {
  var monitor = monitor_of(3, 10)
  for _ in 0..5 { monitor.add("a") }
  monitor.add_batch(mix([("b", trillion + 2)]))
  expect monitor.recent() == mix([("b", 27)])
  monitor.add_batch(mix([("c", 3)]))
  expect monitor.recent() == mix([("b", 27), ("c", 3)])
  monitor.add_batch(mix([("c", 1)]))
  expect monitor.recent() == mix([("b", 17), ("c", 4)])
}

test "batches that each fill a block are forgotten whole" {
  var monitor = monitor_of(2, 10)
  monitor.add_batch(mix([("z", 5), ("y", 5)]))
  expect monitor.report().newcomers.map(tally => tally.category) == ["z", "y"]
  monitor.add_batch(mix([("c", 7), ("z", 3)]))
  expect monitor.recent() == mix([("z", 8), ("y", 5), ("c", 7)])
  monitor.add_batch(mix([("d", 1)]))
  expect monitor.recent() == mix([("c", 7), ("z", 3), ("d", 1)])
}

test "a batch that goes in one block keeps its order, even if it has to rotate first" {
  var monitor = monitor_of(each(1, 2), each(some(10), none))
  monitor.add_batch(mix([("a", each(0, 3, 10))]))
  monitor.add_batch(mix([("z", 1), ("x", 3), ("y", 2), ("w", 1)]))
  expect monitor.recent().counts.keys().filter(key => key != "a") == ["z", "x", "y", "w"]
}

test "a batch that spans blocks is counted exactly, and the caller keeps its mix" {
  var monitor = monitor_of(3, 10)
  first = mix([("a", 12), ("b", 13)])
  second = mix([("c", 35)])
  monitor.add_batch(first)
  expect monitor.recent() == mix([("a", 12), ("b", 13)])
  monitor.add_batch(second)
  expect monitor.recent() == mix([("c", 30)])
  expect first == mix([("a", 12), ("b", 13)]) and second == mix([("c", 35)])
}

test "with no block size, a whole batch goes in the newest block" {
  var monitor = monitor_of(2, none)
  monitor.add_batch(mix([("a", 5), ("b", 2)]))
  monitor.add("a")
  monitor.add_batch(mix([("b", 1), ("c", trillion)]))
  expect monitor.recent() == mix([("a", 6), ("b", 3), ("c", trillion)])
  monitor.rotate()
  monitor.add_batch(mix([("d", 4)]))
  expect monitor.recent() == mix([("a", 6), ("b", 3), ("c", trillion), ("d", 4)])
  monitor.rotate()
  expect monitor.recent() == mix([("d", 4)])
}

test "a healthy batch that's larger than the window raises no alarm, in either order" {
  counts: List<(Text, Int)> = [("200", 24_250), ("404", 725), ("500", 25)]
  var monitor = watching_server_errors()
  monitor.add_batch(mix(each(counts, counts.reversed())))
  expect not monitor.report().has_alarm()

  // The tolerances are 4 standard deviations.
  recent = monitor.recent()
  expect recent.total == 10_000 and recent.counts.size == 3
  expect (recent.count_of("404") - 290).abs() <= 52 and (recent.count_of("500") - 10).abs() <= 9
}

test "the same calls give the same reports" (batches: List<[u8; 3]>) {
  var monitor = monitor_of(3, 7), twin = monitor_of(3, 7)
  for counts in batches {
    batch = mix([("a", counts[0]), ("b", counts[1]), ("c", counts[2])])
    monitor.add_batch(batch)
    twin.add_batch(batch)
    expect monitor.report() == twin.report()
  }
}

test "a batch is refused if the live blocks would hold more than 2^56 items" {
  var monitor = monitor_of(2, none)
  monitor.add_batch(mix([("a", limit - 1)]))
  monitor.rotate()
  expect monitor.add_batch(mix([("b", 2)])) fails :too_many
  expect monitor.recent() == mix([("a", limit - 1)])
  monitor.add_batch(mix([("b", 1)]))
  expect monitor.report().totals.recent == limit
  monitor.add_batch(mix([]))
  monitor.rotate()
  monitor.add_batch(mix([("b", 2)]))
  expect monitor.recent() == mix([("b", 3)])
}

test "single items that go past 2^56 panic, at once or in the next report" {
  sim.allow_panics(1)
  rotates = each(false, true)
  expect tasks.isolated(() => {
    var monitor = monitor_of(2, none)
    monitor.add_batch(mix([("a", limit)]))
    if rotates { monitor.rotate() }
    monitor.add("b")
    monitor.report().totals.recent
  }) fails tasks.StopReport { .. }
}

test "items that a batch pushes out don't count toward the limit" {
  var monitor = monitor_of(2, limit / 2)
  monitor.add_batch(mix([("a", limit)]))
  monitor.add_batch(mix([("b", 1)]))
  expect monitor.recent() == mix([("a", limit / 2), ("b", 1)])
}

test "a batch that would rotate, and is refused, forgets no block" {
  var monitor = monitor_of(3, limit / 2)
  monitor.add("a")
  monitor.rotate()
  monitor.add_batch(mix([("b", limit - 5)]))
  expect monitor.add_batch(mix([("c", 6)])) fails :too_many
  expect monitor.recent() == mix([("a", 1), ("b", limit - 5)])
}

test "a block that's larger than the limit can be passed through, but not stopped in" {
  var monitor = monitor_of(1, limit + 5)
  monitor.add_batch(mix([("a", limit)]))
  expect monitor.add_batch(mix([("b", each(1, 5))])) fails :too_many
  monitor.add_batch(mix([("b", 6)]))
  expect monitor.recent() == mix([("b", 1)])
}

test "the largest span takes the largest batch, and no more" {
  var monitor = monitor_of(Int.max_value(), each(limit / 4, Int.max_value()))
  monitor.add_batch(mix([("a", limit - 1), ("b", 1)]))
  expect monitor.add_batch(mix([("b", each(1, limit))])) fails :too_many
  expect monitor.recent() == mix([("a", limit - 1), ("b", 1)])
}

fn stores(count_for: fn(Int) -> Int) -> Mix<Int> {
  Mix.of_counts(Map.of_pairs(List.filled_by(1000, store => (store, count_for(store)))))
}

test "a change that's spread over a batch far larger than the window is drift, every time" {
  var monitor = Monitor.new(stores(_ => 1000))
  batch = stores(store => if store < 500 { 1300 } else { 700 })
  for _ in 0..20 {
    monitor.add_batch(batch)
    report = monitor.report()
    expect report.verdict == :drift and report.totals.recent == 10_000
  }
}

test "the reference itself isn't drift as a batch, and is seldom significant" {
  reference = stores(_ => 1000)
  var monitor = Monitor.new(reference), significant = 0
  for _ in 0..200 {
    monitor.add_batch(reference)
    report = monitor.report()
    expect not report.has_drifted()
    if report.p_value <= 0.01 { significant += 1 }
  }

  expect significant <= 6
}
