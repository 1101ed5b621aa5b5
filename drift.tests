fn half_and_half<C: Key + Copy + Owned>(first: C, second: C) -> Mix<C> {
  Mix.of_counts(Map.of_pairs([(first, 5000), (second, 5000)]))
}

test "drift is declared as a change fills the window, and ends as it rotates out" {
  var monitor = Monitor.new(half_and_half(200, 404), Span { blocks: 4, block_size: 100 })
  var verdicts = List<Verdict>()
  for second in [404, 404, 404, 404, 500, 404, 404, 404, 404] {
    for _ in 0..50 {
      monitor.add(200)
      monitor.add(second)
    }

    verdicts.push(monitor.report().verdict)
  }

  expect verdicts == [
    :too_few_items,
    :not_large,
    :not_large,
    :not_large,
    :drift,
    :drift,
    :drift,
    :drift,
    :not_large,
  ]
}

test "a monitor that's rotated by a timer forgets a stream that has gone quiet" {
  var monitor = Monitor.new(half_and_half(1, 2), Span { blocks: 2, block_size: none })
  for _ in 0..300 { monitor.add(1) }
  monitor.rotate()
  expect monitor.report().has_drifted()
  monitor.rotate()
  expect monitor.report().verdict == :too_few_items
}

test "the recent mix can become the next reference" {
  var monitor = Monitor.new(half_and_half(1, 2))
  for _ in 0..300 { monitor.add(3) }
  monitor = Monitor.new(monitor.recent())
  for _ in 0..300 { monitor.add(3) }
  expect monitor.report().verdict == :not_large
}

type Outcome = served | failed(Int)
data Request { country: Text, outcome: Outcome }

test "a category can be a record" {
  served = Request { country: "US", outcome: :served }
  failed = Request { country: "DE", outcome: :failed(503) }
  var monitor = Monitor.new(half_and_half(served, Request { country: "DE", outcome: :served }))
  for i in 0..300 {
    monitor.add(if i % 2 == 0 { served } else { failed })
  }

  expect monitor.report().responsible[0].group == :category(failed)
}

test "a monitor that could never have enough items is refused" {
  enough = Mix.of(List.filled(200, 1))
  expect Monitor.new(Mix.of(List.filled(each(0, 199), 1))) fails :reference_too_small
  expect Monitor.new(enough, Span { blocks: 1, block_size: 199 }) fails :span_too_small
  _ = Monitor.new(enough, Span { blocks: 2, block_size: 100 })
  _ = Monitor.new(enough, Span { blocks: Int.max_value(), block_size: Int.max_value() })
}

test "the defaults are those that README.md gives" {
  expect Span {} == Span { blocks: 10, block_size: 1000 }
  expect Thresholds {}
    == Thresholds { min_items: 200, min_distance: 0.1, max_p_value: 0.01, min_expected: 5 }
}
