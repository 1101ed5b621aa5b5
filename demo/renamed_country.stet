// README.md's first example.

import drift { Mix, Monitor, Span }

fn main() {
  var reference = Mix<Text>.new()
  reference.add("US", 6000)
  reference.add("DE", 3000)
  reference.add("FR", 1000)

  // The last 10 blocks of 100 items count as recent.
  var monitor = Monitor.new(reference, Span { blocks: 10, block_size: 100 })
  for _ in 0..100 {
    for country in "US US US US US US de de de FR".words() { monitor.add(country) }
  }

  report = monitor.report()
  if report.has_drifted() { Console.print(report.summary()) }
}
