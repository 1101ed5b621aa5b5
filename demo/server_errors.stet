// README.md's example of a watch.

import drift { Mix, Monitor, Watch, Watches }

fn main() {
  var reference = Mix<Int>.new()
  reference.add(200, 97_000)
  reference.add(404, 2900)
  reference.add(500, 100)

  var monitor = Monitor.new(reference)
  monitor.set_watches(Watches.of([
    Watch { name: "server errors", categories: [500, 502, 503], direction: :rise, min_shift: 0.01 },
    Watch { name: "missing", categories: [404], min_factor: 2 },
  ]))

  for (code, count) in [(200, 8930), (404, 270), (500, 20), (503, 780)] {
    for _ in 0..count { monitor.add(code) }
  }

  report = monitor.report()
  if report.has_alarm() { Console.print(report.summary()) }
}
