// README.md's example of a batch.

import drift { Mix, Monitor }

fn main() {
  reference = Mix.of_counts(Map.of_pairs([(200, 291_000), (404, 8800), (500, 200)]))
  var monitor = Monitor.new(reference)

  // This is more than the 10,000 items that count as recent by default.
  monitor.add_batch(Mix.of_counts(Map.of_pairs([(200, 24_250), (404, 725), (500, 25)])))
  for code, count in monitor.recent().counts { Console.print("{code}: {count}") }
}
