// Watches the countries in a made-up stream of orders. On the third day, a deploy starts writing
// "DE" as "de". Nothing fails, but the mix changes.

import drift { Mix, Monitor, Span }
import random { Rng }

const countries: List<Text> = ["US", "DE", "FR", "JP", "BR", "IS", "MT"]
const weights = [45.0, 20.0, 15.0, 12.0, 7.8, 0.1, 0.1]
const orders_per_day = 1000

fn next_country(edit rng: Rng) -> Text {
  countries[rng.weighted(weights) else panic("the weights are positive")]
}

fn main() {
  var rng = random.new(1)

  // A month that we trust.
  var reference = Mix<Text>.new()
  for _ in 0..30 * orders_per_day { reference.add(next_country(edit rng)) }

  // The last two days count as recent.
  var monitor = Monitor.new(reference, Span { blocks: 2, block_size: orders_per_day })
  for day in 1..=4 {
    for _ in 0..orders_per_day {
      country = next_country(edit rng)
      monitor.add(if day >= 3 and country == "DE" { "de" } else { country })
    }

    Console.print("Day {day}. {monitor.report().summary(3)}")
  }
}
