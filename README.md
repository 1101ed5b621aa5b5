# drift

A Stet package that notices when the mix of categories in a stream changes, such as the countries or
error codes passing through a pipeline. It compares recent items with a reference from a period that
you trust, and names the categories responsible when the difference is both large and significant.

Add it with `stet add PATH/TO/THIS/FOLDER local/drift`, and then:

```stet
import local/drift { Mix, Monitor, Span }

fn main() {
  var reference = Mix<Text>.new()
  reference.add("US", 6000)
  reference.add("DE", 3000)
  reference.add("FR", 1000)

  // The last 10 blocks of 100 items count as recent.
  var monitor = Monitor.new(reference, Span { blocks: 10, block_size: 100 })
  for _ in 0..100 {
    for country in "US US US US US US de de de FR".words() { monitor.add(country) }
  }

  report = monitor.report()
  if report.has_drifted() { Console.print(report.summary()) }
}
```
```text
Drift: distance 30.0%, p < 0.0001
  items: 1,000 recent, 10,000 in the reference
  responsible: de, DE
  movers: de 0.0% -> 30.0%, DE 30.0% -> 0.0%, US 60.0% -> 60.0%, FR 10.0% -> 10.0%
  new: de (300)
  gone: DE (3,000)
```

A category can be any type that can be a Map's key: text, a number, a tuple, or your own record or
variant. Floats can't, so put them in buckets first. `stet run demo/main.stet` runs a longer example.

## Calls

| Call | What it does |
|-|-|
| `Mix.new()`, `Mix.of(items)`, `Mix.of_counts(map)` | Makes a mix. To keep a reference, save its `counts`, and pass them to `of_counts` later. |
| `mix.add(category, count = 1)` | Counts items. It fails for a negative count, or a total above 2^56. |
| `mix.count_of(category)`, `mix.counts`, `mix.total` | Reads a mix. |
| `Monitor.new(reference, span, thresholds)` | Starts watching. The last two have defaults. It fails if the reference or the span is too small ever to meet `min_items`. |
| `monitor.add(category)` | Counts an item, in constant time (amortized). If the newest block is full, it rotates first. |
| `monitor.rotate()` | Starts a new block now, and forgets the oldest if there would be too many. |
| `monitor.recent()` | Returns the mix of the live blocks. |
| `monitor.report()` | Compares that with the reference. It visits every category, so don't call it for each item. |
| `compare(reference, recent, thresholds)` | Makes a report on two mixes, without a monitor. |

| Setting | Default | Meaning |
|-|-|-|
| `Span.blocks` | 10 | How many blocks are live, including the one being filled. |
| `Span.block_size` | 1000 | How many items fill a block. To go by time, make it `none` and call `rotate` on a timer. |
| `Thresholds.min_items` | 200 | Sample size: how many items each mix needs. |
| `Thresholds.min_distance` | 0.1 | Distance: the share of items that must have changed category. An error code that grows from 0% to 5% is a distance of 0.05. |
| `Thresholds.max_p_value` | 0.01 | Significance: how often one report may take chance for a change. |
| `Thresholds.min_expected` | 5 | A category is pooled if the smaller mix would be expected to have fewer items of it. The chi-square test needs 5, even if this is lower. |

## Reading a report

- `verdict` is `:drift`, or else says why not: `:too_few_items`, `:too_sparse` (every category was
  pooled), `:not_large` or `:not_significant`. The first two mean "can't tell", and not "all is well".
- `distance` is the total variation distance after pooling, from 0 to 1: half the sum of the shifts
  in share.
- `p_value` combines two tests, which each get half of `max_p_value`. A chi-square test on the common
  categories sees a change that's spread over many. A test of each category by itself (a bound on
  Fisher's exact test, with Bonferroni's correction) sees a flood of a rare or new one. A rare category
  that's significant by itself is taken out of the pool.
- `movers` has every group, biggest shift first. A group is `:category(c)` or `:pooled`.
- `responsible` is empty without drift. With it, these are the movers that are significant by
  themselves, and shifted by `min_distance` or at least half as far as the biggest of those. If the
  change is spread too thinly for them to account for it, size alone decides. A group that
  didn't move is never named.
- `newcomers` and `disappearances` list every category that only one mix has, most frequent first.
  A rare category may be on them by chance, so look at its count.

The statistics assume that items are independent, so a bursty stream raises more false alarms, and so
does asking for more reports. Chance adds to the distance too, when a small window is split among many
categories. A larger window or `min_expected` lessens that. Rare categories that only trade places with
each other don't count as drift.

## What's proved

These hold for calls that return. The proofs are checked with Int as the category.

- An item is counted once, in the newest block, and a rotation drops only the oldest block. The recent
  counts, and their total, add up exactly to those of the live blocks.
- Drift is declared exactly when both mixes have `min_items`, and the report's distance and p-value
  meet their thresholds. That those two numbers are the right ones is only tested.
- Working out the distance from the pooled counts always gives a number from 0 to 1, even with a
  category that's missing from the reference.
- Unless a mix is empty, the movers' counts add up to both totals, so pooling loses no item. Movers are
  in order of their shift. Some are named as responsible exactly when there's drift. Which ones is only
  tested.
- The newcomers and disappearances are exactly the categories that only one mix has, each listed once
  with its count.

**Checked on every call:** each p-value and share is from 0 to 1, so a report can't hold an infinite or
undefined one. The call would panic instead, and tests with counts up to 2^56 have found no way to
cause that.

**Only tested:** the p-values, against mpmath and Fisher's exact test; the rate of false alarms, on
random streams and by exact sums (the chi-square test is an approximation); which categories are pooled;
shares and shifts, against their definitions; the order of newcomers and disappearances;
`Mix.of_counts`; the refusals of `Monitor.new`; and the summary. test/large.stet runs 20 million items
(about 20 ns each), and a report on 1.2 million categories (about half a second).
