# drift

A Stet package that notices when the mix of categories in a stream changes, such as the countries or
error codes passing through a pipeline. It compares recent items with a reference from a period that
you trust, and names the categories responsible when the difference is both large and significant.

Add it with `stet add PATH/TO/THIS/FOLDER local/drift`, and then:

```stet
import local/drift { Mix, Monitor, Span }

fn main() {
  var reference = Mix<Text>.new()
  reference.add("US", 6000)
  reference.add("DE", 3000)
  reference.add("FR", 1000)

  // The last 10 blocks of 100 items count as recent.
  var monitor = Monitor.new(reference, Span { blocks: 10, block_size: 100 })
  for _ in 0..100 {
    for country in "US US US US US US de de de FR".words() { monitor.add(country) }
  }

  report = monitor.report()
  if report.has_drifted() { Console.print(report.summary()) }
}
```
```text
Drift: distance 30.0%, p < 0.0001
  items: 1,000 recent, 10,000 in the reference
  responsible: de, DE
  movers: de 0.0% -> 30.0%, DE 30.0% -> 0.0%, US 60.0% -> 60.0%, FR 10.0% -> 10.0%
  new: de (300)
  gone: DE (3,000)
```

A category can be any type that can be a Map's key: text, a number, a tuple, or your own record or
variant. Floats can't, so put them in buckets first. `stet run demo/main.stet` runs a longer example.

## Watches

Server errors that go from 0.1% to 8% are too small a share to be drift, and rare codes are pooled. A
*watch* gives the categories that you choose limits of their own:

```stet
import local/drift { Mix, Monitor, Watch, Watches }

fn main() {
  var reference = Mix<Int>.new()
  reference.add(200, 97_000)
  reference.add(404, 2900)
  reference.add(500, 100)

  var monitor = Monitor.new(reference)
  monitor.set_watches(Watches.of([
    Watch { name: "server errors", categories: [500, 502, 503], direction: :rise, min_shift: 0.01 },
    Watch { name: "missing", categories: [404], min_factor: 2 },
  ]))

  for (code, count) in [(200, 8930), (404, 270), (500, 20), (503, 780)] {
    for _ in 0..count { monitor.add(code) }
  }

  report = monitor.report()
  if report.has_alarm() { Console.print(report.summary()) }
}
```
```text
Alert (a watch has tripped): distance 7.9%, p < 0.0001
  items: 10,000 recent, 100,000 in the reference
  tripped: server errors 0.100% -> 8.000% (503)
  movers: 503 0.0% -> 7.8%, 200 97.0% -> 89.3%, 404 2.9% -> 2.7%, 500 0.1% -> 0.2%
  new: 503 (780)
```

Drift and the watches each get `max_p_value`, so together they can raise twice as many false alarms.
The watches share theirs, so each one that you add makes the others a little harder to trip.

## Batches

If your items are already counted, give a monitor the whole *batch* as a mix:

```stet
import local/drift { Mix, Monitor }

fn main() {
  reference = Mix.of_counts(Map.of_pairs([(200, 291_000), (404, 8800), (500, 200)]))
  var monitor = Monitor.new(reference)

  // This is more than the 10,000 items that count as recent by default.
  monitor.add_batch(Mix.of_counts(Map.of_pairs([(200, 24_250), (404, 725), (500, 25)])))
  for code, count in monitor.recent().counts { Console.print("{code}: {count}") }
}
```
```text
200: 9685
404: 305
500: 10
```

A batch fills the newest block and then further ones, as that many single items would, and the oldest
blocks are forgotten as usual. With no block size, it all goes in the newest block. A batch that goes in
one block keeps the order of its categories, and an empty one changes nothing. You can use batches,
single items and rotations in any order.

The items are dealt out to the blocks as if you'd shuffled them and added them singly, so what's left of a
batch that's partly forgotten is a random sample of it. A change is caught as often as it would be that
way, and false alarms are as rare. The seed is fixed, so the same calls always give the same reports. A
rare category may be lost along with the forgotten part. To keep every item of your last few batches, make
`block_size` `none` and call `rotate` before each.

The time and memory that a batch takes go by its categories and the live blocks that it fills, and not by
its items or the size of the window.

## Calls

| Call | What it does |
|-|-|
| `Mix.new()`, `Mix.of(items)`, `Mix.of_counts(map)` | Makes a mix. To keep a reference, save its `counts`, and pass them to `of_counts` later, which fails as `add` does. |
| `mix.add(category, count = 1)` | Counts items. It fails for a negative count, or a total above 2^56. |
| `mix.count_of(category)`, `mix.counts`, `mix.total` | Reads a mix. |
| `Monitor.new(reference, span, thresholds)` | Starts watching. The last two have defaults. It fails if the reference or the span is too small ever to meet `min_items`. |
| `Watches.of(list)` | Accepts a list of watches. It fails if one has no categories, or two have the same name. The error names the first watch that's at fault. |
| `monitor.set_watches(watches)` | Replaces the monitor's watches, of which it starts with none. It fails in the same way if one is for a fall and the reference has none of its categories, as it could never trip. |
| `monitor.add(category)` | Counts an item, in constant time (amortized). If the newest block is full, it rotates first. It can't fail. Taking the live blocks past 2^56 items this way is the caller's mistake, and panics, in that call or in a `recent` or `report` while they hold too many. |
| `monitor.add_batch(mix)` | Counts a batch. It fails with `:too_many`, and changes nothing, if the live blocks would then hold more than 2^56 items. Those that it would push out don't count. |
| `monitor.rotate()` | Starts a new block now, and forgets the oldest if there would be too many. |
| `monitor.recent()` | Returns the mix of the live blocks. |
| `monitor.report()` | Compares that with the reference. It visits every category, so don't call it for each item. |
| `compare(reference, recent, thresholds, watches)` | Makes a report on two mixes, without a monitor. The last two have defaults. It never fails. |
| `report.has_drifted()` | Whether there's drift. |
| `report.has_alarm()` | Whether there's drift or a tripped watch. |

| Setting | Default | Meaning |
|-|-|-|
| `Span.blocks` | 10 | How many blocks are live, including the one being filled. |
| `Span.block_size` | 1000 | How many items fill a block. To go by time, make it `none` and call `rotate` on a timer. |
| `Thresholds.min_items` | 200 | Sample size: how many items each mix needs. |
| `Thresholds.min_distance` | 0.1 | Distance: the share of items that must have changed category. An error code that grows from 0% to 5% is a distance of 0.05. It's also the share of new items that rules out "No drift". |
| `Thresholds.max_p_value` | 0.01 | Significance: how often one report may take chance for a change. The watches together get as much again. |
| `Thresholds.min_expected` | 5 | A category is pooled if the smaller mix would be expected to have fewer items of it. The chi-square test needs 5, even if this is lower. |
| `Watch.name` | | What the report calls it. |
| `Watch.categories` | | Their share is judged together. They needn't be in the reference, one that's listed twice counts once, and watches may overlap. |
| `Watch.direction` | `:either` | `:rise`, `:fall` or `:either`. |
| `Watch.min_shift` | 0 | How far the share must move, from 0 to 1. |
| `Watch.min_factor` | 1 | The larger share must be at least this many times the smaller. It's a whole number up to 1,000, and a move from or to 0 meets any. |

## Reading a report

- `verdict` is the first of these that applies. "Can't tell" doesn't mean that all is well.

  | Verdict | Headline | When |
  |-|-|-|
  | `:too_few_items` | Can't tell | A mix has fewer than `min_items`. |
  | `:drift` | Drift | The distance and the p-value meet your thresholds, and the distance passes a check against chance. |
  | `:watch_tripped` | Alert | A watch has tripped. The headline's distance and p-value are still the report's own. |
  | `:too_sparse` | Can't tell | Every category was pooled. |
  | `:too_many_new` | Can't tell | There's a newcomer, and `new_share` meets `min_distance`. |
  | `:too_noisy` | Can't tell | The distance and the p-value meet your thresholds, but the distance passes neither check. |
  | `:mostly_pooled` | Can't tell | The pool has more than half of the recent items. |
  | `:not_large` | No drift | The distance is below `min_distance`. |
  | `:not_significant` | No drift | The p-value is above `max_p_value`. |

- `distance` is the total variation distance after pooling, from 0 to 1: half the sum of the shifts
  in share.
- `chance_distance` is about what the distance would be by chance alone: half the sum, over the movers,
  of √(2/π × s × (1 − s) × (1/n + 1/m)), where n and m are the two totals and s is the mover's share of
  both mixes together. Drift needs one of two *checks against chance*:
  - Among the movers that are significant by themselves, the rises, or the falls, add up to at least
    `min_distance`.
  - distance² ≥ min_distance² + chance_distance².

  This is an estimate, which can err either way near the threshold: a real change may be `:too_noisy`,
  and a smaller one may be drift. More items help.
- `p_value` combines two tests, which each get half of `max_p_value`. A chi-square test on the common
  categories sees a change that's spread over many. A test of each category by itself (a bound on
  Fisher's exact test, with Bonferroni's correction) sees a flood of a rare or new one. A rare category
  that's significant by itself is taken out of the pool.
- `new_share` is the share of the recent items that are in newcomers, pooled or not. A healthy stream
  with a long tail gets `:too_many_new` too, if its reference is too small to have seen most of that
  tail. The cure is a larger reference.
- `movers` has every group, biggest shift first. A group is `:category(c)` or `:pooled`.
- `responsible` is empty without drift. With it, the most *striking* movers are taken until their shifts
  add up to half of `distance` − `chance_distance`, and at least one is taken. Every mover that's at
  least half as striking as the last of those is named. So is one that's significant by itself and
  shifted by `min_distance`. The biggest shift comes first, and a group that didn't move is never named.
  - "Striking" is measured by shift² / (s × (1 − s)), where s is the mean of the two shares. That sets a
    shift against the group's ordinary noise, so a big category doesn't outweigh the small ones.
  - The list needn't have every category that changed. It can leave out the milder side of a change, such
    as the old name of a renamed category, if that shifted by less than `min_distance`. See `movers` too.
  - Those on it needn't be significant by themselves, so in a small window some may be there by chance.
    A stray newcomer, or a big category that moved a little, can be named beside the real cause.
  - Shares can't tell a fall from being diluted. A category that a flood dilutes by `min_distance` is
    named along with the flood.
- `newcomers` and `disappearances` list every category that only one mix has, most frequent first.
  A rare category may be on them by chance, so look at its count.
- `watches` has an entry for each watch, in your order, with its `name` and:
  - `counts`, which add up its categories, pooled or not, and `reference_share`, `recent_share` and
    `shift`. If either mix is empty, those three are 0 and the p-value is 1.
  - `p_value`: the bound on Fisher's exact test, times twice the number of watches, and at most 1.
  - `status`, the first of these that applies. A move is *large* if the exact share moved in the watch's
    direction, the shift meets `min_shift`, and the exact shares meet `min_factor`.

    | Status | When |
    |-|-|
    | `:too_few_items` | A mix has fewer than `min_items`. |
    | `:not_large` | The move isn't large. |
    | `:not_significant` | The p-value is above `max_p_value`. |
    | `:tripped` | Otherwise. `entry.has_tripped()` asks for this one. |

  - `responsible`, which is empty unless it has tripped. Of its categories that moved the same way as
    its total, these shifted at least half as far as the biggest, compared exactly. The biggest comes
    first, and ties keep the watch's order.
- `summary()` rounds the headline's distance down and its p-value up, so that neither seems to meet a
  threshold that it missed. The movers' shares are rounded to the nearest. So are those of the tripped
  watches, which each get a line, with or without drift. If two shares differ but would read the same,
  both get the fewest extra decimal places that tell them apart.
  - A category with a character that can't be seen is quoted, as in `"DE\u{2800}"`. Letters that only look
    alike, such as a Latin and a Cyrillic "E", stay as they are, so two categories can still look the same.

The statistics assume that items are independent, so a bursty stream raises more false alarms, and so
does asking for more reports. Chance adds to the distance too, when a small window is split among many
categories, and then a few stray newcomers can be enough for `:too_noisy`. A larger window or
`min_expected` lessens that. Rare categories that only trade places with each other don't count as
drift. If enough of them are new, the verdict is `:too_many_new`, and if they're most of the recent
items it's `:mostly_pooled`. But a change inside a smaller pool can still go unseen. So if the pool's share
is large, look at `disappearances`, use a larger window, or watch the categories that matter.

## What's proved

The proofs are checked with Text or Int as the category, and suppose that memory doesn't run out.

- **A report always comes back.** `compare` ends without a panic for any mixes, thresholds and watches,
  and the distance and each share and p-value in its report are from 0 to 1. `chance_distance` is finite
  and not negative. So a category that's missing from the reference can't give an infinite or undefined
  score.
- **Panics.** `summary`, `Watches.of` and a monitor's `new`, `set_watches` and `rotate` never panic. A
  monitor's `add` and `report` can panic only to say that the live blocks hold too many items. That this
  doesn't happen until single items take them past 2^56 is only tested.
- **Counts.** An item is counted once, in the newest block, and a rotation drops only the oldest block.
  The recent counts, and their total, add up exactly to those of the live blocks. `Mix.add`,
  `Mix.of_counts` and `Monitor.new` refuse just what the table of calls says, and a mix has the counts
  that it was given.
- **Batches.** Adding a batch always ends without a panic. Each block then holds as many items as if
  they'd been added one at a time, and of the old blocks that stay live, only the newest changes. Apart
  from the blocks that it pushes out, a batch adds exactly its own counts to the recent ones. If part of
  it is already forgotten, it adds no more than those. It's refused exactly when the live blocks would
  hold more than 2^56 items, and a refused or empty batch changes nothing. All this is proved of the
  monitor's blocks. That `monitor.add_batch` passes your batch on to them, and that each block gets a
  random sample of it, are only tested.
- **Pooling.** Unless a mix is empty, a category has a mover, with its own counts, exactly when it's
  common by your `min_expected` or its own p-value meets your `max_p_value`. One pool has all the other
  items, so none is lost.
- **Distance.** Each share and shift is the exact one for the mover's counts, and the distance is half
  the sum of the exact shifts. All are rounded down to 15 places.
- **Verdict.** Drift is declared exactly when both mixes have `min_items`, the distance and the p-value
  meet your thresholds, and the distance passes a check against chance. The second check is worked out
  in floats, from the report's own `chance_distance`. Any other verdict is the first in the table that
  applies.
- **New items.** `new_share` is the exact share of the recent items that the reference has no category
  for, rounded down to 15 places. If there are any, and it meets `min_distance`, the verdict is never
  `:not_large` or `:not_significant`.
- **Pooled items.** If the pool has more than half of the recent items, the verdict is never `:not_large`
  or `:not_significant`.
- **Significance.** The report's p-value is never above a mover's own, which allows for how many
  categories there are. The chi-square test is only given groups that both mixes would be expected to
  have 5 items of. The proof stops at what the two tests work out, so it doesn't say that a real change
  is noticed.
- **Who is named.** Movers are in order of their shift. Some are named exactly when there's drift, and
  they're the ones that the rule for `responsible` picks with your thresholds, biggest first. Their exact
  shifts add up to at least half of `distance` − `chance_distance`. A significant mover that shifted by
  `min_distance` is among them, and if any group moved, none that didn't is. How striking a mover is, and
  that the rule picks the categories that really changed, are only tested.
- **Newcomers and disappearances** are exactly the categories that only one mix has, each listed once
  with its count, most frequent first.
- **Watches.** `Watches.of` and `set_watches` refuse just the lists that the table of calls says, and
  keep the others as given. Each watch has an entry, in your order, with the exact counts of its
  categories, and their shares and shift rounded down to 15 places. Its p-value is the bound for those
  counts times twice the number of watches, and at most 1. The proof stops at what that bound works out.
- **Tripping.** A watch trips exactly when both mixes have `min_items`, its move is large and its p-value
  meets `max_p_value`. Any other status is the first in its table that applies. If one trips, the
  verdict is `:drift` or `:watch_tripped`, whatever was pooled, and `has_alarm` is true exactly when
  there's drift or a tripped watch. Only a tripped watch has responsible categories, and it has at least
  one. They're those that the rule picks, once each and biggest first.
- **Watches change nothing else.** With watches, a report is the same as without, but for their entries
  and for `:watch_tripped` in place of a verdict other than `:drift`.
- **Headlines.** Only the headline for `:drift` begins with "Drift", and each of the others begins as
  the table of verdicts says. That `summary` prints the right one is only tested.

**Only tested:**
- What the two significance tests work out, since the prover can't follow `exp` or `ln`. They're
  compared with mpmath, with Fisher's exact test, and with a plain version of the whole report under many
  thresholds.
- That the chi-square test is given every common group and just half of `max_p_value`, and that its
  answer reaches the report.
- That neither test comes out undefined, with counts up to 2^56. If one did, its p-value would be
  reported as 1, so it couldn't stop your pipeline or raise an alarm, but it could miss a drift.
- That `chance_distance` follows its formula, and that a change far below `min_distance` is seldom
  drift in a noisy stream.
- The rate of false alarms, on random streams and by exact sums. The chi-square test is an
  approximation: with hundreds of categories that are only just common, the rate comes close to a
  `max_p_value` of 0.001, and passes a stricter one. With one big category and 1,900 that are only just
  common, false alarms were 1.1 times what was allowed at 1e-4, 1.7 times at 1e-6 and 4 times at 1e-9. With
  20 items expected of each, all of those were kept to, so raise `min_expected` to 20.
- That an unchanged stream trips a watch no more often than `max_p_value` allows, on random streams with
  up to 200 watches, and by exact sums down to 1e-9. Watches don't use the chi-square test.
- That a batch is dealt out as its shuffled items would be, and that a change is caught as often in
  either. The draws are compared with their exact chances, and with single items. An unchanged stream of
  batches keeps to `max_p_value`, even if they're sorted, have a regular pattern or are larger than the
  window.
- That a batch in one block keeps its order, that the same calls give the same reports, and that a
  refused batch's error is `:too_many`.
- Which watch an error names.
- That a flood of a rare or new category is significant, that there's no drift if no group moved,
  the order of ties, and the text of the summary, with its rounding and quoting.
- Speed. test/large.stet runs 20 million items (20 to 45 ns each, by the machine), a report on 1.2
  million categories (under a second), and 100,000 watches on 2 million categories (under 3 seconds).
  It also runs batches of a trillion items (under a millisecond each), one of a million categories
  into 100,000 blocks (1 to 2 seconds), and a week of one-second batches with no block size (under a
  second).

**Checked on every call:** that each setting is in its range. One that isn't panics where it's made.
`Positive.of`, `Fraction.of`, `Level.of` and `Factor.of` check a number that comes from outside.
