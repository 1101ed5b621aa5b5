# drift

A data pipeline can keep running happily while the mix of countries or error codes passing through it
changes. This Stet package notices that. It compares a stream's recent items with a reference from a
period that you trust. When the difference is both large and significant, it reports *drift* and names
the categories responsible.

## Getting started

Add the package to your project with `stet add PATH/TO/THIS/FOLDER local/drift`. Count your trusted
period in a `Mix`, give that to a `Monitor`, feed the monitor your items, and ask for a report now and
then. In this example, a deploy has started writing "DE" as "de".

```stet
import local/drift { Mix, Monitor, Span }

fn main() {
  var reference = Mix<Text>.new()
  reference.add("US", 6000)
  reference.add("DE", 3000)
  reference.add("FR", 1000)

  // The last 10 blocks of 100 items count as recent.
  var monitor = Monitor.new(reference, Span { blocks: 10, block_size: 100 })
  for _ in 0..100 {
    for country in "US US US US US US de de de FR".words() { monitor.add(country) }
  }

  report = monitor.report()
  if report.has_drifted() { Console.print(report.summary()) }
}
```
```text
Drift: distance 30.0%, p < 0.0001
  items: 1,000 recent, 10,000 in the reference
  responsible: de, DE
  movers: de 0.0% -> 30.0%, DE 30.0% -> 0.0%, US 60.0% -> 60.0%, FR 10.0% -> 10.0%
  new: de (300)
  gone: DE (3,000)
```

To try it from this folder, run `stet run demo/renamed_country.stet`. The other examples are in demo/ too.

The *distance* is the share of the items that would have to change category to match the reference. By
default, drift takes 200 items in each mix, a distance of 10% and a p-value of 0.01 or less. A headline
can also say "No drift", "Alert" or "Can't tell", and "Can't tell" doesn't mean that all is well.

The monitor counts items in *blocks*, and forgets the oldest block as it starts a new one. Categories that
are too rare to test by themselves are *pooled* and tested together. A category can be any type that can be
a Map's key, such as text, a number, a tuple, or your own record or variant.

### Watching particular categories

Server errors that go from 0.1% to 8% are too small a share to be drift, and rare codes are pooled. A
*watch* gives the categories that you choose thresholds of their own.

```stet
import local/drift { Mix, Monitor, Watch, Watches }

fn main() {
  var reference = Mix<Int>.new()
  reference.add(200, 97_000)
  reference.add(404, 2900)
  reference.add(500, 100)

  var monitor = Monitor.new(reference)
  monitor.set_watches(Watches.of([
    Watch { name: "server errors", categories: [500, 502, 503], direction: :rise, min_shift: 0.01 },
    Watch { name: "missing", categories: [404], min_factor: 2 },
  ]))

  for (code, count) in [(200, 8930), (404, 270), (500, 20), (503, 780)] {
    for _ in 0..count { monitor.add(code) }
  }

  report = monitor.report()
  if report.has_alarm() { Console.print(report.summary()) }
}
```
```text
Alert (a watch has tripped): distance 7.9%, p < 0.0001
  items: 10,000 recent, 100,000 in the reference
  tripped: server errors 0.100% -> 8.000% (503)
  movers: 503 0.0% -> 7.8%, 200 97.0% -> 89.3%, 404 2.9% -> 2.7%, 500 0.1% -> 0.2%
  new: 503 (780)
```

### Adding items that are already counted

You can give a monitor a whole *batch* of items as a mix, and use batches and single items in any order.

```stet
import local/drift { Mix, Monitor }

fn main() {
  reference = Mix.of_counts(Map.of_pairs([(200, 291_000), (404, 8800), (500, 200)]))
  var monitor = Monitor.new(reference)

  // This is more than the 10,000 items that count as recent by default.
  monitor.add_batch(Mix.of_counts(Map.of_pairs([(200, 24_250), (404, 725), (500, 25)])))
  for code, count in monitor.recent().counts { Console.print("{code}: {count}") }
}
```
```text
200: 9685
404: 305
500: 10
```

A batch fills blocks as if you'd shuffled its items and added them singly. If part of it is forgotten, as
here, what's left is a random sample. The seed is fixed, so the same calls always give the same reports.

## What's proved and what's tested

`stet prove` checks the following for every input, with Text or Int as the category. It supposes that
memory doesn't run out.

- **A report always comes back.** Comparing two mixes ends without a panic, and no score is infinite or
  undefined, even for a category that the reference lacks. Making a monitor, setting its watches,
  rotating it and writing a summary never panic either. A monitor's `add` and `report` can panic only to
  say that it holds too many items.
- **No item is lost or counted twice.** The recent counts add up exactly to those of the live blocks, a
  rotation drops only the oldest block, and pooling keeps every item.
- **A batch leaves each block as full as single items would.** It adds exactly its own counts while all of
  it is live, and never more. It's refused only past 2^56 items, and then changes nothing. This is proved
  of the monitor's blocks, and it's only tested that `monitor.add_batch` hands your batch on to them.
- **The report follows the exact rules below.** That covers what's pooled, the shares, the distance,
  `new_share`, the verdict, the order of the movers, and the lists of newcomers and disappearances. So
  drift is declared only when all of your thresholds are met, and you never get "No drift" for a stream
  that's largely new or mostly pooled. The proof takes the two significance tests and `chance_distance`
  as the code works them out, so it doesn't say that a real change is noticed.
- **A drift always names someone.** Those who are named are the ones that the rule picks, given how
  striking each is, and their shifts add up to at least half of the distance that chance leaves
  unexplained.
- **A watch trips exactly when its rule says so,** given its significance test, and then the report always
  has an alarm. Its entry has the right counts, shares and responsible categories. Watches change nothing
  else in a report, apart from a verdict that gives way to theirs.
- **Counts, monitors and watches are refused just when the table of calls says,** and a mix or a list of
  watches that's accepted holds what you gave it.

The rest is only tested.

- **The statistics.** The prover can't follow `exp` or `ln`, so the two significance tests are compared
  with mpmath and with Fisher's exact test. Whole reports are compared with a slow, plain version, which
  checks `chance_distance`, how striking a mover is, and how the tests make up the p-value. Other tests
  look for an undefined p-value, with counts up to 2^56. One would be reported as 1, and could miss a drift.
- **How often it's right.** Random streams and exact sums measure the false alarms, for drift, watches and
  batches. They also check that floods are caught, and that the categories that really changed are named.
- **Dealing out a batch.** What's kept of one is compared with what's kept of its shuffled items. Tests
  also check that a batch in one block keeps its order, and that the same calls give the same reports.
- **The details.** These are the text of a summary, the order of ties, which error a refusal gives, that
  there's no drift if no group moved, and that a monitor doesn't panic before it passes 2^56 items. Each
  verdict's headline is proved to begin with the right words, but it's only tested that a summary prints
  the right one.
- **Speed.** In test/large.stet an item takes 20 to 45 ns, a batch of a trillion items takes under a
  millisecond, and a report on 1.2 million categories takes under a second. A report with 100,000 watches,
  or a batch of a million categories, takes up to 3 seconds.

The range of each setting is checked on every call, and one that's outside it panics where it's made.
`Positive.of`, `Fraction.of`, `Level.of` and `Factor.of` check a number that comes from outside.

## Limits

**It can raise false alarms.**
- The statistics assume that items are independent, so a bursty stream raises more. So does asking for
  more reports, since `max_p_value` is for each one.
- Drift and the watches each get `max_p_value`, so together they can raise twice as many.
- The chi-square test is approximate, which shows with a `max_p_value` below 0.001. With one big category
  and 1,900 that were only just common, false alarms were 1.1 times what was allowed at 1e-4, 1.7 times at
  1e-6 and 4 times at 1e-9. With 20 items expected of each, all of those were kept to, so raise
  `min_expected` to 20 for so strict a level. Watches don't use that test.

**It can miss a change, or be unable to tell.**
- Rare categories that trade places inside the pool aren't drift. New items in the pool needn't add to the
  distance either, since they may only replace others there. You get "Can't tell" if enough items are new
  or most are pooled, but a change in a smaller pool can go unseen. If the pool is large, look at
  `disappearances`, use a larger window, or watch the categories that matter.
- Chance adds to the distance when a small window is split among many categories, and the allowance for
  that is an estimate. Near the threshold, a real change may be `:too_noisy` and a smaller one may be
  drift. A larger window or `min_expected` helps.
- A healthy stream with a long tail gets `:mostly_pooled` if the tail is most of its items. It gets
  `:too_many_new` if the reference is too small to have seen most of that tail, so use a larger one.
- A watch sees only the live part of a batch, as the rest of the report does. So a rare error can be lost
  with the part that's forgotten. To keep every item of your last few batches, make `block_size` `none`
  and call `rotate` before each.
- A monitor accepts some watches that can never trip. One may be for a fall of 0.05 in a share of 3%, for
  a doubling of a share of 97%, or for a fall in a share that's too small to be significant in your window.
- The watches share their `max_p_value`, so each one that you add makes the others a little harder to trip.

**The names it gives are a guide.**
- `responsible` can leave out the milder side of a change, such as the old name of a renamed category, if
  that shifted by less than `min_distance`. Look at `movers` too.
- In a small window, a stray newcomer or a big category that moved a little can be named beside the real
  cause. A rare category can also be listed as new or gone by chance, so look at its count.
- Shares can't tell a fall from being diluted, so a category that a flood dilutes by `min_distance` is
  named along with the flood.
- A summary quotes a category that has a character you can't see, as in `"DE\u{2800}"`. But letters that
  only look alike, such as a Latin and a Cyrillic "E", stay as they are.

**Some sizes and types don't work.**
- A mix holds at most 2^56 items, and so do a monitor's live blocks. A batch that would pass that is
  refused. Passing it with single items panics, in that `add` or in a later `recent` or `report`.
- A batch's time and memory go by its categories and the live blocks that it fills. So with a vast
  `blocks`, a huge batch can use up the memory. A billion items in three categories take about 250 MB, in
  blocks of 1,000 that are all kept.
- `summary` needs a category that can be shown as text, so not an optional such as `Text?`. The rest of
  the report works for those.
- A float can't be a category, so put floats in buckets first.

## The exact rules

### Calls

| Call | What it does |
|-|-|
| `Mix.new()`, `Mix.of(items)`, `Mix.of_counts(map)` | Makes a mix. To keep a reference, save its `counts` and later pass them to `of_counts`, which fails as `add` does. |
| `mix.add(category, count = 1)` | Counts items. It fails for a negative count, or a total above 2^56. |
| `mix.count_of(category)`, `mix.counts`, `mix.total` | Reads a mix. |
| `Monitor.new(reference, span, thresholds)` | Starts a monitor. The last two have defaults. It fails if the reference or the span is too small ever to meet `min_items`. |
| `Watches.of(list)` | Accepts a list of watches. It fails if one has no categories, or two have the same name. The error names the first that's at fault. |
| `monitor.set_watches(watches)` | Replaces the watches, of which a monitor starts with none. It fails in the same way if one is for a fall and the reference has none of its categories. |
| `monitor.add(category)` | Counts an item, in constant time (amortized). If the newest block is full, it rotates first. |
| `monitor.add_batch(mix)` | Counts a batch. One that goes in a single block keeps its order, and an empty one changes nothing. It fails with `:too_many` if the blocks that stay live would hold more than 2^56 items. |
| `monitor.rotate()` | Starts a new block now, and forgets the oldest if there would be too many. |
| `monitor.recent()` | Returns the mix of the live blocks. |
| `monitor.report()` | Compares that with the reference. It visits every category, so don't call it for each item. |
| `compare(reference, recent, thresholds, watches)` | Makes a report without a monitor. The last two have defaults. It never fails. |
| `report.has_drifted()`, `report.has_alarm()` | Says whether there's drift, and whether there's drift or a tripped watch. |
| `report.summary(max_listed = 5)` | Writes the report for a person, with each list cut to that many entries. |

### Settings

| Setting | Default | Meaning |
|-|-|-|
| `Span.blocks` | 10 | How many blocks are live, including the one being filled. |
| `Span.block_size` | 1000 | How many items fill a block. With `none`, everything goes in the newest block, so you can go by time if you call `rotate` on a timer. |
| `Thresholds.min_items` | 200 | How many items each mix needs. |
| `Thresholds.min_distance` | 0.1 | The distance that drift needs. An error code that grows from 0% to 5% is a distance of 0.05. |
| `Thresholds.max_p_value` | 0.01 | How often one report may take chance for a change. |
| `Thresholds.min_expected` | 5 | A category is *common* if the smaller mix would be expected to have this many of it. Any other is pooled, unless its own change is significant. |
| `Watch.name` | | What the report calls the watch. |
| `Watch.categories` | | The categories whose share is judged together. They needn't be in the reference, one that's listed twice counts once, and watches may overlap. |
| `Watch.direction` | `:either` | `:rise`, `:fall` or `:either`. |
| `Watch.min_shift` | 0 | How far the share must move, from 0 to 1. |
| `Watch.min_factor` | 1 | How many times the smaller share the larger must be. It's a whole number up to 1,000, and a move from or to 0 meets any. |

### Verdicts

A report's `verdict` is the first of these that applies.

| Verdict | Headline | When |
|-|-|-|
| `:too_few_items` | Can't tell | A mix has fewer than `min_items`. |
| `:drift` | Drift | The distance and the p-value meet your thresholds, and the distance passes a check against chance. |
| `:watch_tripped` | Alert | A watch has tripped. The headline's distance and p-value are still the report's own. |
| `:too_sparse` | Can't tell | Every category was pooled. |
| `:too_many_new` | Can't tell | There's a newcomer, and `new_share` meets `min_distance`. |
| `:too_noisy` | Can't tell | The distance and the p-value meet your thresholds, but the distance passes neither check. |
| `:mostly_pooled` | Can't tell | The pool has more than half of the recent items. |
| `:not_large` | No drift | The distance is below `min_distance`. |
| `:not_significant` | No drift | The p-value is above `max_p_value`. |

A distance passes a *check against chance* in either of two ways. Among the movers that are significant by
themselves, the rises, or the falls, may add up to at least `min_distance`. Or distance² may be at least
min_distance² + chance_distance², worked out in floats.

### The rest of a report

Shares, shifts and the distance are exact, and then rounded down to 15 decimal places.

- `movers` has every group, which is a `:category(c)` or the `:pooled` ones. The group with the biggest
  *shift*, or change in share, comes first.
- `distance` is the total variation distance, which is half the sum of the movers' shifts.
- `chance_distance` is about what the distance would be by chance alone. It's half the sum, over the
  movers, of √(2/π × s × (1 − s) × (1/n + 1/m)), where n and m are the two totals and s is the mover's
  share of both mixes together.
- `p_value` is the least of two kinds of test, which each get half of `max_p_value`. A chi-square test
  sees a change that's spread over the common groups, and leaves out any with fewer than 5 items expected.
  A test of each group by itself sees a flood of a rare or new one. That's a bound on Fisher's exact test,
  with Bonferroni's correction.
- `newcomers` and `disappearances` list every category that only one mix has, most frequent first.
  `new_share` is the share of the recent items that are in newcomers, pooled or not.
- `responsible` is empty without drift. With it, the most *striking* movers are taken until their shifts
  add up to half of `distance` − `chance_distance`, and at least one is taken. Every mover that's at least
  half as striking as the last of those is named, and so is one that's significant by itself and shifted
  by `min_distance`. The biggest shift comes first, and a group that didn't move is never named. How
  striking a mover is goes by shift² / (s × (1 − s)), where s is the mean of its two shares, so a big
  category's ordinary noise doesn't outweigh the small ones.

A summary rounds the headline's distance down and its p-value up, so that neither seems to meet a
threshold that it missed. Those are the report's own numbers, even in an alert. Each tripped watch gets a
line, with or without drift, and `max_listed` only cuts its categories short. Shares are rounded to the
nearest, and two that differ but would read the same get the fewest extra places that tell them apart.

### A watch's entry

A report's `watches` has an entry for each watch, in your order, with its `name`. Its `counts` add up its
categories, pooled or not, and give its `reference_share`, `recent_share` and `shift`. Its `p_value` is the
bound on Fisher's exact test, times twice the number of watches, and at most 1. If either mix is empty, the
shares and the shift are 0 and the p-value is 1.

A move is *large* if the exact share moved in the watch's direction, the shift meets `min_shift`, and the
exact shares meet `min_factor`. The entry's `status` is the first of these that applies.

| Status | When |
|-|-|
| `:too_few_items` | A mix has fewer than `min_items`. |
| `:not_large` | The move isn't large. |
| `:not_significant` | The p-value is above `max_p_value`. |
| `:tripped` | Otherwise. `entry.has_tripped()` asks for this one. |

Only a tripped watch has `responsible` categories. Of those that moved the same way as its total, they're
the ones that shifted at least half as far as the biggest, compared exactly. The biggest comes first, and
ties keep the watch's order.
