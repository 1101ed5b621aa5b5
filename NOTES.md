# Notes

## Open questions about the spec
None.

## Rules that must always hold
1. My recent counts add up exactly to the items in the live blocks.
2. I'm told of drift exactly when both mixes have enough items, the difference is significant, and the
   distance meets my threshold and passes one of README.md's two checks against chance.
3. A category that my reference never saw doesn't give me an infinite or undefined score.
4. Pooling loses none of my items, and doesn't hide a rare or new category that floods the stream.
5. When I'm told of drift, I'm told who is responsible, and the biggest movers come first. A category
   isn't blamed, or let off, just for being big. The shifts of those named add up to at least half of
   (`distance` − `chance_distance`).
6. Every newcomer and every disappearance is listed, and nothing else is called one.
7. A stream that hasn't changed is called significant no more often than I allowed. The test is
   approximate, so that has a limit for a `max_p_value` below 0.001. Measured with one big category and
   1,900 that are only just common, false alarms were 1.1 times what I allowed at 1e-4, 1.7 times at
   1e-6 and 4 times at 1e-9. With 20 items expected of each, all of those were kept to. This is about
   the report's own p-value, and my watches get as much again (rule 12).
8. I'm never told "No drift" when there are newcomers and they hold at least `min_distance` of my
   recent items.
9. `new_share` and `chance_distance` are never infinite, undefined or negative.
10. A watch trips exactly when both mixes have enough items and its move is large and significant. I'm
    then never told "No drift" or "Can't tell", whatever was pooled.
11. Watches never change whether there's drift, or the report's other numbers and lists.
12. However many watches I have, an unchanged stream trips one no more often than `max_p_value` allows.
13. After a batch, each block holds as many items as if I'd added them one at a time.
14. While all the blocks that a batch went into are live, it adds exactly its own counts to my recent ones.
15. A refused batch changes nothing.
16. The same calls always give the same reports.
17. What's left of a batch that's partly forgotten is a fair sample of it, whatever the order of its
    categories, so rules 7 and 12 hold for batches too.
18. Giving my items as a batch doesn't hide a change that I'd be told of if I shuffled them and added them
    singly, except by chance.
19. I'm never told "No drift" when more than half of my recent items are pooled.

## Other rules
- A threshold that's met exactly is met. Distances, shares and shifts are rounded down to 15 decimal
  places, so that this holds for counts of any size.
- A threshold with more places than that is compared with the rounded number, so exactly a third
  doesn't meet a `min_distance` of `1.0 / 3.0`, as a distance or as the `new_share` of rule 8. The same
  goes for a watch's `min_shift`.
- Shifts are added up before rounding, both those of the movers that are named and the significant
  rises, or falls. The pool can be one of them. If no rise or fall is significant they add up to 0, so a
  `min_distance` of 0 never gives `:too_noisy`.
- How striking a mover is gets rounded up, by less than 4 / (n × m) for totals of n and m. That can
  decide who is named only in a near tie, or between tiny mixes.
- If either mix is empty, the distance, `chance_distance` and `new_share` are 0, the p-value is 1 and
  there are no movers.
- A change that's neither large nor significant is `:not_large`, and not `:not_significant`.
- Among movers with equal shifts, a rise comes before a fall. Other ties, in any list, keep the order
  that the categories first appeared in, with the reference's first and the pool last.
- A full block rotates when the next item arrives, so a warm window that's only rotated by count
  holds more than `(blocks - 1) * block_size` items, and at most `blocks * block_size`.
- `rotate` starts a new block even if the current one is empty.
- A summary puts a category in quotes if it's empty, has a space at either end or a character that
  can't be seen, begins with a quote, or reads like the pool's label. Unseen characters are written as
  in `"DE\u{d}"`. A comma isn't a reason to quote, since tuples and records have them.
- A summary's extra places come from the exact shares, with a half rounded up. So it tells two shares
  apart even if they agree in the 15 places that a report keeps.
- Adding a count of 0 doesn't make a category known.
- A setting outside its range is the caller's mistake, and panics. `Positive.of`, `Fraction.of`,
  `Level.of` and `Factor.of` check a number that comes from outside.
- A category that a watch lists twice has the place of its first mention.
- A watch's name can be any text, even an empty one, and names are compared exactly. If several watches
  could be refused, the error names the first. A monitor that refuses a list keeps the watches it had.
- A summary's `max_listed` cuts a watch's responsible categories short, but never leaves out a tripped
  watch.
- A batch that goes in several blocks needn't keep the order of its categories. For ties, a category
  first appears in the oldest live block that got some of it.
