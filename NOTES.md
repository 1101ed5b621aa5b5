# Notes

## Open questions about the spec
None.

## Rules that must always hold
1. My recent counts add up exactly to the items in the live blocks.
2. I'm told of drift exactly when both mixes have enough items, the difference is significant, and the
   distance meets my threshold and passes one of README.md's two checks against chance.
3. No score is ever infinite, undefined or negative, even for a category that my reference never saw.
   That includes `new_share` and `chance_distance`.
4. Pooling loses none of my items, and doesn't hide a rare or new category that floods the stream.
5. When I'm told of drift, I'm told who is responsible, and the biggest movers come first. A category
   isn't blamed, or let off, just for being big. The shifts of those named add up to at least half of
   (`distance` − `chance_distance`).
6. Every newcomer and every disappearance is listed, and nothing else is called one.
7. A stream that hasn't changed is called significant no more often than `max_p_value` allows, and
   trips a watch no more often than that either, however many watches I have. That holds for single
   items and for batches. README.md's limits give the exception, for a `max_p_value` below 0.001.
8. I'm never told "No drift" when there are newcomers and they hold at least `min_distance` of my
   recent items, or when more than half of my recent items are pooled.
9. A watch trips exactly when both mixes have enough items and its move is large and significant. I'm
   then never told "No drift" or "Can't tell", whatever was pooled. Watches never change whether
   there's drift, or the report's other numbers and lists.
10. A batch counts as its items would if I shuffled them and added them singly. Each block holds as many
    items, and what's left of a batch that's partly forgotten is a fair sample of it, whatever the order
    of its categories. So a batch hides no change that those items would show, except by chance.
11. While all the blocks that a batch went into are live, it adds exactly its own counts to my recent
    ones. A refused batch changes nothing.
12. The same calls always give the same reports.

## Other rules
- A threshold that's met exactly is met, for counts of any size. One with more than 15 decimal places
  is compared with the report's rounded number. So exactly a third doesn't meet a `min_distance` of
  `1.0 / 3.0`, as a distance or as a `new_share`, and the same goes for a watch's `min_shift`.
- Shifts are added up before rounding, both those of the movers that are named and the significant
  rises, or falls. The pool can be one of them. If no rise or fall is significant they add up to 0, so a
  `min_distance` of 0 never gives `:too_noisy`.
- How striking a mover is gets rounded up, by less than 4 / (n × m) for totals of n and m. That can
  decide who is named only in a near tie, or between tiny mixes.
- If either mix is empty, the distance, `chance_distance` and `new_share` are 0, the p-value is 1 and
  there are no movers.
- Among movers with equal shifts, a rise comes before a fall. Other ties, in any list, keep the order
  that the categories first appeared in, with the reference's first and the pool last.
- A batch that goes in several blocks needn't keep the order of its categories. For ties, a category
  first appears in the oldest live block that got some of it.
- A full block rotates when the next item arrives, so a warm window that's only rotated by count
  holds more than `(blocks - 1) * block_size` items, and at most `blocks * block_size`.
- `rotate` starts a new block even if the current one is empty.
- Adding a count of 0 doesn't make a category known.
- If both the reference and the span are too small for a monitor, the error is about the reference.
- A category that a watch lists twice has the place of its first mention.
- A watch's name can be any text, even an empty one, and names are compared exactly. A monitor that
  refuses a list of watches keeps the ones it had.
- A summary puts a category, or a watch's name, in quotes if it's empty, has a space at either end or a
  character that can't be seen, begins with a quote, or reads like the pool's label. Unseen characters
  are written as in `"DE\u{d}"`. A comma isn't a reason to quote, since tuples and records have them.
- A summary's usual places come from the report's shares, which are floats, so a half can go either way:
  0.15% is shown as 0.1%, and 0.25% as 0.3%. Its extra places come from the exact shares, with a half
  rounded up, so it tells two shares apart even if they agree in the 15 places that a report keeps.
