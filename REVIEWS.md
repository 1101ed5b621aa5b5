# Reviews

## 2027-01-07, at 726a83c

I called the package from a separate project, with default settings unless they're given below.

**Tried, and found right:** README.md's three examples, and a release of one. 20,000 random runs of
batches, single items and rotations against a plain model: every batch kept the right number of items,
and each category was within 2 of its share. Counts of 2^56, a trillion items into a million blocks, and
a million categories with patterned keys. Records, tuples and variants as categories, and odd text in a
summary (but see bug 3). I also fed the same changed streams as single items and as batches (bug 1), and
checked who is named for a known change (bug 2).

### Bugs

**1. A batch that's larger than the window gets "No drift" for a change that single items always catch.**
- Input: the reference has 1,000 each of 1,000 stores. One batch has 1,300 each of 500 of them, and 700
  each of the other 500.
- Right answer: drift. 15% of a million items have moved, and `compare` on the two mixes says "Drift:
  distance 15.0%, p < 0.0001". The same items, shuffled and added one at a time, were drift in 100 runs
  of 100. NOTES.md's rule 17 says that what's left of a batch is a fair sample of it.
- What it did: `No drift (not significant): distance 15.0%, p = 1.0000`. Giving it the batch 100 more
  times got that verdict every time, so the change is never reported.
- It doesn't need even counts. These are 100 random streams each, with equally common categories in a
  reference of about a million, half of which rise while the others fall:

  | Categories | True distance | Items | Window | As single items | As one batch |
  |-|-|-|-|-|-|
  | 1,000 | 15% | 10,000 | 10 × 1,000 | 100 drift | 100 drift |
  | 1,000 | 15% | 25,000 | 10 × 1,000 | 100 drift | 1 drift, 99 "Can't tell" |
  | 1,000 | 15% | 100,000 | 10 × 1,000 | 100 drift | 100 "No drift" |
  | 1,800 | 20% | 200,000 | 10 × 1,000 | 100 drift | 100 "No drift" |
  | 150 | 20% | 25,000 | 10 × 100 | 100 drift | 100 "No drift" |

  The same streams were caught as batches once the distance was 18% for 1,000 categories, or 22% for
  1,800.

**2. One stray item can take all the blame for a drift.**
- Input: the reference has 250,000 each of four categories. The recent mix has 62, 62, 38 and 38 of
  them, and 1 of a newcomer.
- Right answer: if this is drift, the four that each moved by about 6% are named. The newcomer is 0.5%
  of the items, so it can't account for a distance of 12.1%, and README.md says that the striking movers
  are then named. With 63, 63, 37 and 37, those four are named, and the newcomer isn't.
- What it did: `Drift: distance 12.1%, p = 0.0049`, with only the newcomer in `responsible`.
- With a true distance of 12% among 10 categories, and 2 stray items in 200, 543 of 1,135 reports of
  drift named only the stray. It's rarer with more items: 75 of 1,093 with 20 categories and 400 items,
  and 1 of 996 with 100 categories and 1,000 items.
- movers.tests expects this in a similar case ("noise in the other categories doesn't share the blame
  with a significant one"), so the owner may prefer to change the rule in README.md.

**3. A summary doesn't quote a blank Braille character (minor).**
- Input: the reference has 1,000 of "DE", and the recent mix has 1,000 of "DE" followed by U+2800.
- Right answer: `responsible: "DE\u{2800}", DE`. NOTES.md has a category quoted if it has a character
  that can't be seen, as U+00A0 and U+200B are.
- What it did: it wrote the character as it is, so the line reads as `responsible: DE , DE`.

### Known gaps, for the owner to decide

README.md or NOTES.md names each of these. I tried them, and they could hurt a user.

- **Should it say "Can't tell" when most of the items are pooled?** The reference has 100,000 of one
  category and 100 each of 9,000 others. The recent mix has 1,000 of the first, and 10 each of just 900
  of the others, so 81% of the items have moved. It says `No drift (not large): distance 0.0%`.
- **Should a watch see the whole of a batch that's larger than the window?** A reference of a billion
  has no errors, and a watch is for a rise in them. A batch of 100 million has 2,000. They're all rounded
  away, so there's no alarm and no newcomer, though `compare` on the same mixes trips the watch.
- **Should batches be this slow with no block size?** Replaying a week of one-second batches of three
  categories, with a `rotate` before each, into 86,400 blocks takes 167 s. With a `block_size` of a
  billion, which no block reaches, it takes 0.12 s. README.md recommends the slow setting.
- **Should a batch be refused if it would make a vast number of blocks?** With `blocks` at
  `Int.max_value()`, so that nothing is forgotten, a batch of a billion items in three categories takes
  244 MB. At that rate a trillion would need 244 GB, which I didn't run.
- **Should a single item be refused at 2^56?** After a batch of 2^56 and a rotation, with no block size,
  `add` succeeds and the next `report` panics. This is NOTES.md's open question.
- **Should there be an allowance for bursts?** An unchanged stream of 10 equally common categories, in
  runs of 100 items, was drift in 146 reports of 200. In runs of 10, it never was.
