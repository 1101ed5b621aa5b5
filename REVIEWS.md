# Reviews

## 2027-01-07, at 726a83c

I called the package from a separate project, with default settings unless they're given below.

**Tried, and found right:** README.md's three examples, and a release of one. 20,000 random runs of
batches, single items and rotations against a plain model: every batch kept the right number of items,
and each category was within 2 of its share. Counts of 2^56, a trillion items into a million blocks, and
a million categories with patterned keys. Records, tuples and variants as categories, and odd text in a
summary (but see bug 3). I also fed the same changed streams as single items and as batches (bug 1), and
checked who is named for a known change (bug 2).

### Bugs

**1. A batch that's larger than the window gets "No drift" for a change that single items always catch.**
- Input: the reference has 1,000 each of 1,000 stores. One batch has 1,300 each of 500 of them, and 700
  each of the other 500.
- Right answer: drift. 15% of a million items have moved, and `compare` on the two mixes says "Drift:
  distance 15.0%, p < 0.0001". The same items, shuffled and added one at a time, were drift in 100 runs
  of 100. NOTES.md's rule 17 says that what's left of a batch is a fair sample of it.
- What it did: `No drift (not significant): distance 15.0%, p = 1.0000`. Giving it the batch 100 more
  times got that verdict every time, so the change is never reported.
- It doesn't need even counts. These are 100 random streams each, with equally common categories in a
  reference of about a million, half of which rise while the others fall:

  | Categories | True distance | Items | Window | As single items | As one batch |
  |-|-|-|-|-|-|
  | 1,000 | 15% | 10,000 | 10 × 1,000 | 100 drift | 100 drift |
  | 1,000 | 15% | 25,000 | 10 × 1,000 | 100 drift | 1 drift, 99 "Can't tell" |
  | 1,000 | 15% | 100,000 | 10 × 1,000 | 100 drift | 100 "No drift" |
  | 1,800 | 20% | 200,000 | 10 × 1,000 | 100 drift | 100 "No drift" |
  | 150 | 20% | 25,000 | 10 × 100 | 100 drift | 100 "No drift" |

  The same streams were caught as batches once the distance was 18% for 1,000 categories, or 22% for
  1,800.

**2. One stray item can take all the blame for a drift.**
- Input: the reference has 250,000 each of four categories. The recent mix has 62, 62, 38 and 38 of
  them, and 1 of a newcomer.
- Right answer: if this is drift, the four that each moved by about 6% are named. The newcomer is 0.5%
  of the items, so it can't account for a distance of 12.1%, and README.md says that the striking movers
  are then named. With 63, 63, 37 and 37, those four are named, and the newcomer isn't.
- What it did: `Drift: distance 12.1%, p = 0.0049`, with only the newcomer in `responsible`.
- With a true distance of 12% among 10 categories, and 2 stray items in 200, 543 of 1,135 reports of
  drift named only the stray. It's rarer with more items: 75 of 1,093 with 20 categories and 400 items,
  and 1 of 996 with 100 categories and 1,000 items.
- movers.tests expects this in a similar case ("noise in the other categories doesn't share the blame
  with a significant one"), so the owner may prefer to change the rule in README.md.

**3. A summary doesn't quote a blank Braille character (minor).**
- Input: the reference has 1,000 of "DE", and the recent mix has 1,000 of "DE" followed by U+2800.
- Right answer: `responsible: "DE\u{2800}", DE`. NOTES.md has a category quoted if it has a character
  that can't be seen, as U+00A0 and U+200B are.
- What it did: it wrote the character as it is, so the line reads as `responsible: DE , DE`.

### Known gaps, for the owner to decide

README.md or NOTES.md names each of these. I tried them, and they could hurt a user.

- **Should it say "Can't tell" when most of the items are pooled?** The reference has 100,000 of one
  category and 100 each of 9,000 others. The recent mix has 1,000 of the first, and 10 each of just 900
  of the others, so 81% of the items have moved. It says `No drift (not large): distance 0.0%`.
- **Should a watch see the whole of a batch that's larger than the window?** A reference of a billion
  has no errors, and a watch is for a rise in them. A batch of 100 million has 2,000. They're all rounded
  away, so there's no alarm and no newcomer, though `compare` on the same mixes trips the watch.
- **Should batches be this slow with no block size?** Replaying a week of one-second batches of three
  categories, with a `rotate` before each, into 86,400 blocks takes 167 s. With a `block_size` of a
  billion, which no block reaches, it takes 0.12 s. README.md recommends the slow setting.
- **Should a batch be refused if it would make a vast number of blocks?** With `blocks` at
  `Int.max_value()`, so that nothing is forgotten, a batch of a billion items in three categories takes
  244 MB. At that rate a trillion would need 244 GB, which I didn't run.
- **Should a single item be refused at 2^56?** After a batch of 2^56 and a rotation, with no block size,
  `add` succeeds and the next `report` panics. This is NOTES.md's open question.
- **Should there be an allowance for bursts?** An unchanged stream of 10 equally common categories, in
  runs of 100 items, was drift in 146 reports of 200. In runs of 10, it never was.

## 2027-01-07, second review, at 3dd446a

The first review looked mostly at batches, so I looked at who is named in large samples, watches,
p-values and types of category. Settings are the defaults unless they're given. Bug numbers carry on.

**Tried, and found right:** 19,501 random comparisons under varied thresholds, against a separate
version in Python. `p_value` and `chance_distance` matched, and no group that didn't move was named. No
watch's p-value was below what Fisher's exact test gives, nor any mover's in the quarter that I checked.
Optionals, lists, bytes, i128s, Durations and a variant with a case named `pooled` as categories. Giving
a monitor its own `recent()` until it was refused, and copying a monitor. The order of a million tied
movers (0.5 s), and 2 million distinct 4 KB categories (3 s). Terminal escapes and direction marks in a
summary.

**Two small things:** `summary` doesn't compile for an optional category such as `Text?`, though the
rest works. And `add` takes about 5% longer than before batches, where the ticket says "no slower": 8.7
ns against 8.3, with 4% more instructions.

### Bugs

**4. A category that barely moved can take all the blame from many that really changed, and more items
make it worse.**
- Input: the reference has 5,000 each of 200 stores. Half of them close. The recent mix has 98 each of
  the other 100, and 200 of a newcomer, "test".
- Right answer: the stores are named. Each is significant by itself, and "test" is 2% of the items, so it
  can't account for a distance of 50%. SPEC.md has the report name the categories responsible, and
  README.md has a rule for a change that's "spread too thinly for them to account for it". With 99 each
  and 100 of "test", the 100 closed stores are named.
- What it did: `Drift: distance 50.0%, p < 0.0001` and `responsible: test`, with nobody else.
- A big category does the same, though NOTES.md's rule 5 says that none is blamed just for being big.
  Take the mixes in movers.tests' "a big category's noise doesn't take the blame for a change in the
  small ones", and multiply every count by 100. No share changes, but it now names only the big one, for
  50.0% -> 49.4% in a distance of 15.3%. It names none of the 500 that each rose or fell by 60% of their
  own share.
- These are 100 random streams each, of single items. "web" is half of a reference of a million, and
  equal stores share the rest. Half of the stores close, for a distance of about 25%. Every report was
  drift:

  | Stores | "web" becomes | Window | Named only "web" |
  |-|-|-|-|
  | 100 | 54% | 10,000 | 94 |
  | 500 | 53% | 10,000 | 14 |
  | 500 | 53% | 100,000 | 100 |
  | 500 | 51% | 100,000 | 11 |
  | 500 | 51% | 1,000,000 | 100 |
  | 500 | 50% | any of these | 0 |

- It can also happen when no mover is significant. The reference has 500,000 of "web" and 1,000 each of
  500 stores. The recent mix has 5,250 of "web", 15 each of 250 stores and 4 each of the rest. Only "web"
  is named, for 2.5% in a distance of 15.0%. That one follows README.md's rule to the letter.
- Unlike bug 2, this needs no small window or stray item, and README.md doesn't warn of it.

### Known gaps, for the owner to decide

Each of these follows README.md and NOTES.md. I tried them, and they could hurt a user.

- **Should a flood of several newcomers be blamed on the category that it dilutes?** The reference is 60%
  "US", 25% "DE" and 15% "FR", of a million. The recent mix has 7,000 items in just those proportions,
  and 750 each of four new bots. It says `responsible: US`, and the bots are only listed as movers and
  newcomers. movers.tests wants the opposite when there's one newcomer.
- **Should a monitor refuse other watches that can never trip?** A category has 500 of a reference of a
  million, and a watch is for its fall. `set_watches` accepts it, but the category can vanish for good and
  the verdict stays "No drift", since the window can't give a p-value below 0.0138. With 600 it trips. It
  also accepts a fall with a `min_shift` of 0.05 in a share of 3%, and a rise with a `min_factor` of 2 in
  a share of 97%.
- **Should four stray items turn "Can't tell" into "No drift"?** The reference has 100 each of 10,000
  categories, and the recent mix has 4 each of just 2,499 of them, so 75% of the items have moved. With 3
  of a newcomer it says "Can't tell (every category is too rare)". With 4 it says `No drift (not large):
  distance 0.0%`.
- **Should new items in the pool add to the distance?** "US" goes from 45% to 54% and "DE" from 46% to
  37%. The other 9% was 900 rare categories, and all are replaced by new ones. So 18% of the items have
  certainly moved, but it says `No drift (not large): distance 9.0%`.
- **Should a summary show differences that it now hides?** A watch on errors that go from none in a
  billion to 40 in 10 million prints `tripped: errors 0.000% -> 0.000%`. If "é" changes to "e" and
  U+0301, it prints `responsible: é, é`.
