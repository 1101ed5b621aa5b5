// Splits a mix into parts that each look like the whole.
//
// A monitor can forget one part of a batch and keep another. If the parts were cut in the order of
// the categories, what's kept would look like drift.

import random { Rng }
import ./mix { Mix }
import ./numbers { Positive }

// Cuts a mix into blocks of `size` items, of which the last may have fewer. It keeps halving, since
// taking off one block at a time would visit every category for each block.
internal fn into_blocks<C: Key + Copy + Owned>(
  take mix: Mix<C>,
  size: Positive,
  edit rng: Rng,
) -> List<Mix<C>> {
  var blocks = List<Mix<C>>(), pending = List<Mix<C>>()
  if mix.total > 0 { pending.push(mix) }
  while pending.pop() is some(part) {
    if part.total <= size {
      blocks.push(part)
    } else {
      (first, rest) = split(part, part.total.ceil_div(size) / 2 * size, edit rng)
      pending.push(rest)
      pending.push(first)
    }
  }

  blocks
}

// Returns `wanted` of the items, and the rest. Both keep the order of the categories.
internal fn split<C: Key + Copy + Owned>(
  mix: Mix<C>,
  wanted: Size,
  edit rng: Rng,
) -> (Mix<C>, Mix<C>) {
  require wanted <= mix.total

  shares = apportion(mix.counts.values(), mix.total, wanted, edit rng)
  var first = Mix<C>.new(), rest = Mix<C>.new(), at = 0
  for category, count in mix.counts {
    share = shares[at]
    if share > 0 { first.increase(category, share) }
    if share < count { rest.increase(category, count - share) }
    at += 1
  }

  (first, rest)
}

// Scales counts that add up to `total` so that they add up to `wanted`. Each is rounded up or down,
// and its fraction is its chance of going up. A fixed rule for that, such as the largest remainder,
// would round all the rare categories the same way, or all that are in step with some pattern.
//
// This is the pivotal method (Deville and Tillé, 1998). One count at a time is undecided, and holds
// the fractions that haven't yet made a whole item. Those are in units of 1 / total.
fn apportion(counts: [Int], total: Size, wanted: Size, edit rng: Rng) -> List<Int> {
  var shares = List<Int>(), undecided = 0, held = 0
  for at, count in counts {
    scaled = i128(count) * wanted
    fraction = Int(scaled % total)
    shares.push(Int(scaled / total))
    if fraction == 0 { continue }

    held += fraction
    if held < total {
      // One of the two stays rounded down, and the other holds both fractions.
      if rng.below(held) < fraction { undecided = at }
    } else {
      // One of the two is rounded up, and the other holds what's left.
      held -= total
      if rng.below(total - held) < total - fraction {
        shares[undecided] += 1
        undecided = at
      } else {
        shares[at] += 1
      }
    }
  }

  shares
}
