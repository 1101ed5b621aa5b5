// Splits a mix into parts that each look like the whole.
//
// A monitor can forget one part of a batch and keep another. If the parts were cut in the order of
// the categories, what's kept would look like drift.

import random { Rng }
import ./mix { Mix }
import ./numbers { Positive }

// Cuts a mix into blocks of `size` items, of which the last may have fewer. It keeps halving, since
// taking off one block at a time would visit every category for each block.
internal fn into_blocks<C: Key + Copy + Owned>(
  take mix: Mix<C>,
  size: Positive,
  edit rng: Rng,
) -> List<Mix<C>> {
  claim never panics
  claim terminates
  claim result.size == (old mix).total.ceil_div(size)
  claim every at, block in result { block.total == min(size, (old mix).total - at * size) }
  claim every category: C {
    result.sum(block => block.count_of(category)) == (old mix).count_of(category)
  }

  spec whole = mix
  var blocks = List<Mix<C>>(), pending = List<Mix<C>>()
  if mix.total > 0 { pending.push(mix) }
  while pending.pop() is some(part) {
    invariant every at, each in pending { each.total > 0 and (at == 0 or each.total % size == 0) }
    invariant if pending.size > 0 {
      blocks.size * size + pending.sum(each => each.total) == whole.total
    } else {
      blocks.size == whole.total.ceil_div(size)
    }

    invariant every at, block in blocks { block.total == min(size, whole.total - at * size) }
    invariant every category: C {
      blocks.sum(each => each.count_of(category)) + pending.sum(each => each.count_of(category))
        == whole.count_of(category)
    }

    decreases pending.sum(each => 2 * each.total - 1)

    if part.total <= size {
      blocks.push(part)
    } else {
      (first, rest) = split(part, part.total.ceil_div(size) / 2 * size, edit rng)
      pending.push(rest)
      pending.push(first)
    }
  }

  blocks
}

// Returns `wanted` of the items, and the rest. Both keep the order of the categories.
internal fn split<C: Key + Copy + Owned>(
  mix: Mix<C>,
  wanted: Size,
  edit rng: Rng,
) -> (Mix<C>, Mix<C>) {
  require wanted <= mix.total

  claim never panics
  claim terminates
  claim result.0.total == wanted and result.1.total == mix.total - wanted
  claim every category: C {
    result.0.count_of(category) + result.1.count_of(category) == mix.count_of(category)
  }

  claim every category, count in mix.counts {
    is_share(result.0.count_of(category), count, wanted, mix.total)
  }

  shares = apportion(mix.counts.values(), mix.total, wanted, edit rng)
  var first = Mix<C>.new(), rest = Mix<C>.new(), at = 0
  for category, count in mix.counts {
    invariant 0 <= at <= shares.size
      and identical(_rest.entry_list(), mix.counts.entry_list()[at..])
    invariant first.total == shares[..at].sum()
    invariant first.total + rest.total == mix.counts.values()[..at].sum()
    invariant every key: C {
      first.count_of(key) + rest.count_of(key) == if _rest.has(key) { 0 } else { mix.count_of(key) }
    }

    invariant every key, whole in mix.counts {
      _rest.has(key) or is_share(first.count_of(key), whole, wanted, mix.total)
    }

    share = shares[at]
    if share > 0 { first.increase(category, share) }
    if share < count { rest.increase(category, count - share) }
    at += 1
  }

  (first, rest)
}

// Scales counts that add up to `total` so that they add up to `wanted`. Each is rounded up or down,
// and its fraction is its chance of going up. A fixed rule for that, such as the largest remainder,
// would round all the rare categories the same way, or all that are in step with some pattern.
//
// This is the pivotal method (Deville and Tillé, 1998). One count at a time is undecided, and holds
// the fractions that haven't yet made a whole item. Those are in units of 1 / total.
fn apportion(counts: [Int], total: Size, wanted: Size, edit rng: Rng) -> List<Int> {
  proved require every count in counts { count > 0 }
  proved require wanted <= total and total == counts.sum()

  claim never panics
  claim terminates
  claim result.size == counts.size and result.sum() == wanted
  claim every at, share in result { is_share(share, counts[at], wanted, total) }

  var shares = List<Int>(), undecided = 0, held = 0
  for at, count in counts {
    invariant shares.size == at and (held == 0 or 0 < held < total)
    invariant shares.sum() * total + held == counts[..at].sum() * wanted

    // Every share is already a fair one, and the undecided one can still be rounded up.
    invariant every done, share in shares { is_share(share, counts[done], wanted, total) }
    invariant if held > 0 {
      0 <= undecided < at and shares[undecided] * total < counts[undecided] * wanted
    }

    scaled = i128(count) * wanted
    fraction = Int(scaled % total)
    shares.push(Int(scaled / total))
    if fraction == 0 { continue }

    held += fraction
    if held < total {
      // One of the two stays rounded down, and the other holds both fractions.
      if rng.below(held) < fraction { undecided = at }
    } else {
      // One of the two is rounded up, and the other holds what's left.
      held -= total
      if rng.below(total - held) < total - fraction {
        shares[undecided] += 1
        undecided = at
      } else {
        shares[at] += 1
      }
    }
  }

  shares
}

// Whether `share` is count * wanted / total, rounded up or down.
spec fn is_share(share: Int, count: Int, wanted: Int, total: Int) -> Bool {
  0 <= share <= count and -total < share * total - count * wanted < total
}
