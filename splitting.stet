// Splits a mix into parts, as if its items had been shuffled and then dealt out.
//
// A monitor can forget one part of a batch and keep another. If the parts were cut in the order of
// the categories, what's kept would look like drift. If each had its exact share of every category,
// it would lack the noise that a report allows for, and a real change would be taken for that
// noise.

import random { Rng }
import ./mix { Mix }
import ./numbers { Positive }
import ./sampling { Urn }

// Cuts a mix into blocks of `size` items, of which the last may have fewer. It keeps halving, since
// taking off one block at a time would visit every category for each block.
internal fn into_blocks<C: Key + Copy + Owned>(
  take mix: Mix<C>,
  size: Positive,
  edit rng: Rng,
) -> List<Mix<C>> {
  claim never panics
  claim terminates
  claim result.size == (old mix).total.ceil_div(size)
  claim every at, block in result { block.total == min(size, (old mix).total - at * size) }
  claim every category: C {
    result.sum(block => block.count_of(category)) == (old mix).count_of(category)
  }

  spec whole = mix
  var blocks = List<Mix<C>>(), pending = List<Mix<C>>()
  if mix.total > 0 { pending.push(mix) }
  while pending.pop() is some(part) {
    invariant every at, each in pending { each.total > 0 and (at == 0 or each.total % size == 0) }
    invariant if pending.size > 0 {
      blocks.size * size + pending.sum(each => each.total) == whole.total
    } else {
      blocks.size == whole.total.ceil_div(size)
    }

    invariant every at, block in blocks { block.total == min(size, whole.total - at * size) }
    invariant every category: C {
      blocks.sum(each => each.count_of(category)) + pending.sum(each => each.count_of(category))
        == whole.count_of(category)
    }

    decreases pending.sum(each => 2 * each.total - 1)

    if part.total <= size {
      blocks.push(part)
    } else {
      (first, rest) = split(part, part.total.ceil_div(size) / 2 * size, edit rng)
      pending.push(rest)
      pending.push(first)
    }
  }

  blocks
}

// Returns a random sample of `wanted` items, and the rest. Both keep the order of the categories.
internal fn split<C: Key + Copy + Owned>(
  mix: Mix<C>,
  wanted: Size,
  edit rng: Rng,
) -> (Mix<C>, Mix<C>) {
  require wanted <= mix.total

  claim never panics
  claim terminates
  claim result.0.total == wanted and result.1.total == mix.total - wanted
  claim every category: C {
    result.0.count_of(category) + result.1.count_of(category) == mix.count_of(category)
  }

  var first = Mix<C>.new(), rest = Mix<C>.new()
  for category, count in mix.counts {
    invariant first.total + rest.total + _rest.entry_list().sum(entry => entry.value) == mix.total
    invariant first.total <= wanted and rest.total <= mix.total - wanted
    invariant every key: C {
      first.count_of(key) + rest.count_of(key) == if _rest.has(key) { 0 } else { mix.count_of(key) }
    }

    left = mix.total - first.total - rest.total
    drawn = Urn { total: left, marked: count, wanted: wanted - first.total }.draw(edit rng)
    if drawn > 0 { first.increase(category, drawn) }
    if drawn < count { rest.increase(category, count - drawn) }
  }

  (first, rest)
}
