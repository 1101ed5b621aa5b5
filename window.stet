// Keeps the counts of a stream's recent items in rotating blocks.

import ./mix { Mix }
import ./numbers { Positive }

// How much of a stream counts as recent.
pub data Span {
  // How many blocks are live, including the one that's being filled.
  blocks: Positive = 10,
  // How many items fill a block. With none, a block only ends when the caller rotates it.
  block_size: Positive? = 1000,
}

// The live blocks, oldest first. The last one is being filled. There's no running total beside
// them, so an item costs one lookup and nothing has to be subtracted when a block expires.
pub type Window<C: Key + Copy + Owned> { span: Span, blocks: Deque<Mix<C>> }
  claim 1 <= @blocks.size <= @span.blocks
  claim if @span.block_size is some(limit) {
    every block in @live() { block.total <= limit }
  }

pub fn Window.new(span: Span) -> Window<C> {
  claim result.span == span and result.live().size == 1 and result.live()[0].total == 0

  Window { span, blocks: Deque.of([Mix<C>.new()]) }
}

// Counts one item. A full block isn't rotated until the next item needs room, so that a window
// can hold all of `blocks * block_size` items.
pub fn Window.add(edit self, category: C) {
  spec before = old @live()
  spec is_full = old @span.block_size is some(limit) and before[before.size - 1].total >= limit
  spec ready = if is_full { rotated(before, old @span) } else { before }
  spec newest = ready.size - 1

  // The item goes in the newest block, and no other count changes.
  claim @span == old @span and @live().size == ready.size
  claim identical(@live()[..newest], ready[..newest])
  claim @live()[newest].has_gained(ready[newest], category, 1)

  if @span.block_size == @blocks[@blocks.size - 1].total { @rotate() }
  @blocks[@blocks.size - 1].increase(category, 1)
}

// Starts an empty block, and forgets the oldest if there would be too many. It does so even if the
// current block is empty, so that a caller's timer ages items out while the stream is quiet.
pub fn Window.rotate(edit self) {
  claim @span == old @span
  claim identical(@live(), rotated(old @live(), @span))

  if @blocks.size == @span.blocks { @blocks.pop_front() }
  @blocks.push_back(Mix<C>.new())
}

// Adds up the live blocks.
pub fn Window.recent(self) -> Mix<C> {
  claim result.total == @live().sum(block => block.total)
  claim every category: C {
    result.count_of(category) == @live().sum(block => block.count_of(category))
  }

  var recent = Mix<C>.new()
  for at, block in @blocks {
    invariant recent.total == @live()[..at].sum(each => each.total)
    invariant every category: C {
      recent.count_of(category) == @live()[..at].sum(each => each.count_of(category))
    }

    recent.absorb(block)
  }

  recent
}

pub spec fn Window.live(self) -> [Mix<C>] { @blocks.items() }

// An empty block, after as many of the newest ones as leave room for it.
spec fn rotated<C: Key + Copy + Owned>(blocks: [Mix<C>], span: Span) -> [Mix<C>] {
  blocks[max(0, blocks.size + 1 - span.blocks)..] + [Mix<C>.new()]
}
