// Keeps the counts of a stream's recent items in rotating blocks.

import ./mix { Mix }
import ./numbers { Positive }

// How much of a stream counts as recent.
pub data Span {
  // How many blocks are live, including the one that's being filled.
  blocks: Positive = 10,
  // How many items fill a block. With none, a block only ends when the caller rotates it.
  block_size: Positive? = 1000,
}

// The live blocks, oldest first. The last one is being filled. There's no running total beside
// them, so an item costs one lookup and nothing has to be subtracted when a block expires.
internal type Window<C: Key + Copy + Owned> { internal readonly span: Span, blocks: Deque<Mix<C>> }
  claim 1 <= @blocks.size <= @span.blocks
  claim if @span.block_size is some(limit) {
    every block in @live() { block.total <= limit }
  }

internal fn Window.new(span: Span) -> Window<C> {
  claim result.span == span and result.live().size == 1 and result.live()[0].total == 0

  Window { span, blocks: Deque.of([Mix<C>.new()]) }
}

// Counts one item. A full block isn't rotated until the next item needs room, so that a window
// can hold all of `blocks * block_size` items.
internal fn Window.add(edit self, category: C) {
  claim @has_added(old self, category)

  if @span.block_size == @blocks[@blocks.size - 1].total { @rotate() }
  @blocks[@blocks.size - 1].increase(category, 1)
}

// Starts an empty block, and forgets the oldest if there would be too many. It does so even if the
// current block is empty, so that a caller's timer ages items out while the stream is quiet.
internal fn Window.rotate(edit self) {
  claim @has_rotated(old self)

  if @blocks.size == @span.blocks { @blocks.pop_front() }
  @blocks.push_back(Mix<C>.new())
}

// Adds up the live blocks.
internal fn Window.recent(self) -> Mix<C> {
  claim @adds_up_to(result)

  var recent = Mix<C>.new()
  for at, block in @blocks {
    invariant recent.total == @live()[..at].sum(each => each.total)
    invariant every category: C {
      recent.count_of(category) == @live()[..at].sum(each => each.count_of(category))
    }

    recent.absorb(block)
  }

  recent
}

internal spec fn Window.live(self) -> [Mix<C>] { @blocks.items() }

// Whether the item went in the newest block, after a rotation if that was full, and no other count
// changed.
internal spec fn Window.has_added(self, before: Window<C>, category: C) -> Bool {
  blocks = before.live()
  is_full = before.span.block_size is some(limit) and blocks[blocks.size - 1].total >= limit
  ready = if is_full { rotated(blocks, before.span) } else { blocks }
  newest = ready.size - 1
  @span == before.span
    and @live().size == ready.size
    and identical(@live()[..newest], ready[..newest])
    and @live()[newest].has_gained(ready[newest], category, 1)
}

internal spec fn Window.has_rotated(self, before: Window<C>) -> Bool {
  @span == before.span and identical(@live(), rotated(before.live(), @span))
}

internal spec fn Window.adds_up_to(self, recent: Mix<C>) -> Bool {
  recent.total == @live().sum(block => block.total) and every category: C {
    recent.count_of(category) == @live().sum(block => block.count_of(category))
  }
}

// An empty block, after as many of the newest ones as leave room for it.
spec fn rotated<C: Key + Copy + Owned>(blocks: [Mix<C>], span: Span) -> [Mix<C>] {
  blocks[max(0, blocks.size + 1 - span.blocks)..] + [Mix<C>.new()]
}
