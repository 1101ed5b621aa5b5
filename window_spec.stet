// Says what each call does to a window's blocks. Only claims use this, and it's kept apart from the
// code in window.stet that it checks.

part of window

internal spec fn Window.live(self) -> [Mix<C>] { @blocks.items() }

// Whether the item went in the newest block, after a rotation if that was full, and no other count
// changed.
internal spec fn Window.has_added(self, before: Window<C>, category: C) -> Bool {
  blocks = before.live()
  is_full = before.span.block_size is some(limit) and blocks[blocks.size - 1].total >= limit
  ready = if is_full { rotated(blocks, before.span) } else { blocks }
  newest = ready.size - 1
  @span == before.span
    and @live().size == ready.size
    and identical(@live()[..newest], ready[..newest])
    and @live()[newest].has_gained(ready[newest], category, 1)
}

internal spec fn Window.sizes(self) -> [Int] { @live().map(block => block.total) }

// Whether the blocks that are kept have lost nothing, only the newest of them has changed, and the
// rest is from the batch. That's all of the batch, unless a block that it went into has expired.
internal spec fn Window.has_added_batch(self, before: Window<C>, batch: Mix<C>) -> Bool {
  blocks = before.live()
  filled = blocks[blocks.size - 1].total
  started = if @span.block_size is some(size) { max(filled + batch.total - 1, 0) / size } else { 0 }
  expired = max(blocks.size + started - @span.blocks, 0)
  first_used = if @span.block_size == filled { blocks.size } else { blocks.size - 1 }
  kept = blocks[min(expired, blocks.size)..]
  untouched = max(kept.size - 1, 0)
  @span == before.span
    and @live().size >= kept.size
    and identical(@live()[..untouched], kept[..untouched])
    and every category: C {
      gain = items_of(@live(), category) - items_of(kept, category)
      0 <= gain <= batch.count_of(category)
        and (expired > first_used or gain == batch.count_of(category))
    }
}

internal spec fn Window.has_rotated(self, before: Window<C>) -> Bool {
  @span == before.span and identical(@live(), rotated(before.live(), @span))
}

internal spec fn Window.adds_up_to(self, recent: Mix<C>) -> Bool {
  recent.total == @live().sum(block => block.total) and every category: C {
    recent.count_of(category) == @live().sum(block => block.count_of(category))
  }
}

// An empty block, after as many of the newest ones as leave room for it.
spec fn rotated<C: Key + Copy + Owned>(blocks: [Mix<C>], span: Span) -> [Mix<C>] {
  blocks[max(0, blocks.size + 1 - span.blocks)..] + [Mix<C>.new()]
}

spec fn items_of<C: Key + Copy + Owned>(blocks: [Mix<C>], category: C) -> Int {
  blocks.sum(block => block.count_of(category))
}
