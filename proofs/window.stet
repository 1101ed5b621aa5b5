// The lemmas that window.stet's proofs use.

part of window

// The steps of Window.add_across_blocks leave each block with as many items as `add` would, and
// lose nothing that should be live. `topped_up` is the old blocks once `older` has gone in, and
// `added` is the rest of the batch, in blocks.
proof fn spill_adds_batch<C: Key + Copy + Owned>(
  before: Window<C>,
  after: Window<C>,
  batch: Mix<C>,
  size: Int,
  started: Int,
  older: Mix<C>,
  topped_up: [Mix<C>],
  added: [Mix<C>],
) {
  spec span = before.span
  spec blocks = before.live()
  spec newest = blocks.size - 1
  spec room = size - blocks[newest].total
  spec skipped = max(started - span.blocks, 0)
  spec rest = batch.total - older.total
  spec all = topped_up + added
  spec one_by_one = with_more(before.sizes(), span, batch.total)

  // How the batch was split.
  require span.block_size == size and batch.total > room
  require started == (batch.total - room).ceil_div(size)
  require older.total == room + skipped * size
  require added.size == rest.ceil_div(size)
  require every at, block in added { block.total == min(size, rest - at * size) }
  require every category: C {
    older.count_of(category) + items_of(added, category) == batch.count_of(category)
  }

  // Where its parts went.
  require topped_up.size == blocks.size and identical(topped_up[..newest], blocks[..newest])
  require if started < span.blocks {
    topped_up[newest].total == size and every category: C {
      topped_up[newest].count_of(category)
        == blocks[newest].count_of(category) + older.count_of(category)
    }
  }

  require after.span == span and identical(after.live(), all[max(all.size - span.blocks, 0)..])

  claim after.sizes() == one_by_one
  claim after.has_added_batch(before, batch)

  fills_further(before.sizes(), span, size, started, batch.total)
  prove added.size == started - skipped
  prove started == (blocks[newest].total + batch.total - 1) / size

  // The live blocks are the old ones that didn't expire, and then the fresh ones.
  spec expired = min(max(newest + 1 + started - span.blocks, 0), newest + 1)
  prove identical(after.live(), topped_up[expired..] + added)
  prove every at in 0..added.size - 1 { added[at].total == size }
  prove every at in 0..one_by_one.size { after.live()[at].total == one_by_one[at] }

  spec kept = blocks[expired..]
  prove every category: C {
    items_of(topped_up[expired..], category)
      == items_of(kept, category) + if started < span.blocks { older.count_of(category) } else { 0 }
  }

  // Nothing of the batch is lost, unless a block that it went into has expired.
  prove if started == span.blocks and room == 0 { older.total == 0 }
  prove every category: C {
    items_of(after.live(), category)
        == items_of(topped_up[expired..], category) + items_of(added, category)
      and older.count_of(category) <= older.total
  }
}

// So an i128 can hold the items of any number of blocks.
proof fn items_fit<C: Key + Copy + Owned>(blocks: [Mix<C>]) {
  claim 0 <= blocks.sum(block => block.total) <= blocks.size * max_total

  if blocks.size > 0 { items_fit(blocks[..blocks.size - 1]) }
}
