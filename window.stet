// Keeps the counts of a stream's recent items in rotating blocks.

part window_spec, proofs/window

import random { Rng }
import ./filling { fills_further, fills_newest, with_more, with_one_more }
import ./mix { CountError, Mix, max_total, too_many_items }
import ./numbers { Positive }
import ./splitting { into_blocks, split }

// How much of a stream counts as recent.
pub data Span {
  // How many blocks are live, including the one that's being filled.
  blocks: Positive = 10,
  // How many items fill a block. With none, a block only ends when the caller rotates it.
  block_size: Positive? = 1000,
}

// Whether a block that holds `items` can take another. With no block size, it always can.
fn Span.has_room(self, items: Size) -> Bool {
  match @block_size {
    some(size) => items < size
    none => true
  }
}

// The live blocks, oldest first. The last one is being filled. There's no running mix beside them,
// so an item costs one lookup and no category has to be subtracted when a block expires.
internal type Window<C: Key + Copy + Owned> {
  internal readonly span: Span,
  blocks: Deque<Mix<C>>,
  // How many items are in the blocks before the newest, so that a batch needn't add them up.
  older_items: i128,
  // Deals a batch's items out to its blocks. Its seed is fixed, so the same calls give the same
  // reports, and it's kept so that a batch that's repeated isn't always dealt the same way.
  rng: Rng,
}
  claim 1 <= @blocks.size <= @span.blocks
  claim @older_items == @live()[..@blocks.size - 1].sum(block => block.total)
  claim if @span.block_size is some(limit) {
    every block in @live() { block.total <= limit }
  }

internal fn Window.new(span: Span) -> Window<C> {
  claim result.span == span and result.live().size == 1 and result.live()[0].total == 0

  Window { span, blocks: Deque.of([Mix<C>.new()]), older_items: 0, rng: random.new(0) }
}

// Counts one item. A full block isn't rotated until the next item needs room, so that a window
// can hold all of `blocks * block_size` items.
internal fn Window.add(edit self, category: C) {
  claim @has_added(old self, category)
  claim @sizes() == with_one_more((old self).sizes(), @span)

  // Most items need no rotation, and find their block only once.
  edit newest = @blocks[@blocks.size - 1]
  if @span.has_room(newest.total) {
    newest.increase(category, 1)
    return
  }

  @rotate()
  @blocks[@blocks.size - 1].increase(category, 1)
}

// Counts a batch, leaving each block with as many items as `add` would.
internal fn Window.add_batch(edit self, batch: Mix<C>) fails CountError {
  spec one_by_one = with_more((old self).sizes(), (old self).span, batch.total)

  claim never panics
  claim terminates
  claim fails == (one_by_one.sum() > max_total)
  claim if fails or batch.total == 0 { identical(self, old self) }
  claim if succeeds { @sizes() == one_by_one }
  claim if succeeds { @has_added_batch(old self, batch) }

  newest = @blocks.size - 1
  filled = @blocks[newest].total
  if @span.block_size is some(size) and batch.total > size - filled {
    @add_across_blocks(batch, size)
  } else {
    // It all goes in the newest block.
    proof fills_newest(@sizes(), @span, batch.total)
    if @would_overflow(0, batch.total) { fail :too_many }
    @blocks[newest].absorb(batch)
  }
}

// How a batch falls into blocks, when it's too large for the newest.
data Spill {
  // How many of its items fill up the newest block.
  room: Int,
  // How many blocks the rest of them start.
  started: Int,
  // How many of those they push out again. These are never made, so a huge batch costs no more than
  // filling the window.
  skipped: Int,
}

// `filled` is how many items the newest block already has.
inline fn Spill.of(items: Size, filled: Size, block_size: Positive, blocks: Positive) -> Spill {
  proved require filled <= block_size and items > block_size - filled

  room = block_size - filled
  started = (items - room).ceil_div(block_size)
  Spill { room, started, skipped: max(started - blocks, 0) }
}

// Does add_batch's job for a batch that's too large for the newest block. This and Spill.of are
// inline because small batches are slower without that.
inline fn Window.add_across_blocks(edit self, batch: Mix<C>, size: Positive) fails CountError {
  proved require @span.block_size == size and batch.total > size - @blocks[@blocks.size - 1].total

  spec one_by_one = with_more((old self).sizes(), (old self).span, batch.total)

  claim never panics
  claim terminates
  claim fails == (one_by_one.sum() > max_total)
  claim if fails { identical(self, old self) }
  claim if succeeds { @sizes() == one_by_one and @has_added_batch(old self, batch) }

  newest = @blocks.size - 1
  Spill { room, started, skipped } =
    Spill.of(batch.total, @blocks[newest].total, size, @span.blocks)
  proof fills_further(@sizes(), @span, size, started, batch.total)

  // A batch that pushes out all the old blocks leaves only its own items, which fit in a mix.
  keeps_old_blocks = started < @span.blocks
  if keeps_old_blocks and @would_overflow(started, batch.total) { fail :too_many }

  // The older part fills the newest block, and any that are skipped.
  (older, newer) = split(batch, room + skipped * size, edit @rng)
  if keeps_old_blocks { @blocks[newest].absorb(older) }
  fresh = into_blocks(newer, size, edit @rng)
  spec topped_up = @live()
  spec added = fresh
  @push_all(fresh)
  proof spill_adds_batch(old self, self, batch, size, started, older, topped_up, added)
}

// Whether the blocks that outlast some rotations, and `more` items, come to more than 2^56.
// Every batch asks this, so it mustn't take longer for a window with more blocks.
fn Window.would_overflow(self, rotations: Size, more: Size) -> Bool {
  require rotations < @span.blocks

  spec expired = max(@blocks.size + rotations - @span.blocks, 0)

  claim never panics
  claim result == (@sizes()[expired..].sum() + more > max_total)

  proof items_fit(@live()[..@blocks.size - 1])
  var items = @older_items + @blocks[@blocks.size - 1].total + more
  for at in 0..max(@blocks.size + rotations - @span.blocks, 0) {
    invariant items == @sizes()[at..].sum() + more

    prove @sizes()[at..].sum() >= 0
    items -= @blocks[at].total
  }

  items > max_total
}

// Starts an empty block, and forgets the oldest if there would be too many. It does so even if the
// current block is empty, so that a caller's timer ages items out while the stream is quiet.
internal inline fn Window.rotate(edit self) {
  claim @has_rotated(old self)

  @push(Mix<C>.new())
}

// This and `rotate` are inline because `add` is slower without that, if the blocks are tiny.
inline fn Window.push(edit self, take block: Mix<C>) {
  proved require if @span.block_size is some(size) { block.total <= size }

  proof items_fit(@live()[..@blocks.size - 1])
  @older_items += @blocks[@blocks.size - 1].total
  if @blocks.size == @span.blocks and @blocks.pop_front() is some(oldest) {
    @older_items -= oldest.total
  }

  @blocks.push_back(block)
}

fn Window.push_all(edit self, take blocks: List<Mix<C>>) {
  proved require if @span.block_size is some(size) {
    every block in blocks { block.total <= size }
  }

  spec all = (old self).live() + old blocks

  claim never panics
  claim @span == old @span and identical(@live(), all[max(all.size - @span.blocks, 0)..])

  for block in take blocks { @push(block) }
}

// Adds up the live blocks.
internal fn Window.recent(self) -> Mix<C> {
  claim @adds_up_to(result)

  var recent = Mix<C>.new()
  for at, block in @blocks {
    invariant recent.total == @live()[..at].sum(each => each.total)
    invariant every category: C {
      recent.count_of(category) == @live()[..at].sum(each => each.count_of(category))
    }

    if recent.total + block.total > max_total { too_many_items() }
    recent.absorb(block)
  }

  recent
}
