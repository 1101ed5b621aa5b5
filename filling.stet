// Says how many items each block holds as single items arrive. Only proofs use this.

import ./window { Span }

// The sizes of the live blocks, oldest first, after one more item.
internal spec fn with_one_more(sizes: [Int], span: Span) -> [Int] {
  newest = sizes.last() else return []
  if span.block_size == newest {
    sizes[max(0, sizes.size + 1 - span.blocks)..] + [1]
  } else {
    sizes[..sizes.size - 1] + [newest + 1]
  }
}

// The same, after `items` that come one at a time.
internal spec fn with_more(sizes: [Int], span: Span, items: Int) -> [Int] {
  if items <= 0 { sizes } else { with_one_more(with_more(sizes, span, items - 1), span) }
}

internal proof fn fills_newest(sizes: [Int], span: Span, items: Int) {
  require sizes.size >= 1 and items >= 0
  require if span.block_size is some(size) { sizes[sizes.size - 1] + items <= size }

  claim with_more(sizes, span, items) == sizes[..sizes.size - 1] + [sizes[sizes.size - 1] + items]

  if items > 0 { fills_newest(sizes, span, items - 1) }
}

// Items that start new blocks leave the old newest and all of those full, but for the last.
internal proof fn fills_further(sizes: [Int], span: Span, size: Int, started: Int, items: Int) {
  require 1 <= sizes.size <= span.blocks and span.block_size == size
  require 0 <= sizes[sizes.size - 1] <= size
  require started >= 1 and 0 < sizes[sizes.size - 1] + items - started * size <= size

  decreases items

  spec after = with_more(sizes, span, items)
  spec expired = max(sizes.size + started - span.blocks, 0)
  spec last = sizes[sizes.size - 1] + items - started * size

  claim after.size == sizes.size + started - expired and after[after.size - 1] == last
  claim every at in 0..after.size - 1 {
    after[at] == if expired + at < sizes.size - 1 { sizes[expired + at] } else { size }
  }

  claim if started < span.blocks { after.sum() == sizes[expired..].sum() + items }
  claim if started >= span.blocks { after.sum() == (span.blocks - 1) * size + last }

  if last > 1 {
    fills_further(sizes, span, size, started, items - 1)
  } else if started > 1 {
    fills_further(sizes, span, size, started - 1, items - 1)
  } else {
    fills_newest(sizes, span, items - 1)
  }
}
