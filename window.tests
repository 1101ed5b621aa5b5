test "the oldest block goes when an item finds the window full" {
  var window = Window<Text>.new(Span { blocks: 2, block_size: 2 })
  for item in ["a", "a", "b", "c"] { window.add(item) }
  expect window.recent() == Mix<Text>.of(["a", "a", "b", "c"])
  window.add("b")
  expect window.recent() == Mix<Text>.of(["b", "c", "b"])
}

test "without a block size, only the caller rotates, and quiet blocks age items out" {
  var window = Window<Int>.new(Span { blocks: 3, block_size: none })
  for _ in 0..5000 { window.add(7) }
  window.rotate()
  window.rotate()
  expect window.recent().count_of(7) == 5000
  window.rotate()
  expect window.recent() == Mix<Int>.new()
}

test "a batch fills up the newest block, starts others, and skips those that it would push out" {
  expect Spill.of(23, filled: 4, block_size: 10, blocks: 3)
    == Spill { room: 6, started: 2, skipped: 0 }
  expect Spill.of(51, filled: 10, block_size: 10, blocks: 4)
    == Spill { room: 0, started: 6, skipped: 2 }
}

type Few = Int where 1 <= it <= 4
type Count = Int where 0 <= it <= 6
type Step = add(Few) | rotate | add_batch([Count; 4])

// An item, with the number of the block that it would go in if a batch came in order. Its batch may
// put it in any block from `first` to `last` instead.
data Arrival { item: Int, block: Int, first: Int, last: Int }

// The model keeps every item, and takes a batch's one at a time.
test "recent counts are those of the items in the last few blocks" (
  blocks: Few,
  block_size: Few?,
  steps: List<Step>,
) {
  var window = Window<Int>.new(Span { blocks, block_size })
  var history = List<Arrival>(), current = 0
  for step in steps {
    var items = List<Int>()
    match step {
      :add(item) => {
        items.push(item)
        window.add(item)
      }
      :add_batch(counts) => {
        for at, count in counts { items.grow_by(count, at + 1) }
        window.add_batch(Mix.of(items))
      }
      :rotate => {
        window.rotate()
        current += 1
      }
    }

    start = history.size
    for item in items {
      if block_size == history.count(each => each.block == current) { current += 1 }
      first = history.get(start)?.block else current
      history.push(Arrival { item, block: current, first, last: current })
    }

    for edit arrival in history[start..] { arrival.last = current }

    oldest = max(current + 1 - blocks, 0)
    expect window.blocks.size == current + 1 - oldest
    for at, block in window.blocks {
      expect block.total == history.count(each => each.block == oldest + at)
    }

    // The two bounds are equal unless a batch has been partly forgotten.
    recent = window.recent()
    expect recent.total == history.count(each => each.block >= oldest)
    for item in 1..=4 {
      least = history.count(each => each.item == item and each.first >= oldest)
      most = history.count(each => each.item == item and each.last >= oldest)
      expect least <= recent.count_of(item) <= most
      expect recent.counts.has(item) == (recent.count_of(item) > 0)
    }
  }
}
