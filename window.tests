test "the oldest block goes when an item finds the window full" {
  var window = Window<Text>.new(Span { blocks: 2, block_size: 2 })
  for item in ["a", "a", "b", "c"] { window.add(item) }
  expect window.recent() == Mix<Text>.of(["a", "a", "b", "c"])
  window.add("b")
  expect window.recent() == Mix<Text>.of(["b", "c", "b"])
}

test "without a block size, only the caller rotates, and quiet blocks age items out" {
  var window = Window<Int>.new(Span { blocks: 3, block_size: none })
  for _ in 0..5000 { window.add(7) }
  window.rotate()
  window.rotate()
  expect window.recent().count_of(7) == 5000
  window.rotate()
  expect window.recent() == Mix<Int>.new()
}

type Few = Int where 1 <= it <= 4
type Step = add(Few) | rotate

// The model keeps every item, with the number of the block that it arrived in.
test "recent counts are those of the items in the last few blocks" (
  blocks: Few,
  block_size: Few?,
  steps: List<Step>,
) {
  var window = Window<Int>.new(Span { blocks, block_size })
  var history = List<(Int, Int)>(), current = 0
  for step in steps {
    match step {
      :add(item) => {
        window.add(item)
        if block_size == history.count(((block, _)) => block == current) { current += 1 }
        history.push((current, item))
      }
      :rotate => {
        window.rotate()
        current += 1
      }
    }

    live = history.filter(((block, _)) => block > current - blocks).map(((_, item)) => item)
    recent = window.recent()
    expect recent.total == live.size
    for item in 1..=4 {
      expect recent.count_of(item) == live.count(each => each == item)
      expect recent.counts.has(item) == live.has(item)
    }
  }
}
