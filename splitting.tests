import ./helpers { mix_of }
import ./mix { max_total }

test "each part of a split has its share of every category, in the same order" {
  var rng = random.new(1)
  (first, rest) = split(mix_of([24_250, 725, 25]), 15_000, edit rng)
  expect first.counts.keys() == [0, 1, 2] and first.counts.values() == [14_550, 435, 15]
  expect rest.counts.keys() == [0, 1, 2] and rest.counts.values() == [9700, 290, 10]
}

test "a split loses nothing, and is within an item of each exact share" (
  counts: List<u8>,
  point: Size,
  seed: Int,
) {
  // The larger scale brings the total close to the limit.
  scale = each(1, max_total / (counts.sum(count => Int(count)) + 1))
  mix = mix_of(counts.map(count => scale * count))
  wanted = each(0, point % (mix.total + 1), mix.total)

  var rng = random.new(seed)
  (first, rest) = split(mix, wanted, edit rng)
  expect first.total == wanted and rest.total == mix.total - wanted
  for category, count in mix.counts {
    expect first.count_of(category) + rest.count_of(category) == count
    error = i128(first.count_of(category)) * mix.total - i128(count) * wanted
    expect -mix.total < error < mix.total
  }
}

// The tolerance is at least 4 standard deviations.
test "on average a category gets its exact share, however rare and wherever it comes" {
  mix = mix_of([1, 7, 1, 1, 30, 2, 5, 3])
  wanted = each(1, 10, 23, 49)
  var rng = random.new(2), sums = Mix<Int>.new()
  for _ in 0..10_000 { sums.absorb(split(mix, wanted, edit rng).0) }
  for category, count in mix.counts {
    expect (sums.count_of(category) - 10_000 * count * wanted / mix.total).abs() <= 200
  }
}

test "each block has its share of every category" {
  var rng = random.new(3)
  blocks = into_blocks(mix_of([24_250, 725, 25]), 3000, edit rng)
  expect blocks == List.filled(8, mix_of([2910, 87, 3])) + [mix_of([970, 29, 1])]
}

type BlockSize = Int where 1 <= it <= 300

test "every block but the last is full, none is empty, and together they're the mix" (
  counts: [u8; 4],
  size: BlockSize,
  seed: Int,
) {
  mix = mix_of(counts.map(count => Int(count)))
  var rng = random.new(seed), together = Mix<Int>.new()
  for block in into_blocks(mix, size, edit rng) {
    expect block.total > 0 and block.total == min(size, mix.total - together.total)
    together.absorb(block)
  }

  expect together == mix
}
