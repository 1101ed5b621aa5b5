import ./helpers { mix_of }
import ./mix { max_total }

// Whether a part has about its share of each category. The tolerance is at least 10 standard
// deviations.
fn looks_like(part: Mix<Int>, whole: Mix<Int>) -> Bool {
  whole.counts.all((category, count) => {
    share = Int(i128(count) * part.total / whole.total)
    (part.count_of(category) - share).abs() <= 5 * (min(count, part.total).isqrt() + 1)
  })
}

test "each part of a split has about its share of every category, in the same order" {
  mix = mix_of([24_250, 725, 25])
  var rng = random.new(1)
  (first, rest) = split(mix, 15_000, edit rng)
  expect first.counts.keys() == [0, 1, 2] and looks_like(first, mix)
  expect rest.counts.keys() == [0, 1, 2] and looks_like(rest, mix)
}

test "a split loses nothing, and is close to each exact share" (
  counts: List<u8>,
  point: Size,
  seed: Int,
) {
  // The larger scale brings the total close to the limit.
  scale = each(1, max_total / (counts.sum(count => Int(count)) + 1))
  mix = mix_of(counts.map(count => scale * count))
  wanted = each(0, point % (mix.total + 1), mix.total)

  var rng = random.new(seed)
  (first, rest) = split(mix, wanted, edit rng)
  expect first.total == wanted and rest.total == mix.total - wanted
  for category, count in mix.counts {
    expect first.count_of(category) + rest.count_of(category) == count
  }

  expect looks_like(first, mix) and looks_like(rest, mix)
}

// The tolerance is 4 standard deviations.
test "on average a category gets its exact share, however rare and wherever it comes" {
  mix = mix_of([1, 7, 1, 1, 30, 2, 5, 3])
  wanted = each(1, 10, 23, 49)
  var rng = random.new(2), sums = Mix<Int>.new()
  for _ in 0..10_000 { sums.absorb(split(mix, wanted, edit rng).0) }
  for category, count in mix.counts {
    variance = 10_000 * count * (50 - count) * wanted * (50 - wanted) / (50 * 50 * 49)
    expect (sums.count_of(category) - 10_000 * count * wanted / 50).abs() <= 4 * variance.isqrt()
  }
}

test "each block has about its share of every category" {
  mix = mix_of([24_250, 725, 25])
  var rng = random.new(3)
  blocks = into_blocks(mix, 3000, edit rng)
  expect blocks.map(block => block.total) == List.filled(8, 3000) + [1000]
  expect blocks.all(block => looks_like(block, mix))
}

type BlockSize = Int where 1 <= it <= 300

test "every block but the last is full, none is empty, and together they're the mix" (
  counts: [u8; 4],
  size: BlockSize,
  seed: Int,
) {
  mix = mix_of(counts.map(count => Int(count)))
  var rng = random.new(seed), together = Mix<Int>.new()
  for block in into_blocks(mix, size, edit rng) {
    expect block.total > 0 and block.total == min(size, mix.total - together.total)
    together.absorb(block)
  }

  expect together == mix
}
