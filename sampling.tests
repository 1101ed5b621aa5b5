import ./mix { max_total }

test "a draw is one that the urn could give, however large it is" (
  sizes: [Size; 3],
  gap: u8,
  seed: Int,
) {
  [small, middle, total] = sizes.sorted() else panic("there are three")
  marked = each(small, min(Int(gap), total), max(total - gap, 0))
  wanted = each(middle, total - middle, max(total - gap, 0))

  var rng = random.new(seed)
  hits = Urn { total, marked, wanted }.draw(edit rng)
  expect hits <= marked and hits <= wanted and wanted - hits <= total - marked
}

// The chance of each number of hits from 0 up, each worked out from the one before.
fn chances_of(urn: Urn) -> List<F64> {
  Urn { total, marked, wanted } = urn
  least = max(marked + wanted - total, 0)
  var weights = List.filled(least, 0.0) + [1e-200]
  for hits in least..min(marked, wanted) {
    ways_in = F64(marked - hits) * F64(wanted - hits)
    ways_out = F64(hits + 1) * F64(total - marked - wanted + hits + 1)
    weights.push(weights[hits] * ways_in / ways_out)
  }

  sum = weights.sum()
  weights.map(weight => weight / sum)
}

// The tolerance is 5 standard deviations, and 3 draws more for the counts that seldom come up.
test "each number of marked items comes up as often as it should" {
  (total, marked, wanted) = each(
    (10, 3, 8),
    (100, 32, 50),
    (100, 50, 32),
    (100, 33, 50),
    (100, 99, 40),
    (100, 90, 95),
    (1000, 33, 33),
    (2000, 1000, 700),
    (1_000_000, 1300, 10_000),
    (max_total, max_total / 100, 500),
    (max_total, 500, max_total - max_total / 3),
  )

  urn = Urn { total, marked, wanted }
  chances = chances_of(urn)
  var rng = random.new(1), times = List.filled(chances.size, 0)
  for _ in 0..100_000 { times[urn.draw(edit rng)] += 1 }
  for hits, chance in chances {
    expected = 100_000.0 * chance
    expect (F64(times[hits]) - expected).abs() <= 5.0 * expected.sqrt() + 3.0
  }
}

// These are too many to list, and are as good as normal. The tolerance is 4 standard deviations.
test "huge draws follow the normal curve" {
  total = each(1_000_000_000_000, max_total)
  (marked, wanted) = (total / each(2, 1024), total / each(2, 512))
  mean = Int(i128(marked) * wanted / total)
  unmarked_share = 1.0 - F64(marked) / F64(total)
  deviation = (F64(mean) * unmarked_share * (1.0 - F64(wanted) / F64(total))).sqrt()

  var rng = random.new(2), scores = List<F64>()
  for _ in 0..40_000 {
    scores.push(F64(Urn { total, marked, wanted }.draw(edit rng) - mean) / deviation)
  }

  for limit in [-3.0, -2.0, -1.0, 0.0, 1.0, 2.0, 3.0] {
    chance = (-limit / 2.0.sqrt()).erfc() / 2.0
    error = F64(scores.count(score => score <= limit)) - 40_000.0 * chance
    expect error.abs() <= 4.0 * (40_000.0 * chance * (1.0 - chance)).sqrt()
  }
}

test "a ratio of factorials is the product of the numbers between them" {
  n = each(0, 98, 99, 150, 1_000_000, max_total - 1000)
  step = each(0, 1, 60, 1000)
  sum = List.filled_by(step, i => F64(n + i + 1).ln()).sum()
  expect log_factorial_ratio(n, step).is_near(sum, 1e-8)
  expect log_factorial_ratio(n + step, -step).is_near(-sum, 1e-8)
}
