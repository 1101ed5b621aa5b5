// Each row is a category, with its reference count and its recent count.
fn pooled(rows: [(Int, Int, Int)]) -> List<(Group<Int>, Int, Int)> {
  reference = Mix.of_counts(Map.of(rows, row => (row.0, row.1)))
  recent = Mix.of_counts(Map.of(rows, row => (row.0, row.2)))
  totals = Counts { reference: reference.total, recent: recent.total }
  pool(side_by_side(reference, recent), totals, 5, 0.01)
    .map(part => (part.group, Int(part.counts.reference), Int(part.counts.recent)))
}

test "a category is pooled when fewer than five of it are expected" {
  expect pooled([(1, 88, 89), (2, 4, 6), (3, 5, 4), (4, 3, 0), (5, 0, 1)])
    == [(:category(1), 88, 89), (:category(2), 4, 6), (:pooled, 8, 5)]
}

test "it's the smaller sample that has to expect five, whichever that is" {
  expect pooled([(1, 9600, 96), (2, 400, 4)]) == [(:category(1), 9600, 96), (:pooled, 400, 4)]
  expect pooled([(1, 96, 9600), (2, 4, 400)]) == [(:category(1), 96, 9600), (:pooled, 4, 400)]
}

test "there's no pool when every category is common" {
  expect pooled([(1, 50, 40), (2, 50, 60)]) == [(:category(1), 50, 40), (:category(2), 50, 60)]
}

test "a flood of a new category isn't pooled, though a stray one is" {
  expect pooled([(1, 100_000, 699), (2, 0, 300), (3, 0, 1)])
    == [(:category(1), 100_000, 699), (:category(2), 0, 300), (:pooled, 0, 1)]
}
