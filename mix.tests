test "a mix counts each category" {
  var mix = Mix<Text>.of(["US", "DE", "US"])
  mix.add("FR")
  mix.add("DE", 4)
  expect mix.counts == Map.of_pairs([("US", 2), ("DE", 5), ("FR", 1)])
  expect mix.total == 8 and mix.count_of("DE") == 5 and mix.count_of("JP") == 0
}

test "a count of zero doesn't make a category known" {
  mix = Mix.of_counts(Map.of_pairs([(404, 0), (200, 3)]))
  expect mix.counts.keys() == [200]
}

test "a count that's out of range is refused, and changes nothing" {
  var mix = Mix<Int>.new()
  mix.add(1, max_total - 1)
  expect mix.add(2, -1) fails :negative
  expect mix.add(2, each(2, Int.max_value())) fails :too_many
  expect mix.total == max_total - 1 and mix.counts.size == 1
  mix.add(2)
  expect mix.total == max_total
  expect Mix.of_counts(Map.of_pairs([(1, 5), (2, -5)])) fails :negative
}

test "a mix can be rebuilt from its counts" (items: List<u8>) {
  mix = Mix.of(items)
  expect Mix.of_counts(mix.counts) == mix
}
