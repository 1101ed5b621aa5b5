import drift { Mix }

// A mix with these counts, in this order.
pub fn mix(counts: [(Text, Int)]) -> Mix<Text> { Mix.of_counts(Map.of_pairs(counts)) }

// The categories "e{from}" up to "e{to}", which is left out.
pub fn numbered(from: Int, to: Int) -> List<Text> { List.filled_by(to - from, i => "e{from + i}") }

pub fn each_with(categories: [Text], count: Int) -> List<(Text, Int)> {
  categories.map(c => (c, count))
}
