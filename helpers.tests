import ./mix { Mix }

// A mix whose categories are the positions in the list.
pub fn mix_of(counts: [Int]) -> Mix<Int> {
  var mix = Mix<Int>.new()
  for category, count in counts { mix.add(category, count) }
  mix
}
