import ./mix { Mix }
import ./report { Report, Thresholds, compare }

// A mix whose categories are the positions in the list.
pub fn mix_of(counts: [Int]) -> Mix<Int> {
  var mix = Mix<Int>.new()
  for category, count in counts { mix.add(category, count) }
  mix
}

// The report on two such mixes.
pub fn compared(
  reference: [Int],
  recent: [Int],
  thresholds: Thresholds = Thresholds {},
) -> Report<Int> {
  compare(mix_of(reference), mix_of(recent), thresholds)
}
