import ./helpers { compared }
import ./pooling { Group }
import ./report { Thresholds }

fn blamed(
  reference: [Int],
  recent: [Int],
  thresholds: Thresholds = Thresholds {},
) -> List<Group<Int>> {
  compared(reference, recent, thresholds).responsible.map(mover => mover.group)
}

test "a category that's renamed is named under both names" {
  expect blamed([5000, 3800, 1200, 0], [505, 375, 0, 120]) == [:category(3), :category(2)]
}

test "a newcomer is named, and not the categories that it diluted" {
  expect blamed([2500, 2500, 2500, 2500, 0], [200, 200, 200, 200, 200]) == [:category(4)]
}

test "a category that takes over the whole stream is named, even if it was most of it before" {
  expect blamed([850, 100, 50], [1000, 0, 0]) == [:category(0), :category(1)]
}

test "a bigger shift that could be chance isn't named" {
  expect blamed([5000, 5000, 0], [74, 104, 22]) == [:category(2)]
}

test "a second change that's large by itself is named beside a much larger one" {
  expect blamed([5000, 1500, 3500, 0, 0], [0, 0, 350, 500, 150])
    == [:category(3), :category(0), :category(4), :category(1)]
}

test "a small change beside a large one isn't named, however significant" {
  expect blamed([50_000, 50_000, 0], [70_000, 29_000, 1000]) == [:category(1), :category(0)]
}

test "the pool is named for a flood of categories that each appear once" {
  expect blamed(List.filled(4, 10_000), List.filled(4, 175) + List.filled(300, 1)) == [:pooled]
}

// The rises are just under half as striking as the falls. Three items are a lot for a category that
// a million didn't have.
test "a change that's spread thinly names its most striking movers" {
  (stray, also_named) = each((0, 0), (1, 0), (3, 1))
  recent = List.filled(30, 17) + List.filled(30, 3) + List.filled(40, 10) + [stray]
  named = blamed(List.filled(100, 10_000), recent)
  expect names_all(named, 30, 60) and named.size == 30 + also_named
}

// The first category is half of the stream, so 0.6% more or less of it is ordinary noise.
test "a big category's noise doesn't take the blame for a change in the small ones" {
  reference = [50_000] + List.filled(500, 100)
  recent = [4940] + List.filled(255, 16) + List.filled(245, 4)
  named = blamed(reference, recent)
  expect named.size == 500 and not named.has(:category(0))
}

fn range_of(size: Size) -> List<Int> { List.filled_by(size, i => i) }

test "nobody is named without drift" {
  expect blamed([50_000, 50_000], [55_000, 45_000]).is_empty()
}

test "the caller's min_distance decides which second change is large by itself" {
  reference = [5000, 1500, 3500, 0, 0]
  recent = [0, 0, 350, 500, 150]
  expect blamed(reference, recent, Thresholds { min_distance: 0.15 }).size == 4
  expect blamed(reference, recent, Thresholds { min_distance: 0.16 })
    == [:category(3), :category(0)]
}

test "the caller's max_p_value decides which movers could be chance" {
  expect blamed([5000, 5000, 0], [74, 104, 22], Thresholds { max_p_value: 0.5 })
    == [:category(0), :category(2)]
}

// The distance is about 0.067 more than chance would give, so the newcomer needs 14 items.
test "noise in the other categories shares the blame only if a newcomer is too small for it all" {
  noisy = List.filled(10, 25) + List.filled(10, 14)
  expect blamed(List.filled(20, 10_000), noisy + [14]) == [:category(20)]
  expect blamed(List.filled(20, 10_000), noisy + [13]).size == 1 + 10
  expect blamed(List.filled(20, 10_000), noisy + [10]).size == 1 + 20
}

// Each newcomer is far more striking than the first 100, and it takes 6 of them to make half of
// what chance leaves of the distance.
test "the most striking movers take all the blame once they account for a spread change" {
  reference = List.filled(100, 10_000)
  spread = List.filled(50, 14) + List.filled(50, 6)
  expect blamed(reference, spread + List.filled(5, 8)).size == 5 + 50
  newcomers = each(6, 16, 17)
  expect blamed(reference, spread + List.filled(newcomers, 8)).size == newcomers
}

// The first newcomer is 2/5 of the items and the second is 2/9, which is half as striking.
test "a mover that's exactly half as striking as the last one needed is named" {
  reference = List.filled(17, 1000)
  thresholds = Thresholds { min_distance: 0.3 }
  expect blamed(reference, List.filled(17, 100) + [1800, 1000], thresholds)
    == [:category(17), :category(18)]
  expect blamed(reference, List.filled(16, 100) + [101, 1800, 999], thresholds) == [:category(17)]
}

// The newcomers are a sixth of the recent items, and the distance is a third.
test "newcomers that are half of a spread change take all the blame" {
  recent = List.filled(50, 16) + List.filled(50, 4) + List.filled(20, 10)
  expect blamed(List.filled(100, 10_000), recent).size == 20
}

test "a category whose share didn't move isn't named, even if any distance will do" {
  recent = List.filled(30, 17) + List.filled(30, 3) + List.filled(40, 10)
  named = blamed(List.filled(100, 10_000), recent, Thresholds { min_distance: 0.0 })
  expect named == range_of(30).map(offset => Group<Int>.category(30 + offset))
}

// The first shift is the least that there can be with these totals.
test "the slightest move is more striking than none" {
  totals = Counts { reference: 1 << 55, recent: (1 << 55) + 1 }
  expect strikingness(Counts { reference: (1 << 55) - 1, recent: 1 << 55 }, totals) > 0
  expect strikingness(totals, totals) == 0
}

fn names_all(named: [Group<Int>], from: Int, to: Int) -> Bool {
  named.count(group => group is :category(category) and from <= category < to) == to - from
}

test "stores that closed are named, and not just a small newcomer" {
  named = blamed(List.filled(200, 5000), List.filled(100, 98) + List.filled(100, 0) + [200])
  expect names_all(named, 100, 200)
}

test "stores that fell are named, and not just a big category that rose a little" {
  recent = [5250] + List.filled(250, 15) + List.filled(250, 4)
  expect names_all(blamed([500_000] + List.filled(500, 1000), recent), 251, 501)
}

test "a big category that barely moved isn't named, even when that's significant" {
  recent = [494_000] + List.filled(255, 1600) + List.filled(245, 400)
  named = blamed([5_000_000] + List.filled(500, 10_000), recent)
  expect names_all(named, 256, 501) and not named.has(:category(0))
}

test "one stray item doesn't take the blame for a change in other categories" {
  expect names_all(blamed(List.filled(4, 250_000), [62, 62, 38, 38, 1]), 0, 4)
}

test "a flood of several newcomers is named, and not just the category that it diluted" {
  named = blamed([600_000, 250_000, 150_000], [4200, 1750, 1050] + List.filled(4, 750))
  expect names_all(named, 3, 7) and not named.has(:category(1)) and not named.has(:category(2))
}

test "a flood takes all the blame from categories that are only noisy" {
  recent = List.filled(50, 11) + List.filled(50, 7) + [300]
  expect blamed(List.filled(100, 10_000), recent) == [:category(100)]
}

// Some categories that all have the same counts. Each count is a digit and a number of zeros, so
// that a mix has categories of very different sizes.
data Kind { categories: u8, before: (Digit, Zeros), after: (Digit, Zeros) }
type Digit = Int where 0 <= it <= 9
type Zeros = Int where 0 <= it <= 5

test "those who are named account for a drift, whatever the sizes of the categories" (
  kinds: [Kind; 4],
) {
  var reference = List<Int>(), recent = List<Int>()
  for Kind { categories, before, after } in kinds {
    reference.grow_by(categories, before.0 * 10.pow(before.1))
    recent.grow_by(categories, after.0 * 10.pow(after.1))
  }

  min_distance: Fraction = each(0.0, 0.1)
  report = compared(reference, recent, Thresholds { min_distance })
  if not report.has_drifted() { return }

  named = report.responsible
  expect named.sum(mover => F64(mover.shift)) >= (report.distance - report.chance_distance) / 2.0
  expect named.all(mover => mover.shift > 0.0)
  far = report.movers.filter(mover => mover.shift > 0.0 and mover.shift >= min_distance)
  expect named.count(mover => mover.p_value <= 0.01 and mover.shift >= min_distance)
    == far.count(mover => mover.p_value <= 0.01)
}
