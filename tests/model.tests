// Checks reports against the definitions in README.md, worked out plainly from lists of items.

import drift { Group, Mix, Thresholds, compare }

type Count = Int where 0 <= it <= 60

fn items_of(counts: [Count]) -> List<Int> {
  var items = List<Int>()
  for category, count in counts { items.grow_by(count, category) }
  items
}

fn share(items: [Int], categories: [Int]) -> F64 {
  F64(items.count(item => categories.has(item))) / F64(items.size)
}

test "movers and the distance follow their definitions" (first: [Count; 6], second: [Count; 6]) {
  before = items_of(first) + [0]
  after = items_of(second) + [5]
  report = compare(Mix.of(before), Mix.of(after), Thresholds { min_items: 1 })

  var pooled = List<Int>()
  for category in 0..6 {
    expected = share(before + after, [category]) * F64(min(before.size, after.size))
    match report.movers.first_where(mover => mover.group == :category(category)) {
      some(mover) => expect expected > 5.0 - 1e-9 or mover.p_value <= 0.01
      none => {
        expect expected < 5.0 - 1e-9
        pooled.push(category)
      }
    }
  }

  var moved = 0.0
  for mover in report.movers {
    members = match mover.group {
      :category(category) => [category] + List<Int>()
      :pooled => pooled
    }

    shift = (share(after, members) - share(before, members)).abs()
    expect mover.reference_share.is_near(share(before, members), 1e-12)
    expect mover.recent_share.is_near(share(after, members), 1e-12)
    expect mover.shift.is_near(shift, 1e-12)
    moved += shift
  }

  expect report.distance.is_near(moved / 2.0, 1e-12)
}
