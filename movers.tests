import ./helpers { compared }

test "movers are ranked by their shift, with a rise before an equal fall" {
  report = compared([4000, 3000, 2000, 990, 10], [200, 250, 400, 148, 2])
  expect report.movers.map(mover => (mover.group, F64(mover.shift))) == [
    (:category(2), 0.2),
    (:category(0), 0.2),
    (:category(1), 0.05),
    (:category(3), 0.049),
    (:pooled, 0.001),
  ]

  top = report.movers[0]
  expect top.counts == Counts { reference: 2000, recent: 400 }
  expect top.reference_share == 0.2 and top.recent_share == 0.4 and top.p_value < 1e-20
}
