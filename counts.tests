test "a move is exact, even between the largest mixes" {
  totals = Counts { reference: 1 << 56, recent: 1 << 56 }
  move = Move.of(Counts { reference: 1 << 56, recent: (1 << 56) - 1 }, totals)
  expect move.before == scaled_whole(totals)
  expect move.rise() == -(1 << 56) and move.shift() == 1 << 56
}

test "a shift is rounded by itself, and isn't the difference of two rounded shares" {
  expect Shares.of(Counts { reference: 1, recent: 2 }, Counts { reference: 3, recent: 4 })
    == Shares { reference: 0.333_333_333_333_333, recent: 0.5, shift: 0.166_666_666_666_666 }
}
