test "with no ramps, a bead moves half a bin at each row" (seed: u32) {
  var rng = random.new(seed)
  fall = Pegboard([], edit rng).drop_bead(edit rng)
  expect fall.columns.size == 16 and fall.columns[0] == 16
  for row in 1..16 {
    expect (fall.columns[row] - fall.columns[row - 1]).abs() == 1
  }

  expect (2 * fall.bin - fall.columns[15]).abs() == 1
}

test "a ramp carries a bead to its low end, and a wall turns it back" (seed: u32) {
  var rng = random.new(seed)
  ramp = Ramp { row: 1, from: 9, to: 0 }
  expect Pegboard([ramp], edit rng).drop_bead(edit rng).columns[2..4] == [0, 1]
  expect Pegboard([ramp.mirrored()], edit rng).drop_bead(edit rng).columns[2..4] == [32, 31]
}
