import ./samples { pile_at }

fn sketch_at(first: Int, heights: [Height]) -> Sketch {
  var sketch = Sketch()
  for offset, height in heights { sketch.set(first + offset, height) }

  sketch
}

test "a blank sketch makes no pile" { expect Sketch().to_pile() is none }

test "the faintest mark gets all of the beads" {
  expect sketch_at(16, [1]).to_pile() == pile_at(16, [100])
}

test "a small sketch and a large one of the same shape make the same pile" {
  expect sketch_at(3, [1, 2, 0, 1]).to_pile() == pile_at(3, [25, 50, 0, 25])
  expect sketch_at(3, [200, 400, 0, 200]).to_pile() == pile_at(3, [25, 50, 0, 25])
}

test "the odd bead of three equal bins goes in the middle" {
  expect sketch_at(0, [70, 70, 70]).to_pile() == pile_at(0, [33, 34, 33])
}
