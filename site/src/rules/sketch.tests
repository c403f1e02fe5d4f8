import ./samples { pile_at }

fn sketch_at(first: Int, heights: [Height]) -> Sketch {
  var sketch = Sketch()
  for offset, height in heights { sketch.set(first + offset, height) }

  sketch
}

test "a blank sketch makes no pile" { expect Sketch().to_pile() is none }

test "the faintest mark gets all of the beads" {
  expect sketch_at(16, [1]).to_pile() == pile_at(16, [100])
}

test "a small sketch and a large one of the same shape make the same pile" {
  expect sketch_at(3, [1, 2, 0, 1]).to_pile() == pile_at(3, [25, 50, 0, 25])
  expect sketch_at(3, [200, 400, 0, 200]).to_pile() == pile_at(3, [25, 50, 0, 25])
}

test "the odd bead of three equal bins goes in the middle" {
  expect sketch_at(0, [70, 70, 70]).to_pile() == pile_at(0, [33, 34, 33])
}

fn marks_at(places: [(F64, F64)]) -> List<Mark> {
  places.map(((across, height)) => Mark { across, height })
}

test "a quick stroke fills the bins that it skips, and is the same in both directions" {
  marks = marks_at([(2.0, 0.0), (2.4, 40.0), (4.0, 200.0), (4.4, 180.0), (8.0, 0.0)])
  expect Sketch().with_stroke(marks) == sketch_at(3, [100, 200, 150, 100, 50])
  expect Sketch().with_stroke(marks.reversed()) == sketch_at(3, [100, 200, 150, 100, 50])
}

test "a stroke inside one bin changes only that bin, to where the stroke ends" {
  marks = marks_at([(3.8, 300.0), (4.2, 200.0), (4.3, 70.0)])
  expect sketch_at(3, [10, 20, 30]).with_stroke(marks) == sketch_at(3, [10, 70, 30])
}

test "a stroke that leaves the curtain stays at its edge" {
  marks = marks_at([(14.0, -90.0), (15.0, 900.0), (30.0, 900.0)])
  expect Sketch().with_stroke(marks) == sketch_at(15, [400, 400])
}
