import ./rules/pile { Bin }
import ./rules/samples { pile_from }
import ./rules/sketch { Sketch, full_height }

test "the keys' smallest step can draw any pile, at one press for each bead" (bins: List<Bin>) {
  pile = pile_from(bins)
  var sketch = Sketch()
  for bin, count in pile.counts { sketch.set(bin, min(count * height_step, full_height)) }

  expect sketch.to_pile() == pile
}
