import ./rules/pile { Bin }
import ./rules/samples { pile_from }
import ./rules/sketch { Sketch }

test "the keys' smallest step can draw any pile, at one press for each bead" (bins: List<Bin>) {
  pile = pile_from(bins)
  var sketch = Sketch()
  for bin, count in pile.counts { sketch.set(bin, count * small_step) }

  expect sketch.to_pile() == pile
}
