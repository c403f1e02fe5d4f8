import ./hops { fewest_hops }
import ./samples { pile_from }

// The spots that one pile fills and the other doesn't.
fn spots_above(pile: Pile, other: Pile) -> List<(Int, Int)> {
  var spots = List<(Int, Int)>()
  for bin, count in pile.counts {
    for level in other.counts[bin]..count { spots.push((bin, level)) }
  }

  spots
}

fn in_order(spots: [Spot]) -> List<(Int, Int)> {
  spots.map(spot => (Int(spot.bin), spot.level)).sorted()
}

test "each spare bead fills one gap, and the hops shown add up to the score" (
  a: List<Bin>,
  b: List<Bin>,
) {
  (guess, heap) = (pile_from(a), pile_from(b))
  hops = fewest_hops(guess, heap)
  dance = Dance(guess, hops)
  expect in_order(dance.journeys.map(journey => journey.stops[0])) == spots_above(guess, heap)
  expect in_order(dance.journeys.map(journey => journey.goal())) == spots_above(heap, guess)
  expect dance.hops_made(0.0) == 0
  expect dance.is_over(10.0) and dance.hops_made(10.0) == hops.size
}

test "no bead comes to rest before the one below it" (a: List<Bin>, b: List<Bin>) {
  guess = pile_from(a)
  journeys = Dance(guess, fewest_hops(guess, pile_from(b))).journeys
  for upper in journeys {
    below = Spot { ..upper.goal(), level: upper.goal().level - 1 }
    expect journeys.all(lower => lower.goal() != below or lower.end() <= upper.end() + 0.001)
  }
}
