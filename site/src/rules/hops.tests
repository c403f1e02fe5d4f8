import ./samples { landings_at, pile_at, pile_from }

test "a perfect guess needs no hops" {
  expect fewest_hops(pile_at(7, [30, 40, 30]), pile_at(7, [30, 40, 30])).is_empty()
}

test "the worst guess carries every bead across the whole board" {
  expect fewest_hops(pile_at(0, [100]), pile_at(16, [100])).size == 1600
}

test "one bead finishes its journey before the next one starts" {
  hops = fewest_hops(pile_at(8, [100]), pile_at(6, [1, 0, 98, 0, 1]))
  expect hops.map(hop => "{hop.from}>{hop.to}").join(" ") == "8>7 7>6 8>9 9>10"
}

test "the score is the cost of pairing the beads off from left to right" (
  a: List<Bin>,
  b: List<Bin>,
) {
  (guess, truth) = (pile_from(a), pile_from(b))
  ends = landings_at(0, truth.counts)
  var cost = 0
  for i, start in landings_at(0, guess.counts) { cost += (ends[i] - start).abs() }

  expect fewest_hops(guess, truth).size == cost
}
