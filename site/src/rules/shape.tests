import ./samples { guesses_and_heaps, landings_at, leaning, peak, pile_at }

fn twins() -> Pile { pile_at(3, [5, 10, 10, 5, 0, 0, 10, 25, 25, 10]) }

test "a hump that wasn't drawn is named by its side" {
  expect judge_shape(pile_at(9, [20, 30, 30, 20]), twins())
    == :missed_hump(:left, Stretch { start: 0, end: 7 })
  expect judge_shape(pile_at(3, [20, 30, 30, 20]), twins())
    == :missed_hump(:right, Stretch { start: 9, end: 17 })
}

test "a hump is missed if under a third of its side is drawn" {
  expect judge_shape(pile_at(5, [9, 0, 0, 0, 0, 91]), twins()) is :missed_hump(:left, _)
  third = pile_at(5, [10, 0, 0, 0, 0, 90])
  expect verdict_of_all_readings(third, twins()) is some(:both_humps(_))
  expect judge_shape(third, twins()) == :shifted(:right)
}

test "of three humps, the bins that are named lie beyond the deepest valley" {
  heap = pile_at(0, [10, 10, 1, 1, 20, 20, 0, 0, 19, 19])
  expect judge_shape(pile_at(4, [50, 50]), heap)
    == :missed_hump(:right, Stretch { start: 8, end: 17 })
  expect judge_shape(pile_at(8, [50, 50]), heap)
    == :missed_hump(:left, Stretch { start: 0, end: 6 })
}

test "where the readings miss different humps, the leftmost one names the side" {
  heap = pile_at(3, [15, 15, 0, 0, 20, 20, 0, 0, 15, 15])
  expect judge_shape(pile_at(7, [50, 50]), heap)
    == :missed_hump(:left, Stretch { start: 0, end: 5 })
}

test "humps that only some readings miss are blurred, at the leftmost valley that says so" {
  heap = pile_at(2, [25, 25, 0, 0, 0, 0, 0, 0, 0, 0, 25, 25])
  expect judge_shape(pile_at(4, [10; 10]), heap) == :blurred_humps(Stretch { start: 6, end: 8 })
}

test "one mound over two humps blurs them, and even a shallow dip catches them" {
  valley = Stretch { start: 7, end: 9 }
  expect judge_shape(pile_at(3, [10; 10]), twins()) == :blurred_humps(valley)
  expect judge_shape(pile_at(4, [12, 12, 10, 9, 9, 14, 17, 17]), twins()) == :shifted(:left)
  expect judge_shape(pile_at(4, [11, 11, 9, 8, 8, 12, 14, 14, 13]), twins()) == :both_humps(valley)
}

test "a sketch that has both humps is told of its center first, and then of its width" {
  expect judge_shape(pile_at(5, [50, 0, 0, 0, 0, 50]), twins()) == :shifted(:left)
  expect judge_shape(pile_at(5, [5, 35, 0, 0, 55, 5]), twins()) == :shifted(:left)
  expect judge_shape(pile_at(5, [5, 15, 0, 0, 40, 40]), twins()) == :too_narrow
}

test "two humps that are drawn in the wrong place weren't missed" {
  expect judge_shape(pile_at(1, [5, 10, 10, 5, 0, 0, 10, 25, 25, 10]), twins()) == :shifted(:left)
}

test "two humps with an empty bin between them weren't blurred into one, though one is small" {
  heap = pile_at(1, [1, 8, 8, 2, 2, 1, 0, 0, 4, 20, 21, 19, 11, 3])
  guess = pile_at(1, [2, 3, 3, 2, 1, 0, 1, 6, 19, 24, 22, 13, 4])
  expect not judge_shape(guess, heap).is_missed_hump()
}

test "one mound still blurs two humps if a few strays are drawn beyond them" {
  expect judge_shape(pile_at(0, [3, 0, 0, 7] + [10; 9]), twins()) is :blurred_humps(_)
}

test "a guess at a single hump is judged by its valleys, its place and its width" {
  expect judge_shape(peak(), peak()) == :exact
  expect judge_shape(twins(), peak()) == :false_valley(Stretch { start: 7, end: 9 })
  expect judge_shape(pile_at(7, [15, 20, 30, 20, 15]), peak()) == :shifted(:right)
  expect judge_shape(pile_at(4, [10; 10]), peak()) == :too_wide
  expect judge_shape(pile_at(7, [25, 50, 25]), peak()) == :too_narrow
  expect judge_shape(pile_at(6, [15, 20, 30, 20, 15]), peak()) == :close
}

test "a valley is mentioned once it's six beads off, and a dip counts once it's three deep" {
  expect judge_shape(pile_at(2, [2, 2, 2, 2, 2, 3, 3, 84]), twins()) is :blurred_humps(_)
  expect not judge_shape(pile_at(2, [2, 2, 2, 2, 2, 2, 3, 85]), twins()).is_about_humps()
  expect judge_shape(twins(), pile_at(8, [6, 94])) is :false_valley(_)
  expect judge_shape(twins(), pile_at(8, [5, 95])) == :too_wide
  expect judge_shape(pile_at(4, [10, 10, 10, 9, 9, 12, 20, 20]), twins()) is :blurred_humps(_)
  expect judge_shape(pile_at(4, [10, 10, 10, 9, 8, 13, 20, 20]), twins()) is :both_humps(_)
}

test "a width is wrong once one pile is over a quarter wider than the other" {
  narrow = pile_at(7, [20, 60, 20])
  expect judge_shape(pile_at(7, [25, 50, 25]), narrow) == :close
  expect judge_shape(pile_at(7, [26, 48, 26]), narrow) == :too_wide
  expect judge_shape(narrow, pile_at(7, [25, 50, 25])) == :close
  expect judge_shape(narrow, pile_at(7, [26, 48, 26])) == :too_narrow
}

test "a guess is too far to one side once its center is 0.6 bins off" {
  expect judge_shape(leaning(59), peak()) == :too_narrow
  expect judge_shape(leaning(60), peak()) == :shifted(:right)
  expect judge_shape(leaning(-60), peak()) == :shifted(:left)
}

// README.md's rules for the shape, done slowly. They share no code with humps.stet.
fn pair_at(pile: Pile, bin: Int) -> Int { pile.counts[bin..bin + 2].sum() }

fn model_depth(pile: Pile, humps: Humps) -> Int {
  min(pair_at(pile, humps.left), pair_at(pile, humps.right)) - pair_at(pile, humps.valley)
}

fn model_readings(pile: Pile) -> List<Humps> {
  pairs = List.filled_by(16, bin => pair_at(pile, bin))
  var all = List<Humps>()
  for valley in 2..14 {
    for left in 0..valley - 1 {
      for right in valley + 2..16 {
        if min(pairs[left], pairs[right]) >= max(10, 2 * pairs[valley])
            and pairs[..valley - 1].max() == pairs[left]
            and pairs[valley + 2..].max() == pairs[right] {
          all.push(Humps { left, valley, right })
        }
      }
    }
  }

  all.filter(humps => all.all(other => model_depth(pile, other) <= model_depth(pile, humps)))
}

fn model_verdict(guess: Pile, heap: Pile, humps: Humps) -> Shape? {
  valley = Stretch { start: humps.valley, end: humps.valley + 2 }
  for (side, start, end) in [(Side.left, 0, valley.start), (Side.right, valley.end, 17)] {
    if 3 * guess.counts[start..end].sum() < heap.counts[start..end].sum() {
      return :missed_hump(side, Stretch { start, end })
    }
  }

  if model_depth(guess, humps) >= 3 { return :both_humps(valley) }
  if has_dip_within(guess, heap) or not model_readings(guess).is_empty() { return none }
  if guess.beads_in(valley) - heap.beads_in(valley) >= 6 { :blurred_humps(valley) } else { none }
}

fn model_fault(guess: Pile, heap: Pile) -> Shape? {
  if heap.center() - guess.center() >= 60 { return :shifted(:left) }
  if guess.center() - heap.center() >= 60 { return :shifted(:right) }
  if 100 * guess.spread() > 125 * heap.spread() { return :too_wide }
  if 100 * heap.spread() > 125 * guess.spread() { return :too_narrow }

  // The shortest way pairs the beads off in order.
  (drawn, fell) = (landings_at(0, guess.counts), landings_at(0, heap.counts))
  score = List.filled_by(100, bead => (drawn[bead] - fell[bead]).abs()).sum()
  if score > 90 { :different } else { none }
}

fn model_shape(guess: Pile, heap: Pile) -> Shape {
  if guess == heap { return :exact }
  verdicts = model_readings(heap).map(humps => model_verdict(guess, heap, humps))
  for verdict in verdicts {
    if verdict is some(:both_humps(bins)) { return model_fault(guess, heap) else :both_humps(bins) }
  }

  is_missed = verdicts.all(verdict => verdict is some(:missed_hump(_, _)))
  for verdict in verdicts {
    if verdict is some(shape) and (is_missed or shape is :blurred_humps(_)) { return shape }
  }

  for drawn in model_readings(guess) {
    if verdicts.is_empty() and pair_at(heap, drawn.valley) - pair_at(guess, drawn.valley) >= 6 {
      return :false_valley(Stretch { start: drawn.valley, end: drawn.valley + 2 })
    }
  }

  model_fault(guess, heap) else :close
}

test "the verdict on the shape, with its side and its bins, agrees with a slow model" (show: u16) {
  for (guess, heap) in guesses_and_heaps(show) {
    readings = model_readings(heap)
    expect readings_of(heap) == readings and is_double_humped(heap) == not readings.is_empty()
    expect judge_shape(guess, heap) == model_shape(guess, heap)
  }
}
