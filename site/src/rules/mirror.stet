// The proof that left and right are judged alike. None of this runs.
import ./hops { crossings, hops_apart }
import ./humps {
  Humps, Pair, are_fullest_humps, beads_at, dips_at, dips_within, has_two_humps, is_reading,
}
import ./pile { Pile, bead_count, bin_count }
import ./shape { Shape, center_or_width_fault }
import ./shape_spec {
  any_reading_blurs, any_reading_catches, any_reading_digs, every_reading_misses, is_due,
  verdict_of,
}

// The two get the same headline, with left and right swapped. Their evidence may differ, since
// that's the leftmost reading's.
spec fn are_alike(shape: Shape, other: Shape) -> Bool {
  match shape {
    :missed_hump(_, _) => other is :missed_hump(_, _)
    :blurred_humps(_) => other is :blurred_humps(_)
    :both_humps(_) => other is :both_humps(_)
    :false_valley(_) => other is :false_valley(_)
    :shifted(side) => other is :shifted(other_side) and other_side != side
    :exact | :close | :too_wide | :too_narrow | :different => other == shape
  }
}

// An Outcome's verdict is one that's due, so this covers every verdict on the page.
pub proof fn mirror_keeps_shape(guess: Pile, heap: Pile, guess_image: Pile, heap_image: Pile) {
  require mirrors(guess_image, guess) and mirrors(heap_image, heap)
  claim every shape: Shape {
    every other: Shape {
      if is_due(shape, guess, heap) and is_due(other, guess_image, heap_image) {
        are_alike(shape, other)
      }
    }
  }

  prove are_alike(
    center_or_width_fault(guess_image, heap_image) else :close,
    center_or_width_fault(guess, heap) else :close,
  ) by {
    mirror_keeps_measures(guess, guess_image)
    mirror_keeps_measures(heap, heap_image)
  }

  prove hops_apart(guess_image.counts, heap_image.counts)
      == hops_apart(guess.counts, heap.counts) by {
    mirror_keeps_score(guess, heap, guess_image, heap_image, bin_count)
  }

  mirror_keeps_verdicts(guess, heap, guess_image, heap_image)
  mirror_keeps_verdicts(guess_image, heap_image, guess, heap)
}

proof fn mirror_keeps_verdicts(guess: Pile, heap: Pile, guess_image: Pile, heap_image: Pile) {
  require mirrors(guess_image, guess) and mirrors(heap_image, heap)
  claim has_two_humps(heap_image) == has_two_humps(heap)
  claim if any_reading_catches(guess, heap) { any_reading_catches(guess_image, heap_image) }
  claim if every_reading_misses(guess_image, heap_image) { every_reading_misses(guess, heap) }
  claim if any_reading_blurs(guess, heap) { any_reading_blurs(guess_image, heap_image) }
  claim if any_reading_digs(guess, heap) { any_reading_digs(guess_image, heap_image) }

  mirror_keeps_readings(guess, guess_image)
  mirror_keeps_readings(heap, heap_image)
  prove every humps: Humps {
    are_alike(
      verdict_of(guess_image, heap_image, mirrored(humps)) else :close,
      verdict_of(guess, heap, humps) else :close,
    )
  } by {
    mirror_keeps_verdict(guess, heap, guess_image, heap_image, humps)
  }

  prove every humps: Humps {
    guess_image.beads_in(mirrored(humps).floor()) == guess.beads_in(humps.floor())
      and heap_image.beads_in(mirrored(humps).floor()) == heap.beads_in(humps.floor())
  }
}

proof fn mirror_keeps_verdict(
  guess: Pile,
  heap: Pile,
  guess_image: Pile,
  heap_image: Pile,
  humps: Humps,
) {
  require mirrors(guess_image, guess) and mirrors(heap_image, heap)
  claim are_alike(
    verdict_of(guess_image, heap_image, mirrored(humps)) else :close,
    verdict_of(guess, heap, humps) else :close,
  )

  mirror_swaps_sides(guess, guess_image, humps)
  mirror_swaps_sides(heap, heap_image, humps)
  mirror_keeps_readings(guess, guess_image)

  // Each pile is the other's image, so a dip carries over both ways.
  mirror_keeps_dips(guess, heap, guess_image, heap_image)
  mirror_keeps_dips(guess_image, heap_image, guess, heap)
}

spec fn mirrored(humps: Humps) -> Humps {
  last = bin_count - 2
  Humps { left: last - humps.right, valley: last - humps.valley, right: last - humps.left }
}

proof fn mirror_keeps_readings(pile: Pile, image: Pile) {
  require mirrors(image, pile)
  claim has_two_humps(image) == has_two_humps(pile)
  claim every humps: Humps { mirrored(humps).depth(image) == humps.depth(pile) }
  claim every humps: Humps {
    is_reading(image, mirrored(humps)) == is_reading(pile, humps)
  }

  prove every pair: Pair {
    beads_at(image, bin_count - 2 - pair) == beads_at(pile, pair)
  }

  prove every humps: Humps { mirrored(humps).depth(image) == humps.depth(pile) }
  prove every humps: Humps {
    are_fullest_humps(image, mirrored(humps)) == are_fullest_humps(pile, humps)
  }
}

proof fn mirror_keeps_dips(guess: Pile, heap: Pile, guess_image: Pile, heap_image: Pile) {
  require mirrors(guess_image, guess) and mirrors(heap_image, heap)
  claim if dips_within(guess, heap) { dips_within(guess_image, heap_image) }

  prove every low in 0..bin_count {
    if dips_at(guess, heap, low) { dips_at(guess_image, heap_image, bin_count - 1 - low) }
  } by {
    mirror_keeps_beads(heap, heap_image, low)
  }
}

proof fn mirror_swaps_sides(pile: Pile, image: Pile, humps: Humps) {
  require mirrors(image, pile)
  claim image.beads_in(mirrored(humps).left_side()) == pile.beads_in(humps.right_side())
  claim image.beads_in(mirrored(humps).floor()) == pile.beads_in(humps.floor())
  claim image.beads_in(mirrored(humps).right_side()) == pile.beads_in(humps.left_side())

  mirror_keeps_beads(pile, image, humps.valley)
}

spec fn mirrors(image: Pile, pile: Pile) -> Bool {
  every bin in 0..bin_count { image.counts[bin] == pile.counts[bin_count - 1 - bin] }
}

// A mirror image has its center as far from the other wall, and is just as wide.
proof fn mirror_keeps_measures(pile: Pile, image: Pile) {
  require mirrors(image, pile)
  claim image.center() == 100 * (bin_count - 1) - pile.center()
  claim image.spread() == pile.spread()

  mirror_keeps_moments(pile, image, pile.center(), bin_count)
}

// As many beads cross each wall as cross the one opposite it in the mirror.
proof fn mirror_keeps_score(
  guess: Pile,
  heap: Pile,
  guess_image: Pile,
  heap_image: Pile,
  end: Int,
) {
  require mirrors(guess_image, guess) and mirrors(heap_image, heap) and 1 <= end <= bin_count
  claim hops_apart(guess_image.counts, heap_image.counts)
    == crossings_before(guess, heap, end)
      + crossings_before(guess_image, heap_image, bin_count + 1 - end)

  if end > 1 {
    mirror_keeps_score(guess, heap, guess_image, heap_image, end - 1)
    mirror_keeps_beads(guess, guess_image, end - 1)
    mirror_keeps_beads(heap, heap_image, end - 1)
  }
}

spec fn crossings_before(guess: Pile, heap: Pile, end: Int) -> Int {
  range_list(0, end).sum(wall => crossings(guess.counts, heap.counts, wall))
}

proof fn mirror_keeps_moments(pile: Pile, image: Pile, point: Int, end: Int) {
  require mirrors(image, pile) and 0 <= end <= bin_count

  spec opposite = 100 * (bin_count - 1) - point
  claim image.moment(bin_count) - image.moment(bin_count - end)
    == (bin_count - 1) * pile.counts[..end].sum() - pile.moment(end)
  claim image.deviation(opposite, bin_count) - image.deviation(opposite, bin_count - end)
    == pile.deviation(point, end)

  if end > 0 {
    mirror_keeps_moments(pile, image, point, end - 1)
    prove image.counts[bin_count - end] == pile.counts[end - 1]
  }
}

proof fn mirror_keeps_beads(pile: Pile, image: Pile, end: Int) {
  require mirrors(image, pile) and 0 <= end <= bin_count
  claim image.counts[..bin_count - end].sum() == bead_count - pile.counts[..end].sum()

  if end > 0 { mirror_keeps_beads(pile, image, end - 1) }
}
