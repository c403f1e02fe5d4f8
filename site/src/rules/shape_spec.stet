// What a verdict on the shape has to be true of, and which one is due. None of this runs.
import ./hops { hops_apart }
import ./humps {
  Humps, dips_within, has_two_humps, holds_left_hump, holds_right_hump, is_reading,
  lies_between_humps,
}
import ./pile { Pile }
import ./shape { Shape, center_or_width_fault, verdict_of_one_reading }

// What has to be true of two piles for this to be said of them.
pub spec fn is_true_of(shape: Shape, guess: Pile, heap: Pile) -> Bool {
  match shape {
    :exact => guess == heap
    :close => is_a_likeness(guess, heap)
    :missed_hump(:left, bins) =>
      holds_left_hump(heap, bins) and 3 * guess.beads_in(bins) < heap.beads_in(bins)
    :missed_hump(:right, bins) =>
      holds_right_hump(heap, bins) and 3 * guess.beads_in(bins) < heap.beads_in(bins)
    :blurred_humps(bins) =>
      lies_between_humps(heap, bins) and not has_two_humps(guess) and not dips_within(guess, heap)
    :both_humps(bins) => lies_between_humps(heap, bins)
      and is_a_likeness(guess, heap)
      and dips_within(guess, heap)
      and 3 * guess.counts[..bins.start].sum() >= heap.counts[..bins.start].sum()
      and 3 * guess.counts[bins.end..].sum() >= heap.counts[bins.end..].sum()
    :false_valley(bins) => lies_between_humps(guess, bins) and not has_two_humps(heap)
    :shifted(:left) => guess.center() <= heap.center() - 60
    :shifted(:right) => guess.center() >= heap.center() + 60
    :too_wide => guess.spread() > heap.spread()
    :too_narrow => guess.spread() < heap.spread()
    :different => is_about_right(guess, heap) and not is_a_likeness(guess, heap)
  }
}

// What it takes to get a tick.
internal spec fn is_a_likeness(guess: Pile, heap: Pile) -> Bool {
  is_about_right(guess, heap) and hops_apart(guess.counts, heap.counts) <= 90
}

// The centers are under 0.6 bins apart, and neither pile is over a quarter wider than the other.
pub spec fn is_about_right(guess: Pile, heap: Pile) -> Bool {
  (guess.center() - heap.center()).abs() < 60
    and 4 * (guess.spread() - heap.spread()).abs() <= min(guess.spread(), heap.spread())
}

// Which of the verdicts that are true of two piles is the one to give. It takes shape.stet's word
// on the center, the width and each reading. `is_true_of` and the tests' slow model check those.
internal spec fn is_due(shape: Shape, guess: Pile, heap: Pile) -> Bool {
  is_poor = hops_apart(guess.counts, heap.counts) > 90
  broad = center_or_width_fault(guess, heap)
    else if is_poor { Shape.different } else { Shape.close }
  if guess == heap { return shape == :exact }
  if any_reading_catches(guess, heap) {
    return if broad == :close { shape is :both_humps(_) } else { shape == broad }
  }

  if every_reading_misses(guess, heap) { return shape is :missed_hump(_, _) }
  if any_reading_blurs(guess, heap) { return shape is :blurred_humps(_) }
  if not has_two_humps(heap) and any_reading_digs(guess, heap) { return shape is :false_valley(_) }
  shape == broad
}

// What one reading of the heap says of the guess.
internal spec fn verdict_of(guess: Pile, heap: Pile, humps: Humps) -> Shape? {
  opaque

  is_one_mound = not has_two_humps(guess) and not dips_within(guess, heap)
  verdict_of_one_reading(guess, heap, humps, is_one_mound)
}

internal spec fn any_reading_catches(guess: Pile, heap: Pile) -> Bool {
  any humps: Humps {
    is_reading(heap, humps) and verdict_of(guess, heap, humps) is some(:both_humps(_))
  }
}

internal spec fn every_reading_misses(guess: Pile, heap: Pile) -> Bool {
  has_two_humps(heap)
    and (every humps: Humps {
      if is_reading(heap, humps) { verdict_of(guess, heap, humps) is some(:missed_hump(_, _)) }
    })
}

internal spec fn any_reading_blurs(guess: Pile, heap: Pile) -> Bool {
  any humps: Humps {
    is_reading(heap, humps) and verdict_of(guess, heap, humps) is some(:blurred_humps(_))
  }
}

internal spec fn any_reading_digs(guess: Pile, heap: Pile) -> Bool {
  any drawn: Humps {
    is_reading(guess, drawn) and heap.beads_in(drawn.floor()) >= guess.beads_in(drawn.floor()) + 6
  }
}
