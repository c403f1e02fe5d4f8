// The verdict on a guess's shape. shape_spec.stet says what each verdict means, and when it's due.
import ./hops { fewest_hops }
import ./humps {
  Humps, dips_at_valley, dips_within, has_dip_within, has_two_humps, is_double_humped, is_reading,
  leaves_out_a_hump, lies_between_humps, readings_of,
}
import ./pile { Pile, Side, Stretch, is_mostly_missing, side_of }
import ./shape_spec {
  any_reading_blurs, any_reading_catches, any_reading_digs, every_reading_misses, is_a_likeness,
  is_due, is_true_of, verdict_of,
}

pub type Shape =
  | exact
  | close
  | missed_hump(Side, Stretch)
  | blurred_humps(valley: Stretch)
  | both_humps(valley: Stretch)
  | false_valley(Stretch)
  | shifted(Side)
  | too_wide
  | too_narrow
  | different

pub fn Shape.is_missed_hump(self) -> Bool { self is :missed_hump(_, _) | :blurred_humps(_) }

pub fn Shape.is_about_humps(self) -> Bool { @is_missed_hump() or self is :both_humps(_) }

// A valley has to be off by this many beads to be worth a mention.
const valley_margin = 6

const worst_score_with_tick = 90

pub fn judge_shape(guess: Pile, heap: Pile) -> Shape {
  claim is_true_of(result, guess, heap)
  claim if leaves_out_a_hump(guess, heap) { result is :missed_hump(_, _) }
  claim is_due(result, guess, heap)

  if guess == heap { return :exact }
  fault = overall_fault(guess, heap)
  if not is_double_humped(heap) { return false_valley_in(guess, heap) else fault else :close }
  verdict = verdict_of_all_readings(guess, heap) else return fault else :close

  // Catching both humps gets a tick, so it gives way to any other fault.
  if verdict is :both_humps(_) { fault else verdict } else { verdict }
}

// What's wrong with the guess, if anything, leaving humps and valleys aside. Very different piles
// can have the same center and width, so the score has the last word.
fn overall_fault(guess: Pile, heap: Pile) -> Shape? {
  if center_or_width_fault(guess, heap) is some(fault) { return fault }
  if fewest_hops(guess, heap).size > worst_score_with_tick { :different } else { none }
}

internal fn center_or_width_fault(guess: Pile, heap: Pile) -> Shape? {
  shift = guess.center() - heap.center()
  if shift.abs() >= 60 { return :shifted(side_of(shift)) }
  if is_much_wider(guess, heap) { return :too_wide }
  if is_much_wider(heap, guess) { :too_narrow } else { none }
}

fn is_much_wider(pile: Pile, other: Pile) -> Bool { 4 * pile.spread() > 5 * other.spread() }

fn false_valley_in(guess: Pile, heap: Pile) -> Shape? {
  claim (result is not none) == any_reading_digs(guess, heap)
  claim result is none or (result is some(:false_valley(bins)) and lies_between_humps(guess, bins))

  for drawn in readings_of(guess) {
    valley = drawn.floor()
    if heap.beads_in(valley) >= guess.beads_in(valley) + valley_margin {
      return :false_valley(valley)
    }
  }

  none
}

// Every reading counts, so that a tie favors neither side. The evidence is that of the leftmost one
// that gives the verdict.
fn verdict_of_all_readings(guess: Pile, heap: Pile) -> Shape? {
  proved require has_two_humps(heap)
  claim result is none
    or (any humps: Humps {
      is_reading(heap, humps) and verdict_of(guess, heap, humps) == result
    })

  claim if any_reading_catches(guess, heap) {
    result is some(:both_humps(_))
  } else if every_reading_misses(guess, heap) {
    result is some(:missed_hump(_, _))
  } else if any_reading_blurs(guess, heap) {
    result is some(:blurred_humps(_))
  } else {
    result is none
  }

  readings = readings_of(heap)
  is_one_mound = not is_double_humped(guess) and not has_dip_within(guess, heap)
  verdicts = readings.map(humps => verdict_of_one_reading(guess, heap, humps, is_one_mound))
  prove every i in 0..readings.size { verdicts[i] == verdict_of(guess, heap, readings[i]) }
  if verdicts.first_where(said => said is some(:both_humps(_))) is some(caught) { return caught }
  if verdicts.all(said => said is some(:missed_hump(_, _))) { return verdicts[0] }
  try verdicts.first_where(said => said is some(:blurred_humps(_)))
}

// `is_one_mound` follows from the two piles. It's passed in because it takes a search, which is
// then made once for all the readings, and so that the spec can pass its own definition instead.
internal fn verdict_of_one_reading(
  guess: Pile,
  heap: Pile,
  humps: Humps,
  is_one_mound: Bool,
) -> Shape? {
  proved require is_one_mound == (not has_two_humps(guess) and not dips_within(guess, heap))
  claim if is_reading(heap, humps) and result is some(shape) {
    is_true_of(shape, guess, heap) or (shape is :both_humps(_) and not is_a_likeness(guess, heap))
  }

  claim if is_reading(heap, humps) and leaves_out_a_hump(guess, heap) {
    result is some(:missed_hump(_, _))
  }

  (left, valley, right) = (humps.left_side(), humps.floor(), humps.right_side())
  if is_mostly_missing(guess.beads_in(left), heap.beads_in(left)) {
    return :missed_hump(:left, left)
  }

  if is_mostly_missing(guess.beads_in(right), heap.beads_in(right)) {
    return :missed_hump(:right, right)
  }

  // Rounding a sketch can leave a dent of a bead or two that nobody drew.
  if humps.depth(guess) > 2 {
    proof dips_at_valley(guess, heap, humps)
    return :both_humps(valley)
  }

  is_filled_in = guess.beads_in(valley) >= heap.beads_in(valley) + valley_margin
  if is_filled_in and is_one_mound { :blurred_humps(valley) } else { none }
}
