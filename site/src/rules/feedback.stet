// What a guess got right and wrong. This sees only the beads that fell, and never the ramps.
import ./hops { distance, fewest_hops }
import ./humps {
  Humps, dips_at_valley, dips_within, has_dip_within, has_two_humps, holds_left_hump,
  holds_right_hump, is_double_humped, is_reading, leaves_out_a_hump, lies_between_humps,
  readings_of,
}
import ./outskirts { beads_in_outskirts, outlying_beads }
import ./pile { Bin, Pile, Stretch }

pub const recent_count = 10

pub type Side = left | right

pub type Shape =
  | exact
  | close
  | missed_hump(Side, Stretch)
  | blurred_humps(valley: Stretch)
  | both_humps(valley: Stretch)
  | false_valley(Stretch)
  | shifted(Side)
  | too_wide
  | too_narrow
  | different

pub type Outliers = absent | inflated | forgotten | fair
pub type Recency = typical | followed(Side) | resisted(Side)

pub data Feedback { shape: Shape, outliers: Outliers, recency: Recency }

pub fn Shape.is_missed_hump(self) -> Bool { self is :missed_hump(_, _) | :blurred_humps(_) }

pub fn Shape.is_about_humps(self) -> Bool { @is_missed_hump() or self is :both_humps(_) }

// What has to be true of two piles for this to be said of them.
pub spec fn Shape.is_true_of(self, guess: Pile, heap: Pile) -> Bool {
  match self {
    :exact => guess == heap
    :close => is_a_likeness(guess, heap)
    :missed_hump(:left, bins) =>
      holds_left_hump(heap, bins) and 3 * guess.beads_in(bins) < heap.beads_in(bins)
    :missed_hump(:right, bins) =>
      holds_right_hump(heap, bins) and 3 * guess.beads_in(bins) < heap.beads_in(bins)
    :blurred_humps(bins) =>
      lies_between_humps(heap, bins) and not has_two_humps(guess) and not dips_within(guess, heap)
    :both_humps(bins) => lies_between_humps(heap, bins)
      and is_a_likeness(guess, heap)
      and dips_within(guess, heap)
      and 3 * guess.counts[..bins.start].sum() >= heap.counts[..bins.start].sum()
      and 3 * guess.counts[bins.end..].sum() >= heap.counts[bins.end..].sum()
    :false_valley(bins) => lies_between_humps(guess, bins) and not has_two_humps(heap)
    :shifted(:left) => guess.center() <= heap.center() - 60
    :shifted(:right) => guess.center() >= heap.center() + 60
    :too_wide => guess.spread() > heap.spread()
    :too_narrow => guess.spread() < heap.spread()
    :different => is_about_right(guess, heap) and not is_a_likeness(guess, heap)
  }
}

// What it takes to get a tick.
spec fn is_a_likeness(guess: Pile, heap: Pile) -> Bool {
  is_about_right(guess, heap) and distance(guess.counts, heap.counts) <= 90
}

// The centers are under 0.6 bins apart, and neither pile is over a quarter wider than the other.
pub spec fn is_about_right(guess: Pile, heap: Pile) -> Bool {
  (guess.center() - heap.center()).abs() < 60
    and 4 * (guess.spread() - heap.spread()).abs() <= min(guess.spread(), heap.spread())
}

pub fn judge(guess: Pile, heap: Pile, recent: [Bin]) -> Feedback {
  claim if result.shape.is_about_humps() { has_two_humps(heap) }
  claim result.shape.is_true_of(guess, heap)
  claim result.shape.is_due(guess, heap)
  claim result.outliers == outliers_by_rule(guess, heap)
  claim result.recency == recency_by_rule(guess, heap, recent)

  // However a hump is defined, nobody is blamed for missing one unless the heap clearly falls and
  // then rises again, and a perfect guess is blamed for nothing.
  claim if result.shape.is_missed_hump() { falls_and_rises(heap.counts) }
  claim if guess == heap {
    result.shape == :exact
      and result.outliers is :absent | :fair
      and result.recency is not :followed(_)
  }

  Feedback {
    shape: judge_shape(guess, heap),
    outliers: judge_outliers(guess, heap),
    recency: judge_recency(guess, heap, recent),
  }
}

spec fn falls_and_rises(counts: [Int]) -> Bool {
  any low in 0..counts.size {
    (any left in 0..low { counts[left] >= counts[low] + 3 })
      and (any right in low + 1..counts.size { counts[right] >= counts[low] + 3 })
  }
}

// Which of the verdicts that are true of two piles is the one to give.
internal spec fn Shape.is_due(self, guess: Pile, heap: Pile) -> Bool {
  fit = judge_center_and_width(guess, heap)
  broad: Shape = if fit == :close and distance(guess.counts, heap.counts) > 90 {
    :different
  } else {
    fit
  }

  if guess == heap { return self == :exact }
  if any_reading_catches(guess, heap) {
    return if broad == :close { self is :both_humps(_) } else { self == broad }
  }

  if every_reading_misses(guess, heap) { return self is :missed_hump(_, _) }
  if any_reading_blurs(guess, heap) { return self is :blurred_humps(_) }
  if not has_two_humps(heap) and any_reading_digs(guess, heap) { return self is :false_valley(_) }
  self == broad
}

// What one reading of the heap says of the guess.
internal spec fn verdict_of(guess: Pile, heap: Pile, humps: Humps) -> Shape? {
  opaque

  judge_humps(guess, heap, humps, not has_two_humps(guess) and not dips_within(guess, heap))
}

internal spec fn any_reading_catches(guess: Pile, heap: Pile) -> Bool {
  any humps: Humps {
    is_reading(heap, humps) and verdict_of(guess, heap, humps) is some(:both_humps(_))
  }
}

internal spec fn every_reading_misses(guess: Pile, heap: Pile) -> Bool {
  has_two_humps(heap)
    and (every humps: Humps {
      if is_reading(heap, humps) { verdict_of(guess, heap, humps) is some(:missed_hump(_, _)) }
    })
}

internal spec fn any_reading_blurs(guess: Pile, heap: Pile) -> Bool {
  any humps: Humps {
    is_reading(heap, humps) and verdict_of(guess, heap, humps) is some(:blurred_humps(_))
  }
}

internal spec fn any_reading_digs(guess: Pile, heap: Pile) -> Bool {
  any drawn: Humps {
    is_reading(guess, drawn) and heap.beads_in(drawn.floor()) >= guess.beads_in(drawn.floor()) + 6
  }
}

// A valley has to be off by this many beads to be worth a mention.
const valley_margin = 6

fn judge_shape(guess: Pile, heap: Pile) -> Shape {
  claim result.is_true_of(guess, heap)
  claim if leaves_out_a_hump(guess, heap) { result is :missed_hump(_, _) }
  claim result.is_due(guess, heap)

  if guess == heap { return :exact }
  broad = judge_broadly(guess, heap)
  if not is_double_humped(heap) { return judge_drawn_valleys(guess, heap) else broad }
  shape = judge_readings(guess, heap, readings_of(heap)) else return broad
  if shape is :both_humps(_) and broad != :close { broad } else { shape }
}

const worst_score_with_tick = 90

// Very different piles can have the same center and width, so the score has the last word.
fn judge_broadly(guess: Pile, heap: Pile) -> Shape {
  fit = judge_center_and_width(guess, heap)
  if fit == :close and fewest_hops(guess, heap).size > worst_score_with_tick {
    :different
  } else {
    fit
  }
}

internal fn judge_center_and_width(guess: Pile, heap: Pile) -> Shape {
  shift = guess.center() - heap.center()
  if shift.abs() >= 60 { return :shifted(side_of(shift)) }
  if is_much_wider(guess, heap) { return :too_wide }
  if is_much_wider(heap, guess) { :too_narrow } else { :close }
}

fn is_much_wider(pile: Pile, other: Pile) -> Bool { 4 * pile.spread() > 5 * other.spread() }

fn judge_drawn_valleys(guess: Pile, heap: Pile) -> Shape? {
  claim (result is not none) == any_reading_digs(guess, heap)
  claim result is none or (result is some(:false_valley(bins)) and lies_between_humps(guess, bins))

  for drawn in readings_of(guess) {
    valley = drawn.floor()
    if heap.beads_in(valley) >= guess.beads_in(valley) + valley_margin {
      return :false_valley(valley)
    }
  }

  none
}

// Every reading counts, so that a tie favors neither side. The evidence is that of the leftmost one
// that gives the verdict.
fn judge_readings(guess: Pile, heap: Pile, readings: [Humps]) -> Shape? {
  proved require has_two_humps(heap) and not readings.is_empty()
  proved require every humps: Humps { readings.has(humps) == is_reading(heap, humps) }
  claim result is none or (any humps in readings { verdict_of(guess, heap, humps) == result })
  claim if any_reading_catches(guess, heap) {
    result is some(:both_humps(_))
  } else if every_reading_misses(guess, heap) {
    result is some(:missed_hump(_, _))
  } else if any_reading_blurs(guess, heap) {
    result is some(:blurred_humps(_))
  } else {
    result is none
  }

  is_one_mound = not is_double_humped(guess) and not has_dip_within(guess, heap)
  verdicts = readings.map(humps => judge_humps(guess, heap, humps, is_one_mound))
  prove every i in 0..readings.size { verdicts[i] == verdict_of(guess, heap, readings[i]) }
  if verdicts.first_where(said => said is some(:both_humps(_))) is some(caught) { return caught }
  if verdicts.all(said => said is some(:missed_hump(_, _))) { return verdicts[0] }
  try verdicts.first_where(said => said is some(:blurred_humps(_)))
}

fn judge_humps(guess: Pile, heap: Pile, humps: Humps, is_one_mound: Bool) -> Shape? {
  proved require is_one_mound == (not has_two_humps(guess) and not dips_within(guess, heap))
  claim if is_reading(heap, humps) and result is some(shape) {
    shape.is_true_of(guess, heap) or (shape is :both_humps(_) and not is_a_likeness(guess, heap))
  }

  claim if is_reading(heap, humps) and leaves_out_a_hump(guess, heap) {
    result is some(:missed_hump(_, _))
  }

  (left, valley, right) = (humps.left_side(), humps.floor(), humps.right_side())
  if is_mostly_missing(guess.beads_in(left), heap.beads_in(left)) {
    return :missed_hump(:left, left)
  }

  if is_mostly_missing(guess.beads_in(right), heap.beads_in(right)) {
    return :missed_hump(:right, right)
  }

  // Rounding a sketch can leave a dent of a bead or two that nobody drew.
  if humps.depth(guess) > 2 {
    proof dips_at_valley(guess, heap, humps)
    return :both_humps(valley)
  }

  is_filled_in = guess.beads_in(valley) >= heap.beads_in(valley) + valley_margin
  if is_filled_in and is_one_mound { :blurred_humps(valley) } else { none }
}

fn is_mostly_missing(drawn: Int, fell: Int) -> Bool { 3 * drawn < fell }

pub spec fn outliers_by_rule(guess: Pile, heap: Pile) -> Outliers {
  (drawn, fell) = (outlying_beads(guess, heap), outlying_beads(heap, heap))
  extra = drawn - fell
  if fell == 0 { return :absent }
  if extra >= 5 and 2 * extra >= fell { return :inflated }
  if fell >= 3 and 3 * drawn < fell { :forgotten } else { :fair }
}

fn judge_outliers(guess: Pile, heap: Pile) -> Outliers {
  claim result == outliers_by_rule(guess, heap)

  (drawn, fell) = (beads_in_outskirts(guess, heap), beads_in_outskirts(heap, heap))
  if fell == 0 { return :absent }
  if drawn >= fell + 5 and 2 * drawn >= 3 * fell { return :inflated }
  if fell >= 3 and is_mostly_missing(drawn, fell) { :forgotten } else { :fair }
}

// How far to the right of the heap's center the recent beads fell, in hundredths of a bin.
pub fn drift(heap: Pile, recent: [Bin]) -> Int { 100 * recent.sum() / recent_count - heap.center() }

// README.md's rule for the last ten. Its numbers are written out, so that it can't change with the
// code.
pub spec fn recency_by_rule(guess: Pile, heap: Pile, last_ten: [Bin]) -> Recency {
  pull = 10 * last_ten.sum() - heap.center()
  lean = guess.center() - heap.center()
  if pull >= 40 {
    return if lean >= 25 { :followed(:right) } else { :resisted(:right) }
  }

  if pull <= -40 {
    return if lean <= -25 { :followed(:left) } else { :resisted(:left) }
  }

  :typical
}

fn judge_recency(guess: Pile, heap: Pile, recent: [Bin]) -> Recency {
  claim result == recency_by_rule(guess, heap, recent)

  pull = drift(heap, recent)
  if pull.abs() < 40 { return :typical }
  side = side_of(pull)
  shift = guess.center() - heap.center()
  if shift.abs() >= 25 and side_of(shift) == side { :followed(side) } else { :resisted(side) }
}

fn side_of(offset: Int) -> Side {
  if offset < 0 { :left } else { :right }
}
