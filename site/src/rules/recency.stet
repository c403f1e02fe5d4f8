// The verdict on whether a guess followed the last ten beads.
import ./pile { Bin, Pile, Side, side_of }

pub const recent_count = 10

pub type Recency = typical | followed(Side) | resisted(Side)

pub fn judge_recency(guess: Pile, heap: Pile, recent: [Bin]) -> Recency {
  claim result == recency_by_rule(guess, heap, recent)

  pull = drift(heap, recent)
  if pull.abs() < 40 { return :typical }
  side = side_of(pull)
  shift = guess.center() - heap.center()
  if shift.abs() >= 25 and side_of(shift) == side { :followed(side) } else { :resisted(side) }
}

// How far to the right of the heap's center the recent beads fell, in hundredths of a bin.
pub fn drift(heap: Pile, recent: [Bin]) -> Int { 100 * recent.sum() / recent_count - heap.center() }

// README.md's rule for the last ten. Its numbers are written out, so that it can't change with the
// code.
pub spec fn recency_by_rule(guess: Pile, heap: Pile, last_ten: [Bin]) -> Recency {
  pull = 10 * last_ten.sum() - heap.center()
  lean = guess.center() - heap.center()
  if pull >= 40 {
    return if lean >= 25 { :followed(:right) } else { :resisted(:right) }
  }

  if pull <= -40 {
    return if lean <= -25 { :followed(:left) } else { :resisted(:left) }
  }

  :typical
}
