// A guess that has been marked. Every score and every piece of feedback on the page comes from one.
import ./board { Board }
import ./feedback { Feedback, judge }
import ./hops { Hop, fewest_hops, hops_apart, turns_into }
import ./humps { has_two_humps, leaves_out_a_hump }
import ./outliers { outliers_by_rule }
import ./pile { Bin, Pile, bead_count, bin_count }
import ./recency { recency_by_rule, recent_count }
import ./shape_spec { is_due, is_true_of }

pub type Outcome {
  pub readonly guess: Pile,
  pub readonly heap: Pile,
  pub readonly recent: List<Bin>,
  pub readonly hops: List<Hop>,
  pub readonly feedback: Feedback,
}
  claim turns_into(@guess.counts, @hops, @heap.counts)
  claim every other: List<Hop> {
    if turns_into(@guess.counts, other, @heap.counts) { @hops.size <= other.size }
  }
  claim @hops.size == hops_apart(@guess.counts, @heap.counts)
  claim if @feedback.shape.is_about_humps() { has_two_humps(@heap) }
  claim is_true_of(@feedback.shape, @guess, @heap)
  claim is_due(@feedback.shape, @guess, @heap)
  claim if leaves_out_a_hump(@guess, @heap) { @feedback.shape is :missed_hump(_, _) }
  claim (@feedback.shape == :exact) == (@guess == @heap)
  claim @feedback.outliers == outliers_by_rule(@guess, @heap)
  claim @recent.size == 10 and @feedback.recency == recency_by_rule(@guess, @heap, @recent)

// Its heap and its last ten are the beads that fell through this board.
pub spec fn Outcome.is_marked_against(self, board: Board) -> Bool {
  @recent == board.falls[90..].map(fall => fall.bin)
    and (every bin in 0..bin_count {
      @heap.counts[bin] == board.falls.count(fall => fall.bin == bin)
    })
}

internal fn Outcome.new(take guess: Pile, board: Board) -> Outcome {
  claim result.guess == guess and result.is_marked_against(board)

  heap = board.heap()
  recent = board.falls[bead_count - recent_count..].map(fall => fall.bin)
  hops = fewest_hops(guess, heap)
  feedback = judge(guess, heap, recent)
  Outcome { guess, heap, recent, hops, feedback }
}

pub fn Outcome.score(self) -> Int {
  claim any hops: List<Hop> {
    turns_into(@guess.counts, hops, @heap.counts) and hops.size == result
  }

  claim every hops: List<Hop> {
    if turns_into(@guess.counts, hops, @heap.counts) { result <= hops.size }
  }

  @hops.size
}
