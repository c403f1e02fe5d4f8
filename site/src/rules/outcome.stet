// A guess that has been marked. Every score and every piece of feedback on the page comes from one.
import ./board { Board }
import ./feedback { Feedback, judge, outliers_by_rule, recency_by_rule, recent_count }
import ./hops { Hop, fewest_hops, turns_into }
import ./humps { has_two_humps, leaves_out_a_hump }
import ./pile { Bin, Pile, bead_count, bin_count }

pub type Outcome {
  pub readonly guess: Pile,
  pub readonly heap: Pile,
  pub readonly recent: List<Bin>,
  pub readonly hops: List<Hop>,
  pub readonly feedback: Feedback,
}
  claim turns_into(@guess.counts, @hops, @heap.counts)
  claim every other: List<Hop> {
    if turns_into(@guess.counts, other, @heap.counts) { @hops.size <= other.size }
  }
  claim if @feedback.shape.is_about_humps() { has_two_humps(@heap) }
  claim @feedback.shape.is_true_of(@guess, @heap)
  claim if leaves_out_a_hump(@guess, @heap) { @feedback.shape is :missed_hump(_, _) }
  claim (@feedback.shape == :exact) == (@guess == @heap)
  claim @feedback.outliers == outliers_by_rule(@guess, @heap)
  claim @recent.size == 10 and @feedback.recency == recency_by_rule(@guess, @heap, @recent)

pub fn Outcome.new(take guess: Pile, board: Board) -> Outcome {
  claim result.guess == guess
  claim result.recent == board.falls[90..].map(fall => fall.bin)
  claim every bin in 0..bin_count {
    result.heap.counts[bin] == board.falls.count(fall => fall.bin == bin)
  }

  heap = board.heap()
  recent = board.falls[bead_count - recent_count..].map(fall => fall.bin)
  hops = fewest_hops(guess, heap)
  feedback = judge(guess, heap, recent)
  Outcome { guess, heap, recent, hops, feedback }
}

pub fn Outcome.score(self) -> Int { @hops.size }
