// What a guess got right and wrong, in three verdicts that each have a file. They see only the
// beads that fell, and never the ramps.
import ./humps { has_two_humps }
import ./outliers { Outliers, judge_outliers, outliers_by_rule }
import ./pile { Bin, Pile }
import ./recency { Recency, judge_recency, recency_by_rule }
import ./shape { Shape, judge_shape }
import ./shape_spec { is_due, is_true_of }

pub data Feedback { shape: Shape, outliers: Outliers, recency: Recency }

pub fn judge(guess: Pile, heap: Pile, recent: [Bin]) -> Feedback {
  claim if result.shape.is_about_humps() { has_two_humps(heap) }
  claim is_true_of(result.shape, guess, heap)
  claim is_due(result.shape, guess, heap)
  claim result.outliers == outliers_by_rule(guess, heap)
  claim result.recency == recency_by_rule(guess, heap, recent)

  // However a hump is defined, nobody is blamed for missing one unless the heap clearly falls and
  // then rises again, and a perfect guess is blamed for nothing.
  claim if result.shape.is_missed_hump() { falls_and_rises(heap.counts) }
  claim if guess == heap {
    result.shape == :exact
      and result.outliers is :absent | :fair
      and result.recency is not :followed(_)
  }

  Feedback {
    shape: judge_shape(guess, heap),
    outliers: judge_outliers(guess, heap),
    recency: judge_recency(guess, heap, recent),
  }
}

spec fn falls_and_rises(counts: [Int]) -> Bool {
  any low in 0..counts.size {
    (any left in 0..low { counts[left] >= counts[low] + 3 })
      and (any right in low + 1..counts.size { counts[right] >= counts[low] + 3 })
  }
}
