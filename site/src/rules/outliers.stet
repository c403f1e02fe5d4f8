// The verdict on a guess's outliers. outskirts.stet says where those lie.
import ./outskirts { beads_in_outskirts, outlying_beads }
import ./pile { Pile, is_mostly_missing }

pub type Outliers = absent | inflated | forgotten | fair

pub fn judge_outliers(guess: Pile, heap: Pile) -> Outliers {
  claim result == outliers_by_rule(guess, heap)

  (drawn, fell) = (beads_in_outskirts(guess, heap), beads_in_outskirts(heap, heap))
  if fell == 0 { return :absent }
  if drawn >= fell + 5 and 2 * drawn >= 3 * fell { return :inflated }
  if fell >= 3 and is_mostly_missing(drawn, fell) { :forgotten } else { :fair }
}

pub spec fn outliers_by_rule(guess: Pile, heap: Pile) -> Outliers {
  (drawn, fell) = (outlying_beads(guess, heap), outlying_beads(heap, heap))
  extra = drawn - fell
  if fell == 0 { return :absent }
  if extra >= 5 and 2 * extra >= fell { return :inflated }
  if fell >= 3 and 3 * drawn < fell { :forgotten } else { :fair }
}
