// What to try next time, after a poor score.
import ./humps { has_two_humps, is_double_humped }
import ./outcome { Outcome }
import ./rigging { Rigging }

const worst_score_without_tip = 90

pub fn tip_for(outcome: Outcome, rigging: Rigging) -> Text? {
  claim (result is none) == (outcome.hops.size <= 90)

  // Nobody is sent looking for a hump that isn't there, and a Roof that has one does say so.
  claim if result is some(tip) {
    tip.contains("hump") == (rigging == :roof and has_two_humps(outcome.heap))
  }

  if outcome.score() <= worst_score_without_tip { return none }
  proof only_one_names_a_hump()
  Text(advice(rigging, is_double_humped(outcome.heap)))
}

// A roof only makes a second hump likely, and now and then too few beads go the other way.
table advice(rigging: Rigging, has_second_hump: Bool) -> Str {
  :slide     | _     => "Find the spot where most beads pass, and let the heap fall away evenly from there."
  :staircase | _     => "One side is steep and the other trails off. Notice which way the stragglers go."
  :funnel    | _     => "When the same few notes keep ringing, draw the heap taller and narrower than feels right."
  :roof      | true  => "This heap's second hump is easy to miss. Notice how often the beads switch sides."
  :roof      | false => "Notice how often the beads switch sides."
  :chute     | _     => "Place the main stream first, and give the far-off beads only a sliver."
}

// The prover can't search sentences this long for a word, except by trying every row of the table.
proof fn only_one_names_a_hump() {
  claim every rigging: Rigging {
    every has_second_hump: Bool {
      advice(rigging, has_second_hump).contains("hump") == (rigging == :roof and has_second_hump)
    }
  }
}
