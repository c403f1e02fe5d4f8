// The feedback, in words.
import ./humps { has_two_humps, holds_left_hump, holds_right_hump, leaves_out_a_hump }
import ./outcome { Outcome }
import ./outliers { Outliers }
import ./outskirts { beads_in_outskirts }
import ./pile { Stretch }
import ./recency { Recency, drift }
import ./shape { Shape }
import ./shape_spec { is_about_right }

pub type Topic = shape | outliers | recency

pub data Finding { key topic: Topic, title: Text, detail: Text, is_fault: Bool }

pub fn findings_for(outcome: Outcome) -> List<Finding> {
  claim if outcome.guess == outcome.heap { result.all(finding => not finding.is_fault) }
  claim if result.any(finding => finding.title.contains("hump")) { has_two_humps(outcome.heap) }

  [shape_finding(outcome), outlier_finding(outcome), recency_finding(outcome)]
}

pub table rating(score: Int) -> Str {
  0        => "Perfect"
  1..=25   => "Uncanny"
  26..=50  => "Sharp-eyed"
  51..=90  => "A good likeness"
  91..=160 => "A little hazy"
  else     => "The beads fooled you"
}

fn shape_finding(outcome: Outcome) -> Finding {
  claim if result.title.contains("hump") { has_two_humps(outcome.heap) }
  claim if leaves_out_a_hump(outcome.guess, outcome.heap) {
    result.title == "You missed a second hump"
  }

  // Whatever the headline, a sketch gets no tick unless its center and its width are about right.
  claim result.is_fault or is_about_right(outcome.guess, outcome.heap)

  // Nor does one that scores more than 90 hops.
  claim result.is_fault or outcome.hops.size <= 90

  // The side that's named and the beads that are counted are those of a real hump.
  claim if result.title.contains("missed") {
    any bins: Stretch {
      (fell, drawn) = (outcome.heap.beads_in(bins), outcome.guess.beads_in(bins))
      (holds_left_hump(outcome.heap, bins)
          and result.detail == "{fell} beads piled up on the left, where you drew {drawn}.")
        or (holds_right_hump(outcome.heap, bins)
          and result.detail == "{fell} beads piled up on the right, where you drew {drawn}.")
    }
  }

  shape = outcome.feedback.shape
  is_fault = shape is not :exact | :close | :both_humps(_)
  Finding { topic: :shape, title: shape_title(shape), detail: shape_detail(outcome), is_fault }
}

table shape_title(shape: Shape) -> Str {
  :exact             => "Bead for bead"
  :close             => "You caught the broad shape"
  :missed_hump(_, _) => "You missed a second hump"
  :blurred_humps(_)  => "You blurred two humps into one"
  :both_humps(_)     => "You caught both humps"
  :false_valley(_)   => "You dug too deep a valley"
  :shifted(:left)    => "You drew it too far left"
  :shifted(:right)   => "You drew it too far right"
  :too_wide          => "You drew it too wide"
  :too_narrow        => "You drew it too narrow"
  :different         => "You drew a different shape"
}

fn shape_detail(outcome: Outcome) -> Text {
  claim if outcome.feedback.shape is :missed_hump(side, bins) {
    (fell, drawn) = (outcome.heap.beads_in(bins), outcome.guess.beads_in(bins))
    match side {
      :left => result == "{fell} beads piled up on the left, where you drew {drawn}."
      :right => result == "{fell} beads piled up on the right, where you drew {drawn}."
    }
  }

  (guess, heap) = (outcome.guess, outcome.heap)
  match outcome.feedback.shape {
    :exact => "Every bin was exactly right."
    :close => "Its center and its width were both about right."
    :missed_hump(side, bins) => "{heap.beads_in(bins)} beads piled up on the {side.name}, where you drew {guess.beads_in(bins)}."
    :blurred_humps(bins) | :both_humps(bins) | :false_valley(bins) =>
      "{beads(heap.beads_in(bins))} fell in the valley, where you drew {guess.beads_in(bins)}."
    :shifted(_) => "Your center was {in_bins(guess.center() - heap.center())} from the real one."
    :too_wide | :too_narrow => "Your average bead was {in_bins(guess.spread())} from its center, against {in_bins(heap.spread())} in the heap."
    :different => "Its center and its width were about right, but its outline wasn't."
  }
}

fn outlier_finding(outcome: Outcome) -> Finding {
  claim (result.title == "Rare outliers loomed too large")
    == (outcome.feedback.outliers == :inflated)

  outliers = outcome.feedback.outliers
  fell = beads_in_outskirts(outcome.heap, outcome.heap)
  drawn = beads_in_outskirts(outcome.guess, outcome.heap)
  detail: Text = if outliers == :absent {
    "This heap has no thin edges."
  } else {
    "{beads(fell)} strayed to the outskirts, where you drew {drawn}."
  }

  Finding {
    topic: :outliers,
    title: outlier_title(outliers),
    detail,
    is_fault: outliers is :inflated | :forgotten,
  }
}

table outlier_title(outliers: Outliers) -> Str {
  :absent    => "There were no outliers"
  :inflated  => "Rare outliers loomed too large"
  :forgotten => "The outliers slipped your mind"
  :fair      => "The outliers didn't loom large"
}

fn recency_finding(outcome: Outcome) -> Finding {
  claim (result.title == "The last ten may have loomed too large")
    == (outcome.feedback.recency is :followed(_))

  recency = outcome.feedback.recency
  distance = in_bins(drift(outcome.heap, outcome.recent))
  detail: Text = match recency {
    :typical => "They had about the same center as the whole heap."
    :followed(side) =>
      "They fell {distance} to the {side.name} on average, and your sketch leaned that way too."
    :resisted(side) =>
      "They fell {distance} to the {side.name} on average, but you didn't chase them."
  }

  Finding {
    topic: :recency,
    title: recency_title(recency),
    detail,
    is_fault: recency is :followed(_),
  }
}

table recency_title(recency: Recency) -> Str {
  :typical     => "The last ten beads leaned neither way"
  :followed(_) => "The last ten may have loomed too large"
  :resisted(_) => "The last ten beads didn't sway you"
}

pub fn in_hops(count: Int) -> Text { count.with_noun("hop", "hops") }

fn beads(count: Int) -> Text { count.with_noun("bead", "beads") }
fn in_bins(hundredths: Int) -> Text { "{(F64(hundredths.abs()) / 100.0).to_fixed(1)} bins" }
