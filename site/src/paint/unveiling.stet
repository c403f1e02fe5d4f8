// The curtain's rise, and the hops that turn the guess into the heap.
import browser
import ../rules/dance { Journey, Spot }
import ../rules/outcome { Outcome }
import ../rules/pile { bin_count }
import ../rules/round { Verdict, dance_start }
import ./brush { Glass, Pen }
import ./curtain
import ./geometry { Point, bead_place, bead_radius, blend, ease }
import ./stacks

pub fn paint(pen: Pen, verdict: Verdict, seconds: F64) {
  outcome = verdict.outcome
  compared = ease(seconds, dance_start - 0.8, dance_start - 0.2)
  stacks.paint_dividers(pen)

  // The beads that the guess left out fade into gaps, which the spare ones will fill.
  for journey in verdict.dance.journeys {
    gap = place(outcome, journey.goal())
    brush.ring(pen, gap, bead_radius - 1.5, Glass.amber.body)
    brush.faded(pen, 1.0 - compared, () => brush.bead(pen, gap, bead_radius, :amber))
  }

  curtain.paint(pen, ease(seconds, 0.0, 1.5))
  paint_matched_beads(pen, outcome, :amber)
  brush.faded(pen, 1.0 - compared, () => paint_matched_beads(pen, outcome, :sky))
  paint_vacated_spots(pen, verdict)
  for journey in verdict.dance.journeys {
    paint_traveler(pen, outcome, journey, seconds - dance_start)
  }

  stacks.paint_counts(pen, outcome.guess.counts, :drawn)
  brush.faded(pen, compared, () => stacks.paint_counts(pen, outcome.heap.counts, :fell))
}

// The true heap, with what's left of the guess around it.
pub fn paint_ending(pen: Pen, verdict: Verdict) {
  (guess, heap) = (verdict.outcome.guess, verdict.outcome.heap)
  stacks.paint_dividers(pen)
  stacks.paint_skyline(pen, guess.counts, heap.counts, :sky)
  paint_vacated_spots(pen, verdict)
  paint_matched_beads(pen, verdict.outcome, :amber)
  for journey in verdict.dance.journeys {
    brush.bead(pen, place(verdict.outcome, journey.goal()), bead_radius, :amber)
  }

  stacks.paint_counts(pen, guess.counts, :drawn)
  stacks.paint_counts(pen, heap.counts, :fell)
}

pub fn place(outcome: Outcome, spot: Spot) -> Point {
  bead_place(
    spot.bin,
    spot.level,
    max(outcome.guess.counts[spot.bin], outcome.heap.counts[spot.bin]),
  )
}

fn paint_matched_beads(pen: Pen, outcome: Outcome, glass: Glass) {
  for bin in 0..bin_count {
    for level in 0..min(outcome.guess.counts[bin], outcome.heap.counts[bin]) {
      brush.bead(pen, place(outcome, Spot { bin, level }), bead_radius, glass)
    }
  }
}

fn paint_vacated_spots(pen: Pen, verdict: Verdict) {
  for journey in verdict.dance.journeys {
    brush.ring(pen, place(verdict.outcome, journey.stops[0]), bead_radius - 2.0, "#6fd8ff66")
  }
}

fn paint_traveler(pen: Pen, outcome: Outcome, journey: Journey, time: F64) {
  progress = journey.progress(time)
  hop = progress.to_int_clamped(0, journey.hop_count() - 1)
  (from, to) = (place(outcome, journey.stops[hop]), place(outcome, journey.stops[hop + 1]))
  at = on_arc(from, to, progress - F64(hop))
  rested = time - journey.end()
  if 0.0 <= rested < 0.5 { brush.glow(pen, at, 30.0, "255 220 130", 0.9 - 1.8 * rested) }
  brush.bead(pen, at, bead_radius, if rested < 0.0 { :sky } else { :amber })
}

// A hop up or down a cliff needs a higher arc, to clear the edge.
fn on_arc(from: Point, to: Point, share: F64) -> Point {
  height = 22.0 + 0.4 * (to.y - from.y).abs()
  straight = from.toward(to, share)
  Point { ..straight, y: straight.y - 4.0 * height * share * (1.0 - share) }
}
