// Paints the whole cabinet, from the back to the front.
import browser
import ../rules/pile { Bin, bead_count }
import ../rules/round { Round, Verdict }
import ./brush { Pen }
import ./chalk
import ./curtain
import ./flash { paint_caption, paint_flash }
import ./unveiling
import ./woodwork

// With `is_calm`, nothing moves that the game doesn't need.
pub data Options { cursor: Bin?, is_calm: Bool }

pub fn paint(pen: Pen, round: Round, options: Options) {
  // The lamps hold still while the player has to concentrate.
  is_festive = round.phase is :ready | :lifting and not options.is_calm
  woodwork.paint_frame(pen)
  woodwork.paint_lamps(pen, if is_festive { 3.0 * round.seconds } else { 0.0 })
  woodwork.paint_hopper(pen, bead_count - round.beads_seen())
  if round.verdict is some(verdict) {
    paint_open(pen, round, verdict)
  } else {
    paint_covered(pen, round, options)
  }
}

fn paint_covered(pen: Pen, round: Round, options: Options) {
  woodwork.paint_doors(pen, 0.0)
  curtain.paint(pen, 0.0)
  if round.phase == :drawing {
    woodwork.paint_question(pen)
    paint_caption(pen, "Draw the heap on the curtain")
    chalk.paint_drawing(pen, round, options.cursor, options.is_calm)
    return
  }

  woodwork.paint_counter(pen, bead_count - round.beads_seen(), "to fall")
  if round.phase == :ready { paint_caption(pen, "Keep your eyes on this slot") }
  if round.flash() is some(flash) { paint_flash(pen, flash) }
}

fn paint_open(pen: Pen, round: Round, verdict: Verdict) {
  woodwork.paint_doors(pen, 0.0)
  woodwork.paint_counter(
    pen,
    round.hops_made(),
    if round.hops_made() == 1 { "hop" } else { "hops" },
  )
  if round.phase == :lifting {
    unveiling.paint(pen, verdict, round.seconds)
  } else {
    unveiling.paint_ending(pen, verdict)
  }
}
