// Paints the whole cabinet, from the back to the front.
import browser
import ../rules/findings { Topic }
import ../rules/pile { Bin, bead_count }
import ../rules/round { Round, Verdict }
import ./brush { Pen }
import ./chalk
import ./curtain
import ./flash { paint_caption, paint_flash }
import ./geometry { ease }
import ./spotlight
import ./unveiling
import ./woodwork
import ./works

// With `is_calm`, nothing moves that the game doesn't need.
pub data Options { cursor: Bin?, topic: Topic, is_calm: Bool }

pub fn paint(pen: Pen, round: Round, options: Options) {
  // The lamps hold still while the player has to concentrate.
  is_festive = round.phase is :ready | :lifting and not options.is_calm
  woodwork.paint_frame(pen)
  woodwork.paint_lamps(pen, if is_festive { 3.0 * round.seconds } else { 0.0 })
  woodwork.paint_hopper(pen, bead_count - round.beads_seen())
  if round.verdict is some(verdict) {
    paint_open(pen, round, verdict, options)
  } else {
    paint_covered(pen, round, options)
  }
}

fn paint_covered(pen: Pen, round: Round, options: Options) {
  woodwork.paint_doors(pen, 0.0)
  curtain.paint(pen, 0.0)
  if round.phase == :drawing {
    woodwork.paint_question(pen)
    paint_caption(pen, "Draw the heap on the curtain")
    chalk.paint_drawing(pen, round, options.cursor, options.is_calm)
    return
  }

  woodwork.paint_counter(pen, bead_count - round.beads_seen(), "to fall")
  if round.phase == :ready { paint_caption(pen, "Keep your eyes on this slot") }
  if round.flash() is some(flash) { paint_flash(pen, flash) }
}

fn paint_open(pen: Pen, round: Round, verdict: Verdict, options: Options) {
  if round.phase == :lifting {
    woodwork.paint_doors(pen, 0.0)
    hops = round.hops_made()
    woodwork.paint_counter(pen, hops, if hops == 1 { "hop" } else { "hops" })
    unveiling.paint(pen, verdict, round.seconds)
    return
  }

  works.paint(pen, verdict.board)
  if not options.is_calm { works.paint_replay(pen, verdict.board, round.seconds) }
  unveiling.paint_ending(pen, verdict)
  spotlight.paint(pen, options.topic, verdict.board, verdict.outcome)
  paint_caption(pen, verdict.board.rigging.title)
  if not options.is_calm { woodwork.paint_doors(pen, ease(round.seconds, 0.0, 1.0)) }
}
