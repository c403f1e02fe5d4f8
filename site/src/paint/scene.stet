// Paints the whole cabinet, from the back to the front.
import browser
import ../rules/pile { Bin, bead_count }
import ../rules/round { Round }
import ./brush { Pen }
import ./chalk
import ./curtain
import ./flash { paint_caption, paint_flash }
import ./woodwork

pub fn paint(pen: Pen, round: Round, cursor: Bin?, is_calm: Bool) {
  beads_left = bead_count - round.beads_seen()
  woodwork.paint_frame(pen)
  woodwork.paint_lamps(
    pen,
    if round.phase == :ready and not is_calm { 3.0 * round.seconds } else { 0.0 },
  )
  woodwork.paint_hopper(pen, beads_left)
  woodwork.paint_doors(pen, 0.0)
  woodwork.paint_medallion(pen, beads_left)
  curtain.paint(pen, 0.0)
  if round.phase == :ready { paint_caption(pen, "Keep your eyes on this slot") }
  if round.flash() is some(flash) { paint_flash(pen, flash) }
  if round.phase == :drawing {
    paint_caption(pen, "Draw the heap on the curtain")
    chalk.paint_drawing(pen, round, cursor, is_calm)
  }
}
