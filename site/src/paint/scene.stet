// Paints the whole cabinet, from the back to the front.
import browser
import ../rules/pile { bead_count }
import ./brush { Pen }
import ./curtain
import ./woodwork

pub fn paint(pen: Pen) {
  woodwork.paint_frame(pen)
  woodwork.paint_lamps(pen, 0.0)
  woodwork.paint_hopper(pen, bead_count)
  woodwork.paint_doors(pen, 0.0)
  woodwork.paint_medallion(pen, bead_count)
  curtain.paint(pen, 0.0)
}
