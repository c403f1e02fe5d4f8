// A board, with the hundred beads that fall through it. A show's number decides all of its boards,
// so two people with the same number see the same beads.
import random { Rng }
import ./pegboard { Fall, Pegboard }
import ./pile { Bin, Pile, bead_count }
import ./rigging { Rigging }

pub const boards_in_show = 5

pub type Board {
  pub readonly rigging: Rigging,
  pub readonly pegboard: Pegboard,
  pub readonly falls: List<Fall>,
}
  claim @falls.size == bead_count

internal fn Board.new(rigging: Rigging, edit rng: Rng) -> Board {
  pegboard = Pegboard(rigging.ramps(edit rng), edit rng)
  var falls = List<Fall>()
  for _ in 0..bead_count { falls.push(pegboard.drop_bead(edit rng)) }

  Board { rigging, pegboard, falls }
}

// Where each bead lands, in the order that they fall.
internal fn Board.landings(self) -> List<Bin> { @falls.map(fall => fall.bin) }

pub fn Board.heap(self) -> Pile { Pile.from_landings(@landings()) }

// A show opens gently. Its other boards come from a larger deck, so that the last one can't be
// worked out from those before it.
internal fn boards_for_show(number: Int) -> List<Board> {
  claim result.size == boards_in_show

  var rng = random.new(number)
  deck: List<Rigging> = [:staircase, :funnel, :roof, :roof, :chute]
  var boards: List<Board> = [Board(:slide, edit rng)]
  for rigging in rng.sample(deck, boards_in_show - 1) { boards.push(Board(rigging, edit rng)) }

  boards
}
