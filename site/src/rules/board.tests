// The same board, with each bead landing as far from the other wall.
pub fn mirrored_board(board: Board) -> Board {
  Board { ..board, falls: board.falls.map(fall => Fall { ..fall, bin: 16 - fall.bin }) }
}

test "a show's number decides its five boards" (number: u32) {
  boards = boards_for_show(number)
  expect boards.size == 5 and boards[0].rigging == :slide
  expect boards.any(board => board.rigging == :roof)
  expect boards == boards_for_show(number)
  expect boards[0].landings() != boards_for_show(Int(number) + 1)[0].landings()
}

// A power of each bead's distance from its heap's mean, averaged over the beads.
fn moment(board: Board, power: Int) -> F64 {
  mean = F64(board.landings().sum()) / 100.0
  board.landings().sum(bin => (F64(bin) - mean).powi(power)) / 100.0
}

// Of a hundred boards with this rigging, how many pass the check.
fn percent_of(rigging: Rigging, check: fn(Board) -> Bool) -> Int {
  var rng = random.new(1)
  List.filled_by(100, _ => Board(rigging, edit rng)).count(check)
}

fn is_narrow(board: Board) -> Bool { moment(board, 2) < 2.2 }
fn is_lopsided(board: Board) -> Bool { moment(board, 3).abs() / moment(board, 2).pow(1.5) > 0.5 }

test "a funnel makes a narrow heap and a staircase a lopsided one, which a slide seldom does" {
  expect percent_of(:funnel, is_narrow) >= 95 and percent_of(:slide, is_narrow) <= 5
  expect percent_of(:staircase, is_lopsided) >= 90 and percent_of(:slide, is_lopsided) <= 10
}
