import ./samples { board_of }

fn new_round() -> Round { Round(board_of(1, 1)) }

test "nothing falls until the beads are released" {
  var round = new_round()
  for _ in 0..20 { round.advance(1.0, :quick) }
  expect round.phase == :ready and round.beads_seen() == 0 and round.flash() is none
}

test "every bead flashes by in order, at any pace and frame rate" (pace: Pace, frame_ms: u16) {
  var round = new_round(), seen = List<Bin>()
  round.release_beads()
  while round.phase == :watching {
    round.advance((F64(frame_ms) + 4.0) / 1000.0, pace)
    if round.flash() is some(flash) and round.beads_seen() > seen.size { seen.push(flash.bin) }
  }

  expect seen == round.board.landings()
  expect round.phase == :drawing and round.flash() is none
}

test "however slow the frames are, each bead is in two of them" (pace: Pace) {
  var round = new_round(), frames = List.filled(bead_count, 0)
  round.release_beads()
  while round.phase == :watching {
    round.advance(5.0, pace)
    if round.flash() is not none { frames[round.beads_seen() - 1] += 1 }
  }

  expect frames.all(count => count == 2)
}

expect Pace.slow.beads_a_second < Pace.steady.beads_a_second < Pace.quick.beads_a_second
