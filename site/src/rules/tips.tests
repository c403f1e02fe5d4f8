import ./pile { Pile }
import ./samples { BoardNumber, bell, board_of }

fn score_and_tip(show: Int, number: BoardNumber, guess: Pile) -> (Int, Text) {
  board = board_of(show, number)
  outcome = Outcome(guess, board)
  (outcome.score(), tip_for(outcome, board.rigging) else "no tip")
}

test "a score of 90 gets no tip, and one of 91 does" {
  expect score_and_tip(185, 1, bell()) == (90, "no tip")
  expect score_and_tip(17, 1, bell())
    == (91, "Find the spot where most beads pass, and let the heap fall away evenly from there.")
}

// The second heap of show 61 is 2 3 3 5 2 2 8 22 30 14 7 2 from bin 2, which is one hump and a
// tail.
test "a Roof's tip speaks of a second hump only if its heap has one" {
  expect score_and_tip(1, 3, bell())
    == (210, "This heap's second hump is easy to miss. Notice how often the beads switch sides.")
  expect score_and_tip(61, 2, bell()) == (208, "Notice how often the beads switch sides.")
}
