import ./board { boards_for_show }
import ./humps { find_humps }
import ./pile { Bin, Pile }
import ./samples { pile_at, pile_from }

// The third heap of show 1 is 1 6 13 4 8 0 4 7 9 25 16 4 3, from bin 2. Its center is at 8.86.
fn shape_words(guess: Pile) -> Text {
  finding = shape_finding(Outcome(guess, boards_for_show(1)[2]))
  "{finding.title}. {finding.detail}"
}

test "a finding about the shape gives its evidence" {
  expect shape_words(pile_at(10, [30, 40, 30]))
    == "You missed a second hump. 32 beads piled up on the left, where you drew 0."
  expect shape_words(pile_at(3, [45, 45, 0, 0, 0, 3, 7]))
    == "You missed a second hump. 64 beads piled up on the right, where you drew 7."
  expect shape_words(pile_at(4, [10; 10]))
    == "You blurred two humps into one. 4 beads fell in the valley, where you drew 20."
  expect shape_words(pile_at(0, [50, 0, 0, 0, 0, 0, 0, 0, 0, 50]))
    == "You drew it too far left. Your center was 4.4 bins from the real one."
}

test "no word is said about humps unless the heap has two" (number: u16, bins: List<Bin>) {
  for board in boards_for_show(number) {
    if find_humps(board.heap()) is not none { continue }
    for finding in findings_for(Outcome(pile_from(bins), board)) {
      expect not finding.title.contains("hump") and not finding.detail.contains("hump")
    }
  }
}

// On average, a bead of the first heap of show 1 is 1.46 bins from its center.
test "a finding about the width gives both widths" {
  finding = shape_finding(Outcome(pile_at(2, [10; 10]), boards_for_show(1)[0]))
  expect finding.title == "You drew it too wide" and finding.is_fault
  expect finding.detail
    == "Your average bead was 2.5 bins from its center, against 1.5 bins in the heap."
}

test "a perfect guess has no faults" (number: u16) {
  for board in boards_for_show(number) {
    outcome = Outcome(board.heap(), board)
    expect rating(outcome.score()) == "Perfect"
    expect not findings_for(outcome).any(finding => finding.is_fault)
  }
}
