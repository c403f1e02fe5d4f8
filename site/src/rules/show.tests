import ./samples { pile_at }

test "a show takes five guesses and no more" {
  var show = Show(1)
  for board in boards_for_show(1) {
    expect not show.is_complete()
    show.add_guess(board.heap())
  }

  show.add_guess(pile_at(0, [100]))
  expect show.is_complete() and show.total() == 0
}

test "second humps are left out of the habits until a heap has had one" {
  var show = Show(1)
  for _ in 0..2 { show.add_guess(pile_at(11, [100])) }
  expect not show.habits().any(habit => habit.label.contains("hump"))
  show.add_guess(pile_at(11, [100]))
  expect show.habits().last() == Habit { label: "You missed a second hump", times: 1, chances: 1 }
}

test "the guesses after a damaged one aren't marked against the wrong boards" {
  good = pile_at(8, [100]).to_bytes()
  damaged: List<u8> = each([], [100], good + [0], List.filled(17, u8(6)))
  expect Show.resumed(1, [good, damaged, good]).guesses() == [pile_at(8, [100])]
  expect Show.resumed(1, List.filled(6, good)).guesses().size == 5
}
