import test_tabs { becomes_true, css, wait }
import ./player { bell_line, draw, open_game, play_board, resume_with }
import ./rules/samples { bell_guesses }

with test_tabs

test "the same bell is drawn for all five boards, and the scores are added up" {
  set_time_limit(5m)
  tab = open_game("/?show=1")
  for board in 1..=5 {
    play_board(tab, bell_line)
    tab.click(if board < 5 { "Next board" } else { "See your total" })
    wait(1s)
  }

  expect tab.texts(css("nav button")) == ["28 hops", "82 hops", "210 hops", "193 hops", "386 hops"]
  expect tab.texts(css(".verdict")) == ["899 hops The beads fooled you"]
  expect tab.texts(css(".habits li")) == [
    "Outliers loomed too large 1 of 5",
    "You leaned with the last ten 1 of 3",
    "You missed a second hump 2 of 2",
  ]

  tab.reload()
  expect tab.texts(css(".score")) == ["899 hops"]
  expect tab.has_text(css(".summary"), "It's your best yet.")

  tab.click("Five new boards")
  expect tab.is_visible("Drop the beads") and tab.address() == "/"
  tab.reload()
  expect tab.texts(css("nav button")) == ["1", "2", "3", "4", "5"]
}

test "a worse total doesn't replace the best one" {
  set_time_limit(120s)
  tab = resume_with(bell_guesses(4), "/")
  tab.store(:local, "player", `{"best_total": 898}`)
  play_board(tab, bell_line)
  tab.click("See your total")
  expect tab.has_text(css(".summary"), "Your best is 898.")
}

// The bell scores 513 on the first four boards, and 386 on the last.
test "two tabs keep their own guesses, and share the better of their totals" {
  set_time_limit(5m)
  tabs = List.filled_by(2, _ => resume_with(bell_guesses(4), "/"))
  for tab in tabs { tab.click("Drop the beads") }
  expect becomes_true(60s, () => tabs.all(tab => tab.is_visible("Now draw the heap")))
  draw(tabs[0], [(0, 100)])
  draw(tabs[1], bell_line)
  for tab in tabs { tab.click("Lift the curtain") }
  for tab in tabs { tab.reload() }
  expect tabs[0].has_text(css(".summary"), "Your best is 899.")
  expect tabs[1].has_text(css(".summary"), "It's your best yet.")
}

test "each row of buttons reaches both edges of the list of habits" {
  set_time_limit(120s)
  tab = resume_with(bell_guesses(5), "/")
  for (width, height) in [(1280, 912), (1280, 660), (800, 600), (390, 800), (340, 620)] {
    tab.resize(width, height)
    (habits, buttons) =
      (tab.bounding_box(css(".habits")), tab.bounding_boxes(css(".actions button")))
    expect buttons.size == 3
    for button in buttons {
      row = buttons.filter(other => other.y == button.y)
      (first, last) = (row[0], row[row.size - 1])
      expect (first.x - habits.x).abs() < 0.5
      expect (last.x + last.width - habits.x - habits.width).abs() < 0.5
    }
  }
}
