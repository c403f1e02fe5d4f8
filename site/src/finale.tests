import test_tabs { css, wait }
import ./player { open_game, play_board }

with test_tabs

test "the same bell is drawn for all five boards, and the scores are added up" {
  set_time_limit(5m)
  tab = open_game("/?show=1")
  for board in 1..=5 {
    play_board(tab, [(2, 0), (7, 85), (12, 0)])
    tab.click(if board < 5 { "Next board" } else { "See your total" })
    wait(1s)
  }

  expect tab.texts(css("nav button")) == ["28 hops", "82 hops", "210 hops", "193 hops", "386 hops"]
  expect tab.texts(css(".verdict")) == ["899 hops The beads fooled you"]
  expect tab.texts(css(".habits li")) == [
    "Outliers loomed too large 1 of 5",
    "You leaned with the last ten 1 of 3",
    "You missed a second hump 2 of 2",
  ]

  tab.click("Five new boards")
  expect tab.is_visible("Drop the beads") and tab.address() == "/"
  expect tab.texts(css("nav button")) == ["1", "2", "3", "4", "5"]
}
