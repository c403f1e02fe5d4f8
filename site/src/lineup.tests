import test_tabs { css, wait }
import ./player { bell_line, draw, open_game, watch_beads }

with test_tabs

test "a double click takes one step, and an earlier board can be revisited between rounds" {
  set_time_limit(120s)
  tab = open_game("/?show=1")
  watch_beads(tab)
  draw(tab, bell_line)
  for _ in 0..2 { tab.press("enter") }
  expect tab.is_visible("Skip ahead") and tab.is_disabled("Board 1, not played")
  wait(1s)
  for _ in 0..2 { tab.press("enter") }
  expect tab.is_visible("Next board")
  wait(1s)
  for _ in 0..2 { tab.press("enter") }
  expect tab.is_visible("Board 2 of 5")

  wait(1s)
  tab.click("Board 1, 28 hops")
  expect tab.texts(css(".verdict")) == ["28 hops Sharp-eyed"]
  expect (tab.attribute(css(".heap"), "points") else "").contains(" 3,0 3,2 4,2 4,8 5,8 5,15 6,15 ")
  expect (tab.attribute(css(".guess"), "points") else "").contains(
    " 3,0 3,4 4,4 4,8 5,8 5,12 6,12 "
  )
  tab.click("Next board")
  wait(1s)
  watch_beads(tab)
  expect tab.is_disabled("Board 1, 28 hops") and tab.is_disabled("Lift the curtain")
}
