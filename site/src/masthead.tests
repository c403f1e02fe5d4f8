import test_tabs { css, wait }
import ./player { open_game }

with test_tabs

test "the sound stays off after a reload" {
  tab = open_game("/")
  tab.click("Turn sound off")
  tab.reload()
  tab.click("Turn sound on")
  expect tab.is_visible("Turn sound off")
}

test "the beads wait while the help is open" {
  tab = open_game("/")
  tab.click("Drop the beads")
  tab.click("How it works")
  wait(5s)
  tab.press("escape")
  expect tab.texts(css(".tally")) == ["0 of 100 beads"]
  wait(3s)
  expect tab.texts(css(".tally")) != ["0 of 100 beads"]
}
