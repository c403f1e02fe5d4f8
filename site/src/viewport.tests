import test_tabs { BrowserTab, becomes_true, css, wait }
import ./player { open_window }

with test_tabs

// The slot runs from 390 to 436 of the canvas's 880 units.
fn shows_slot(tab: BrowserTab, height: Int) -> Bool {
  canvas = tab.bounding_box(css("canvas"))
  canvas.y + canvas.height * 390.0 / 880.0 >= 0.0
    and canvas.y + canvas.height * 436.0 / 880.0 <= F64(height)
}

test "in a zoomed window the slot shows for every bead, and the cabinet's foot when it's time to draw" {
  set_time_limit(10m)
  (width, height) = each((512, 250), (455, 220), (533, 290), (320, 220))
  tab = open_window(width, height)
  tab.click("Drop the beads")
  for bead in [1, 50, 100] {
    while tab.texts(css(".tally")) != ["{bead} of 100 beads"] { wait(250ms) }
    expect shows_slot(tab, height)
  }

  expect becomes_true(5s, () => tab.is_visible("Now draw the heap"))
  wait(500ms)
  canvas = tab.bounding_box(css("canvas"))
  expect (canvas.y + canvas.height - F64(height)).abs() < 1.0
}

// These have each layout, at its narrowest and its widest.
const widths = [320, 543, 544, 703, 1280]

test "the slot shows in any window, wherever the page was scrolled when the beads were dropped" {
  set_time_limit(10m)
  height = each(220, 330, 704)
  tab = open_window(320, height)
  for width in widths {
    for distance in [-2000.0, 2000.0] {
      tab.resize(width, height)
      tab.reload()
      tab.scroll_by(css("main"), 0.0, distance)
      wait(500ms)
      tab.press("enter")
      wait(500ms)
      expect tab.texts(css(".tally")) == ["0 of 100 beads"] and shows_slot(tab, height)
    }
  }
}

test "the slot still shows if the window is zoomed or turned while the beads fall" {
  set_time_limit(120s)
  tab = open_window(1280, 625)
  tab.click("Drop the beads")
  for height in [250, 704, 220] {
    for width in widths {
      tab.resize(width, height)
      wait(500ms)
      expect tab.is_visible("Watch the slot") and shows_slot(tab, height)
    }
  }
}

test "a player who scrolls away from the slot is left there, even when it's time to draw" {
  set_time_limit(120s)
  tab = open_window(512, 250)
  tab.click("Drop the beads")
  wait(2s)
  tab.scroll_by(css("main"), 0.0, -2000.0)
  wait(2s)
  expect tab.bounding_box(css("main")).y == 0.0 and not shows_slot(tab, 250)
  expect becomes_true(60s, () => tab.is_visible("Now draw the heap"))
  wait(500ms)
  expect tab.bounding_box(css("main")).y == 0.0
}
