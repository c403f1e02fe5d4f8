import test_tabs { BrowserTab, becomes_true, css, wait }
import ./player { open_window }

with test_tabs

// The slot runs from 390 to 436 of the canvas's 880 units.
fn shows_slot(tab: BrowserTab, height: Int) -> Bool {
  canvas = tab.bounding_box(css("canvas"))
  canvas.y + canvas.height * 390.0 / 880.0 >= 0.0
    and canvas.y + canvas.height * 436.0 / 880.0 <= F64(height)
}

test "in a zoomed window the slot shows for every bead, and the cabinet's foot when it's time to draw" {
  set_time_limit(10m)
  (width, height) = each((512, 250), (455, 220), (533, 290), (320, 220))
  tab = open_window(width, height)
  tab.click("Drop the beads")
  for bead in [1, 50, 100] {
    while tab.texts(css(".tally")) != ["{bead} of 100 beads"] { wait(250ms) }
    expect shows_slot(tab, height)
  }

  expect becomes_true(5s, () => tab.is_visible("Now draw the heap"))
  wait(500ms)
  canvas = tab.bounding_box(css("canvas"))
  expect (canvas.y + canvas.height - F64(height)).abs() < 1.0
}
