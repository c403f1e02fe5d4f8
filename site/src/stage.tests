import test_tabs { BrowserTab, becomes_true, css, wait }
import ./player {
  bell_line, bin_x, draw, is_blue, open_game, open_window, painted_beads, resume_with, see_verdict,
  watch_beads,
}
import ./rules/samples { bell, pile_at }

with test_tabs

fn ready_to_draw() -> BrowserTab {
  tab = open_game("/?show=1")
  watch_beads(tab)
  tab
}

test "a line is filled with a hundred beads, and can be touched up or wiped" {
  set_time_limit(120s)
  tab = ready_to_draw()
  expect tab.is_disabled("Lift the curtain")
  draw(tab, bell_line)
  expect painted_beads(tab, is_blue) == bell().counts
  expect tab.is_enabled("Lift the curtain")

  draw(tab, [(7, -10)])
  expect painted_beads(tab, is_blue) == pile_at(3, [5, 10, 15, 20, 0, 20, 15, 10, 5]).counts

  tab.click("Wipe")
  wait(500ms)
  expect painted_beads(tab, is_blue).sum() == 0 and tab.is_disabled("Lift the curtain")
}

test "nothing can be drawn until the last bead has fallen, or on the doors" {
  set_time_limit(120s)
  tab = open_game("/?show=1")
  draw(tab, [(2, 50), (7, 85)])
  watch_beads(tab)
  draw(tab, [(2, 550), (7, 585)])
  expect tab.is_disabled("Lift the curtain")
}

test "the arrow keys draw" {
  set_time_limit(120s)
  tab = ready_to_draw()
  for key in ["up", "up", "left", "up", "left", "down", "left", "up", "up"] { tab.press(key) }
  wait(500ms)
  expect painted_beads(tab, is_blue) == pile_at(5, [40, 0, 20, 40]).counts
  expect tab.is_visible("Bin 6 has 40 beads.") and tab.is_focused("Lift the curtain")
  tab.press("backspace")
  expect tab.is_disabled("Lift the curtain")
  tab.press("up")
  expect tab.is_visible("Bin 6 has 100 beads.")
}

test "the arrow keys stop at both walls, and at the top of the curtain" {
  set_time_limit(120s)
  tab = ready_to_draw()
  for key in List.filled(12, "left") + ["up"] { tab.press(key) }
  expect tab.is_visible("Bin 1 has 100 beads.")
  for key in List.filled(20, "right") + List.filled(25, "up") { tab.press(key) }
  expect tab.is_visible("Bin 17 has 95 beads.")
  expect tab.name_of(css("canvas"))
    == "Your sketch, from left to right: 5, 0, 0, 0, 0, 0, 0, 0, 0, 0, 0, 0, 0, 0, 0, 0, 95."
  see_verdict(tab)
  expect tab.texts(css(".score")) == ["876 hops"]
}

// No sketch whose heights are all whole steps makes this heap, which is the last of show 1.
test "with shift, the arrow keys take steps that are fine enough for a perfect score" {
  set_time_limit(5m)
  tab = resume_with(List.filled(4, pile_at(8, [100]).to_bytes()), "/")
  watch_beads(tab)
  for count in [2, 11, 23, 36, 20, 7, 1] {
    steps = (count + 2) / 5
    for _ in 0..steps { tab.press("up") }
    for _ in 5 * steps..count { tab.press("shift+up") }
    for _ in count..5 * steps { tab.press("shift+down") }
    tab.press("right")
  }

  tab.press("enter")
  wait(5s)
  expect tab.texts(css(".verdict")) == ["0 hops Perfect"]
}

test "a second finger leaves no mark, and an interrupted stroke keeps what it drew" {
  set_time_limit(120s)
  tab = ready_to_draw()
  tab.finger_down(css("canvas"), F64(bin_x(1)), 500.0)
  tab.finger_down(css("canvas"), F64(bin_x(12)), 600.0, finger: 2)
  tab.finger_move(css("canvas"), F64(bin_x(14)), 600.0, finger: 2)
  tab.finger_move(css("canvas"), F64(bin_x(4)), 500.0)
  tab.cancel_touch()
  draw(tab, [(9, 290)])
  expect painted_beads(tab, is_blue) == pile_at(1, [20, 20, 20, 20, 0, 0, 0, 0, 20]).counts
}

// Each of the first heap's beads is 9.2 bins from bin 16 on average, and 8.2 from bin 15.
test "if the curtain lifts in mid-stroke, the pile that was showing is marked and saved" {
  set_time_limit(120s)
  tab = ready_to_draw()
  draw(tab, [(16, 100)])
  tab.point_at(css("canvas"), F64(bin_x(15)), 690.0)
  tab.pointer_down()
  counts = "0, 0, 0, 0, 0, 0, 0, 0, 0, 0, 0, 0, 0, 0, 0, 50, 50"
  expect tab.name_of(css("canvas")) == "Your sketch, from left to right: {counts}."
  tab.press_in("Lift the curtain", "enter")
  tab.point_at(css("canvas"), F64(bin_x(6)), 500.0)
  tab.pointer_up()
  expect tab.is_visible("Skip ahead")

  tab.reload()
  tab.click("Board 1, 870 hops")
  expect tab.name_of(css("canvas")).ends_with("Your sketch: {counts}.")
}

test "a reload starts an unfinished board over, and keeps no guess at it" {
  set_time_limit(120s)
  tab = ready_to_draw()
  draw(tab, [(16, 100)])
  tab.reload()
  expect tab.is_visible("Drop the beads") and tab.is_disabled("Board 1, not played")
  expect tab.name_of(css("canvas")).starts_with("A cabinet with closed doors")
}

type Pointer = mouse | finger

// Drags through these points, which are in the canvas's units, and fails if the canvas moves. It
// aims at the whole page, since a step would itself scroll a smaller target into view.
fn drag_steadily(tab: BrowserTab, pointer: Pointer, points: [(Int, Int)]) {
  (page, canvas) = (css("main"), css("canvas"))
  (origin, place) = (tab.bounding_box(page), tab.bounding_box(canvas))
  for index, (across, down) in points {
    x = place.x - origin.x + F64(across) * place.width / 680.0
    y = place.y - origin.y + F64(down) * place.width / 680.0
    match pointer {
      :mouse => {
        tab.point_at(page, x, y)
        if index == 0 { tab.pointer_down() }
      }
      :finger if index == 0 => tab.finger_down(page, x, y)
      :finger => tab.finger_move(page, x, y)
    }

    expect tab.bounding_box(canvas) == place
  }

  if pointer == :mouse { tab.pointer_up() } else { tab.finger_up() }
  wait(500ms)
  expect tab.bounding_box(canvas) == place
}

// From the floor of bin 2 to half the curtain's height at bin 7, and down to the floor of bin 12.
fn hill(moves: Int) -> List<(Int, Int)> {
  List.filled_by(
    moves + 1,
    i => (bin_x(2) + 360 * i / moves, 620 + 170 * (2 * i - moves).abs() / moves),
  )
}

fn shows_bell(tab: BrowserTab) -> Bool {
  tab.name_of(css("canvas"))
    == "Your sketch, from left to right: 0, 0, 0, 4, 8, 12, 16, 20, 16, 12, 8, 4, 0, 0, 0, 0, 0."
}

test "in a narrow window, the curtain holds still for a first stroke, and Enter then lifts it" {
  set_time_limit(10m)
  (width, height, pointer) = each(
    (640, 700, Pointer.mouse),
    (500, 600, Pointer.mouse),
    (683, 740, Pointer.mouse),
    (540, 620, Pointer.finger),
  )
  tab = open_window(width, height)
  watch_beads(tab)
  start = tab.bounding_box(css("canvas"))
  drag_steadily(tab, pointer, hill(40))
  expect shows_bell(tab)

  tab.click("Wipe")
  tab.scroll_by(css("main"), 0.0, tab.bounding_box(css("canvas")).y - start.y)
  wait(500ms)
  expect tab.bounding_box(css("canvas")) == start and not shows_bell(tab)
  drag_steadily(tab, pointer, hill(40))
  expect shows_bell(tab)

  tab.press("enter")
  expect becomes_true(15s, () => tab.is_visible("Next board"))
  expect tab.texts(css(".score")) == ["28 hops"]
}

// Scrolls as far as the page allows toward putting this level of the canvas at `y` in the window.
fn scroll_level_to(tab: BrowserTab, level: Int, y: Int) {
  place = tab.bounding_box(css("canvas"))
  tab.scroll_by(css("main"), 0.0, place.y + F64(level) * place.width / 680.0 - F64(y))
  wait(500ms)
}

// Each stroke starts from a different state of the words and buttons, which share the page.
fn draw_every_way(tab: BrowserTab, pointer: Pointer) {
  place = tab.bounding_box(css("canvas"))
  dab: List<(Int, Int)> = [(bin_x(7), 620)]
  for points in [hill(2), hill(2), dab] {
    drag_steadily(tab, pointer, points)
    expect shows_bell(tab) and tab.is_focused("Lift the curtain")
  }

  drag_steadily(tab, pointer, [(bin_x(0), 795), (bin_x(16), 795)])
  expect tab.is_disabled("Lift the curtain")
  tab.press("up")
  wait(500ms)
  expect tab.bounding_box(css("canvas")) == place and tab.is_focused("Lift the curtain")
  drag_steadily(tab, pointer, hill(2))
  expect shows_bell(tab) and tab.is_focused("Lift the curtain")
  tab.press("backspace")
}

test "however the window is sized and scrolled, drawing moves nothing and gives the same sketch" {
  set_time_limit(10m)
  pointer = each(Pointer.mouse, Pointer.finger)
  tab = ready_to_draw()
  for (width, height) in [(320, 220), (390, 800), (512, 250), (683, 740), (802, 293), (1280, 500)] {
    tab.resize(width, height)
    for (level, y) in [(800, height), (610, 0)] {
      scroll_level_to(tab, level, y)
      draw_every_way(tab, pointer)
    }
  }
}
