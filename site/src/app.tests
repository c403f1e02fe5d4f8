import test_tabs { BrowserTab, becomes_true, css, wait }
import ./player {
  bell_line, bin_x, color_at, draw, is_amber, open_game, painted_beads, play_board, watch_beads,
}
import ./rules/samples { landings_of, pile_at }

with test_tabs

test "a red curtain covers the bins, before and after the beads fall" {
  set_time_limit(120s)
  tab = open_game("/?show=1")
  wait(1s)
  color = color_at(tab, bin_x(6), 740)
  expect color.r > 2 * color.g
  watch_beads(tab)
  expect color_at(tab, bin_x(6), 740) == color
}

fn lit_bins(tab: BrowserTab) -> List<Int> {
  List.filled_by(17, bin => bin).filter(bin => is_amber(color_at(tab, bin_x(bin), 413)))
}

fn first_five_flashes(tab: BrowserTab) -> List<Text> {
  tab.set_frame_rate(60)
  wait(1s)
  tab.click("Drop the beads")

  // A flash is too brief for `becomes_true` to be sure of seeing it.
  var sightings = List<Text>()
  while not tab.has_text(css(".tally"), "6 of 100") {
    wait(30ms)
    for bin in lit_bins(tab) {
      sighting = "{tab.texts(css(".tally"))[0]}: {bin}"
      if not sightings.has(sighting) { sightings.push(sighting) }
    }
  }

  sightings
}

test "beads flash past one at a time, over the bins that they land in" {
  set_time_limit(120s)
  sightings = first_five_flashes(open_game("/?show=1"))
  landings = landings_of(1, 1)
  expect sightings == List.filled_by(5, i => "{i + 1} of 100 beads: {landings[i]}")
}

test "a reload before the first guess brings back the same beads" {
  set_time_limit(5m)
  tab = open_game("/")
  sightings = first_five_flashes(tab)
  tab.reload()
  expect sightings.size == 5 and first_five_flashes(tab) == sightings
}

test "no bead falls while the tab is hidden" {
  tab = open_game("/?show=1")
  tab.click("Drop the beads")
  tab.hide()
  wait(5m)
  tab.show()
  wait(500ms)
  expect tab.texts(css(".tally")) == ["0 of 100 beads"]
}

// The first heap of show 1 is 2 8 15 22 19 16 8 8 2 from bin 3, and this sketch is 4 8 12 16 20 16
// 12 8 4. Their running totals differ by 2 2 1 7 6 6 2 2, which makes 28.
test "the curtain lifts, and the hops are counted as they turn the sketch into the heap" {
  set_time_limit(120s)
  tab = open_game("/?show=1")
  watch_beads(tab)
  draw(tab, bell_line)
  tab.click("Lift the curtain")
  expect tab.texts(css(".score")) == ["0 hops"]

  expect not shows_ramp(tab)

  // It's too late to draw now.
  draw(tab, [(0, 300), (16, 300)])
  tab.press("up")
  expect becomes_true(10s, () => tab.texts(css(".score")) == ["28 hops"])
  expect becomes_true(2s, () => not tab.is_visible("Skip ahead"))
  expect tab.texts(css(".score")) == ["28 hops"]
  expect painted_beads(tab, is_amber) == pile_at(3, [2, 8, 15, 22, 19, 16, 8, 8, 2]).counts
  expect tab.name_of(css("canvas"))
    == "The real heap, from left to right: 0, 0, 0, 2, 8, 15, 22, 19, 16, 8, 8, 2, 0, 0, 0, 0, 0. "
      + "Your sketch: 0, 0, 0, 4, 8, 12, 16, 20, 16, 12, 8, 4, 0, 0, 0, 0, 0."
  wait(2s)
  expect shows_ramp(tab)
}

// This board's one ramp runs from bin 9 to bin 7, just below the hopper.
fn shows_ramp(tab: BrowserTab) -> Bool {
  color = color_at(tab, 344, 127)
  (color.r, color.g, color.b) == (127, 224, 200)
}

// README.md gives this as its example.
test "one press of the up arrow, and then Enter, plays a board" {
  set_time_limit(120s)
  tab = open_game("/?show=1")
  watch_beads(tab)
  tab.press("up")
  expect tab.is_visible("Bin 9 has 100 beads.")
  tab.press("enter")
  expect becomes_true(15s, () => tab.is_visible("Next board"))
  expect tab.texts(css(".verdict")) == ["180 hops The beads fooled you"]
  expect tab.texts(css(".finding strong"))[0] == "You drew it too far right"
  expect tab.has_text(css(".panel"), "One ramp moved the stream aside, and the pegs did the rest.")
}

test "the pace sets how fast the beads fall, and is remembered" {
  set_time_limit(120s)
  tab = open_game("/?show=1")
  tab.click("Quick")
  tab.reload()
  tab.set_frame_rate(20)
  wait(1s)
  tab.click("Drop the beads")

  // That's 17.5 beats at seven a second, and the first bead comes on the third.
  wait(2.5s)
  expect tab.texts(css(".tally")) == ["15 of 100 beads"]
}

test "the cabinet and its first button fit on a small phone" {
  tab = open_game("/")
  tab.resize(340, 620)
  wait(1s)
  expect not tab.overflows_horizontally(css("html"))
  button = tab.bounding_box("Drop the beads")
  expect tab.bounding_box(css("canvas")).y >= 0.0 and button.y + button.height <= 620.0
}

test "the game can be played when nothing can be saved" {
  set_time_limit(120s)
  tab = open_game("/?show=1")
  tab.set_storage_full(true)
  tab.click("Turn sound off")
  tab.click("Slow")
  expect tab.is_visible("Turn sound on") and tab.attribute("Slow", "aria-pressed") == "true"
  play_board(tab, [(16, 100)])
  expect tab.texts(css(".score")) == ["920 hops"]
}

test "pressing things at random breaks nothing" {
  set_time_limit(120s)
  tab = open_game("/?show=3")
  watch_beads(tab)
  tab.run_random_steps(40)
}
