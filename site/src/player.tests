// What a player does and sees, for the page tests. Places on the canvas are written out here, and
// not taken from the code that paints it.
import json
import test_tabs { BrowserTab, TestColor, becomes_true, css, open_blank_tab, wait }
import ./rules/record { Entry }
import ./rules/samples { BoardNumber }

// In a window of this size, a unit of the canvas is one pixel.
fn visit_game(tab: BrowserTab, address: Str) {
  tab.visit(address)
  tab.resize(1280, 912)
  tab.set_frame_rate(4)
}

pub fn open_game(address: Str) -> BrowserTab {
  tab = open_blank_tab()
  visit_game(tab, address)
  tab
}

// Opens show 1 in a window that has this size from the start.
pub fn open_window(width: Int, height: Int) -> BrowserTab {
  tab = open_blank_tab()
  tab.resize(width, height)
  tab.visit("/?show=1")
  tab.set_frame_rate(4)
  tab
}

// Opens a tab that has made these guesses at a show.
pub fn resume_with(guesses: List<List<u8>>, address: Str, show: Int = 1) -> BrowserTab {
  tab = open_blank_tab()
  save_guesses(tab, guesses, show: show)
  visit_game(tab, address)
  tab
}

pub fn save_guesses(tab: BrowserTab, guesses: List<List<u8>>, show: Int = 1) {
  tab.store(:session, "progress", json.fill(`{"show": ?, "guesses": ?}`, show, guesses))
}

// The tab hears of these as if another had played them.
pub fn save_entries(tab: BrowserTab, entries: [Entry]) {
  for entry in entries {
    tab.store_file("record/{entry.time}", json.encode(entry).bytes)
  }
}

// Opens the record, reads the parts that match, and closes it.
pub fn read_record(tab: BrowserTab, selector: Str = ".overview strong") -> List<Text> {
  tab.click(record_button)
  texts = tab.texts(css("dialog {selector}"))
  tab.click("Back to the game")
  texts
}

pub const record_button = css(`header [aria-label="Your record"]`)

// Picks the miniature of a board that has been played.
pub fn bring_back(tab: BrowserTab, board: BoardNumber) {
  tab.click(css("nav button:nth-child({board})"))
}

pub fn color_at(tab: BrowserTab, x: Int, y: Int) -> TestColor {
  tab.color_at(css("canvas"), F64(x), F64(y))
}

pub fn bin_x(bin: Int) -> Int { 52 + 36 * bin }

pub fn is_amber(color: TestColor) -> Bool { (color.r, color.g, color.b) == (255, 194, 71) }
pub fn is_coral(color: TestColor) -> Bool { (color.r, color.g, color.b) == (255, 122, 107) }
pub fn is_blue(color: TestColor) -> Bool { (color.r, color.g, color.b) == (111, 216, 255) }

pub fn watch_beads(tab: BrowserTab) {
  tab.click("Drop the beads")
  expect becomes_true(60s, () => tab.is_visible("Now draw the heap"))
}

// The outline that makes the bell of rules/samples.tests.
pub const bell_line = [(2, 0), (7, 85), (12, 0)]

// Drags through these bins, at heights in pixels above the floor.
pub fn draw(tab: BrowserTab, outline: [(Int, Int)]) {
  for index, (bin, height) in outline {
    tab.point_at(css("canvas"), F64(bin_x(bin)), F64(790 - height))
    if index == 0 { tab.pointer_down() }
  }

  tab.pointer_up()
  wait(500ms)
}

// Counts the beads in each bin from the floor up, by the color at the middle of each.
pub fn painted_beads(tab: BrowserTab, is_bead: fn(TestColor) -> Bool) -> List<Int> {
  List.filled_by(17, bin => {
    var count = 0
    while is_bead(color_at(tab, bin_x(bin) - 7 + count % 2 * 14, 782 - 8 * count)) { count += 1 }
    count
  })
}

pub fn play_board(tab: BrowserTab, outline: [(Int, Int)]) {
  watch_beads(tab)
  draw(tab, outline)
  see_verdict(tab)
}

// Draws exactly these counts, with the keys.
pub fn play_exactly(tab: BrowserTab, first: Int, counts: [Int]) {
  watch_beads(tab)
  for _ in first..8 { tab.press("left") }
  for _ in 8..first { tab.press("right") }
  for count in counts {
    for _ in 0..count / 5 { tab.press("up") }
    for _ in 0..count % 5 { tab.press("shift+up") }
    tab.press("right")
  }

  see_verdict(tab)
}

pub fn see_verdict(tab: BrowserTab) {
  tab.click("Lift the curtain")
  wait(1s)
  tab.click("Skip ahead")
  wait(1s)
}
