import json
import test_tabs { BrowserTab, becomes_true, css, role, wait }
import ./player {
  bell_line, draw, open_game, play_board, play_exactly, read_record, record_button, resume_with,
  save_entries, watch_beads,
}
import ./rules/samples { bell_entries, bell_guesses, entry_for, pile_at }

with test_tabs

const first_heap = [2, 8, 15, 22, 19, 16, 8, 8, 2]
const invitation = "Your record Play a board to start your record. Back to the game"
const notice = "Your changes couldn't be saved on this device."

fn is_record_empty(tab: BrowserTab) -> Bool {
  read_record(tab, selector: ".ledger") == [invitation]
}

test "the record pauses the game, is shut while the beads hop, and has the board from the lift" {
  set_time_limit(5m)
  tab = open_game("/?show=1")
  tab.click("Drop the beads")
  wait(5s)
  tab.click("Your record")
  fallen = tab.texts(css(".tally"))
  wait(5s)
  expect tab.texts(css("dialog")) == [invitation]
  tab.press("escape")
  expect tab.texts(css(".tally")) == fallen and fallen != ["0 of 100 beads"]

  expect becomes_true(60s, () => tab.is_visible("Now draw the heap"))
  draw(tab, bell_line)
  tab.click("Your record")
  for key in ["up", "backspace"] { tab.press(key) }
  expect tab.texts(css("dialog")) == [invitation]
  tab.click("Back to the game")
  expect tab.name_of(css("canvas"))
    .ends_with(": 0, 0, 0, 4, 8, 12, 16, 20, 16, 12, 8, 4, 0, 0, 0, 0, 0.")

  tab.click("Lift the curtain")
  expect tab.is_disabled("Your record")
  tab.reload()
  expect read_record(tab) == ["1 board", "28 hops"]
}

test "three tabs share one record, which a replay doesn't change, and which outlasts them" {
  set_time_limit(40m)
  tabs = [1, 2, 1].map(show => open_game("/?show={show}"))
  play_board(tabs[0], bell_line)
  play_board(tabs[1], bell_line)
  play_exactly(tabs[2], 3, first_heap)
  expect tabs[2].texts(css(".score")) == ["0 hops"]
  for tab in tabs {
    expect read_record(tab) == ["2 boards", "132 hops"]
    tab.close()
  }

  expect read_record(open_game("/")) == ["2 boards", "132 hops"]
}

test "a replay still counts toward its show and the best total" {
  set_time_limit(5m)
  tab = resume_with(bell_guesses(4), "/")
  save_entries(tab, bell_entries(5))
  play_exactly(tab, 8, [2, 11, 23, 36, 20, 7, 1])
  tab.click("See your total")
  expect tab.texts(css(".score")) == ["513 hops"]
  expect tab.has_text(css(".summary"), "It's your best yet.")
  tab.click(css(".actions button", text: "Your record"))
  expect tab.texts(css(".overview strong")) == ["5 boards", "180 hops"]
}

test "guesses that a tab already had don't enter, even when they're looked at again" {
  tab = resume_with(bell_guesses(5), "/")
  tab.click("Board 1, 28 hops")
  expect is_record_empty(tab)
}

test "a damaged entry is skipped, and the rest stay" {
  set_time_limit(5m)
  tab = open_game("/")
  save_entries(tab, bell_entries(3))
  good = json.encode(bell_entries(3)[1])
  damaged = each(
    "",
    "[1]",
    good.first_bytes(20),
    good.replace(`"position":1`, `"position":5`),
    good.replace("AAAA", "BBBB"),
  )
  tab.store_file("record/1", damaged.bytes)
  tab.reload()
  expect read_record(tab) == ["2 boards", "119 hops"]
}

test "an unreadable record counts as empty, and costs nothing else" {
  set_time_limit(5m)
  tab = resume_with(bell_guesses(4), "/")
  tab.store(:local, "player", `{"is_muted": true, "best_total": 300}`)
  tab.store_file("record/0", [0xff, 0xfe, 0])
  tab.reload()
  expect is_record_empty(tab) and tab.is_visible("Turn sound on")
  play_board(tab, bell_line)
  tab.click("See your total")
  expect tab.texts(css(".score")) == ["899 hops"]
    and tab.has_text(css(".summary"), "Your best is 300.")
  expect read_record(tab) == ["1 board", "386 hops"]
}

test "a board that couldn't be saved gets the notice, and never replaces another tab's guess" {
  set_time_limit(10m)
  tab = open_game("/?show=1")
  tab.set_storage_full(true)
  play_board(tab, bell_line)
  expect tab.screen().contains(notice) and is_record_empty(tab)
  tab.set_storage_full(false)

  // These two score 920 and 82.
  other = open_game("/?show=1")
  play_board(other, [(16, 100)])
  tab.click("Next board")
  wait(1s)
  play_board(tab, bell_line)
  for each_tab in [tab, other] { expect read_record(each_tab) == ["2 boards", "501 hops"] }
}

test "a board that couldn't be saved pushes none out" {
  set_time_limit(5m)
  tab = open_game("/?show=21")
  save_entries(tab, bell_entries(100))
  tab.set_storage_full(true)
  play_board(tab, bell_line)
  expect read_record(tab) == ["100 boards", "243 hops"] and tab.stored_file("record/0") is not none
}

test "two boards are shown with their average, their kinds and no word of a hump" {
  tab = open_game("/")
  save_entries(tab, bell_entries(2))
  tab.click("Your record")
  expect tab.texts(css(".overview p"))
    == ["2 boards, with an average of 55 hops", "A good likeness"]
  expect tab.texts(css(".chart li")) == ["28 hops", "82 hops"]
  expect tab.texts(css(".kinds tbody tr")) == ["The Chute 1 82", "The Slide 1 28"]
  expect tab.texts(css(".standings li")) == [
    "Outliers loomed too large 0 of 2 Too soon to tell",
    "You leaned with the last ten 0 of 1 Too soon to tell",
  ]
  expect not tab.has_text(css("dialog"), "hump")

  bars = tab.bounding_boxes(css(".chart i"))
  expect bars[0].x < bars[1].x and (82.0 * bars[0].height / bars[1].height).round() == 28.0
}

test "the kinds of board are in a table that has a name and headers" {
  tab = open_game("/")
  save_entries(tab, bell_entries(1))
  tab.click("Your record")
  expect tab.count(role(:table, "Kinds of board")) == 1
  expect tab.texts(role(:columnheader)) == ["Kind of board", "Boards", "Average"]
  expect tab.count(css(".kinds tbody tr")) == 1
  expect tab.texts(css(".kinds tbody :is(th, td)")) == ["The Slide", "1", "28"]
}

test "the twentieth board brings the sentence on the latest ten, even while the record is open" {
  set_time_limit(120s)
  tab = open_game("/")
  save_entries(tab, bell_entries(19))
  tab.click("Your record")
  expect tab.count(css(".chart li")) == 19 and tab.count(css(".trend")) == 0
  save_entries(tab, bell_entries(20)[19..])
  expect tab.texts(css(".trend"))
    == ["Your latest ten boards averaged 259 hops, against 238 for the ten before."]
  expect tab.texts(css(".kinds tbody tr")) == [
    "The Funnel 4 406",
    "The Staircase 2 390",
    "The Roof 6 231",
    "The Chute 4 169",
    "The Slide 4 128",
  ]
}

fn chart_ends(tab: BrowserTab) -> List<Text> {
  read_record(tab, selector: ".chart li:is(:first-child, :last-child)")
}

test "a new board pushes out the oldest, which is new if it's played again" {
  set_time_limit(10m)
  tab = open_game("/?show=21")
  save_entries(tab, bell_entries(100))
  play_board(tab, bell_line)
  expect read_record(tab) == ["100 boards", "245 hops"]
    and chart_ends(tab) == ["82 hops", "173 hops"]
  expect read_record(tab, selector: ".standings strong") == ["42 of 98", "25 of 61", "40 of 40"]
  expect tab.stored_file("record/0") is none and tab.stored_file("record/1") is not none
  tab.close()

  other = open_game("/?show=1")
  play_exactly(other, 3, first_heap)
  expect read_record(other) == ["100 boards", "244 hops"]
    and chart_ends(other) == ["210 hops", "0 hops"]
}

test "a full record fits a phone's width, and opens at its top" {
  set_time_limit(120s)
  tab = open_game("/")
  save_entries(tab, bell_entries(100))
  tab.resize(320, 560)
  tab.click("Your record")
  box = tab.bounding_box(css("dialog"))
  expect box.x >= 0.0 and box.x + box.width <= 320.0 and tab.count(css(".chart li")) == 100
  expect not tab.overflows_horizontally(css("html, dialog, .chart ol, .kinds, .standings"))
  expect tab.bounding_box(css("dialog h2")).y > box.y
}

test "a record of one perfect score has a chart too" {
  tab = open_game("/")
  save_entries(tab, [entry_for(1, 1, pile_at(3, first_heap))])
  expect read_record(tab, selector: ":is(.rating, .chart li)") == ["Perfect", "0 hops"]
}

test "clearing asks first, empties the record for every tab, and leaves all else" {
  set_time_limit(5m)
  tab = resume_with(bell_guesses(4), "/")
  save_entries(tab, bell_entries(4))
  tab.store_file("record/damaged", "?".bytes)
  tab.click("Turn sound off")
  play_board(tab, bell_line)
  tab.click("See your total")
  other = open_game("/")

  tab.click(record_button)
  tab.click("Clear the record")
  tab.click("Keep it")
  expect tab.count(css(".chart li")) == 5 and read_record(other) == ["5 boards", "180 hops"]

  tab.click("Clear the record")
  tab.click("Clear it")
  expect tab.texts(css("dialog")) == [invitation] and tab.is_focused(css("dialog h2"))
  expect is_record_empty(other) and tab.stored_file("record/damaged") is none

  tab.reload()
  expect is_record_empty(tab) and tab.is_visible("Turn sound on")
  expect tab.texts(css(".score")) == ["899 hops"] and tab.count(css(".habits li")) == 3
  expect (tab.stored(:local, "player") else "").contains(`"best_total":899`)
}

test "a sketch outlasts the clearing of the record, and its board is then the first" {
  set_time_limit(5m)
  tab = open_game("/?show=1")
  save_entries(tab, [entry_for(1, 1, pile_at(16, [100]))])
  watch_beads(tab)
  draw(tab, bell_line)
  for button in ["Your record", "Clear the record", "Clear it"] { tab.click(button) }
  for key in ["backspace", "escape"] { tab.press(key) }
  tab.click("Lift the curtain")
  tab.reload()
  expect read_record(tab) == ["1 board", "28 hops"]
}
