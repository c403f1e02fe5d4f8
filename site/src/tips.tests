import test_tabs { BrowserTab, becomes_true, css, wait }
import ./player {
  bell_line, bring_back, draw, open_game, play_board, play_exactly, read_record, resume_with,
  watch_beads,
}
import ./rules/samples { bell_guesses }

with test_tabs

const slide_tip =
  "Tip: Find the spot where most beads pass, and let the heap fall away evenly from there."

const staircase_tip =
  "Tip: One side is steep and the other trails off. Notice which way the stragglers go."

const funnel_tip =
  "Tip: When the same few notes keep ringing, draw the heap taller and narrower than feels right."

const roof_tip =
  "Tip: This heap's second hump is easy to miss. Notice how often the beads switch sides."

const chute_tip = "Tip: Place the main stream first, and give the far-off beads only a sliver."

fn has_no_tip(tab: BrowserTab) -> Bool { not tab.screen().contains("Tip:") }

// The score, and then every tip.
fn score_and_tips(tab: BrowserTab) -> List<Text> { tab.texts(css(".score, .tip")) }

test "90 hops get no tip, and 91 do" {
  set_time_limit(5m)
  tab = open_game("/?show=185")
  play_board(tab, bell_line)
  expect score_and_tips(tab) == ["90 hops"] and has_no_tip(tab)
  tab.visit("/?show=17")
  play_board(tab, bell_line)
  expect score_and_tips(tab) == ["91 hops", slide_tip] and not has_no_tip(tab)
}

test "each kind of board has its own tip, and the end of the show and the record have none" {
  set_time_limit(5m)
  tab = open_game("/?show=2")
  boards = [
    (236, slide_tip),
    (324, chute_tip),
    (269, staircase_tip),
    (240, roof_tip),
    (409, funnel_tip),
  ]
  for position, (score, tip) in boards {
    play_board(tab, bell_line)
    expect score_and_tips(tab) == ["{score} hops", tip]
    tab.click(if position < 4 { "Next board" } else { "See your total" })
    wait(1s)
  }

  expect score_and_tips(tab) == ["1,478 hops"] and has_no_tip(tab)
  expect read_record(tab) == ["5 boards", "296 hops"]
  tab.click(css(".actions button", text: "Your record"))
  expect tab.is_visible("Back to the game") and has_no_tip(tab)
}

test "a tip comes and goes with the findings" {
  set_time_limit(120s)
  tab = open_game("/?show=2")
  expect has_no_tip(tab)
  tab.click("Drop the beads")
  wait(5s)
  expect tab.is_visible("Watch the slot") and has_no_tip(tab)
  expect becomes_true(60s, () => tab.is_visible("Now draw the heap"))
  draw(tab, bell_line)
  expect has_no_tip(tab)
  tab.click("Lift the curtain")
  wait(4s)
  expect has_no_tip(tab)
  tab.click("Skip ahead")
  expect score_and_tips(tab) == ["236 hops", slide_tip]
  for finding in 1..=3 {
    tab.click(css(".finding:nth-child({finding})"))
    wait(500ms)
    expect score_and_tips(tab) == ["236 hops", slide_tip]
  }

  tab.click("Next board")
  expect tab.is_visible("Board 2 of 5") and has_no_tip(tab)
}

test "a tip waits for the last hop, if they aren't skipped" {
  set_time_limit(120s)
  tab = open_game("/?show=17")
  watch_beads(tab)
  draw(tab, bell_line)
  tab.click("Lift the curtain")
  while tab.is_visible("Skip ahead") {
    expect has_no_tip(tab)
    wait(250ms)
  }

  expect score_and_tips(tab) == ["91 hops", slide_tip]
}

test "a board that's brought back after a reload has its own tip, or none" {
  set_time_limit(120s)
  tab = resume_with(bell_guesses(5), "/")
  tab.reload()
  bring_back(tab, 3)
  expect score_and_tips(tab) == ["210 hops", roof_tip]
  expect tab.is_visible("You blurred two humps into one")
  bring_back(tab, 2)
  expect score_and_tips(tab) == ["82 hops"] and has_no_tip(tab)
}

test "a Roof that's drawn exactly has no tip" {
  set_time_limit(120s)
  tab = resume_with(bell_guesses(2), "/")
  play_exactly(tab, 2, [1, 6, 13, 4, 8, 0, 4, 7, 9, 25, 16, 4, 3])
  expect score_and_tips(tab) == ["0 hops"] and has_no_tip(tab)
}

test "over a Roof with one hump, the page says nothing of a second" {
  set_time_limit(120s)
  tab = resume_with(bell_guesses(2), "/", show: 61)
  bring_back(tab, 2)
  expect score_and_tips(tab) == ["208 hops", "Tip: Notice how often the beads switch sides."]
  expect not tab.screen().contains("hump")
}

test "a tip is plain text after the findings, and pressing it picks nothing" {
  set_time_limit(120s)
  tab = resume_with(bell_guesses(1), "/", show: 2)
  bring_back(tab, 1)
  tab.click(css(".finding", showing: "outliers"))
  before = tab.screen()
  tab.click(css(".panel > .findings + p.tip"))
  expect tab.screen() == before
  expect tab.attribute(css(".finding", showing: "outliers"), "aria-pressed") == "true"
  expect tab.count(css(".tip:is([aria-hidden], [role], [tabindex])")) == 0
}

// The sketch is 10 20 40 20 10 from bin 10.
fn miss_fourth_board(width: Int, height: Int) -> BrowserTab {
  tab = resume_with(bell_guesses(3), "/")
  tab.resize(width, height)
  play_exactly(tab, 10, [10, 20, 40, 20, 10])
  expect score_and_tips(tab) == ["485 hops", roof_tip]
  tab
}

test "in a short window, a tip leaves the next board's button in view" {
  set_time_limit(120s)
  tab = miss_fourth_board(1366, 660)
  (page, button) = (tab.bounding_box(css("main")), tab.bounding_box("Next board"))
  expect page.y == 0.0 and button.y + button.height <= 660.0
}

test "on a phone, a tip is all there, below the findings, with no sideways scrolling" {
  set_time_limit(120s)
  tab = miss_fourth_board(390, 800)
  (findings, tip) = (tab.bounding_box(css(".findings")), tab.bounding_box(css(".tip")))
  expect tip.x >= 0.0 and tip.x + tip.width <= 390.0 and tip.y >= findings.y + findings.height
  expect not tab.overflows_horizontally(css("html")) and not tab.overflows_horizontally(css(".tip"))
}
