import test_tabs { BrowserTab, becomes_true, css, wait }
import ./player {
  bell_line, bring_back, color_at, draw, is_amber, is_blue, open_game, play_board, read_record,
  resume_with, save_entries,
}
import ./rules/pile { Pile }
import ./rules/samples { BoardNumber, bell, bell_guesses, entry_for, heap_of, pile_at }

with test_tabs

test "the same bell is drawn for all five boards, and the scores are added up" {
  set_time_limit(5m)
  tab = open_game("/?show=1")
  for board in 1..=5 {
    play_board(tab, bell_line)
    tab.click(if board < 5 { "Next board" } else { "See your total" })
    wait(1s)
  }

  expect tab.texts(css("nav button")) == ["28 hops", "82 hops", "210 hops", "193 hops", "386 hops"]
  expect tab.texts(css(".verdict")) == ["899 hops The beads fooled you"]
  expect tab.texts(css(".habits li")) == [
    "Outliers loomed too large 1 of 5",
    "You leaned with the last ten 1 of 3",
    "You missed a second hump 2 of 2",
  ]

  tab.reload()
  expect tab.texts(css(".score")) == ["899 hops"]
  expect tab.has_text(css(".summary"), "It's your best yet.")

  tab.click("Five new boards")
  expect tab.is_visible("Drop the beads") and tab.address() == "/"
  tab.reload()
  expect tab.texts(css("nav button")) == ["1", "2", "3", "4", "5"]
}

test "a challenge is settled at the end, and can be passed on" {
  tab = resume_with(bell_guesses(5), "/?show=1&beat=900")
  expect tab.is_visible("You beat your friend's 900.")
  tab.visit("/?show=1&beat=899")
  expect tab.is_visible("You tied with your friend.")
  tab.store(:local, "player", `{"best_total": 300}`)
  tab.visit("/?show=1&beat=898")
  expect tab.is_visible("Your friend wins, with 898.")
  expect tab.has_text(css(".summary"), "Your best is 300.")
  tab.click("Challenge a friend")
  expect (tab.copied() else "").ends_with("/?show=1&beat=899")
}

// Opens a finished show that has this guess at one board, and exact guesses at the other four.
fn finish_show(show: Int, board: BoardNumber, guess: Pile) -> BrowserTab {
  guesses = List.filled_by(5, i => if i + 1 == board { guess } else { heap_of(show, i + 1) })
  resume_with(guesses.map(pile => pile.to_bytes()), "/", show: show)
}

// The third heap of show 0 has humps of 78 and 22 beads.
test "two even humps over uneven ones get no tick, and aren't counted as a missed hump" {
  set_time_limit(120s)
  tab = finish_show(0, 3, pile_at(0, [0, 0, 5, 12, 16, 12, 5, 0, 0, 0, 0, 5, 12, 16, 12, 5, 0]))
  expect tab.texts(css(".habits li")).last() == "You missed a second hump 0 of 2"
  bring_back(tab, 3)
  expect tab.texts(css(".verdict")) == ["244 hops The beads fooled you"]
  expect tab.texts(css(".finding.fault")).first()
    == "You drew it too far right Your center was 2.4 bins from the real one."
}

test "a different shape is a fault that marks both centers, and isn't counted as a missed hump" {
  set_time_limit(120s)
  (show, board, sketch, score) = each(
    (85, 3, [0, 0, 0, 0, 3, 11, 21, 16, 6, 1, 0, 0, 0, 5, 18, 16, 3], 257),
    (101, 2, [0, 0, 2, 6, 17, 19, 12, 5, 2, 1, 0, 0, 4, 11, 10, 7, 4], 202),
  )
  guess = pile_at(0, sketch)
  tab = finish_show(show, board, guess)
  expect tab.texts(css(".habits li")).last()?.starts_with("You missed a second hump 0 of") == true
  save_entries(tab, [entry_for(show, board, guess)])
  expect read_record(tab, selector: ".standings span").last() == "You missed a second hump 0 of 1"

  bring_back(tab, board)
  wait(2s)
  expect tab.texts(css(".score")) == ["{score} hops"]
  expect tab.texts(css(`.fault[aria-pressed="true"]`)) == [
    "You drew a different shape Its center and its width were about right, but its outline wasn't.",
  ]
  expect is_amber(color_at(tab, 52 + 36 * heap_of(show, board).center() / 100, 471))
  expect is_blue(color_at(tab, 52 + 36 * guess.center() / 100, 499))
}

test "a link to another show starts from its first board" {
  tab = resume_with(bell_guesses(1), "/")
  expect tab.is_visible("Board 2 of 5")
  tab.visit("/?show=2&beat=250")
  expect tab.is_visible("A friend took 250 hops over these five boards. Can you beat that?")
  expect tab.is_disabled("Board 1, not played")
}

test "a damaged guess or a garbled link is ignored" {
  tab = resume_with([bell().to_bytes(), List.filled(17, u8(6))], "/?show=x&beat=-4")
  expect tab.is_visible("Board 2 of 5") and tab.count(css(".challenge")) == 0
}

test "a friend's total isn't set against a show that their link doesn't name" {
  tab = resume_with(bell_guesses(1), each("/?show=x&beat=250", "/?beat=250"))
  expect tab.is_visible("Board 2 of 5") and tab.count(css(".challenge")) == 0
}

test "a worse total doesn't replace the best one" {
  set_time_limit(120s)
  tab = resume_with(bell_guesses(4), "/")
  tab.store(:local, "player", `{"best_total": 898}`)
  play_board(tab, bell_line)
  tab.click("See your total")
  expect tab.has_text(css(".summary"), "Your best is 898.")
}

// The bell scores 513 on the first four boards, and 386 on the last.
test "two tabs keep their own guesses, and share the better of their totals" {
  set_time_limit(5m)
  tabs = List.filled_by(2, _ => resume_with(bell_guesses(4), "/"))
  for tab in tabs { tab.click("Drop the beads") }
  expect becomes_true(60s, () => tabs.all(tab => tab.is_visible("Now draw the heap")))
  draw(tabs[0], [(0, 100)])
  draw(tabs[1], bell_line)
  for tab in tabs { tab.click("Lift the curtain") }
  for tab in tabs { tab.reload() }
  expect tabs[0].has_text(css(".summary"), "Your best is 899.")
  expect tabs[1].has_text(css(".summary"), "It's your best yet.")
}

// A test can't serve the page from a folder, so a name at the top of the site stands in for one.
test "five new boards drop the link's query, and keep the page's path" {
  tab = resume_with(bell_guesses(5), "/heap?show=1&beat=900")
  tab.click("Five new boards")
  expect tab.address() == "/heap"
}

test "each row of buttons reaches both edges of the list of habits" {
  set_time_limit(120s)
  tab = resume_with(bell_guesses(5), "/")
  for (width, height) in [(1280, 912), (1280, 660), (800, 600), (390, 800), (340, 620)] {
    tab.resize(width, height)
    (habits, buttons) =
      (tab.bounding_box(css(".habits")), tab.bounding_boxes(css(".actions button")))
    expect buttons.size == 3
    for button in buttons {
      row = buttons.filter(other => other.y == button.y)
      (first, last) = (row[0], row[row.size - 1])
      expect (first.x - habits.x).abs() < 0.5
      expect (last.x + last.width - habits.x - habits.width).abs() < 0.5
    }
  }
}
