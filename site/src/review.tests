import test_tabs { BrowserTab, TestColor, css, wait }
import ./player {
  bin_x, bring_back, color_at, is_amber, is_blue, is_coral, open_game, painted_beads, play_board,
  play_exactly, read_record, resume_with, save_entries,
}
import ./rules/pile { Pile }
import ./rules/samples { BoardNumber, bell_guesses, entry_for, heap_of, pile_at }

with test_tabs

// The heap is 2 8 15 22 19 16 8 8 2 from bin 3, centered at 6.8. Its last ten beads are in bins
// 6 6 6 5 9 7 4 6 5 8, centered at 6.2. The sketch has ten beads in each of bins 1 to 10.
test "a flat sketch on the left is told what went wrong" {
  set_time_limit(120s)
  tab = open_game("/?show=1")
  play_board(tab, [(1, 100), (10, 100)])
  expect tab.texts(css(".verdict")) == ["134 hops A little hazy"]
  expect tab.texts(css(".finding.fault strong")) == [
    "You drew it too far left",
    "Rare outliers loomed too large",
    "The last ten may have loomed too large",
  ]
  expect tab.texts(css(".finding span")) == [
    "Your center was 1.3 bins from the real one.",
    "4 beads strayed to the outskirts, where you drew 30.",
    "They fell 0.6 bins to the left on average, and your sketch leaned that way too.",
  ]

  // Bin 1 has only drawn beads, and bin 11 only real ones.
  expect is_blue(color_at(tab, bin_x(1), 702))
  expect has_count(tab, 1, 825) and not has_count(tab, 1, 845)
  expect has_count(tab, 11, 845) and not has_count(tab, 11, 825)

  // One of these beads is on the floor of bin 11, and the other is on top of bin 6.
  expect is_amber(color_at(tab, bin_x(11) - 7, 782)) and is_amber(color_at(tab, bin_x(6) + 7, 614))
  tab.click(css(".finding", showing: "outliers"))
  wait(500ms)
  expect is_coral(color_at(tab, bin_x(11) - 7, 782)) and is_amber(color_at(tab, bin_x(6) + 7, 614))
  tab.click(css(".finding", showing: "last ten"))
  wait(500ms)
  expect is_amber(color_at(tab, bin_x(11) - 7, 782)) and is_coral(color_at(tab, bin_x(6) + 7, 614))

  // The three centers are marked at bins 6.8, 5.5 and 6.2.
  expect is_amber(color_at(tab, 297, 471)) and is_blue(color_at(tab, 250, 499))
  expect is_coral(color_at(tab, 275, 527))
}

// A count of zero is dim, and any other is bright.
fn has_count(tab: BrowserTab, bin: Int, y: Int) -> Bool {
  List
    .filled_by(17, offset => color_at(tab, bin_x(bin) - 8 + offset, y))
    .any(color => color.g > 120)
}

test "an exact guess at a heap with no outliers and no lean gets three ticks" {
  set_time_limit(120s)
  tab = resume_with(bell_guesses(3), "/", show: 3)
  play_exactly(tab, 10, [9, 17, 42, 27, 5])
  expect tab.texts(css(".finding:not(.fault)")) == [
    "Bead for bead Every bin was exactly right.",
    "There were no outliers This heap has no thin edges.",
    "The last ten beads leaned neither way They had about the same center as the whole heap.",
  ]
}

// This is one hop from the second heap of show 2.
const near_miss = [2, 7, 16, 22, 20, 14, 13, 4, 1, 0, 0, 0, 0, 0, 1]

test "one hop and one bead are put in the singular" {
  set_time_limit(120s)
  tab = resume_with(bell_guesses(1), "/", show: 2)
  play_exactly(tab, 0, near_miss)
  expect tab.texts(css(".verdict")) == ["1 hop Uncanny"]
  expect tab.texts(css("nav button"))[1] == "1 hop"
  expect tab.texts(css(".finding span"))[1] == "1 bead strayed to the outskirts, where you drew 1."
}

test "a board that's brought back has its shape picked, whatever was picked on another" {
  tab = resume_with(bell_guesses(1) + [pile_at(0, near_miss).to_bytes()], "/", show: 2)
  picked = css(`.finding[aria-pressed="true"] strong`)
  bring_back(tab, 2)
  tab.click(css(".finding", showing: "last ten"))
  expect tab.has_text(picked, "last ten")
  bring_back(tab, 1)
  expect tab.texts(picked) == ["You drew it too far right"]
}

// The third heap of show 1 is 1 6 13 4 8 0 4 7 9 25 16 4 3 from bin 2, so its valley is bins 7
// and 8.
test "the bins of a missed hump are tinted, on the side that's named" {
  set_time_limit(120s)
  (drawn, words, bins) = each(
    (11, "32 beads piled up on the left", (0, 7)),
    (4, "64 beads piled up on the right", (9, 17)),
  )
  tab = resume_with(List.filled(3, pile_at(drawn - 1, [25; 4]).to_bytes()), "/")
  bring_back(tab, 3)
  wait(2s)
  expect tab.texts(css(".finding strong"))[0] == "You missed a second hump"
  expect tab.texts(css(".finding span"))[0] == "{words}, where you drew 0."
  for bin in 0..17 { expect is_tinted(tab, bin) == (bins.0 <= bin < bins.1) }
}

fn is_tinted(tab: BrowserTab, bin: Int) -> Bool { color_at(tab, bin_x(bin), 456).r > 25 }

test "of a wide gap in the sketch, the leftmost bins that were dug too deep are tinted" {
  guess = pile_at(0, [15, 15, 0, 0, 0, 0, 0, 0, 20, 30, 20])
  tab = resume_with([guess.to_bytes()], "/")
  bring_back(tab, 1)
  wait(2s)
  expect tab.texts(css(".finding.fault"))[0]
    == "You dug too deep a valley 10 beads fell in the valley, where you drew 0."
  for bin in 0..17 { expect is_tinted(tab, bin) == (bin is 3 | 4) }
}

// Opens a finished show that has this guess at one board, and exact guesses at the other four.
fn finish_show(show: Int, board: BoardNumber, guess: Pile) -> BrowserTab {
  guesses = List.filled_by(5, i => if i + 1 == board { guess } else { heap_of(show, i + 1) })
  resume_with(guesses.map(pile => pile.to_bytes()), "/", show: show)
}

// The third heap of show 0 has humps of 78 and 22 beads.
test "two even humps over uneven ones get no tick, and aren't counted as a missed hump" {
  set_time_limit(120s)
  tab = finish_show(0, 3, pile_at(0, [0, 0, 5, 12, 16, 12, 5, 0, 0, 0, 0, 5, 12, 16, 12, 5, 0]))
  expect tab.texts(css(".habits li")).last() == "You missed a second hump 0 of 2"
  bring_back(tab, 3)
  expect tab.texts(css(".verdict")) == ["244 hops The beads fooled you"]
  expect tab.texts(css(".finding.fault")).first()
    == "You drew it too far right Your center was 2.4 bins from the real one."
}

test "a different shape is a fault that marks both centers, and isn't counted as a missed hump" {
  set_time_limit(120s)
  (show, board, sketch, score) = each(
    (85, 3, [0, 0, 0, 0, 3, 11, 21, 16, 6, 1, 0, 0, 0, 5, 18, 16, 3], 257),
    (101, 2, [0, 0, 2, 6, 17, 19, 12, 5, 2, 1, 0, 0, 4, 11, 10, 7, 4], 202),
  )
  guess = pile_at(0, sketch)
  tab = finish_show(show, board, guess)
  expect tab.texts(css(".habits li")).last()?.starts_with("You missed a second hump 0 of") == true
  save_entries(tab, [entry_for(show, board, guess)])
  expect read_record(tab, selector: ".standings span").last() == "You missed a second hump 0 of 1"

  bring_back(tab, board)
  wait(2s)
  expect tab.texts(css(".score")) == ["{score} hops"]
  expect tab.texts(css(`.fault[aria-pressed="true"]`)) == [
    "You drew a different shape Its center and its width were about right, but its outline wasn't.",
  ]
  expect is_amber(color_at(tab, 52 + 36 * heap_of(show, board).center() / 100, 471))
  expect is_blue(color_at(tab, 52 + 36 * guess.center() / 100, 499))
}

// The third heap of show 229 is 0 5 2 0 0 0 0 1 11 14 18 14 19 8 8.
test "a saved board's far-off beads are marked as outliers, through the last empty bin" {
  set_time_limit(120s)
  guess = pile_at(1, [15, 15, 0, 0, 0, 0, 1, 8, 11, 14, 11, 13, 6, 6])
  tab = resume_with(List.filled(3, guess.to_bytes()), "/", show: 229)
  bring_back(tab, 3)
  tab.click(css(".finding", showing: "outliers"))
  wait(2s)
  expect tab.texts(css(".score")) == ["214 hops"]
  expect tab.texts(css(`.fault[aria-pressed="true"]`))
    == ["Rare outliers loomed too large 7 beads strayed to the outskirts, where you drew 30."]
  for bin in 0..17 { expect is_tinted(tab, bin) == (bin < 7) }
  expect painted_beads(tab, is_coral) == [0, 5, 2] + List.filled(14, 0)
}

// The second heap of show 176 has 49 beads in bin 7, which are squeezed together to fit.
fn review_tall_heap(drawn: Int) -> BrowserTab {
  guess = pile_at(7, [drawn, 0, 0, 0, (100 - drawn) / 2, (101 - drawn) / 2])
  tab = resume_with(List.filled(2, guess.to_bytes()), "/", show: 176)
  bring_back(tab, 2)
  tab.click(css(".finding", showing: "outliers"))
  wait(2s)
  tab
}

test "the outline of 42 drawn beads is seven beads short of the 49 that fell" {
  expect is_blue(color_at(review_tall_heap(42), bin_x(7) + 16, 497))
}

test "however tall they are, the sketch and the heap are shown whole and to the same scale" {
  set_time_limit(5m)
  drawn = each(10, 30, 41, 45, 49, 60, 100)
  (tab, tallest) = (review_tall_heap(drawn), max(drawn, 49))

  // A bin is 340 high, and a squeezed stack's top bead can stand up to 10 above its share of that.
  share = 790 - 340 * drawn / tallest
  expect List.filled_by(11, up => color_at(tab, bin_x(7) + 16, share - up)).any(is_blue)
  expect tab.attribute(css("nav button:nth-child(2) svg"), "viewBox") == "0 0 17 {tallest}"
}

fn review_wide_sketch() -> BrowserTab {
  tab = resume_with(List.filled(2, pile_at(4, [2, 6, 19, 35, 26, 9, 3]).to_bytes()), "/", show: 176)
  bring_back(tab, 2)
  wait(2s)
  tab
}

data Band { ink: Text, height: Int = 1 }

// The bands of blue and amber print below the bins of a phone's canvas, from the top down.
fn bands_of_print(tab: BrowserTab) -> List<Band> {
  var bands = List<Band>()
  for y in 428..470 {
    line = List.filled_by(40, x => color_at(tab, 140 + x, y))
    var ink = ""
    if line.any(color => color.b > 120) { ink.add("blue") }
    if line.any(color => color.r > 140) { ink.add("amber") }
    if bands.last()?.ink == ink {
      bands[bands.size - 1].height += 1
    } else {
      bands.push(Band { ink })
    }
  }

  bands.filter(band => band.ink != "")
}

test "on a phone, each row of counts has a label in its color, which is no smaller and is clear of it" {
  set_time_limit(120s)
  tab = review_wide_sketch()
  tab.resize(390, 800)
  wait(1s)
  bands = bands_of_print(tab)
  expect bands.map(band => band.ink) == ["blue", "blue", "amber", "amber"]
  expect bands[0].height >= max(8, bands[1].height) and bands[3].height >= max(8, bands[2].height)
}

fn is_dark(color: TestColor) -> Bool { color.r + color.g + color.b < 100 }

// That heap is centered at bin 7.0, which is 304 across, and its width reaches 26 to each side.
test "the whole bar of the real width stands out across a tall stack" {
  set_time_limit(120s)
  tab = review_wide_sketch()
  for x in 281..327 {
    expect is_amber(color_at(tab, x, 474))
    expect is_dark(color_at(tab, x, 469)) and is_dark(color_at(tab, x, 478))
  }

  for x in [278, 329] {
    expect is_amber(color_at(tab, x, 469)) and is_amber(color_at(tab, x, 478))
  }
}

test "the real center stands out on a tall stack, even among the last ten" {
  set_time_limit(120s)
  tab = review_wide_sketch()
  tab.click(css(".finding", showing: "last ten"))
  wait(1s)
  for (x, y) in [(299, 468), (308, 468), (304, 472), (304, 477)] {
    expect is_amber(color_at(tab, x, y))
  }

  for (x, y) in [(299, 464), (308, 464), (297, 475), (310, 475)] {
    expect is_dark(color_at(tab, x, y))
  }
}
