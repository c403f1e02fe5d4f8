import json
import test_tabs { BrowserTab, css }
import ./player { draw, play_board, resume_with, save_guesses, watch_beads }
import ./rules/samples { bell, bell_guesses }

with test_tabs

test "playing a friend's link doesn't erase the show that the tab had under way" {
  set_time_limit(120s)
  tab = resume_with(bell_guesses(3), "/")
  tab.visit("/?show=2&beat=250")
  play_board(tab, [(16, 100)])
  tab.back()
  expect tab.texts(css("nav button")) == ["28 hops", "82 hops", "210 hops", "4", "5"]
  tab.forward()
  expect tab.texts(css("nav button")) == ["1,136 hops", "2", "3", "4", "5"]
}

// Back can restore a page just as it was left, after a later page in the tab has played on, and its
// slots then read their storage again. A test's Back always reloads, but a write to the same key in
// another area makes a slot read again too.
fn restore(tab: BrowserTab) { tab.store(:local, "progress", "") }

test "a page that Back restores doesn't offer a second guess at a board" {
  tab = resume_with(bell_guesses(1), "/")
  save_guesses(tab, bell_guesses(2))
  restore(tab)
  expect tab.texts(css("nav button")) == ["28 hops", "82 hops", "3", "4", "5"]
  expect tab.is_visible("Board 3 of 5")
}

type Leaving = ready | reviewing | drawing
type Meanwhile = one_more_guess | finished | new_show

test "wherever a page was left, and whatever was played since, it comes back as a reload would" {
  set_time_limit(10m)
  tab = resume_with(bell_guesses(1), "/")
  match each(Leaving.all) {
    :ready => {}
    :reviewing => tab.click("Board 1, 28 hops")
    :drawing => {
      watch_beads(tab)
      draw(tab, [(16, 100)])
    }
  }

  match each(Meanwhile.all) {
    :one_more_guess => save_guesses(tab, bell_guesses(2))
    :finished => save_guesses(tab, bell_guesses(5))
    :new_show =>
      tab.store(:session, "progress", json.fill(`{"show": 2, "others": [[1, ?]]}`, bell_guesses(1)))
  }

  restore(tab)
  restored = tab.texts(css("nav button, .summary"))
  tab.reload()
  expect restored.has("28 hops") and restored == tab.texts(css("nav button, .summary"))
}

test "a damaged guess or a garbled link is ignored" {
  tab = resume_with([bell().to_bytes(), List.filled(17, u8(6))], "/?show=x&beat=-4")
  expect tab.is_visible("Board 2 of 5") and tab.count(css(".challenge")) == 0
}

test "the player is told if a guess or a setting can't be saved" {
  set_time_limit(120s)
  tab = resume_with([], "/")
  tab.set_storage_full(true)
  expect not tab.screen().contains("save")
  if each(true, false) { play_board(tab, [(16, 100)]) } else { tab.click("Slow") }
  expect tab.screen().contains("save")
}
