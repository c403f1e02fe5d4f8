import test_tabs { css }
import ./player { play_board, resume_with, save_guesses }
import ./rules/samples { pile_at }

with test_tabs

fn bell() -> List<u8> { pile_at(3, [4, 8, 12, 16, 20, 16, 12, 8, 4]).to_bytes() }

test "playing a friend's link doesn't erase the show that the tab had under way" {
  set_time_limit(120s)
  tab = resume_with(List.filled(3, bell()), "/?show=2&beat=250")
  play_board(tab, [(16, 100)])
  tab.back()
  expect tab.texts(css("nav button")) == ["28 hops", "82 hops", "210 hops", "4", "5"]
  tab.forward()
  expect tab.texts(css("nav button")) == ["1,136 hops", "2", "3", "4", "5"]
}

// Back can restore a page just as it was left, after a later page in the tab has played on. The
// restored page then hears of what was saved meanwhile, as it does here.
test "a page that Back restores doesn't offer a second guess at a board" {
  tab = resume_with([bell()], "/")
  save_guesses(tab, List.filled(2, bell()))
  expect tab.texts(css("nav button")) == ["28 hops", "82 hops", "3", "4", "5"]
  expect tab.is_visible("Board 3 of 5")
}
