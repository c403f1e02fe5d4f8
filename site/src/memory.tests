import test_tabs { css }
import ./player { play_board, resume_with }
import ./rules/samples { pile_at }

with test_tabs

fn bell() -> List<u8> { pile_at(3, [4, 8, 12, 16, 20, 16, 12, 8, 4]).to_bytes() }

test "playing a friend's link doesn't erase the show that the tab had under way" {
  set_time_limit(120s)
  tab = resume_with(List.filled(3, bell()), "/?show=2&beat=250")
  play_board(tab, [(16, 100)])
  tab.back()
  expect tab.texts(css("nav button")) == ["28 hops", "82 hops", "210 hops", "4", "5"]
  tab.forward()
  expect tab.texts(css("nav button")) == ["1,136 hops", "2", "3", "4", "5"]
}
