// The links that name a show, and that pass on a friend's total.
import test_tabs { css }
import ./player { resume_with }
import ./rules/samples { bell_guesses }

with test_tabs

test "a link to another show starts from its first board" {
  tab = resume_with(bell_guesses(1), "/")
  expect tab.is_visible("Board 2 of 5")
  tab.visit("/?show=2&beat=250")
  expect tab.is_visible("A friend took 250 hops over these five boards. Can you beat that?")
  expect tab.is_disabled("Board 1, not played")
}

test "a friend's total isn't set against a show that their link doesn't name" {
  tab = resume_with(bell_guesses(1), each("/?show=x&beat=250", "/?beat=250"))
  expect tab.is_visible("Board 2 of 5") and tab.count(css(".challenge")) == 0
}

test "a challenge is settled at the end, and can be passed on" {
  tab = resume_with(bell_guesses(5), "/?show=1&beat=900")
  expect tab.is_visible("You beat your friend's 900.")
  tab.visit("/?show=1&beat=899")
  expect tab.is_visible("You tied with your friend.")
  tab.store(:local, "player", `{"best_total": 300}`)
  tab.visit("/?show=1&beat=898")
  expect tab.is_visible("Your friend wins, with 898.")
  expect tab.has_text(css(".summary"), "Your best is 300.")
  tab.click("Challenge a friend")
  expect (tab.copied() else "").ends_with("/?show=1&beat=899")
}

// A test can't serve the page from a folder, so a name at the top of the site stands in for one.
test "five new boards drop the link's query, and keep the page's path" {
  tab = resume_with(bell_guesses(5), "/heap?show=1&beat=900")
  tab.click("Five new boards")
  expect tab.address() == "/heap"
}
