import test_tabs { css, open_tab, wait }

with test_tabs

test "the page opens with a red curtain over the bins" {
  tab = open_tab("/")
  wait(100ms)
  color = tab.color_at(css("canvas"), 300.0, 600.0)
  expect color.r > 2 * color.g
}
