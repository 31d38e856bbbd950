import test_tabs { css, open_tab, wait }

with test_tabs

test "the page opens on a clean peach" {
  tab = open_tab("/")
  wait(100ms)
  skin = tab.color_at(css("canvas"), 480.0, 500.0)
  expect skin.a == 255 and skin.r > skin.g > skin.b
  expect tab.color_at(css("canvas"), 5.0, 5.0).a == 0
}
