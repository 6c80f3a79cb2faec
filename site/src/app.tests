import test_tabs { css, open_tab, wait }

test "the page opens on a town that floats in the dark" with test_tabs {
  tab = open_tab("/")
  tab.resize(1280, 800)
  wait(100ms)
  expect tab.color_at(css("canvas"), 5.0, 5.0).a == 0
  expect tab.color_at(css("canvas"), 5.0, 795.0).a > 0
}
