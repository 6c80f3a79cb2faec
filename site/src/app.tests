import test_tabs { css, open_tab }

test "the cube is painted blue" with test_tabs {
  color = open_tab("/").color_at(css("canvas"), 450.0, 130.0)
  expect color.b > color.g > color.r
}
