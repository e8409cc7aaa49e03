import test_tabs { css, open_tab, wait }

with test_tabs

test "the first snow settles on the floor of the globe" {
  tab = open_tab("/")
  tab.set_frame_rate(4)
  wait(6s)
  expect tab.color_at(css("canvas"), 345.0, 420.0).b > 220
}
