import test_tabs { css, open_tab, wait }

with test_tabs

test "the page draws a foam" {
  tab = open_tab("/")
  wait(100ms)
  middle = tab.bounding_box(css("canvas")).width / 2.0
  expect tab.color_at(css("canvas"), middle, middle).a > 0
}
