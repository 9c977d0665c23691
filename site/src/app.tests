import test_tabs { css, open_tab, wait }

with test_tabs

test "the backdrop is painted again when the window changes size" {
  tab = open_tab("/")
  tab.resize(1100, 700)
  wait(100ms)
  sky = tab.color_at(css("canvas[aria-hidden]"), 5, 5)
  expect sky.a == 255 and sky.b > sky.r
}
