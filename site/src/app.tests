import test_tabs { css, open_tab, wait }

with test_tabs

test "the burrow is drawn as a cutaway under the sky" {
  tab = open_tab("/")
  tab.resize(1280, 692)
  wait(100ms)
  sky = tab.color_at(css("canvas"), 640.0, 4.0)
  expect sky.b > 200 and sky.b > sky.r
  expect tab.color_at(css("canvas"), 730.0, 372.0).r == 0x2b
  expect tab.color_at(css("canvas"), 730.0, 450.0).r > 0x50
}
