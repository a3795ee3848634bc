import test_tabs { css, open_tab, wait }

with test_tabs

test "the jugglers stand in the ring in their own colors" {
  tab = open_tab("/")
  wait(100ms)
  box = tab.bounding_box(css("#stage"))
  scale = box.height / 410.0
  chest = box.height - 145.0 * scale
  expect tab.color_at(css("#stage"), box.width / 2.0 - 190.0 * scale, chest).r == 0xff
  expect tab.color_at(css("#stage"), box.width / 2.0 + 190.0 * scale, chest).g == 0xdc
}
