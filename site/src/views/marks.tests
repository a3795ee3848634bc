import test_tabs { BrowserTab, css }
import ../page_helpers { click_in_entry, open_bout }
import ../sample_bouts { four_entries, one_slip_each, shared_slip }

with test_tabs

fn marked(tab: BrowserTab, label: Str) -> List<Text> {
  tab.texts(css("[aria-label={label}] .sr-only"))
}

test "the replay marks every drop, the last one too, and every slip once" {
  tab = open_bout(one_slip_each)
  expect marked(tab, "Drops") == ["Beat 4", "Beat 9", "Beat 16"]
  expect marked(tab, "Slips") == ["Beat 3", "Beat 10"]
  other = open_bout(shared_slip)
  expect marked(other, "Drops") == ["Beat 4", "Beat 10"] and marked(other, "Slips") == ["Beat 2"]
}

test "a click on the slider at a mark goes to that mark's beat" {
  tab = open_bout(four_entries)
  slider = tab.bounding_box("Beat")
  for at, sign in tab.bounding_boxes(css(".marks .sign")) {
    tab.point_at("Beat", sign.x + sign.width / 2.0 - slider.x, slider.height / 2.0)
    tab.pointer_down()
    tab.pointer_up()
    expect tab.value("Beat") == ["6", "11", "18", "23", "5", "15"][at]
  }
}

test "a replay's key explains its marks, and the saving move's while that's on show" {
  tab = open_bout(one_slip_each)
  expect tab.texts(css(".legend li")) == ["✕ drop", "◆ slip", "drop coming", "next to be kicked up"]
  tab.click("Review")
  click_in_entry(tab, 2, "Show me")
  expect tab.texts(css(".legend li"))
    == ["✕ drop", "◆ slip", "✓ saving move", "drop coming", "next to be kicked up"]
}
