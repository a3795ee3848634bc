import test_tabs { css, wait }
import ../page_helpers { open_bout, stage_color }

with test_tabs

test "a 9 stays below the top of the picture, whichever juggler threw it" {
  set_time_limit(120s)

  // In each of these, a 9 comes to the top of its arc during the next move.
  tab = open_bout(each("friend-1-03l-29l-19l-02l-0sr", "friend-1-19l-37l-5sr-42r"))
  middle = tab.bounding_box(css("#stage")).width / 2.0
  tab.set_frame_rate(10)
  tab.click("Hint")
  tab.press("enter")
  for _ in 0..7 {
    wait(100ms)
    for across in -80..=80 by 4 {
      // The roof is much darker than any part of a club.
      color = tab.color_at(css("#stage"), middle + F64(across), 0.0)
      expect color.r + color.g + color.b < 400
    }
  }
}

test "a drop or a steal is shouted over the juggler who made it" {
  (code, x, color) =
    each(("friend-7-19l-28l-04r", 190.0, "#ff5d5d"), ("friend-7-19l-28l-4sr", -25.0, "#ffc247"))
  expect stage_color(open_bout(code), x, -260.0) == color
}
