import test_tabs { BoundingBox, BrowserTab, css, wait }
import ../page_helpers { open_bout }
import ../point { Point }

with test_tabs

fn open_at(code: Str, width: Int) -> BrowserTab {
  tab = open_bout(code)
  tab.resize(width, 800)
  wait(400ms)
  tab
}

fn middle(box: BoundingBox) -> Point { Point(box.x + box.width / 2.0, box.y + box.height / 2.0) }

// The point of the window that's under a column's name, and level with a lane's.
fn crossing(tab: BrowserTab, column: Str, lane: Int) -> Point {
  Point(
    middle(tab.bounding_box(css(".column", text: column))).x,
    middle(tab.bounding_boxes(css(".lane"))[lane]).y,
  )
}

fn color_at_crossing(tab: BrowserTab, column: Str, lane: Int) -> Text {
  (board, spot) = (tab.bounding_box(css("#board")), crossing(tab, column, lane))
  page_helpers.hex(tab.color_at(css("#board"), spot.x - board.x + 1.0, spot.y - board.y - 2.0))
}

test "each column is named for its distance from now, and each lane for its hand" {
  (width, lanes) =
    each((390, "L, R, L, R"), (1280, "Teal’s left, Teal’s right, Gold’s left, Gold’s right"))
  tab = open_at("friend-7", width)
  expect tab.texts(css(".column")).join(" ") == "now +1 +2 +3 +4 +5 +6 +7 +8 +9"
  expect tab.texts(css(".lane")).join(", ") == lanes
  expect tab.count(css(".lane.away + .lane.away + .lane.home + .lane.home")) == 1

  // Those are in the markup's order, which has to be the order on the screen.
  across = tab.bounding_boxes(css(".column")).map(box => box.x)
  down = tab.bounding_boxes(css(".lane")).map(box => box.y)
  expect every at in 1..across.size { across[at - 1] < across[at] }
  expect every at in 1..down.size { down[at - 1] < down[at] }

  expect color_at_crossing(tab, "+3", 1) == "#f5f0ff"
    and color_at_crossing(tab, "+4", 2) == "#b38bff"
  expect color_at_crossing(tab, "now", 2) == "#ff8f3f"
    and color_at_crossing(tab, "now", 3) == "#ff7ac3"
}

test "a throw's slot lies under its height, in the lane that's named for its hand" {
  (code, slots) = each(
    ("pip-7", [("a", 2, "your"), ("a", 5, "Pip’s"), ("a", 9, "Pip’s")]),
    ("friend-7-19l", [("a", 5, "Gold’s"), ("a", 7, "Gold’s"), ("an", 8, "Teal’s")]),
  )
  tab = open_at(code, 1280)
  for (article, height, whose) in slots {
    for arm in ["left", "right"] {
      lane = tab.texts(css(".lane")).find("{whose} {arm}") else panic("each hand has a lane")
      slot = middle(tab.bounding_box("Throw {article} {height} to {whose} {arm} hand"))
      expect (slot - crossing(tab, "+{height}", lane)).length() < 1.0
    }
  }
}
