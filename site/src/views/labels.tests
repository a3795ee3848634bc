import test_tabs { BoundingBox, BrowserTab, css, wait }
import ../boxes { middle }
import ../colors
import ../helpers { linked }
import ../page_helpers { board_color, hex, make_move, open_bout, resize_and_redraw }
import ../point { Point }
import ../sample_bouts { two_on_the_floor, won_against_pip }

with test_tabs

// The point of the window that's under a column's name, and level with a lane's.
fn crossing(tab: BrowserTab, column: Str, lane: Int) -> Point {
  Point(
    middle(tab.bounding_box(css(".column", text: column))).x,
    middle(tab.bounding_boxes(css(".lane"))[lane]).y,
  )
}

fn color_at_crossing(tab: BrowserTab, column: Str, lane: Int) -> Text {
  (board, spot) = (tab.bounding_box(css("#board")), crossing(tab, column, lane))
  hex(tab.color_at(css("#board"), spot.x - board.x + 1.0, spot.y - board.y - 2.0))
}

test "each column is named for its distance from now, and each lane for its hand" {
  (width, lanes) =
    each((390, "L, R, L, R"), (1280, "Teal’s left, Teal’s right, Gold’s left, Gold’s right"))
  tab = open_bout("friend-7")
  resize_and_redraw(tab, width, 800)
  expect tab.texts(css(".column")).join(" ") == "now +1 +2 +3 +4 +5 +6 +7 +8 +9"
  expect tab.texts(css(".lane")).join(", ") == lanes
  expect tab.count(css(".lane.away + .lane.away + .lane.home + .lane.home")) == 1

  // Those are in the markup's order, which has to be the order on the screen.
  across = tab.bounding_boxes(css(".column")).map(box => box.x)
  down = tab.bounding_boxes(css(".lane")).map(box => box.y)
  expect every at in 1..across.size { across[at - 1] < across[at] }
  expect every at in 1..down.size { down[at - 1] < down[at] }

  expect color_at_crossing(tab, "+3", 1) == "#f5f0ff"
    and color_at_crossing(tab, "+4", 2) == "#b38bff"
  expect color_at_crossing(tab, "now", 2) == "#ff8f3f"
    and color_at_crossing(tab, "now", 3) == "#ff7ac3"
}

test "a throw's slot lies under its height, in the lane that's named for its hand" {
  (code, slots) = each(
    ("pip-7", [("a", 2, "your"), ("a", 5, "Pip’s"), ("a", 9, "Pip’s")]),
    ("friend-7-19l", [("a", 5, "Gold’s"), ("a", 7, "Gold’s"), ("an", 8, "Teal’s")]),
  )
  tab = open_bout(code)
  resize_and_redraw(tab, 1280, 800)
  for (article, height, whose) in slots {
    for arm in ["left", "right"] {
      lane = tab.texts(css(".lane")).find("{whose} {arm}") else panic("each hand has a lane")
      slot = middle(tab.bounding_box("Throw {article} {height} to {whose} {arm} hand"))
      expect (slot - crossing(tab, "+{height}", lane)).length() < 1.0
    }
  }
}

// Each lane that has a mark, with the mark's color.
fn marks(tab: BrowserTab) -> List<(Text, Text)> {
  var found = List<(Text, Text)>()
  for lane, name in tab.texts(css(".lane")) {
    club = css(".lane:nth-last-child({4 - lane}) .kick-up path:first-child")
    if tab.count(club) > 0 { found.push((name, tab.attribute(club, "fill") else "")) }
  }

  found
}

test "the next club to be kicked up is marked at its hand's lane, and then the one after it" {
  tab = open_bout(two_on_the_floor)
  expect marks(tab) == [("Gold’s right", "#ff7ac3")]
  expect tab.texts(css(".board li", showing: "next to be kicked up"))
    == ["The pink club is on the floor below Gold’s right hand, and is next to be kicked up."]
  expect tab.texts(css(".legend li:has(.kick-up)")) == ["next to be kicked up"]

  make_move(tab, "Wait a beat")
  expect board_color(tab, 3, 0) == "#ff7ac3"
  expect marks(tab) == [("Gold’s left", "#b38bff")]
}

test "a replay marks each juggler's next club on every beat, in the Rules' order of colors" {
  set_time_limit(120s)
  code = "friend-111-13l-33l-5sr-28l-06l-46r-55l-17r-37l-w-4sr-25l-43l-59l-02r"
  game = linked(code)
  tab = open_bout(code)
  var most = 0
  for bout in game.bouts {
    var expected = List<(Text, Text)>()
    for (side, whose) in [(Side.away, "Teal’s"), (Side.home, "Gold’s")] {
      for color in ["orange", "pink", "blue", "green", "white", "violet"] {
        club = clubs.all.first_where(club => words.color(club) == color) else panic("it's a club's")
        if bout.places[club] is :floor(hand) and hand.side == side {
          expected.push(("{whose} {hand.arm.name}", colors.of_club(club)))
          break
        }
      }
    }

    tab.type("Beat", "{bout.beat}")
    expect marks(tab) == expected
    expect tab.count(css(".board li"), showing: "next to be kicked up") == expected.size
    most = max(most, expected.size)
  }

  expect most == 2
}

test "at every size, a mark is inside its lane, and clear of the cells where clubs are held or due" {
  set_time_limit(120s)
  (code, lane) = each((two_on_the_floor, 0.88), (won_against_pip, 0.43))
  tab = open_bout(code)
  for (width, height) in [(320, 700), (390, 800), (667, 375), (844, 390), (900, 900), (1280, 800)] {
    tab.resize(width, height)
    (board, mark) = (tab.bounding_box(css("#board")), tab.bounding_box(css(".lane .kick-up")))
    expect mark.width >= 24.0 and mark.height >= 12.0
    expect board.x <= mark.x and mark.x + mark.width <= board.x + board.width / 11.0
    expect (middle(mark).y - board.y - lane * board.height).abs() + mark.height / 2.0
      < 0.105 * board.height
  }
}
